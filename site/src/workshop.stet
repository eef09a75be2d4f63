// The page's workbench. Its rules are in rules/workbench.stet, and this joins them to the shelf.
import ./rules/gesture { Press }
import ./rules/handle { Handle }
import ./rules/overlap { curve_of }
import ./rules/plate { Plate }
import ./rules/point { Point }
import ./rules/workbench { Workbench }
import ./saved_work
import ./shelf

// The smallest nudge, in millimeters.
pub const hair = 0.1

var bench = Workbench()

// What's in the hand belongs to the plate that's on the shelf now.
tested claim if @bench.selected is some(handle) { 0 <= handle.snip < shelf.plate.snips.size }
tested claim if @bench.gesture is some(held) { held.before == shelf.plate }

pub live selected = @bench.selected
pub live gesture = @bench.gesture
pub live refusal = @bench.refusal
pub live offcut = @bench.offcut
pub live can_undo = @bench.history.can_undo()
pub live can_redo = @bench.history.can_redo()

// Every picture and figure follows this plate.
pub live draft = @bench.shown(shelf.plate)
pub live curve = if @draft == shelf.plate { shelf.curve } else { curve_of(@draft) }

pub fn press(id: Int, how: Press) { @bench.press(shelf.plate, shelf.scribes, id, how) }

pub fn press_hole(id: Int, place: Point) {
  @bench.press_hole(shelf.plate, shelf.scribes, id, place)
}

pub fn drag(id: Int, place: Point, is_fine: Bool) { @bench.drag(id, place, is_fine) }
pub fn select(handle: Handle) { @bench.select(handle) }

pub fn cancel(id: Int) {
  claim never uses saved_work.save

  @bench.cancel(id)
}

pub fn drop_gesture() {
  claim never uses saved_work.save
  claim @bench.gesture is none and identical(@bench.history, old @bench.history)

  @bench.drop_gesture()
}

pub fn put_down() {
  claim never uses saved_work.save
  claim @bench.gesture is none and identical(@bench.history, old @bench.history)

  @bench.put_down()
}

// A button that's let go in another window is never reported.
task drop_gesture_on_leaving {
  loop {
    await Window.wait_for(["blur"])
    drop_gesture()
  }
}

pub fn release(id: Int) {
  work_on_plate((bench, plate) => bench.release(edit plate, id))
}

pub fn add_snip() { work_on_plate(Workbench.add_snip) }
pub fn remove_snip() { work_on_plate(Workbench.remove_snip) }

pub fn trace_hint() {
  scribes = shelf.scribes
  work_on_plate((bench, plate) => bench.trace_hint(edit plate, scribes))
}

pub fn nudge(step: Point) {
  work_on_plate((bench, plate) => bench.nudge(edit plate, step))
}

pub fn remount(hole: Int) {
  work_on_plate((bench, plate) => bench.remount(edit plate, hole))
}

pub fn click_hole(hole: Int) {
  work_on_plate((bench, plate) => bench.click_hole(edit plate, hole))
}

pub fn start_over() { work_on_plate(Workbench.start_over) }
pub fn undo() { work_on_plate(Workbench.undo) }
pub fn redo() { work_on_plate(Workbench.redo) }

pub fn restore_best() {
  best = shelf.best_plate else return
  work_on_plate((bench, plate) => bench.restore_best(edit plate, best))
}

pub fn deepen(millimeters: F64) {
  handle = @selected else return
  nudge(shelf.plate.snips[handle.snip].inward() * millimeters)
}

// Lends the shelf's plate to the bench, and saves what comes back.
fn work_on_plate(work: fn(edit Workbench, edit Plate)) {
  var plate = copy shelf.plate
  work(edit @bench, edit plate)
  if plate != shelf.plate { shelf.mount(plate) }
}

// Lets go of everything, when a different plate is put in this one's place.
pub fn clear_bench() { @bench = Workbench() }
