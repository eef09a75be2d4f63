// The hand at the bench: what it's holding, and the changes that it makes to the plate.
import extra/undo { History }
import ./rules/gesture { Gesture }
import ./rules/handle { Handle, handle_near }
import ./rules/outline { Outline }
import ./rules/overlap { curve_of }
import ./rules/plate { Plate, Refusal }
import ./rules/point { Point }
import ./shelf

// The smallest nudge, in millimeters.
pub const hair = 0.1

pub var selected: Handle? = none
pub var gesture: Gesture? = none

// The pointer that began the gesture. A second finger is ignored.
var pointer = 0

// Why the last thing that the player tried wasn't done.
pub var refusal: Refusal? = none

// The piece that was just cut off, which is shown falling.
pub var offcut: Outline? = none

var history = History<Plate>.new()

// The handle that the latest change nudged. A run of nudges is undone as one step.
var nudged: Handle? = none

pub live can_undo = @history.can_undo()
pub live can_redo = @history.can_redo()

// The plate as it would be if the player let go now. Every picture and figure follows this one.
pub live draft = @gesture?.draft else shelf.plate
pub live curve = if @draft == shelf.plate { shelf.curve } else { curve_of(@draft) }

// Picks up a handle that's within `radius` of the place, or else begins a new snip there.
pub fn press(id: Int, place: Point, radius: F64, with_shift: Bool) {
  if @gesture is not none and id != @pointer { return }
  @pointer = id
  @refusal = none
  @selected = handle_near(shelf.plate, @selected, place, radius)
  @gesture = Gesture(shelf.plate, @selected, place, scribes: shelf.scribes, with_shift: with_shift)
}

// A drag that begins on a hole can only trace a hint.
pub fn press_hole(id: Int, place: Point) {
  if @gesture is not none and id != @pointer { return }
  @pointer = id
  @gesture = Gesture.from_hole(shelf.plate, place, shelf.scribes)
}

pub fn drag(id: Int, place: Point, is_fine: Bool) {
  if id == @pointer and edit @gesture is some(gesture) {
    gesture.move_to(place, is_fine: is_fine)
    @refusal = gesture.refusal
  }
}

pub fn release(id: Int) {
  if id != @pointer { return }
  finished = @gesture.take() else return
  if finished.draft == shelf.plate { return }
  change_to(finished.draft)
  @offcut = finished.offcut()
  if @offcut is not none { select_last_snip() }
}

pub fn drop_gesture() {
  @gesture = none
  @refusal = none
}

// A button that's let go in another window is never reported.
task drop_gesture_on_leaving {
  loop {
    await Window.wait_for(["blur"])
    drop_gesture()
  }
}

pub fn select(handle: Handle?) { @selected = handle }

fn select_last_snip() {
  @selected = Handle { snip: shelf.plate.snips.size - 1, grip: :middle }
}

pub fn add_snip() {
  snip = shelf.plate.starter_snip()
  if try_change(edited => edited.cut(snip)) { select_last_snip() }
}

pub fn remove_snip() {
  handle = @selected.take() else return
  try_change(edited => edited.uncut(handle.snip))
}

// Moves the selected handle by a step, in millimeters.
pub fn nudge(step: Point) {
  handle = @selected else return
  snip = handle.grip.move(shelf.plate.snips[handle.snip], step)
  if try_change(edited => edited.recut(handle.snip, snip), is_new_step: @nudged != handle) {
    @nudged = handle
  }
}

pub fn deepen(millimeters: F64) {
  handle = @selected else return
  nudge(shelf.plate.snips[handle.snip].inward() * millimeters)
}

pub fn remount(hole: Int) { try_change(edited => edited.remount(hole)) }

pub fn start_over() {
  @selected = none
  change_to(Plate(shelf.model))
}

pub fn undo() {
  var earlier = copy shelf.plate
  if @history.undo(edit earlier) { go_back_to(earlier) }
}

pub fn redo() {
  var later = copy shelf.plate
  if @history.redo(edit later) { go_back_to(later) }
}

fn go_back_to(other: Plate) {
  if other.snips.size != shelf.plate.snips.size { @selected = none }
  put_on_bench(other)
}

// Returns whether the plate changed. If the change was refused, the note says why.
fn try_change(change: fn(edit Plate) fails Refusal, is_new_step: Bool = true) -> ignorable Bool {
  drop_gesture()
  var edited = copy shelf.plate
  change(edit edited) catch reason {
    @refusal = reason
    return false
  }

  if edited == shelf.plate { return false }
  if is_new_step { change_to(edited) } else { put_on_bench(edited) }
  true
}

fn change_to(next: Plate) {
  if next != shelf.plate { @history.record(shelf.plate) }
  put_on_bench(next)
}

// Every change comes through here, so nothing that referred to the last plate outlives it.
fn put_on_bench(next: Plate) {
  drop_gesture()
  @offcut = none
  @nudged = none
  shelf.mount(next)
}

// Lets go of everything, when a different plate is put in this one's place.
pub fn clear_bench() {
  drop_gesture()
  @selected = none
  @offcut = none
  @nudged = none
  @history.clear()
}
