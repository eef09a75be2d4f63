// The hand at the bench: what it's holding, and the changes that it makes to the plate. The plate
// itself is the shelf's, so it's passed in, and only a method that takes it by `edit` can change
// it.
import extra/undo { History }
import ./gesture { Gesture }
import ./handle { Handle, handle_near }
import ./outline { Outline }
import ./plate { Plate, Refusal }
import ./point { Point }
import ./snip { Snip }

pub type Workbench {
  pub readonly selected: Handle? = none,
  pub readonly gesture: Gesture? = none,
  // The pointer that began the gesture. A second finger is ignored.
  pointer: Int = 0,
  // Why the last thing that the player tried wasn't done.
  pub readonly refusal: Refusal? = none,
  // The piece that was just cut off, which is shown falling.
  pub readonly offcut: Outline? = none,
  pub readonly history: History<Plate>,
  // The handle that the latest change nudged. A run of nudges is undone as one step.
  nudged: Handle? = none,
}

pub fn Workbench.new() -> Workbench { Workbench { history: History<Plate>.new() } }

// The plate as it would be if the player let go now.
pub fn Workbench.shown(self, plate: Plate) -> Plate { @gesture?.draft else plate }

// Picks up a handle that's within `radius` of the place, or else begins a new snip there.
pub fn Workbench.press(
  edit self,
  plate: Plate,
  scribes: [Snip],
  id: Int,
  place: Point,
  radius: F64,
  with_shift: Bool,
) {
  if @gesture is not none and id != @pointer { return }
  @pointer = id
  @refusal = none
  @selected = handle_near(plate, @selected, place, radius)
  @gesture = Gesture(plate, @selected, place, scribes: scribes, with_shift: with_shift)
}

// A drag that begins on a hole can only trace a hint.
pub fn Workbench.press_hole(edit self, plate: Plate, scribes: [Snip], id: Int, place: Point) {
  if @gesture is not none and id != @pointer { return }
  @pointer = id
  @gesture = Gesture.from_hole(plate, place, scribes)
}

pub fn Workbench.drag(edit self, id: Int, place: Point, is_fine: Bool) {
  if id == @pointer and edit @gesture is some(gesture) {
    gesture.move_to(place, is_fine: is_fine)
    @refusal = gesture.refusal
  }
}

pub fn Workbench.release(edit self, edit plate: Plate, id: Int) {
  if id != @pointer { return }
  finished = @gesture.take() else return
  if finished.draft == plate { return }
  @change_to(edit plate, finished.draft)
  @offcut = finished.offcut()
  if @offcut is not none { @select_last_snip(plate) }
}

pub fn Workbench.drop_gesture(edit self) {
  @gesture = none
  @refusal = none
}

// Cancels a drag, or if there's none, lets go of the selected snip.
pub fn Workbench.put_down(edit self) {
  if @gesture is none { @selected = none } else { @drop_gesture() }
}

pub fn Workbench.select(edit self, handle: Handle) { @selected = handle }

fn Workbench.select_last_snip(edit self, plate: Plate) {
  @selected = Handle { snip: plate.snips.size - 1, grip: :middle }
}

pub fn Workbench.add_snip(edit self, edit plate: Plate) {
  snip = plate.starter_snip()
  if @try_change(edit plate, edited => edited.cut(snip)) { @select_last_snip(plate) }
}

pub fn Workbench.remove_snip(edit self, edit plate: Plate) {
  handle = @selected.take() else return
  @try_change(edit plate, edited => edited.uncut(handle.snip))
}

// Moves the selected handle by a step, in millimeters.
pub fn Workbench.nudge(edit self, edit plate: Plate, step: Point) {
  handle = @selected else return
  snip = handle.grip.move(plate.snips[handle.snip], step)
  is_new_step = @nudged != handle
  if @try_change(edit plate, edited => edited.recut(handle.snip, snip), is_new_step: is_new_step) {
    @nudged = handle
  }
}

pub fn Workbench.remount(edit self, edit plate: Plate, hole: Int) {
  @try_change(edit plate, edited => edited.remount(hole))
}

pub fn Workbench.start_over(edit self, edit plate: Plate) {
  @selected = none
  blank = Plate(plate.model)
  @change_to(edit plate, blank)
}

pub fn Workbench.undo(edit self, edit plate: Plate) {
  var earlier = copy plate
  if @history.undo(edit earlier) { @go_back_to(edit plate, earlier) }
}

pub fn Workbench.redo(edit self, edit plate: Plate) {
  var later = copy plate
  if @history.redo(edit later) { @go_back_to(edit plate, later) }
}

fn Workbench.go_back_to(edit self, edit plate: Plate, other: Plate) {
  if other.snips.size != plate.snips.size { @selected = none }
  @put_on_bench(edit plate, other)
}

// Returns whether the plate changed. If the change was refused, the note says why.
fn Workbench.try_change(
  edit self,
  edit plate: Plate,
  change: fn(edit Plate) fails Refusal,
  is_new_step: Bool = true,
) -> ignorable Bool {
  @drop_gesture()
  var edited = copy plate
  change(edit edited) catch reason {
    @refusal = reason
    return false
  }

  if edited == plate { return false }
  if is_new_step { @change_to(edit plate, edited) } else { @put_on_bench(edit plate, edited) }
  true
}

fn Workbench.change_to(edit self, edit plate: Plate, next: Plate) {
  if next != plate { @history.record(plate) }
  @put_on_bench(edit plate, next)
}

// Every change comes through here, so nothing that referred to the last plate outlives it.
fn Workbench.put_on_bench(edit self, edit plate: Plate, next: Plate) {
  @drop_gesture()
  @offcut = none
  @nudged = none
  plate = next
}
