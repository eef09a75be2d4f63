// The hand at the bench: what it's holding, and the changes that it makes to the plate. The plate
// itself is the shelf's, so it's passed in, and only a method that takes it by `edit` can change
// it.
part workbench_claims, whole_press

import extra/undo { History }
import ./gesture { Gesture, Press, only_adds_a_snip }
import ./handle { Handle, handle_near }
import ./outline { Outline }
import ./plate { Plate, Refusal }
import ./point { Point }
import ./snip { Snip }

pub type Workbench {
  pub readonly selected: Handle? = none,
  pub readonly gesture: Gesture? = none,
  // The pointer that began the gesture. A second finger is ignored.
  pointer_id: Int = 0,
  // The browser sends a hole its click after the press is over. It can do that even for a stroke, a
  // canceled press, a stray finger or a tap on a handle beside the hole, and those mustn't remount.
  ignores_next_click: Bool = false,
  // Why the last thing that the player tried wasn't done.
  pub readonly refusal: Refusal? = none,
  // The piece that was just cut off, which is shown falling.
  pub readonly offcut: Outline? = none,
  pub readonly history: History<Plate>,
  // The handle that the latest change nudged. A run of nudges is undone as one step.
  nudged: Handle? = none,
}
  claim @history.max_steps == 1000

pub fn Workbench.new() -> Workbench {
  claim result.gesture is none and result.selected is none and result.nudged is none
  claim not result.history.can_undo() and not result.history.can_redo()

  Workbench { history: History<Plate>.new() }
}

// The plate as it would be if the player let go now.
pub fn Workbench.shown(self, plate: Plate) -> Plate {
  claim identical(result, if @gesture is some(held) { held.draft() } else { plate })

  @gesture?.draft() else plate
}

// Picks up a handle that's within the press's reach, or else begins a new snip.
pub fn Workbench.press(edit self, plate: Plate, scribes: [Snip], id: Int, press: Press) {
  claim @took_no_step(old self)
  claim if old @gesture is not none and id != old @pointer_id {
    identical(self, old self)
  } else {
    @pointer_id == id
      and @gesture is some(held)
      and identical(held.before, plate)
      and identical(held.press, press)
      and if @selected is some(handle) { held.stage == :tap(handle) } else { held.stage == :click }
  }

  if @gesture is not none and id != @pointer_id { return }
  @pointer_id = id
  @refusal = none
  @selected = handle_near(plate, @selected, press.place, press.reach)
  @gesture = Gesture(plate, @selected, press, scribes: scribes)
}

// Begins a new snip, even if a handle is near. It may only be a click, so the selection stays.
pub fn Workbench.press_hole(edit self, plate: Plate, scribes: [Snip], id: Int, place: Point) {
  claim @took_no_step(old self)
  claim if old @gesture is not none and id != old @pointer_id {
    identical(self, old self)
  } else {
    @pointer_id == id
      and @gesture is some(held)
      and identical(held.before, plate)
      and identical(held.press.place, place)
      and held.stage == :click
  }

  if @gesture is not none and id != @pointer_id { return }
  @pointer_id = id
  @gesture = Gesture(plate, none, Press { place }, scribes: scribes)
}

pub fn Workbench.drag(edit self, id: Int, place: Point, is_fine: Bool) {
  claim @took_no_step(old self) and @pointer_id == old @pointer_id
  claim if old @gesture is none or id != @pointer_id { identical(self, old self) }
  claim if id == @pointer_id and old @gesture is some(held) {
    @gesture is some(moved)
      and moved.follows_on_from(held, place, is_fine)
      and @refusal == moved.refusal
  }

  if id == @pointer_id and edit @gesture is some(gesture) {
    gesture.move_to(place, is_fine: is_fine)
    @refusal = gesture.refusal
    if gesture.stage == :stroke { @selected = none }
  }
}

pub fn Workbench.release(edit self, edit plate: Plate, id: Int) {
  // Letting go keeps the plate that was shown.
  claim if id == old @pointer_id { plate == (old self).shown(old plate) and @gesture is none }
  claim if id != old @pointer_id {
    identical(self, Workbench { ..old self, ignores_next_click: true })
      and identical(plate, old plate)
  }

  spec was_a_click = id == old @pointer_id
    and old @gesture is some(held)
    and held.stage == :click
    and held.draft() == old plate
  claim @ignores_next_click == not was_a_click
  claim @made_one_change(plate, old self, old plate)

  ended = if id == @pointer_id { @gesture.take() } else { none }
  @ignores_next_click = not (ended?.stage == :click and ended?.draft() == plate)
  finished = ended else return
  if finished.draft() == plate { return }

  @change_to(edit plate, finished.draft())
  @offcut = finished.offcut()
  if @offcut is not none { @select_last_snip(plate) }
}

// The browser has taken a pointer away, as it does a palm that rests on the screen.
pub fn Workbench.cancel(edit self, id: Int) {
  claim @took_no_step(old self)
  claim if id == old @pointer_id { @gesture is none } else { identical(self, old self) }

  if id == @pointer_id { @drop_gesture() }
}

pub fn Workbench.drop_gesture(edit self) {
  claim @took_no_step(old self) and @gesture is none

  @gesture = none
  @refusal = none
}

// Cancels a drag, or if there's none, lets go of the selected snip.
pub fn Workbench.put_down(edit self) {
  claim @took_no_step(old self) and @gesture is none

  if @gesture is none { @selected = none } else { @drop_gesture() }
}

pub fn Workbench.select(edit self, handle: Handle) {
  claim @took_no_step(old self)

  @selected = handle
}

fn Workbench.select_last_snip(edit self, plate: Plate) {
  @selected = Handle { snip: plate.snips.size - 1, grip: :middle }
}

pub fn Workbench.add_snip(edit self, edit plate: Plate) {
  claim @made_one_change(plate, old self, old plate)

  snip = plate.starter_snip()
  if @try_change(edit plate, edited => edited.cut(snip)) { @select_last_snip(plate) }
}

// Cuts along the first hint that has no snip yet, for someone who can't drag one.
pub fn Workbench.trace_hint(edit self, edit plate: Plate, scribes: [Snip]) {
  claim @made_one_change(plate, old self, old plate)
  claim plate.hole == old plate.hole and only_adds_a_snip(old plate, plate)

  hint = scribes.first_where(scribe => not plate.is_cut_along(scribe)) else return
  snip = Snip.along(hint.from, hint.to, plate.spindle())
  if @try_change(edit plate, edited => edited.cut(snip)) { @select_last_snip(plate) }
}

pub fn Workbench.remove_snip(edit self, edit plate: Plate) {
  claim @made_one_change(plate, old self, old plate)

  handle = @selected.take() else return
  @try_change(edit plate, edited => edited.uncut(handle.snip))
}

// Moves the selected handle by a step, in millimeters.
pub fn Workbench.nudge(edit self, edit plate: Plate, step: Point) {
  spec continues_a_run = old @nudged == old @selected
  claim if continues_a_run { @took_no_step(old self) }
  claim if not continues_a_run { @is_one_undo_from(plate, old self, old plate) }
  claim plate == old plate or (@gesture is none and @nudged == @selected)

  handle = @selected else return
  snip = handle.grip.move(plate.snips[handle.snip], step)
  is_new_step = @nudged != handle
  if @try_change(edit plate, edited => edited.recut(handle.snip, snip), is_new_step: is_new_step) {
    @nudged = handle
  }
}

pub fn Workbench.remount(edit self, edit plate: Plate, hole: Int) {
  claim @made_one_change(plate, old self, old plate)

  @try_change(edit plate, edited => edited.remount(hole))
}

pub fn Workbench.click_hole(edit self, edit plate: Plate, hole: Int) {
  spec counts = old @gesture is none and not old @ignores_next_click
  claim if counts and old plate.has_hole(hole) { plate.hole == hole }
  claim if not counts {
    identical(self, Workbench { ..old self, ignores_next_click: false })
      and identical(plate, old plate)
  }

  claim @made_one_change(plate, old self, old plate)

  // A drag ends before its own click, so one that comes during a drag is a stray finger's.
  is_ignored = @ignores_next_click or @gesture is not none
  @ignores_next_click = false
  if not is_ignored { @remount(edit plate, hole) }
}

pub fn Workbench.start_over(edit self, edit plate: Plate) {
  claim @made_one_change(plate, old self, old plate)

  @selected = none
  blank = Plate(plate.model)
  @change_to(edit plate, blank)
}

pub fn Workbench.restore_best(edit self, edit plate: Plate, best: Plate) {
  claim identical(plate, best)
  claim @made_one_change(plate, old self, old plate)

  @selected = none
  @change_to(edit plate, best)
}

pub fn Workbench.undo(edit self, edit plate: Plate) {
  claim identical(plate, (old self).undone(old plate))
  claim if old @history.can_undo() { identical(@redone(plate), old plate) }
  claim @starts_afresh_on(plate, old plate)

  var earlier = copy plate
  if @history.undo(edit earlier) { @go_back_to(edit plate, earlier) }
}

pub fn Workbench.redo(edit self, edit plate: Plate) {
  claim identical(plate, (old self).redone(old plate))
  claim if old @history.can_redo() { identical(@undone(plate), old plate) }
  claim @starts_afresh_on(plate, old plate)

  var later = copy plate
  if @history.redo(edit later) { @go_back_to(edit plate, later) }
}

fn Workbench.go_back_to(edit self, edit plate: Plate, other: Plate) {
  if other.snips.size != plate.snips.size { @selected = none }
  @put_on_bench(edit plate, other)
}

// Returns whether the plate changed. If the change was refused, the note says why.
fn Workbench.try_change(
  edit self,
  edit plate: Plate,
  change: fn(edit Plate) fails Refusal,
  is_new_step: Bool = true,
) -> ignorable Bool {
  @drop_gesture()
  var edited = copy plate
  change(edit edited) catch reason {
    @refusal = reason
    return false
  }

  if edited == plate { return false }
  if is_new_step { @change_to(edit plate, edited) } else { @put_on_bench(edit plate, edited) }
  true
}

fn Workbench.change_to(edit self, edit plate: Plate, next: Plate) {
  if next != plate { @history.record(plate) }
  @put_on_bench(edit plate, next)
}

// Every change comes through here, so nothing that referred to the last plate outlives it.
fn Workbench.put_on_bench(edit self, edit plate: Plate, next: Plate) {
  @drop_gesture()
  @offcut = none
  @nudged = none
  plate = next
}
