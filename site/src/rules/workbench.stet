// The hand at the bench: what it's holding, and the changes that it makes to the plate. The plate
// itself is the shelf's, so it's passed in, and only a method that takes it by `edit` can change
// it.
import extra/undo { History }
import ./gesture { Gesture, Press, only_adds_a_snip }
import ./handle { Handle, handle_near }
import ./outline { Outline }
import ./plate { Plate, Refusal }
import ./point { Point }
import ./snip { Snip }

pub type Workbench {
  pub readonly selected: Handle? = none,
  pub readonly gesture: Gesture? = none,
  // The pointer that began the gesture. A second finger is ignored.
  pointer_id: Int = 0,
  // The browser can send a hole a click even after a drag, a canceled press, a stray finger or a
  // tap on a handle beside it.
  ignores_next_click: Bool = false,
  // Why the last thing that the player tried wasn't done.
  pub readonly refusal: Refusal? = none,
  // The piece that was just cut off, which is shown falling.
  pub readonly offcut: Outline? = none,
  pub readonly history: History<Plate>,
  // The handle that the latest change nudged. A run of nudges is undone as one step.
  nudged: Handle? = none,
}
  claim @history.max_steps == 1000

pub fn Workbench.new() -> Workbench {
  claim result.gesture is none and result.selected is none and result.nudged is none
  claim not result.history.can_undo() and not result.history.can_redo()

  Workbench { history: History<Plate>.new() }
}

// The plate that one Undo would bring back. Only claims use this and the next two. They aren't
// spec functions, since they call code that builds a list.
fn Workbench.undone(self, plate: Plate) -> Plate {
  var history = copy @history, earlier = copy plate
  history.undo(edit earlier)
  earlier
}

fn Workbench.redone(self, plate: Plate) -> Plate {
  var history = copy @history, later = copy plate
  history.redo(edit later)
  later
}

fn with_step(history: History<Plate>, earlier: Plate) -> History<Plate> {
  var longer = copy history
  longer.record(earlier)
  longer
}

spec fn Workbench.took_no_step(self, before: Workbench) -> Bool {
  identical(@history, before.history) and @nudged == before.nudged
}

// A change is exactly one step, which one Undo takes back. Without a change there's no step.
spec fn Workbench.is_one_undo_from(self, plate: Plate, before: Workbench, earlier: Plate) -> Bool {
  if plate == earlier {
    identical(@history, before.history)
  } else {
    identical(@undone(plate), earlier) and identical(@history, with_step(before.history, earlier))
  }
}

// The plate as it would be if the player let go now.
pub fn Workbench.shown(self, plate: Plate) -> Plate {
  claim identical(result, if @gesture is some(held) { held.draft() } else { plate })

  @gesture?.draft() else plate
}

// Picks up a handle that's within the press's reach, or else begins a new snip.
pub fn Workbench.press(edit self, plate: Plate, scribes: [Snip], id: Int, press: Press) {
  claim @took_no_step(old self)
  claim if old @gesture is not none and id != old @pointer_id {
    identical(self, old self)
  } else {
    @pointer_id == id
      and @gesture is some(held)
      and identical(held.before, plate)
      and identical(held.press, press)
      and if @selected is some(handle) { held.stage == :tap(handle) } else { held.stage == :click }
  }

  if @gesture is not none and id != @pointer_id { return }
  @pointer_id = id
  @refusal = none
  @selected = handle_near(plate, @selected, press.place, press.reach)
  @gesture = Gesture(plate, @selected, press, scribes: scribes)
}

// Begins a new snip, even if a handle is near. It may only be a click, so the selection stays.
pub fn Workbench.press_hole(edit self, plate: Plate, scribes: [Snip], id: Int, place: Point) {
  claim @took_no_step(old self)
  claim if old @gesture is not none and id != old @pointer_id {
    identical(self, old self)
  } else {
    @pointer_id == id
      and @gesture is some(held)
      and identical(held.before, plate)
      and identical(held.press.place, place)
      and held.stage == :click
  }

  if @gesture is not none and id != @pointer_id { return }
  @pointer_id = id
  @gesture = Gesture(plate, none, Press { place }, scribes: scribes)
}

pub fn Workbench.drag(edit self, id: Int, place: Point, is_fine: Bool) {
  claim @took_no_step(old self) and @pointer_id == old @pointer_id
  claim if old @gesture is none or id != @pointer_id { identical(self, old self) }
  claim if id == @pointer_id and old @gesture is some(held) {
    @gesture is some(moved)
      and moved.follows_on_from(held, place, is_fine)
      and @refusal == moved.refusal
  }

  if id == @pointer_id and edit @gesture is some(gesture) {
    gesture.move_to(place, is_fine: is_fine)
    @refusal = gesture.refusal
    if gesture.stage == :stroke { @selected = none }
  }
}

pub fn Workbench.release(edit self, edit plate: Plate, id: Int) {
  // Letting go keeps the plate that was shown.
  claim if id == old @pointer_id { plate == (old self).shown(old plate) and @gesture is none }
  claim if id != old @pointer_id {
    identical(self, Workbench { ..old self, ignores_next_click: true })
      and identical(plate, old plate)
  }

  spec was_a_click = id == old @pointer_id
    and old @gesture is some(held)
    and held.stage == :click
    and held.draft() == old plate
  claim @ignores_next_click == not was_a_click
  claim @is_one_undo_from(plate, old self, old plate)
  claim plate == old plate or (@gesture is none and @nudged is none)

  ended = if id == @pointer_id { @gesture.take() } else { none }
  @ignores_next_click = not (ended?.stage == :click and ended?.draft() == plate)
  finished = ended else return
  if finished.draft() == plate { return }

  @change_to(edit plate, finished.draft())
  @offcut = finished.offcut()
  if @offcut is not none { @select_last_snip(plate) }
}

// The browser has taken a pointer away, as it does a palm that rests on the screen.
pub fn Workbench.cancel(edit self, id: Int) {
  claim @took_no_step(old self)
  claim if id == old @pointer_id { @gesture is none } else { identical(self, old self) }

  if id == @pointer_id { @drop_gesture() }
}

pub fn Workbench.drop_gesture(edit self) {
  claim @took_no_step(old self) and @gesture is none

  @gesture = none
  @refusal = none
}

// Cancels a drag, or if there's none, lets go of the selected snip.
pub fn Workbench.put_down(edit self) {
  claim @took_no_step(old self) and @gesture is none

  if @gesture is none { @selected = none } else { @drop_gesture() }
}

pub fn Workbench.select(edit self, handle: Handle) {
  claim @took_no_step(old self)

  @selected = handle
}

fn Workbench.select_last_snip(edit self, plate: Plate) {
  @selected = Handle { snip: plate.snips.size - 1, grip: :middle }
}

pub fn Workbench.add_snip(edit self, edit plate: Plate) {
  claim @is_one_undo_from(plate, old self, old plate)
  claim plate == old plate or (@gesture is none and @nudged is none)

  snip = plate.starter_snip()
  if @try_change(edit plate, edited => edited.cut(snip)) { @select_last_snip(plate) }
}

// Cuts along the first hint that has no snip yet, for someone who can't drag one.
pub fn Workbench.trace_hint(edit self, edit plate: Plate, scribes: [Snip]) {
  claim @is_one_undo_from(plate, old self, old plate)
  claim plate == old plate or (@gesture is none and @nudged is none)
  claim plate.hole == old plate.hole and only_adds_a_snip(old plate, plate)

  hint = scribes.first_where(scribe => not plate.is_cut_along(scribe)) else return
  snip = Snip.along(hint.from, hint.to, plate.spindle())
  if @try_change(edit plate, edited => edited.cut(snip)) { @select_last_snip(plate) }
}

pub fn Workbench.remove_snip(edit self, edit plate: Plate) {
  claim @is_one_undo_from(plate, old self, old plate)
  claim plate == old plate or (@gesture is none and @nudged is none)

  handle = @selected.take() else return
  @try_change(edit plate, edited => edited.uncut(handle.snip))
}

// Moves the selected handle by a step, in millimeters.
pub fn Workbench.nudge(edit self, edit plate: Plate, step: Point) {
  spec continues_a_run = old @nudged == old @selected
  claim if continues_a_run { @took_no_step(old self) }
  claim if not continues_a_run { @is_one_undo_from(plate, old self, old plate) }
  claim plate == old plate or (@gesture is none and @nudged == @selected)

  handle = @selected else return
  snip = handle.grip.move(plate.snips[handle.snip], step)
  is_new_step = @nudged != handle
  if @try_change(edit plate, edited => edited.recut(handle.snip, snip), is_new_step: is_new_step) {
    @nudged = handle
  }
}

pub fn Workbench.remount(edit self, edit plate: Plate, hole: Int) {
  claim @is_one_undo_from(plate, old self, old plate)
  claim plate == old plate or (@gesture is none and @nudged is none)

  @try_change(edit plate, edited => edited.remount(hole))
}

pub fn Workbench.click_hole(edit self, edit plate: Plate, hole: Int) {
  spec counts = old @gesture is none and not old @ignores_next_click
  claim if counts and old plate.has_hole(hole) { plate.hole == hole }
  claim if not counts {
    identical(self, Workbench { ..old self, ignores_next_click: false })
      and identical(plate, old plate)
  }

  claim @is_one_undo_from(plate, old self, old plate)
  claim plate == old plate or (@gesture is none and @nudged is none)

  // A drag ends before its own click, so one that comes during a drag is a stray finger's.
  is_ignored = @ignores_next_click or @gesture is not none
  @ignores_next_click = false
  if not is_ignored { @remount(edit plate, hole) }
}

pub fn Workbench.start_over(edit self, edit plate: Plate) {
  claim @is_one_undo_from(plate, old self, old plate)
  claim plate == old plate or (@gesture is none and @nudged is none)

  @selected = none
  blank = Plate(plate.model)
  @change_to(edit plate, blank)
}

pub fn Workbench.restore_best(edit self, edit plate: Plate, best: Plate) {
  claim identical(plate, best)
  claim @is_one_undo_from(plate, old self, old plate)
  claim plate == old plate or (@gesture is none and @nudged is none)

  @selected = none
  @change_to(edit plate, best)
}

pub fn Workbench.undo(edit self, edit plate: Plate) {
  claim identical(plate, (old self).undone(old plate))
  claim if old @history.can_undo() { identical(@redone(plate), old plate) }
  claim plate == old plate or (@gesture is none and @nudged is none)

  var earlier = copy plate
  if @history.undo(edit earlier) { @go_back_to(edit plate, earlier) }
}

pub fn Workbench.redo(edit self, edit plate: Plate) {
  claim identical(plate, (old self).redone(old plate))
  claim if old @history.can_redo() { identical(@undone(plate), old plate) }
  claim plate == old plate or (@gesture is none and @nudged is none)

  var later = copy plate
  if @history.redo(edit later) { @go_back_to(edit plate, later) }
}

fn Workbench.go_back_to(edit self, edit plate: Plate, other: Plate) {
  if other.snips.size != plate.snips.size { @selected = none }
  @put_on_bench(edit plate, other)
}

// Returns whether the plate changed. If the change was refused, the note says why.
fn Workbench.try_change(
  edit self,
  edit plate: Plate,
  change: fn(edit Plate) fails Refusal,
  is_new_step: Bool = true,
) -> ignorable Bool {
  @drop_gesture()
  var edited = copy plate
  change(edit edited) catch reason {
    @refusal = reason
    return false
  }

  if edited == plate { return false }
  if is_new_step { @change_to(edit plate, edited) } else { @put_on_bench(edit plate, edited) }
  true
}

fn Workbench.change_to(edit self, edit plate: Plate, next: Plate) {
  if next != plate { @history.record(plate) }
  @put_on_bench(edit plate, next)
}

// Every change comes through here, so nothing that referred to the last plate outlives it.
fn Workbench.put_on_bench(edit self, edit plate: Plate, next: Plate) {
  @drop_gesture()
  @offcut = none
  @nudged = none
  plate = next
}

// However far a drag has got, Escape shows the plate as it was, and nothing comes of moving on and
// letting go, even on a hole.
pub proof fn escape_changes_nothing(
  bench: Workbench,
  plate: Plate,
  id: Int,
  place: Point,
  hole: Int,
) {
  spec after = escaped_and_let_go(bench, plate, id, place, hole)
  claim identical(after.1, plate) and identical(after.0.shown(plate), plate)
  claim after.0.took_no_step(bench)
}

spec fn escaped_and_let_go(
  bench: Workbench,
  plate: Plate,
  id: Int,
  place: Point,
  hole: Int,
) -> (Workbench, Plate) {
  var later = copy bench, kept = copy plate
  later.put_down()
  later.drag(id, place, false)
  later.release(edit kept, id)
  later.click_hole(edit kept, hole)
  (later, kept)
}

// This is the end of any press that holds no handle, such as one on a hole, however it has gone so
// far.
pub proof fn a_press_never_cuts_and_remounts(
  bench: Workbench,
  held: Gesture,
  place: Point,
  is_fine: Bool,
  hole: Int,
  later: Workbench,
  plate: Plate,
) {
  require identical(bench.gesture, some(held)) and not held.holds_a_handle()
  require identical(let_go_and_clicked(bench, place, is_fine, hole), some((later, plate)))

  spec before = held.before
  claim plate.hole == before.hole or identical(plate.snips, before.snips)
  claim if held.stage == :stroke or (place - held.press.place).length() >= 12.0 {
    plate.hole == before.hole
  }

  // Every other snip is left as it was, and one Undo takes back whatever was done.
  claim only_adds_a_snip(before, plate)
  claim later.is_one_undo_from(plate, bench, before)
}

// This is the end of any press that holds a handle, even if the browser then gives a hole its
// click.
pub proof fn a_press_on_a_snip_never_remounts(
  bench: Workbench,
  held: Gesture,
  place: Point,
  is_fine: Bool,
  hole: Int,
  later: Workbench,
  plate: Plate,
) {
  require identical(bench.gesture, some(held)) and held.holds_a_handle()
  require identical(let_go_and_clicked(bench, place, is_fine, hole), some((later, plate)))

  claim plate.hole == held.before.hole

  // A tap leaves the plate and Undo alone too, and the snip is still selected.
  claim if held.stage is :tap(_)
      and not is_fine
      and (place - held.press.place).length() <= held.press.slack {
    plate == held.before
      and identical(later.history, bench.history)
      and later.selected == bench.selected
  }
}

// Only claims use this. It isn't a spec function, since a drag isn't proved to return.
fn let_go_and_clicked(
  bench: Workbench,
  place: Point,
  is_fine: Bool,
  hole: Int,
) -> (Workbench, Plate)? {
  held = try bench.gesture
  var later = copy bench, plate = copy held.before
  later.drag(bench.pointer_id, place, is_fine)
  later.release(edit plate, bench.pointer_id)
  later.click_hole(edit plate, hole)
  (later, plate)
}
