// Proofs about how a whole press ends, which takes several of the workbench's methods in a row.
part of workbench

// However far a drag has got, Escape shows the plate as it was, and nothing comes of moving on and
// letting go, even on a hole.
pub proof fn escape_changes_nothing(
  bench: Workbench,
  plate: Plate,
  id: Int,
  place: Point,
  hole: Int,
) {
  spec after = escaped_and_let_go(bench, plate, id, place, hole)
  claim identical(after.1, plate) and identical(after.0.shown(plate), plate)
  claim after.0.took_no_step(bench)
}

spec fn escaped_and_let_go(
  bench: Workbench,
  plate: Plate,
  id: Int,
  place: Point,
  hole: Int,
) -> (Workbench, Plate) {
  var later = copy bench, kept = copy plate
  later.put_down()
  later.drag(id, place, false)
  later.release(edit kept, id)
  later.click_hole(edit kept, hole)
  (later, kept)
}

// This is the end of any press that holds no handle, such as one on a hole, however it has gone so
// far.
pub proof fn a_press_never_cuts_and_remounts(
  bench: Workbench,
  held: Gesture,
  place: Point,
  is_fine: Bool,
  hole: Int,
  later: Workbench,
  plate: Plate,
) {
  require identical(bench.gesture, some(held)) and not held.holds_a_handle()
  require identical(let_go_and_clicked(bench, place, is_fine, hole), some((later, plate)))

  spec before = held.before
  claim plate.hole == before.hole or identical(plate.snips, before.snips)
  claim if held.stage == :stroke or (place - held.press.place).length() >= 12.0 {
    plate.hole == before.hole
  }

  // Every other snip is left as it was, and one Undo takes back whatever was done.
  claim only_adds_a_snip(before, plate)
  claim later.is_one_undo_from(plate, bench, before)
}

// This is the end of any press that holds a handle, even if the browser then gives a hole its
// click.
pub proof fn a_press_on_a_snip_never_remounts(
  bench: Workbench,
  held: Gesture,
  place: Point,
  is_fine: Bool,
  hole: Int,
  later: Workbench,
  plate: Plate,
) {
  require identical(bench.gesture, some(held)) and held.holds_a_handle()
  require identical(let_go_and_clicked(bench, place, is_fine, hole), some((later, plate)))

  claim plate.hole == held.before.hole

  // A tap leaves the plate and Undo alone too, and the snip is still selected.
  claim if held.stage is :tap(_)
      and not is_fine
      and (place - held.press.place).length() <= held.press.slack {
    plate == held.before
      and identical(later.history, bench.history)
      and later.selected == bench.selected
  }
}

// Only claims use this. It isn't a spec function, since a drag isn't proved to return.
fn let_go_and_clicked(
  bench: Workbench,
  place: Point,
  is_fine: Bool,
  hole: Int,
) -> (Workbench, Plate)? {
  held = try bench.gesture
  var later = copy bench, plate = copy held.before
  later.drag(bench.pointer_id, place, is_fine)
  later.release(edit plate, bench.pointer_id)
  later.click_hole(edit plate, hole)
  (later, plate)
}
