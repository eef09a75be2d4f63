// The words that the workbench's claims are written in. Only claims use them.
part of workbench

spec fn Workbench.took_no_step(self, before: Workbench) -> Bool {
  identical(@history, before.history) and @nudged == before.nudged
}

// A change is exactly one step, which one Undo takes back. Without a change there's no step.
spec fn Workbench.is_one_undo_from(self, plate: Plate, before: Workbench, earlier: Plate) -> Bool {
  if plate == earlier {
    identical(@history, before.history)
  } else {
    identical(@undone(plate), earlier) and identical(@history, with_step(before.history, earlier))
  }
}

// No drag or run of nudges outlasts the plate that it began on.
spec fn Workbench.starts_afresh_on(self, plate: Plate, earlier: Plate) -> Bool {
  plate == earlier or (@gesture is none and @nudged is none)
}

spec fn Workbench.made_one_change(self, plate: Plate, before: Workbench, earlier: Plate) -> Bool {
  @is_one_undo_from(plate, before, earlier) and @starts_afresh_on(plate, earlier)
}

// The plate that one Undo would bring back. This and the next two aren't spec functions, since they
// call code that builds a list.
fn Workbench.undone(self, plate: Plate) -> Plate {
  var history = copy @history, earlier = copy plate
  history.undo(edit earlier)
  earlier
}

fn Workbench.redone(self, plate: Plate) -> Plate {
  var history = copy @history, later = copy plate
  history.redo(edit later)
  later
}

fn with_step(history: History<Plate>, earlier: Plate) -> History<Plate> {
  var longer = copy history
  longer.record(earlier)
  longer
}
