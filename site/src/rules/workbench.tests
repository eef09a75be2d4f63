import random
import ./dial { Dial, dials_a_model }
import ./handle { Grip }
import ./model { Model }
import ./point { point }

type Deed =
  | press_mat
  | press_handle
  | press_hole
  | drag
  | drag_along_hint
  | release
  | second_finger
  | escape
  | add_snip
  | trace_hint
  | remove_snip
  | nudge
  | remount
  | click_hole
  | start_over
  | restore_best
  | undo
  | redo

// Its line runs through the Linnet's first hole.
const hint = Snip { from: point(-40.0, 0.0), to: point(-20.0, -70.0) }

fn press_at(place: Point) -> Press { Press { place, reach: 6.0, slack: 2.0 } }

fn perform(deed: Deed, edit bench: Workbench, edit plate: Plate, edit rng: random.Rng) {
  anywhere = point(F64(rng.between(-130, 130)), F64(rng.between(-130, 30)))
  match deed {
    :press_mat => bench.press(plate, [hint], 1, press_at(anywhere))
    :press_handle => {
      place = Grip.all[rng.below(3)].place_on(rng.choice(plate.snips) else hint)
      bench.press(plate, [hint], 1, Press { ..press_at(place), with_shift: rng.chance(0.2) })
    }
    :press_hole => bench.press_hole(plate, [hint], 1, hint.from)
    :drag => bench.drag(1, anywhere, rng.chance(0.2))
    :drag_along_hint => bench.drag(1, hint.to, false)
    :release => bench.release(edit plate, 1)
    :second_finger => {
      if bench.gesture is none { return }
      bench.press(plate, [hint], 2, press_at(anywhere))
      bench.press_hole(plate, [hint], 2, hint.from)
      bench.drag(2, hint.to, false)
      bench.release(edit plate, 2)
      bench.click_hole(edit plate, 0)
      bench.cancel(2)
    }
    :escape => bench.put_down()
    :add_snip => bench.add_snip(edit plate)
    :trace_hint => bench.trace_hint(edit plate, [hint])
    :remove_snip => bench.remove_snip(edit plate)
    :nudge => bench.nudge(edit plate, point(0.0, F64(rng.between(-1, 1))))
    :remount => bench.remount(edit plate, rng.below(5))
    :click_hole => bench.click_hole(edit plate, rng.below(5))
    :start_over => bench.start_over(edit plate)
    :restore_best =>
      bench.restore_best(edit plate, Plate.from_snips(:linnet, 2, []) else panic("it's a blank"))
    :undo => bench.undo(edit plate)
    :redo => bench.redo(edit plate)
  }
}

test "over a long session, Undo and Redo walk along a plain list of the plates" (seed: u32) {
  var bench = Workbench(), plate = Plate(:linnet), rng = random.new(seed)
  var plates: List<Plate> = [plate], at = 0
  var nudging: Handle? = none
  for _ in 0..200 {
    deed = Deed.all[rng.below(Deed.all.size)]
    shown = bench.shown(plate)
    perform(deed, edit bench, edit plate, edit rng)
    match deed {
      :undo | :redo => {
        next = if deed == :undo { at - 1 } else { at + 1 }
        if 0 <= next < plates.size {
          at = next
          nudging = none
        }
      }
      :release | :add_snip | :trace_hint | :remove_snip | :nudge | :remount | :click_hole
            | :start_over | :restore_best if plate != plates[at] => {
        if deed != :nudge or nudging != bench.selected { at += 1 }
        plates.truncate(at)
        plates.push(plate)
        nudging = if deed == :nudge { bench.selected } else { none }
      }
      else => {}
    }

    expect plate == plates[at]
    expect bench.history.can_undo() == (at > 0)
    expect bench.history.can_redo() == (at < plates.size - 1)
    if deed == :release { expect plate == shown }
    if deed == :escape { expect bench.shown(plate) == plate }
    if deed == :second_finger { expect bench.shown(plate) == shown }
  }
}

test "on every dial, tracing each hint without a drag gives the maker's own plate" {
  set_time_limit(120s)
  maker = Dial(each(Model.all), each(1..=dials_a_model)).maker
  var bench = Workbench(), plate = Plate(maker.model)
  bench.remount(edit plate, maker.hole)
  for _ in maker.snips { bench.trace_hint(edit plate, maker.snips) }
  expect plate == maker
}
