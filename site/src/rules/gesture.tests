import random
import ./dial { Dial, dials_a_model }
import ./handle { handle_near }
import ./model { Model }
import ./overlap { curve_of }
import ./point { point }
import ./station { is_mended }

fn dragged(from: Point, to: Point) -> Gesture {
  var gesture = Gesture(Plate(:starling), none, Press { place: from })
  gesture.move_to(to)
  gesture
}

test "a drag makes one snip, however often the pointer moves" {
  var gesture = dragged(point(0.0, -48.0), point(30.0, -20.0))
  gesture.move_to(point(-30.0, -48.0))
  expect gesture.draft().snips == [Snip { from: point(-30.0, -48.0), to: point(0.0, -48.0) }]
  expect gesture.offcut()?.area() == 200.0 * 40.0
}

test "coming back to the start leaves the plate whole" {
  var gesture = dragged(point(0.0, -48.0), point(30.0, -48.0))
  gesture.move_to(point(5.0, -48.0))
  expect gesture.draft() == Plate(:starling) and gesture.refusal is none
  expect gesture.offcut() is none
}

test "a line that misses the plate, or grazes the spindle, cuts nothing" {
  above = dragged(point(0.0, -100.0), point(30.0, -100.0))
  expect above.refusal == :misses_plate and above.draft().snips.is_empty()
  grazing = dragged(point(35.0, -60.0), point(35.0, -20.0))
  expect grazing.refusal == :too_near_spindle and grazing.draft().snips.is_empty()
}

test "a pointer that leaves the mat stays at its edge" {
  gesture = dragged(point(0.0, -48.0), point(900.0, -48.0))
  expect gesture.draft().snips.map(snip => snip.to) == [point(116.0, -48.0)]
}

test "a long drag that's mostly out of bounds is refused, and not ignored" {
  clipped = dragged(point(-40.0, 9.0), point(-40.0, 25.0))
  expect clipped.refusal == :unworkable and clipped.draft().snips.is_empty()
  beyond = dragged(point(-40.0, 22.0), point(-40.0, 60.0))
  expect beyond.refusal == :misses_plate and beyond.draft().snips.is_empty()
}

// It's held a little off its middle, as it would be by hand.
fn holding_a_level_snip() -> Gesture {
  plate = dragged(point(0.0, -48.0), point(30.0, -48.0)).draft()
  Gesture(plate, Handle { snip: 0, grip: :middle }, Press { place: point(15.0, -50.0) })
}

test "a snip that's pushed into the spindle waits at its last safe place" {
  var gesture = holding_a_level_snip()
  gesture.move_to(point(15.0, -20.0))
  gesture.move_to(point(15.0, 10.0))
  expect gesture.refusal == :too_near_spindle and gesture.draft().snips[0].from.y == -18.0
  gesture.move_to(point(15.0, -30.0))
  expect gesture.refusal is none and gesture.draft().snips[0].from.y == -28.0
  expect gesture.offcut() is none
}

test "a fine drag goes an eighth as far, and doesn't jump when it turns coarse" {
  var gesture = holding_a_level_snip()
  gesture.move_to(point(15.0, -42.0), is_fine: true)
  expect gesture.draft().snips[0].from.y == -47.0
  gesture.move_to(point(15.0, -40.0))
  expect gesture.draft().snips[0].from.y == -45.0
}

test "a snip slips into a scribed line only if both its ends are close" {
  scribe = Snip { from: point(-10.0, -50.0), to: point(10.0, -50.0) }
  var gesture =
    Gesture(Plate(:starling), none, Press { place: point(-80.0, -48.0) }, scribes: [scribe])
  gesture.move_to(point(80.0, -52.5))
  expect gesture.draft().outline().area().is_near(200.0 * 56.0, 1e-6)
  gesture.move_to(point(80.0, -54.0))
  expect gesture.draft().snips == [Snip { from: point(-80.0, -48.0), to: point(80.0, -54.0) }]
}

fn blank_on_makers_hole(dial: Dial) -> Plate {
  Plate.from_snips(dial.maker.model, dial.maker.hole, []) else panic("a blank has all its holes")
}

test "of two hints that are nearly in line, a snip slips into the one that it's drawn on" {
  dial = Dial(:albatross, 36)
  hint = dial.maker.snips[each(1, 2)]
  var gesture =
    Gesture(blank_on_makers_hole(dial), none, Press { place: hint.from }, scribes: dial.maker.snips)
  gesture.move_to(hint.to)
  expect gesture.draft().snips[0].lies_along(hint)
}

test "on every dial, a snip that's drawn on a hint lies along it, and stays there if it's touched" {
  set_time_limit(120s)
  dial = Dial(each(Model.all), each(1..=dials_a_model))
  hints = dial.maker.snips
  for hint in hints {
    var drawn =
      Gesture(blank_on_makers_hole(dial), none, Press { place: hint.from }, scribes: hints)
    drawn.move_to(hint.to)
    expect drawn.draft().snips[0].lies_along(hint)

    var touched = Gesture(
      drawn.draft(),
      Handle { snip: 0, grip: :to },
      Press { place: hint.to },
      scribes: hints,
    )
    touched.move_to(hint.to + point(0.2, 0.2))
    expect touched.draft().snips[0].lies_along(hint)
  }
}

// Drags as a finger does on a phone, where it reaches 16 mm, with the latest snip still selected.
fn after_drag(plate: Plate, from: Point, to: Point, hints: [Snip]) -> Plate {
  latest = Handle { snip: plate.snips.size - 1, grip: :middle }
  var gesture =
    Gesture(plate, handle_near(plate, latest, from, 16.0), Press { place: from }, scribes: hints)
  for step in 1..=12 { gesture.move_to(from + (to - from) * (F64(step) / 12.0)) }
  gesture.draft()
}

// The plates that come of tracing the hints that are left, in every order and both directions.
fn every_tracing(plate: Plate, left: [Snip], hints: [Snip]) -> List<Plate> {
  if left.is_empty() { return [plate] }
  var plates = List<Plate>()
  for hint in left {
    others = left.filter(other => other != hint)
    plates.append(every_tracing(after_drag(plate, hint.from, hint.to, hints), others, hints))
    plates.append(every_tracing(after_drag(plate, hint.to, hint.from, hints), others, hints))
  }

  plates
}

test "every dial is mended by tracing its hints, in any order and either direction" {
  set_time_limit(120s)
  dial = Dial(each(Model.all), each(1..=dials_a_model))
  hints = dial.maker.snips
  for plate in every_tracing(blank_on_makers_hole(dial), hints, hints) {
    expect plate.snips.size == hints.size and is_mended(dial.stations, curve_of(plate))
  }
}

const level_hint = Snip { from: point(-60.0, -50.0), to: point(60.0, -50.0) }

// Its second end is on the hint's first.
const upright = Snip { from: point(-60.0, 0.0), to: point(-60.0, -50.0) }

fn holding_an_end_on_a_hint(snips: [Snip]) -> Gesture {
  plate = Plate.from_snips(:starling, 2, snips) else panic("these snips spare the spindle")
  Gesture(plate, Handle { snip: 0, grip: :to }, Press { place: upright.to }, scribes: [level_hint])
}

test "a drag is a trace only while it's 12 mm long and within 3 mm of the hint" {
  var gesture = holding_an_end_on_a_hint([upright])
  gesture.move_to(point(-48.5, -50.0))
  expect gesture.draft().snips == [Snip { ..upright, to: point(-48.5, -50.0) }]
  gesture.move_to(point(-48.0, -50.0))
  expect gesture.draft().snips == [upright, Snip { ..level_hint, to: point(-48.0, -50.0) }]
  gesture.move_to(point(20.0, -53.5))
  expect gesture.draft().snips == [Snip { ..upright, to: point(20.0, -53.5) }]
  expect gesture.offcut() is none
  gesture.move_to(point(20.0, -53.0))
  expect gesture.draft().snips == [upright, Snip { ..level_hint, to: point(20.0, -50.0) }]
}

test "a drag that leaves the hint for the spindle is a move, which waits at its last safe place" {
  var gesture = holding_an_end_on_a_hint([upright])
  gesture.move_to(point(20.0, -50.0))
  gesture.move_to(point(0.0, 0.0))
  expect gesture.refusal == :too_near_spindle
  expect gesture.draft().snips == [Snip { ..upright, to: point(20.0, -50.0) }]
}

test "a drag that begins too far from the hint is a move, wherever it ends" {
  plate = holding_an_end_on_a_hint([upright]).draft()
  var gesture = Gesture(
    plate,
    Handle { snip: 0, grip: :to },
    Press { place: point(-60.0, -53.5) },
    scribes: [level_hint],
  )
  gesture.move_to(point(20.0, -50.0))
  expect gesture.draft().snips == [Snip { ..upright, to: point(20.0, -46.5) }]
}

test "a hint that has its snip can't be traced again" {
  var gesture = holding_an_end_on_a_hint([upright, level_hint])
  gesture.move_to(point(20.0, -50.0))
  expect gesture.draft().snips == [Snip { ..upright, to: point(20.0, -50.0) }, level_hint]
}

test "a trace that runs out of bounds, or would slip to under 12 mm, still cuts along the hint" {
  var gesture = holding_an_end_on_a_hint([upright])
  gesture.move_to(each(point(130.0, -50.0), point(-48.25, -53.0)))
  expect gesture.draft().snips == [upright, level_hint]
}

test "a handle waits out its slack, unless the drag is fine, and then goes the whole way" {
  plate = holding_a_level_snip().draft()
  var gesture = Gesture(
    plate,
    Handle { snip: 0, grip: :middle },
    Press { place: point(15.0, -50.0), slack: 4.0 },
  )
  gesture.move_to(point(15.0, -50.0), is_fine: true)
  if each(true, false) {
    gesture.move_to(point(15.0, -49.0), is_fine: true)
    expect gesture.draft().snips[0].from.y == -47.875
  } else {
    gesture.move_to(point(15.0, -46.0))
    expect gesture.draft() == plate
    gesture.move_to(point(15.0, -45.0))
    expect gesture.draft().snips[0].from.y == -43.0
  }
}

// These keep a whole millimeter inside the bounds.
fn is_well_in_bounds(place: Point) -> Bool { place.x.abs() <= 115.0 and -115.0 <= place.y <= 19.0 }

test "wherever a drag begins and ends, its snip is the part of it that's in bounds" (seed: u32) {
  var rng = random.new(seed)
  for _ in 0..20 {
    from = point(F64(rng.between(-122, 122)), F64(rng.between(-122, 26)))
    to = point(F64(rng.between(-400, 400)), F64(rng.between(-400, 300)))
    (drag, gesture) = (Snip { from, to }, dragged(from, to))
    passed =
      List.filled_by(1001, i => from + (to - from) * (F64(i) / 1000.0)).filter(is_well_in_bounds)
    if gesture.draft().snips.first() is some(snip) {
      expect snip.lies_along(drag) and is_between(snip.from, drag) and is_between(snip.to, drag)
      expect passed.all(place => is_between(place, snip))
    } else if passed.size > 1 and (passed[passed.size - 1] - passed[0]).length() >= 12.0 {
      // So much of the drag was in bounds that only its line can be at fault.
      line = Snip.along(from, to, gesture.before.spindle())
      expect gesture.refusal
        == if gesture.before.is_crossed_by(line) { :too_near_spindle } else { :misses_plate }
      expect not (gesture.before.is_crossed_by(line) and line.spares(gesture.before.spindle()))
    }
  }
}

fn is_between(place: Point, ends: Snip) -> Bool {
  ((place - ends.from).length() + (place - ends.to).length()).is_near(ends.length(), 1e-6)
}
