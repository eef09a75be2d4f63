import test_tabs { BrowserTab, css, open_tab }
import ../helpers {
  Hand, blank_on, corners, graphed_area, is_mounted_on, note, number, quick_drag, save_elsewhere,
  snip_count, tags,
}
import ../rules/dial { Dial }
import ../rules/model { Model }
import ../rules/point { point, polar }

with test_tabs

test "remounting changes the curve, and can be undone" {
  tab = open_tab("/")
  tab.click("Starling")
  expect is_mounted_on(tab, 5) and note(tab).contains("Remount")

  // At 90°, the metal is 94 wide and hangs down from the hem, to the plate's edge or the fixed
  // one's.
  expect graphed_area(tab, 90).is_near(94.0 * 74.0, 1.0)
  tab.click("Mount on hole 1")
  expect graphed_area(tab, 90).is_near(94.0 * 54.0, 1.0)
  expect is_mounted_on(tab, 1) and not note(tab).contains("Remount")
  tab.click("Undo")
  expect is_mounted_on(tab, 5)
  tab.press_in("Mount on hole 2", "enter")
  expect is_mounted_on(tab, 2)
}

test "a hole that has been snipped off is refused until the snip is removed" {
  tab = open_tab("/")
  tab.click("Linnet")
  quick_drag(tab, (-10.0, -20.0), (-10.0, -80.0))
  expect tab.count(css(".hole.gone")) == 2
  tab.click("Mount on hole 1")
  expect is_mounted_on(tab, 5) and note(tab).starts_with("That hole has been snipped off.")
  tab.click("Remove")
  tab.click("Mount on hole 1")
  expect is_mounted_on(tab, 1)
}

const uncut_tags: List<Text> = ["M −27°", "B −55°", "D −48°"]
const snipped_tags: List<Text> = ["M +50°", "B +11°", "D ✓"]

const first_hole = (-40.0, 0.0)
const across = (-28.0, -70.0)

fn linnet_on_hole_2(hand: Hand) -> BrowserTab {
  tab = hand.open_game(phone_width: 390)
  tab.click("Linnet")
  tab.click("Mount on hole 2")
  expect tags(tab) == uncut_tags
  tab
}

test "a drag from a hole cuts as it does the other way, and one Undo takes that back" {
  set_time_limit(120s)
  hand = each(Hand.all)
  tab = linnet_on_hole_2(hand)
  for (from, to) in [(across, first_hole), (first_hole, across)] {
    hand.drag(tab, from, to)
    expect snip_count(tab) == 1 and is_mounted_on(tab, 2) and tags(tab) == snipped_tags
    tab.click("Undo")
    expect snip_count(tab) == 0 and is_mounted_on(tab, 2)
  }
}

test "a snip from just beside a hole begins at the very point that was pressed" {
  set_time_limit(120s)
  hand = each(Hand.all)
  tab = linnet_on_hole_2(hand)
  hand.drag(tab, (-52.0, 0.0), (-40.0, -70.0))
  expect snip_count(tab) == 1 and tags(tab) == ["M +19°", "B −2°", "D −11°"]
}

test "a snip's end that's drawn over a hole is picked up by pressing it" {
  set_time_limit(120s)
  hand = each(Hand.all)
  tab = linnet_on_hole_2(hand)
  hand.drag(tab, first_hole, across)
  hand.drag(tab, first_hole, (-60.0, 0.0))
  expect snip_count(tab) == 1 and is_mounted_on(tab, 2) and tags(tab) == ["M +6°", "B +3°", "D −6°"]
}

test "a drag from the spindle is refused, and the note says why" {
  set_time_limit(120s)
  hand = each(Hand.all)
  tab = linnet_on_hole_2(hand)
  hand.drag(tab, (-20.0, 0.0), (-20.0, -70.0))
  expect note(tab).starts_with("That’s too near the spindle.") and snip_count(tab) == 0
}

test "a drag from a hole shows what letting go would give, and Escape cancels it" {
  set_time_limit(120s)
  hand = each(Hand.all)
  tab = linnet_on_hole_2(hand)
  hand.hold(tab, first_hole, across)
  expect tags(tab) == snipped_tags and tab.count(css(".stroke")) == 1
  expect tab.count(css(".curve-before")) == 1
  tab.press("escape")
  hand.let_go(tab)
  expect snip_count(tab) == 0 and is_mounted_on(tab, 2) and tags(tab) == uncut_tags
}

test "an unsteady click or tap mounts the plate" {
  set_time_limit(120s)
  hand = each(Hand.all)
  tab = linnet_on_hole_2(hand)
  hand.drag(tab, (0.0, 0.0), (0.0, -2.0))
  expect snip_count(tab) == 0 and is_mounted_on(tab, 3)
  expect tags(tab) == ["M −31°", "B −71°", "D −72°"]
}

// What the page shows while the drag is held, and after it's let go. Then it's taken back.
fn readings_of_drag(tab: BrowserTab, hand: Hand, from: (F64, F64), to: (F64, F64)) -> List<Text> {
  (readings, snips) = (css(".tag, .note p, .handle"), snip_count(tab))
  tab.click("Snip 1, middle")
  hand.hold(tab, from, to)
  held = tab.texts(readings)
  hand.let_go(tab)
  after = tab.texts(readings)
  expect snip_count(tab) == snips + 1 or tab.count(css(".note.refused")) == 1
  if snip_count(tab) > snips { tab.click("Undo") }
  held + after
}

test "on every radio, a drag from any hole does what it does from the bare mat at its other end" {
  set_time_limit(240s)
  (model, hand) = (each(Model.all), each(Hand.all))
  tab = hand.open_game(phone_width: 390)
  tab.click(model.title)

  // This snip takes the first hole off, where there are five.
  hand.drag(tab, (-10.0, -80.0), (-25.0, -20.0))
  outline = corners(tab, ".plate")
  for hole in model.holes() {
    on_hole = (hole.x, hole.y)
    on_mat = (hole.x + 50.0, -30.0)
    expected = readings_of_drag(tab, hand, on_mat, on_hole)
    expect readings_of_drag(tab, hand, on_hole, on_mat) == expected
    expect corners(tab, ".plate") == outline and is_mounted_on(tab, model.holes().size)
  }
}

test "a drag that's brought back to its hole neither cuts nor mounts" {
  set_time_limit(120s)
  hand = each(Hand.all)
  tab = linnet_on_hole_2(hand)
  hand.hold(tab, first_hole, across)
  hand.move_to(tab, first_hole)
  hand.let_go(tab)
  expect snip_count(tab) == 0 and is_mounted_on(tab, 2) and tags(tab) == uncut_tags
}

type Interruption = nothing | escape | escape_and_stray_tap | other_tab

fn interrupt(tab: BrowserTab, interruption: Interruption) {
  match interruption {
    :nothing => {}
    :escape => tab.press("escape")
    :escape_and_stray_tap => {
      tab.press("escape")
      tab.finger_down(css("#bench"), 90.0, -90.0, finger: 2)
      tab.finger_up(finger: 2)
    }
    :other_tab => save_elsewhere(tab, Dial(:linnet, 1), blank_on(:linnet, 1), more_hints: 1)
  }
}

// On so narrow a screen, the browser still takes a finger that has gone 12.5 mm for a tap.
test "a press that has been 12 mm away never mounts, whatever happens on the way" {
  set_time_limit(240s)
  (hand, interruption) = (each(Hand.all), each(Interruption.all))
  tab = linnet_on_hole_2(hand)
  if hand == :finger { tab.resize(280, 700) }

  // The first would be a snip, and the second is refused as too near the spindle.
  for (farthest, is_early) in [((-40.0, -12.5), false), ((-27.5, 0.0), true)] {
    hand.press(tab, first_hole)
    if is_early { interrupt(tab, interruption) }
    hand.move_to(tab, farthest)
    if not is_early { interrupt(tab, interruption) }
    hand.move_to(tab, first_hole)
    hand.let_go(tab)
    expect snip_count(tab) == 0 and is_mounted_on(tab, 2)
  }

  hand.drag(tab, first_hole, first_hole)
  expect is_mounted_on(tab, 1)
}

test "a click that no pointer made mounts the plate, even after a drag" {
  tab = linnet_on_hole_2(:mouse)
  Hand.mouse.drag(tab, (-20.0, 0.0), (-20.0, -70.0))
  tab.fire_event("Mount on hole 4", "click")
  expect is_mounted_on(tab, 4)
}

test "a click that slips off its hole still mounts, as long as it stays within 12 mm" {
  set_time_limit(120s)
  tab = linnet_on_hole_2(:mouse)
  Hand.mouse.drag(tab, (4.0, 0.0), (4.0, -11.0))
  expect snip_count(tab) == 0 and is_mounted_on(tab, 3)
}

test "a finger cuts from anywhere along the straight edge, except by the spindle" {
  set_time_limit(120s)
  tab = linnet_on_hole_2(:finger)
  for step in -9..=9 {
    x = F64(step) * 6.0
    Hand.finger.drag(tab, (x, 4.0), (x, -70.0))
    if (x + 20.0).abs() < 8.0 {
      expect note(tab).starts_with("That’s too near the spindle.")
    } else {
      expect number(tab, ".span", "x1").is_near(x, 0.1)
      tab.click("Undo")
    }

    expect snip_count(tab) == 0 and is_mounted_on(tab, 2)
  }
}

test "a snip's number over a hole is picked up, and a click on another hole leaves it selected" {
  set_time_limit(120s)
  hand = each(Hand.all)
  tab = linnet_on_hole_2(hand)
  hand.drag(tab, (-40.0, -18.0), (-40.0, 18.0))
  hand.drag(tab, first_hole, (-60.0, 0.0))
  expect snip_count(tab) == 1 and number(tab, ".span", "x1").is_near(-60.0, 0.1)
  hand.drag(tab, (20.0, 0.0), (20.0, -2.0))
  expect is_mounted_on(tab, 4) and tab.texts(css(".held")) == ["1"]
}

// Chromium sends this touch to the hole, whose bore is under the finger too.
test "a finger that's on a snip's end picks it up, even if it's nearer the middle of a hole" {
  set_time_limit(120s)
  tab = linnet_on_hole_2(:finger)
  Hand.finger.drag(tab, (-36.0, 3.0), across)
  Hand.finger.drag(tab, (-39.0, 3.0), (-60.0, 3.0))
  expect snip_count(tab) == 1 and number(tab, ".span", "x1").is_near(-57.0, 0.1)
}

test "round a hole, a press picks a snip's end or number up wherever that's drawn" {
  set_time_limit(240s)
  (hand, is_number) = (each(Hand.all), each(false, true))
  tab = linnet_on_hole_2(hand)
  radius = (if is_number { 3.8 } else { 2.8 }) * (if hand == :finger { 1.6 } else { 1.0 })
  for degrees in 0..360 by 90 {
    middle = point(-40.0, 0.0) + polar(5.0, F64(degrees + 45))
    start = if is_number { middle.y + 15.0 } else { middle.y }
    hand.drag(tab, (middle.x, start), (middle.x, start - 30.0))
    for toward in 0..360 by 60 {
      place = middle + polar(radius - 0.5, F64(toward))
      hand.press(tab, (place.x, place.y))
      expect tab.count(css(".stroke")) == 0 and tab.count(css(".held")) == 1
      hand.let_go(tab)
    }

    tab.click("Remove")
  }
}

test "a drag from a hole that's beside a snip's end, and not on it, leaves that snip as it was" {
  set_time_limit(120s)
  hand = each(Hand.all)
  tab = linnet_on_hole_2(hand)
  hand.drag(tab, (-47.0, 0.0), (-47.0, -70.0))
  hand.drag(tab, first_hole, across)
  expect snip_count(tab) == 2 and tags(tab) == snipped_tags
  expect number(tab, ".snip:not(.selected) .span", "x1").is_near(-47.0, 0.1)
}

test "a tap inside the rim of a snip's number or end selects it, and one clear of that mounts" {
  set_time_limit(120s)
  (from, to, handle, last_tag) = each(
    ((-50.0, 18.0), (-50.0, -18.0), "Snip 1, middle", "D −82°"),
    ((-49.0, 0.0), (-49.0, -60.0), "Snip 1, first end", "D −81°"),
  )

  tab = Hand.finger.open_game()
  tab.click("Linnet")
  Hand.finger.drag(tab, from, to)
  Hand.finger.press(tab, (-45.0, 0.0))
  Hand.finger.let_go(tab)
  expect is_mounted_on(tab, 5) and tags(tab) == ["M −29°", "B −67°", last_tag]
  expect tab.name_of(css(".held")) == handle
  Hand.finger.press(tab, first_hole)
  Hand.finger.let_go(tab)
  expect is_mounted_on(tab, 1)
  if from.0 == -50.0 { expect tags(tab) == ["M +55°", "B +15°", "D −3°"] }
}
