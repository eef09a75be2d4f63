import test_tabs { BrowserTab, css }
import ../helpers {
  Cut, Hand, corners, number, plate_height, quick_drag, quick_hold, snip_count, tags,
  with_a_level_snip,
}
import ../rules/handle { Grip }
import ../rules/point { polar }

with test_tabs

test "a snip slides by its middle, which gives metal back" {
  tab = with_a_level_snip()
  quick_drag(tab, (0.0, -30.0), (0.0, -50.0))
  expect plate_height(tab) == 50.0 and snip_count(tab) == 1
}

test "a snip swings by one end about the other" {
  tab = with_a_level_snip()
  quick_drag(tab, (60.0, -30.0), (60.0, -80.0))

  // That end is on the blank's rim, so it's now the plate's highest corner.
  expect plate_height(tab) == 80.0
  expect corners(tab, ".plate").all(((x, y)) => x > -60.0 or y > -30.5)
}

test "with Shift held, a snip moves an eighth as far" {
  tab = with_a_level_snip()
  tab.key_down("shift")
  quick_drag(tab, (0.0, -30.0), (0.0, -70.0))
  expect plate_height(tab) == 35.0
}

test "Escape puts a snip back where it was picked up" {
  tab = with_a_level_snip()
  quick_hold(tab, (0.0, -30.0), (0.0, -70.0))
  expect plate_height(tab) == 70.0
  tab.press("escape")
  tab.pointer_up()
  expect plate_height(tab) == 30.0
}

test "a click on the mat puts a snip's ends away, and one on its middle brings them back" {
  tab = with_a_level_snip()
  expect tab.count(css(".handle")) == 3
  quick_drag(tab, (0.0, -80.0), (0.0, -80.0))
  expect tab.count(css(".handle")) == 1
  tab.click(css(".handle"))
  expect tab.count(css(".handle")) == 3
}

const mended: List<Text> = ["K ✓", "B ✓", "W ✓"]
const first_number = (-26.5, -33.0)

fn mended_wren(hand: Hand) -> BrowserTab {
  tab = hand.open_game()
  for it in [Cut.a, Cut.b] { hand.drag(tab, it.ends().0, it.ends().1) }
  tab
}

test "a tap that slips on a snip's number only selects it, and is no Undo step" {
  set_time_limit(120s)
  hand = each(Hand.all)
  slips: List<F64> = if hand == :finger { [0.75, 5.0] } else { [0.75] }
  tab = mended_wren(hand)
  for slip in slips {
    hand.drag(tab, first_number, (first_number.0 + slip, first_number.1))
    expect tab.texts(css(".held")) == ["1"] and tags(tab) == mended
  }

  tab.click("Undo")
  expect snip_count(tab) == 1 and tags(tab) == ["K ✓", "B −8°", "W −45°"]
}

test "once a press has become a drag, it can come back for a tiny move" {
  set_time_limit(120s)
  hand = each(Hand.all)
  tab = mended_wren(hand)
  hand.press(tab, first_number)
  if hand == :finger { hand.move_to(tab, (-16.5, -33.0)) }
  hand.move_to(tab, (-25.0, -33.0))
  hand.let_go(tab)
  expect tags(tab) == ["K +3°", "B +4°", "W +2°"]
  tab.click("Undo")
  expect tags(tab) == mended
}

// The snip is near enough to a hint that any drag at all would slip it on.
const near_a_hint = Snip { from: point(-44.0, 0.0), to: point(-13.0, -66.0) }

test "an end or a number stays put within 8 pixels by finger or 3 by mouse, and moves beyond" {
  set_time_limit(240s)
  (hand, width) =
    each((Hand.finger, 360), (Hand.finger, 700), (Hand.mouse, 360), (Hand.mouse, 1280))
  tab = hand.open_game()
  tab.resize(width, 800)
  hand.drag(tab, (near_a_hint.from.x, near_a_hint.from.y), (near_a_hint.to.x, near_a_hint.to.y))
  tab.click("Hint")
  before = tab.stored(:local, "logbook")
  pixel = 244.0 / tab.bounding_box(css("#bench")).width
  limit = if hand == :finger { 8.0 } else { 3.0 }
  for grip in Grip.all {
    start = grip.place_on(near_a_hint)
    for (pixels, turns) in [(limit, 4), (limit + 0.5, 1)] {
      hand.press(tab, (start.x, start.y))
      for turn in 0..turns {
        place = start + polar(pixels * pixel, F64(turn * 90 + Int(grip) * 30))
        hand.move_to(tab, (place.x, place.y))
      }

      hand.let_go(tab)
      expect tab.name_of(css(".held")) == "Snip 1, {grip.label}"
      expect (tab.stored(:local, "logbook") == before) == (pixels == limit)
      if pixels > limit { tab.press("ctrl+z") }
    }
  }

  tab.click("Undo")
  expect snip_count(tab) == 0 and tab.is_disabled("Undo")
}

test "with Shift held, a snip moves from the first pixel" {
  tab = with_a_level_snip()
  before = number(tab, ".span", "y1")
  tab.key_down("shift")
  quick_drag(tab, (0.0, -30.0), (0.0, -30.4))
  expect number(tab, ".span", "y1").is_near(before - 0.05, 0.001)
}
