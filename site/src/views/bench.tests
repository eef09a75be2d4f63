import test_tabs { css, open_tab }
import ../helpers {
  Hand, area_of, corners, ends_of, graphed_area, note, plate_height, quick_drag, quick_hold,
  snip_count, tags, tune_to,
}
import ../rules/handle { Grip }

with test_tabs

test "a drag snips the plate, and the graph bends before the pointer is let go" {
  tab = open_tab("/")
  quick_hold(tab, (-60.0, -30.0), (60.0, -30.0))

  // At 180°, a strip that's 24 deep and about 196 wide lies over the fixed plate.
  expect graphed_area(tab, 180).is_near(4700.0, 60.0)
  expect tab.count(css(".curve-before")) == 1
  tab.pointer_up()
  expect plate_height(tab) == 30.0 and tab.count(css(".curve-before")) == 0
  expect graphed_area(tab, 180).is_near(4700.0, 60.0)

  // The whole blank is 16,888 mm².
  expect (area_of(tab, ".plate") + area_of(tab, ".offcut")).is_near(16_888.0, 3.0)
}

test "a click, or a drag through the spindle, leaves the plate whole" {
  tab = open_tab("/")
  quick_drag(tab, (-40.0, -40.0), (-38.0, -40.0))
  expect plate_height(tab) == 100.0
  quick_drag(tab, (-60.0, -3.0), (60.0, -3.0))
  expect plate_height(tab) == 100.0 and note(tab).starts_with("That’s too near the spindle.")
  quick_drag(tab, (-60.0, -30.0), (60.0, -30.0))
  expect not note(tab).contains("spindle")
}

test "with Shift held, a new snip is an eighth as long as its drag" {
  tab = open_tab("/")
  tab.key_down("shift")
  Hand.mouse.drag(tab, (-60.0, -40.0), (20.0, -40.0))
  expect snip_count(tab) == 0 and tab.is_disabled("Undo")
  Hand.mouse.drag(tab, (-60.0, -40.0), (100.0, -40.0))
  expect snip_count(tab) == 1 and tags(tab) == ["K −34°", "B −81°", "W −99°"]
  expect (ends_of(tab, ".span").to - point(-40.0, -40.0)).length() < 0.01
}

test "Escape drops a snip that's half made" {
  tab = open_tab("/")
  quick_hold(tab, (-60.0, -30.0), (60.0, -30.0))
  tab.press("escape")
  tab.point_at(css("#bench"), 60.0, -40.0)
  tab.pointer_up()
  expect plate_height(tab) == 100.0
}

test "leaving for another tab drops a snip that's half made" {
  tab = open_tab("/")
  quick_hold(tab, (-60.0, -30.0), (60.0, -30.0))
  expect snip_count(tab) == 1
  tab.hide()
  tab.show()
  expect snip_count(tab) == 0
  tab.pointer_up()
  expect snip_count(tab) == 0 and tab.is_disabled("Undo")
}

test "an interrupted touch cuts nothing, and a second finger doesn't take over" {
  tab = open_tab("/")
  tab.finger_down(css("#bench"), -60.0, -30.0)
  tab.finger_move(css("#bench"), 60.0, -30.0)
  tab.finger_down(css("#bench"), 20.0, -80.0, finger: 2)
  tab.finger_move(css("#bench"), 60.0, -80.0, finger: 2)
  tab.finger_up(finger: 2)
  expect plate_height(tab) == 30.0
  tab.cancel_touch()
  expect plate_height(tab) == 100.0
}

test "a palm that the screen rejects doesn't cancel the snip that's being drawn" {
  tab = open_tab("/")
  quick_hold(tab, (-60.0, -30.0), (60.0, -30.0))
  tab.finger_down(css("#bench"), 90.0, 10.0)
  tab.cancel_touch()
  tab.pointer_up()
  expect plate_height(tab) == 30.0
}

test "a station's line lies along the fixed plate's edge when the knob is at its mark" {
  tab = open_tab("/")
  tab.click("Linnet")
  tab.click("Mount on hole 2")
  tune_to(tab, 37)
  edge = ends_of(tab, ".station-moth .ray")

  // The hatched metal touches the line at the hem and at the rim, and is all on its left.
  margins = corners(tab, "#bench polygon.shared").map(((x, y)) => edge.margin(point(x, y)))
  expect margins.count(margin => margin.abs() < 0.05) == 2 and margins.all(margin => margin < 0.05)
}

test "a drag that runs off the mat, or begins at its edge, cuts along its own line" {
  set_time_limit(120s)
  hand = each(Hand.all)
  inner = (-11.0, -66.0)
  tab = hand.open_game()
  for (from, to) in [(inner, (-57.5, 33.0)), (inner, (-73.0, 66.0)), ((-53.75, 25.0), inner)] {
    hand.hold(tab, from, to)
    stroke = ends_of(tab, ".stroke")
    hand.let_go(tab)
    snip = ends_of(tab, ".span")
    expect tags(tab) == ["K ✓", "B −8°", "W −45°"] and stroke.lies_along(snip)
    for grip in [Grip.from, Grip.to] {
      end = grip.place_on(snip)
      hand.drag(tab, (end.x, end.y), (end.x, end.y))
      expect tab.name_of(css(".held")) == "Snip 1, {grip.label}" and snip_count(tab) == 1
    }

    tab.click("Fresh blank")
  }
}
