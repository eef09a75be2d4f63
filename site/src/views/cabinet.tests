import test_tabs { css, open_tab }
import ../helpers {
  area_of, corners, degree_at, knob_angle, number, plate_height, quick_drag, quick_hold,
  station_names, tune_to,
}

with test_tabs

test "the dial prints each station at its mark, and the lamps are bunched at one end" {
  tab = open_tab("/")
  expect station_names(tab) == ["Kettle", "Beacon", "Waltz"]

  // Each is 1600 / √(1 + overlap / 615), for 547, 2019 and 3764 mm².
  expect tab.texts(css("#dial .kilohertz")) == ["1164", "774", "600"]
  classes = [".station-kettle", ".station-beacon", ".station-waltz"]
  expect classes.map(it => degree_at(number(tab, "{it} .name", "x"))) == [40.0, 104.0, 161.0]
  expect classes.map(it => degree_at(number(tab, "{it} .lamp", "cx"))) == [6.0, 23.0, 43.0]
}

test "the readings, the needle and both pictures follow the knob" {
  tab = open_tab("/")
  tune_to(tab, 0)
  expect tab.texts(css("#reading, #overlap")) == ["0.0 cm² shared", "1600 kHz at 0°"]
  tune_to(tab, 90)
  expect tab.texts(css("#overlap")) == ["78.1 cm² shared"]
  expect area_of(tab, "#porthole .shared").is_near(7808.0, 2.0)
  expect area_of(tab, "#bench polygon.shared").is_near(7808.0, 2.0)
  expect degree_at(number(tab, "#dial .needle", "x1")) == 90.0

  // It's the left half that has gone in, and it now hangs to the left of the spindle.
  expect corners(tab, "#bench polygon.shared").all(((x, y)) => x <= -6.0 and y <= 6.0)
  expect corners(tab, "#porthole .shared").all(((x, y)) => x <= 6.0 and y >= 6.0)
}

test "the porthole and the readings follow a snip before it's let go" {
  tab = open_tab("/")
  tune_to(tab, 90)
  quick_hold(tab, (-60.0, -30.0), (60.0, -30.0))
  expect area_of(tab, "#porthole .moving").is_near(area_of(tab, ".plate"), 2.0)
  expect corners(tab, "#porthole .moving").all(((x, _)) => -30.5 < x <= 6.0)

  // That's a strip 36 wide, and about 92 long below the hem.
  expect tab.has_text(css("#overlap"), "33.")
}

test "the knob turns as far as it's twisted, and stops at the end" {
  tab = open_tab("/")
  tune_to(tab, 20)
  tab.point_at(css("#knob"), 0.0, -30.0)
  tab.pointer_down()
  tab.point_at(css("#knob"), 90.0, 0.0)
  expect knob_angle(tab).is_near(110.0, 1.5)
  tab.point_at(css("#knob"), 0.0, 200.0)
  expect knob_angle(tab) == 180.0
  tab.pointer_up()
  tab.point_at(css("#knob"), 30.0, 0.0)
  expect knob_angle(tab) == 180.0
}

test "the needle can be dragged along the dial" {
  tab = open_tab("/")
  tab.point_at(css("#dial"), 38.0 + 2.6 * 50.0, 60.0)
  tab.pointer_down()
  expect knob_angle(tab) == 50.0
  tab.point_at(css("#dial"), -30.0, 60.0)
  tab.pointer_up()
  tab.point_at(css("#dial"), 300.0, 60.0)
  expect knob_angle(tab) == 0.0
}

test "the knob's keys leave the selected snip alone" {
  tab = open_tab("/")
  quick_drag(tab, (-60.0, -30.0), (60.0, -30.0))
  tab.press_in("Tuning knob", "shift+up")
  expect knob_angle(tab) == 33.0 and plate_height(tab) == 30.0
}
