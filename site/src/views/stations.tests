import test_tabs { css, open_tab, wait }
import ../helpers { knob_angle, note, quick_drag, visit_dial }

with test_tabs

test "each card says how its station sits, and tunes to it" {
  tab = open_tab("/")
  expect tab.texts(css(".stations li")) == [
    "Kettle marked at 40° 34° early",
    "Beacon marked at 104° 81° early",
    "Waltz marked at 161° 118° early",
  ]

  tab.click(css(".station-waltz button"))
  expect knob_angle(tab) == 43.0
    and tab.has_text(css(".program"), "Waltz: Live from the Empty Ballroom")
}

test "a narrow station that falls midway between two degrees is still heard from its card" {
  tab = open_tab("/")
  visit_dial(tab, :linnet, 15)
  tab.click(css(".station-fathom button"))
  expect knob_angle(tab) == 2.0 and tab.count(css(".caption.station-fathom")) == 1
}

// What's left is about 200 by 20, and shares under 2800 mm², where Waltz needs 3764.
test "a station that the plate is too small for is off the dial" {
  tab = open_tab("/")
  quick_drag(tab, (-60.0, -14.0), (60.0, -14.0))
  expect tab.texts(css(".station-waltz .fit")) == ["Off the dial"]
  expect tab.is_disabled(css(".station-waltz button"))
  expect tab.count(css(".station-waltz .lamp, .station-waltz .landing")) == 0
  expect note(tab).starts_with("Kettle comes in 34° early.")
}

test "a sweep lingers at each station, and ends at the last" {
  tab = open_tab("/")
  tab.click("Sweep")
  wait(2s)
  expect knob_angle(tab) == 6.0
  wait(3s)
  expect knob_angle(tab) == 23.0
  wait(10s)
  expect knob_angle(tab) == 43.0 and tab.attribute("Sweep", "aria-pressed") == "false"
}

test "a sweep stops at a second press, or a hand on the knob" {
  tab = open_tab("/")
  tab.press("s")
  wait(1s)
  if each(true, false) { tab.click("Sweep") } else { tab.press_in("Tuning knob", "right") }
  stopped_at = knob_angle(tab)
  wait(10s)
  expect knob_angle(tab) == stopped_at
}
