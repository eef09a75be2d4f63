import test_tabs { BrowserTab, css, open_tab }
import ../helpers { corners, drag, hold, plate_height }

with test_tabs

fn with_a_level_snip() -> BrowserTab {
  tab = open_tab("/")
  drag(tab, (-60.0, -30.0), (60.0, -30.0))
  tab
}

test "a snip slides by its middle, which gives metal back" {
  tab = with_a_level_snip()
  drag(tab, (0.0, -30.0), (0.0, -50.0))
  expect plate_height(tab) == 50.0 and tab.count(css(".snip")) == 1
}

test "a snip swings by one end about the other" {
  tab = with_a_level_snip()
  drag(tab, (60.0, -30.0), (60.0, -80.0))

  // That end is on the blank's rim, so it's now the plate's highest corner.
  expect plate_height(tab) == 80.0
  expect corners(tab, ".plate").all(((x, y)) => x > -60.0 or y > -30.5)
}

test "with Shift held, a snip moves an eighth as far" {
  tab = with_a_level_snip()
  tab.key_down("shift")
  drag(tab, (0.0, -30.0), (0.0, -70.0))
  expect plate_height(tab) == 35.0
}

test "Escape puts a snip back where it was picked up" {
  tab = with_a_level_snip()
  hold(tab, (0.0, -30.0), (0.0, -70.0))
  expect plate_height(tab) == 70.0
  tab.press("escape")
  tab.pointer_up()
  expect plate_height(tab) == 30.0
}

test "a click on the mat puts a snip's ends away, and one on its middle brings them back" {
  tab = with_a_level_snip()
  expect tab.count(css(".handle")) == 3
  drag(tab, (0.0, -80.0), (0.0, -80.0))
  expect tab.count(css(".handle")) == 1
  tab.click(css(".handle"))
  expect tab.count(css(".handle")) == 3
}
