import test_tabs { css, open_tab }
import ../helpers { drag, graphed_area, is_mounted_on, note }

with test_tabs

test "remounting changes the curve, and can be undone" {
  tab = open_tab("/")
  tab.click("Starling")
  expect is_mounted_on(tab, 5) and note(tab).contains("Remount")

  // At 90°, the metal is 94 wide and hangs down from the hem, to the plate's edge or the fixed
  // one's.
  expect graphed_area(tab, 90).is_near(94.0 * 74.0, 1.0)
  tab.click("Mount on hole 1")
  expect graphed_area(tab, 90).is_near(94.0 * 54.0, 1.0)
  expect is_mounted_on(tab, 1) and not note(tab).contains("Remount")
  tab.click("Undo")
  expect is_mounted_on(tab, 5)
  tab.press_in("Mount on hole 2", "enter")
  expect is_mounted_on(tab, 2)
}

test "a hole that has been snipped off is refused until the snip is removed" {
  tab = open_tab("/")
  tab.click("Linnet")
  drag(tab, (-10.0, -20.0), (-10.0, -80.0))
  expect tab.count(css(".hole.gone")) == 2
  tab.click("Mount on hole 1")
  expect is_mounted_on(tab, 5) and note(tab).starts_with("That hole has been snipped off.")
  tab.click("Remove")
  tab.click("Mount on hole 1")
  expect is_mounted_on(tab, 1)
}
