import test_tabs { BrowserTab, css, open_tab }
import ../helpers {
  area_of, cut, ends_of, note, number, plate_height, quick_drag, quick_hold, snip_count, tags,
  with_a_level_snip,
}

with test_tabs

// How far the selected snip's ends are above the holes. A pointer is only good to about a pixel, so
// tests compare this with what it was before.
fn end_heights(tab: BrowserTab) -> (F64, F64) {
  (-number(tab, ".selected .span", "y1"), -number(tab, ".selected .span", "y2"))
}

fn rise_since(tab: BrowserTab, before: (F64, F64)) -> (F64, F64) {
  now = end_heights(tab)
  ((now.0 - before.0).round_to(3), (now.1 - before.1).round_to(3))
}

test "Deeper and Shallower move the selected handle by a tenth of a millimeter" {
  tab = with_a_level_snip()
  before = end_heights(tab)
  for _ in 0..3 { tab.click("Deeper") }
  expect rise_since(tab, before) == (-0.3, -0.3)
  tab.click("Snip 1, second end")
  tab.click("Shallower")
  expect rise_since(tab, before) == (-0.3, -0.2)
}

test "Deeper swings a snip by its selected end, and ten presses are one Undo step" {
  tab = open_tab("/")
  quick_drag(tab, (-42.0, 0.0), (-34.0, -17.0))
  expect tags(tab)[..2] == ["K ✓", "B −8°"]
  quick_drag(tab, (-42.0, 0.0), (-42.0, 0.0))
  for _ in 0..10 { tab.click("Deeper") }
  expect tags(tab)[..2] == ["K +1°", "B −10°"]
  tab.click("Undo")
  expect tags(tab)[..2] == ["K ✓", "B −8°"]
}

test "a snip whose ends are as far out as they go can't slide further, and that's no Undo step" {
  tab = open_tab("/")
  quick_drag(tab, (-120.0, 20.0), (20.0, -120.0))
  expect tags(tab) == ["K −34°", "B −73°", "W −91°"]
  before = ends_of(tab, ".span")
  tab.click("Shallower")
  expect ends_of(tab, ".span") == before
  tab.click("Undo")
  expect snip_count(tab) == 0
}

test "the arrow keys nudge a snip, and a run of nudges is undone at once" {
  tab = with_a_level_snip()
  before = end_heights(tab)
  tab.press("up")
  tab.press("shift+up")
  expect rise_since(tab, before) == (1.1, 1.1)
  tab.press("ctrl+z")
  expect rise_since(tab, before) == (0.0, 0.0)
  tab.press("ctrl+shift+z")
  expect rise_since(tab, before) == (1.1, 1.1)
}

test "an arrow key nudges a millimeter with Shift, and not at all with Alt or Ctrl" {
  tab = open_tab("/")
  cut(tab, [:a])
  before = ends_of(tab, ".span")
  for key in ["alt+up", "ctrl+up"] {
    tab.press(key)
    expect ends_of(tab, ".span") == before
  }

  tab.press("shift+left")
  expect tags(tab) == ["K −2°", "B −9°", "W −46°"]
  tab.press("shift+right")
  expect tags(tab) == ["K ✓", "B −8°", "W −45°"]
}

test "nudges stop short of the spindle" {
  tab = open_tab("/")
  quick_drag(tab, (-60.0, -10.5), (60.0, -10.5))
  for _ in 0..5 { tab.press("shift+down") }
  expect 8.0 <= end_heights(tab).0 < 9.0 and note(tab).contains("too near the spindle")
}

test "a snip can be made, swung and removed by the keyboard alone" {
  tab = open_tab("/")
  expect tab.is_disabled("Deeper") and tab.is_disabled("Remove") and tab.is_disabled("Undo")
  whole = area_of(tab, ".plate")
  tab.press("a")

  // A chord that's 75 mm from the middle of a disk cuts off 2267 mm².
  expect (whole - area_of(tab, ".plate")).is_near(2267.0, 15.0)
  before = end_heights(tab)
  tab.press_in("Snip 1, first end", "shift+down")
  expect rise_since(tab, before) == (-1.0, 0.0)
  tab.press("delete")
  expect area_of(tab, ".plate") == whole and tab.is_disabled("Remove")
}

test "Tab selects each handle that it passes, so Remove takes the last snip" {
  tab = open_tab("/")
  cut(tab, [:a, :c])
  tab.click("Snip 1, middle")
  for _ in 0..20 {
    if not tab.is_focused("Remove") { tab.press("tab") }
  }

  expect tab.is_focused("Remove")
  tab.press("enter")
  expect snip_count(tab) == 1 and tags(tab) == ["K ✓", "B −8°", "W −45°"]
}

test "the thirteenth snip is refused" {
  tab = open_tab("/")
  for _ in 0..13 { tab.click("Add a snip") }
  expect snip_count(tab) == 12 and note(tab).contains("12 snips at most")
}

test "a fresh blank can be undone, and a new snip ends what could be redone" {
  tab = with_a_level_snip()
  tab.click("Fresh blank")
  expect plate_height(tab) == 100.0 and tab.is_disabled("Fresh blank")
  tab.click("Undo")
  expect plate_height(tab) == 30.0 and tab.is_enabled("Redo")
  tab.click("Add a snip")
  expect tab.is_disabled("Redo")
}

test "undoing or removing the snip that's being dragged ends the drag" {
  tab = with_a_level_snip()
  quick_hold(tab, (0.0, -30.0), (0.0, -50.0))
  tab.press(each("ctrl+z", "backspace"))
  tab.point_at(css("#bench"), 0.0, -60.0)
  tab.pointer_up()
  expect plate_height(tab) == 100.0 and snip_count(tab) == 0
}

test "a snip that has been undone is no longer selected" {
  tab = open_tab("/")
  tab.click("Add a snip")
  tab.click("Undo")
  tab.press("up")
  expect tab.is_disabled("Deeper") and tab.is_enabled("Redo")
}

test "Escape leaves the save, Undo and Redo as they were" {
  tab = with_a_level_snip()
  tab.click("Add a snip")
  tab.click("Undo")
  saved = tab.stored(:local, "logbook")
  quick_hold(tab, each((0.0, -30.0), (-80.0, -15.0)), (20.0, -20.0))
  expect tab.count(css(".curve-before")) == 1
  tab.press("escape")
  tab.pointer_up()
  expect tab.stored(:local, "logbook") == saved and tab.is_enabled("Redo")
  tab.click("Undo")
  expect plate_height(tab) == 100.0 and tab.is_disabled("Undo")
}

test "letting go saves the plate that was shown, even while a move is being refused" {
  tab = with_a_level_snip()
  quick_hold(tab, (0.0, -30.0), (0.0, -20.0))
  tab.point_at(css("#bench"), 0.0, 15.0)
  shown = area_of(tab, ".plate")
  expect note(tab).contains("too near the spindle") and plate_height(tab) <= 20.0
  tab.pointer_up()
  tab.reload()
  expect area_of(tab, ".plate") == shown
}
