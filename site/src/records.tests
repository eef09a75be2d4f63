// A dial's record, and Restore best.
import test_tabs { open_tab }
import ./helpers {
  Cut, corners, cut, hints_shown, is_mounted_on, none_mended, note, one_without_hints, quick_hold,
  read_logbook, save_elsewhere, snip_count, tags,
}
import ./rules/dial { Dial }

with test_tabs

test "a drag that's still held offers no record" {
  tab = open_tab("/")
  cut(tab, [:a])
  quick_hold(tab, Cut.b.ends().0, Cut.b.ends().1)
  expect tags(tab) == ["K ✓", "B ✓", "W ✓"]
  tab.press("escape")
  tab.pointer_up()
  expect read_logbook(tab) == [none_mended, "1 begun"]
}

test "fewer snips is a better record, which outlasts an Undo" {
  tab = open_tab("/")
  cut(tab, [:c, :a, :b])
  expect read_logbook(tab) == [one_without_hints, "1 3 snips, no hints"]
  tab.click("Snip 1, middle")
  tab.click("Remove")
  expect read_logbook(tab) == [one_without_hints, "1 2 snips, no hints"]
  tab.click("Undo")
  expect read_logbook(tab) == [one_without_hints, "1 2 snips, no hints"] and snip_count(tab) == 3
  tab.click("Restore best")
  expect snip_count(tab) == 2 and tags(tab) == ["K ✓", "B ✓", "W ✓"]
  tab.click("Undo")
  expect snip_count(tab) == 3
}

test "fewer snips with more hints isn't a better record, and hints aren't given back" {
  tab = open_tab("/")
  cut(tab, [:c, :a, :b])
  tab.click("Fresh blank")
  tab.click("Hint")
  cut(tab, [:a, :b])
  expect note(tab).contains("with 2 snips and 1 hint")
  expect read_logbook(tab) == [one_without_hints, "1 3 snips, no hints"]
  tab.click("Restore best")
  expect snip_count(tab) == 3 and hints_shown(tab) == 1
  expect read_logbook(tab) == [one_without_hints, "1 3 snips, no hints"]
}

test "Restore best is offered only for a plate that isn't the record's, and is one Undo step" {
  tab = open_tab("/")
  cut(tab, [:c, :a])
  expect not tab.is_visible("Restore best")
  cut(tab, [:b])
  expect note(tab).starts_with("Mended!") and not tab.is_visible("Restore best")
  best = corners(tab, ".plate")
  tab.press("a")
  tab.press("a")
  tab.click("Restore best")
  expect snip_count(tab) == 3
    and corners(tab, ".plate") == best
    and not tab.is_visible("Restore best")
  expect tab.is_disabled("Remove")
  tab.click("Undo")
  expect snip_count(tab) == 5 and tab.is_visible("Restore best")
}

test "Restore best brings back the record's hole" {
  (tab, dial) = (open_tab("/?radio=linnet&dial=1"), Dial(:linnet, 1))
  save_elsewhere(tab, dial, dial.maker)
  tab.click("Fresh blank")
  tab.reload()
  tab.click("Restore best")
  expect is_mounted_on(tab, dial.maker.hole + 1) and note(tab).starts_with("Mended!")
}
