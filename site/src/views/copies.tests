import test_tabs { BrowserTab, css, open_tab, wait }
import ../helpers {
  Hand, agree_to_replace, blank_on, hints_shown, is_mounted_on, load_copy, load_message,
  none_mended, question, read_open_logbook, save_elsewhere, snip_count, stored_logbook,
}
import ../rules/dial { Dial, DialId }
import ../rules/logbook { Logbook }

with test_tabs

fn everything_stored(tab: BrowserTab) -> List<(Text, Text?)> {
  tab.stored_keys(:local).sorted().map(key => (key, tab.stored(:local, key)))
}

test "a copy is saved by the keyboard, and that changes nothing" {
  tab = open_tab("/?radio=wren&dial=50")
  snips = each(0, 1)
  for _ in 0..snips { tab.press("a") }
  tab.press_in("Logbook", "enter")
  before = everything_stored(tab)
  tab.press("tab")
  tab.press(each("enter", "space"))
  expect tab.downloads().map(file => file.name) == ["tuning-plate-logbook.json"]
  expect everything_stored(tab) == before and tab.is_focused("Save a copy")
  tab.press("escape")
  expect snip_count(tab) == snips and tab.is_enabled("Undo") == (snips == 1)
}

test "a copy has the work that its tab missed, and the work that couldn't be stored" {
  tab = open_tab("/")
  is_full = each(false, true)
  tab.set_storage_full(is_full)
  tab.press("a")
  tab.click("Logbook")
  if not is_full {
    save_elsewhere(tab, Dial(:curlew, 9), Dial(:curlew, 9).maker, is_heard: false)
  }

  tab.click("Save a copy")
  spare = LogbookCopy.read(tab.downloads()[0].text()) else panic("it's a copy")
  expect spare.entries.map((id, _) => id.serial) == if is_full { [1] } else { [1, 9] }
}

// A copy in which the Linnet's first few dials have been remounted on hole 1.
fn remounted_copy(dials: Int) -> Text {
  var logbook = Logbook()
  for serial in 1..=dials {
    dial = Dial(:linnet, serial)
    logbook.mount(dial, logbook.entry(dial.id), blank_on(:linnet, 0))
  }

  write_copy(logbook)
}

fn stored_holes(tab: BrowserTab) -> List<Int> {
  [1, 2, 3].map(serial => stored_logbook(tab).entry(DialId { model: :linnet, serial }).plate.hole)
}

test "a load that's refused or canceled changes nothing, and the logbook stays open" {
  tab = open_tab("/?radio=linnet&dial=1")
  tab.click("Mount on hole 3")
  save_elsewhere(tab, Dial(:linnet, 2), blank_on(:linnet, 2))
  _ = open_tab("/?radio=curlew&dial=5")
  tab.click("Logbook")
  before = everything_stored(tab)
  tab.focus("Load a copy")
  way = each("escape", "cancel", "refused")
  if way == "refused" {
    load_copy(tab, remounted_copy(3).replace(`"hole":0`, `"hole":5`))
    expect load_message(tab) == "That isn't a copy of a logbook."
  } else {
    load_copy(tab, remounted_copy(3))
    expect question(tab) == "Replace the plates on 2 dials?"
    if way == "escape" { tab.press("escape") } else { tab.click("Cancel") }
    wait(1s)
    expect load_message(tab) == ""
  }

  expect question(tab) is none and tab.is_focused("Load a copy")
  expect everything_stored(tab) == before
  tab.press("escape")
  expect is_mounted_on(tab, 3) and tab.is_enabled("Undo")
}

test "an older copy takes away no record and gives no hint back" {
  (tab, dial) = (open_tab("/?radio=linnet&dial=1"), Dial(:linnet, 1))
  save_elsewhere(tab, dial, dial.maker, more_hints: 1)
  tab.click("Logbook")
  load_copy(tab, remounted_copy(1))
  agree_to_replace(tab)
  expect load_message(tab) == "Loaded 1 dial"
  expect read_open_logbook(tab) == ["1 of 50 mended, 0 without hints", "1 2 snips, 1 hint"]
  tab.press("escape")
  expect snip_count(tab) == 0 and hints_shown(tab) == 1
  tab.click("Restore best")
  expect snip_count(tab) == 2
}

test "a load clears Undo if it changes the dial's hints, but not if its work is the same" {
  tab = open_tab("/?radio=linnet&dial=1")
  tab.click("Mount on hole 1")
  tab.click("Logbook")
  hints = each(0, 1)
  load_copy(tab, remounted_copy(1).replace(`"hints":0`, `"hints":` + "{hints}"))
  expect load_message(tab) == "Loaded 1 dial"
  tab.press("escape")
  expect hints_shown(tab) == hints and tab.is_enabled("Undo") == (hints == 0)
}

test "a tab that missed a save asks before a copy replaces that plate" {
  tab = open_tab("/")
  tab.click("Logbook")
  save_elsewhere(tab, Dial(:linnet, 2), blank_on(:linnet, 2), is_heard: false)
  load_copy(tab, remounted_copy(3))
  expect question(tab) == "Replace the plate on 1 dial?"
}

test "a plate that another tab cuts while the question is showing isn't replaced unasked" {
  tab = open_tab("/")
  save_elsewhere(tab, Dial(:linnet, 1), blank_on(:linnet, 1))
  tab.click("Logbook")
  load_copy(tab, remounted_copy(3))
  (serial, again, holes) = each(
    (1, "Replace the plate on 1 dial?", [2, 4, 4]),
    (2, "Replace the plates on 2 dials?", [1, 2, 4]),
  )

  save_elsewhere(tab, Dial(:linnet, serial), blank_on(:linnet, 2), is_heard: each(true, false))
  agree_to_replace(tab)
  expect question(tab) == again and stored_holes(tab) == holes
  agree_to_replace(tab)
  expect load_message(tab) == "Loaded 3 dials" and stored_holes(tab) == [0, 0, 0]
}

test "other work that's done in another tab during the question is kept, and it isn't asked again" {
  (first, second) = (open_tab("/?radio=linnet&dial=1"), open_tab("/?radio=linnet&dial=1"))
  second.click("Mount on hole 2")
  first.click("Logbook")
  load_copy(first, remounted_copy(2))
  second.click("Hint")
  save_elsewhere(first, Dial(:linnet, 3), blank_on(:linnet, 2), is_heard: false)
  agree_to_replace(first)
  expect load_message(first) == "Loaded 2 dials" and stored_holes(first) == [0, 0, 2]
  expect is_mounted_on(second, 1) and hints_shown(second) == 1
  expect second.is_disabled("Undo")
}

test "both buttons and a message fit a phone, and cover no dial that has the focus" {
  tab = Hand.finger.open_game()
  tab.tap("Logbook")
  load_copy(tab, "hello")
  expect not tab.overflows_horizontally(css(".logbook, .copies, .copies > *"))
  for box in tab.bounding_boxes(css(".copies > button, .copies > p")) {
    expect box.x >= 0.0 and box.x + box.width <= 360.0 and box.y + box.height <= 700.0
  }

  tab.focus(css("#dial-1"))
  for row in 1..10 {
    tab.press("down")
    expect not tab.bounding_box(css("#dial-{row * 5 + 1}"))
      .overlaps(tab.bounding_box(css(".copies")))
  }
}

test "a message comes again after an empty line, so that a screen reader repeats it" {
  tab = open_tab("/")
  tab.click("Logbook")
  load_copy(tab, "hello")
  tab.type(css("input[type=file]"), "copy.json")
  expect load_message(tab) == ""
  wait(1s)
  expect load_message(tab) == "That isn't a copy of a logbook."
}

test "a copy that can't be stored is loaded for the visit, and asks about unstored plates too" {
  tab = open_tab("/?radio=linnet&dial=1")
  tab.set_storage_full(true)
  tab.click("Mount on hole 3")
  tab.click("Logbook")
  load_copy(tab, remounted_copy(2))
  expect question(tab) == "Replace the plate on 1 dial?"
  agree_to_replace(tab)
  expect read_open_logbook(tab) == [none_mended, "1 begun", "2 begun"]
  expect tab.has_text(css("body"), "Your changes couldn't be saved")
}
