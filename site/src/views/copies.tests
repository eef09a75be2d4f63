import json
import test_tabs { BrowserTab, css, open_tab, wait }
import ../helpers {
  Hand, agree_to_replace, blank_on, corners, cut, dial_name, download_copy, hints_shown,
  is_mounted_on, load_copy, load_message, newest_hint, none_mended, note, one_without_hints,
  pick_dial, question, quick_drag, read_logbook, read_open_logbook, save_elsewhere, snip_count,
  stored_logbook, tags,
}
import ../rules/dial { Dial, DialId, dials_a_model }
import ../rules/logbook { Logbook }
import ../rules/model { Model }

with test_tabs

fn everything_stored(tab: BrowserTab) -> List<(Text, Text?)> {
  tab.stored_keys(:local).sorted().map(key => (key, tab.stored(:local, key)))
}

const copied_wren: List<Text> = [one_without_hints, "1 2 snips, no hints", "2 begun"]

// The work that the copy is made of, which is done in another browser.
fn play_on_laptop() -> BrowserTab {
  tab = open_tab("/", browser: "laptop")
  cut(tab, [:a, :b])
  pick_dial(tab, 2)
  tab.click("Hint")
  cut(tab, [:a])
  tab.click("Linnet")
  tab.click("Mount on hole 1")
  for _ in 0..2 {
    tab.click("Hint")
    (from, to) = newest_hint(tab)
    quick_drag(tab, from, to)
  }

  tab
}

fn the_copy() -> List<u8> {
  laptop = play_on_laptop()
  file = download_copy(laptop)
  laptop.close()
  file
}

// A copy in which the Linnet's first few dials have been remounted on hole 1.
fn remounted_copy(dials: Int) -> Text {
  var logbook = Logbook()
  for serial in 1..=dials {
    dial = Dial(:linnet, serial)
    logbook.mount(dial, logbook.entry(dial.id), blank_on(:linnet, 0))
  }

  write_copy(logbook)
}

fn stored_holes(tab: BrowserTab) -> List<Int> {
  [1, 2, 3].map(serial => stored_logbook(tab).entry(DialId { model: :linnet, serial }).plate.hole)
}

test "saving a copy leaves the same dial out, with its Undo" {
  set_time_limit(120s)
  tab = play_on_laptop()
  _ = download_copy(tab)
  expect dial_name(tab) == "The Linnet of 1927, dial 1" and note(tab).starts_with("Mended!")
  tab.click("Undo")
  expect snip_count(tab) == 1
}

test "a copy is saved by the keyboard, and that changes nothing" {
  tab = open_tab("/?radio=wren&dial=50")
  snips = each(0, 1)
  for _ in 0..snips { tab.press("a") }
  tab.press_in("Logbook", "enter")
  before = everything_stored(tab)
  tab.press("tab")
  tab.press(each("enter", "space"))
  expect tab.downloads().map(file => file.name) == ["tuning-plate-logbook.json"]
  expect everything_stored(tab) == before and tab.is_focused("Save a copy")
  tab.press("escape")
  expect snip_count(tab) == snips and tab.is_enabled("Undo") == (snips == 1)
}

test "a copy has the work that its tab missed, and the work that couldn't be stored" {
  tab = open_tab("/")
  is_full = each(false, true)
  tab.set_storage_full(is_full)
  tab.press("a")
  tab.click("Logbook")
  if not is_full {
    save_elsewhere(tab, Dial(:curlew, 9), Dial(:curlew, 9).maker, is_heard: false)
  }

  tab.click("Save a copy")
  spare = LogbookCopy.read(tab.downloads()[0].text()) else panic("it's a copy")
  expect spare.entries.map((id, _) => id.serial) == if is_full { [1] } else { [1, 9] }
}

test "a copy brings all its work to a new game, and loading it again changes nothing" {
  set_time_limit(120s)
  laptop = play_on_laptop()
  file = download_copy(laptop)
  tab = open_tab("/")
  tab.click("Logbook")
  load_copy(tab, file)
  expect question(tab) is none and load_message(tab) == "Loaded 3 dials"
  expect read_open_logbook(tab) == copied_wren
  tab.press("escape")
  expect tab.texts(css("[role=tab]"))[..3] == ["Wren (mended)", "Linnet (mended)", "Starling"]
  expect dial_name(tab) == "The Wren of 1924, dial 1" and tags(tab) == ["K ✓", "B ✓", "W ✓"]

  tab.reload()
  pick_dial(tab, 2)
  expect snip_count(tab) == 1 and hints_shown(tab) == 1
  expect tags(tab) == ["D −27°", "M −28°", "F −58°"]
  tab.click(css("[role=tab]", showing: "Linnet"))
  expect is_mounted_on(tab, 1)
  expect read_logbook(tab) == ["1 of 50 mended, 0 without hints", "1 2 snips, 2 hints"]
  expect stored_logbook(tab) == stored_logbook(laptop)

  tab.click("Logbook")
  load_copy(tab, file)
  expect question(tab) is none and load_message(tab) == "Loaded 3 dials"
  expect stored_logbook(tab) == stored_logbook(laptop)
}

test "a copy of a new game loads no dials" {
  tab = open_tab("/")
  file = download_copy(tab)
  cut(tab, [:a])
  tab.click("Logbook")
  load_copy(tab, file)
  expect question(tab) is none and load_message(tab) == "Loaded 0 dials"
  tab.press("escape")
  expect tags(tab) == ["K ✓", "B −8°", "W −45°"] and tab.is_enabled("Undo")
}

test "a copy carries all 300 dials" {
  set_time_limit(240s)
  var logbook = Logbook()
  for model in Model.all {
    for serial in 1..=dials_a_model {
      dial = Dial(model, serial)
      logbook.mount(dial, logbook.entry(dial.id), dial.maker)
    }
  }

  laptop = open_tab("/", browser: "laptop")
  laptop.store(:local, "logbook", json.encode(logbook))
  (file, tab) = (download_copy(laptop), open_tab("/"))
  tab.click("Logbook")
  load_copy(tab, file)
  expect load_message(tab) == "Loaded 300 dials" and stored_logbook(tab) == logbook
  tab.press("escape")
  for model in Model.all {
    tab.click(css("[role=tab]", showing: model.title))
    expect read_logbook(tab)[0] == "50 of 50 mended, 50 without hints"
  }
}

test "a dial that's untouched in the copy stays out, with its Undo" {
  set_time_limit(120s)
  (file, tab) = (the_copy(), open_tab("/"))
  pick_dial(tab, 3)
  cut(tab, [:c])
  tab.click("Logbook")
  load_copy(tab, file)
  expect question(tab) is none and load_message(tab) == "Loaded 3 dials"
  tab.press("escape")
  expect dial_name(tab) == "The Wren of 1924, dial 3" and snip_count(tab) == 1
  tab.click("Undo")
  expect snip_count(tab) == 0
}

test "an older copy takes away no record and gives no hint back" {
  (tab, dial) = (open_tab("/?radio=linnet&dial=1"), Dial(:linnet, 1))
  save_elsewhere(tab, dial, dial.maker, more_hints: 1)
  tab.click("Logbook")
  load_copy(tab, remounted_copy(1))
  agree_to_replace(tab)
  expect load_message(tab) == "Loaded 1 dial"
  expect read_open_logbook(tab) == ["1 of 50 mended, 0 without hints", "1 2 snips, 1 hint"]
  tab.press("escape")
  expect snip_count(tab) == 0 and hints_shown(tab) == 1
  tab.click("Restore best")
  expect snip_count(tab) == 2
}

test "a load clears Undo if it changes the dial's hints, but not if its work is the same" {
  tab = open_tab("/?radio=linnet&dial=1")
  tab.click("Mount on hole 1")
  tab.click("Logbook")
  hints = each(0, 1)
  load_copy(tab, remounted_copy(1).replace(`"hints":0`, `"hints":` + "{hints}"))
  expect load_message(tab) == "Loaded 1 dial"
  tab.press("escape")
  expect hints_shown(tab) == hints and tab.is_enabled("Undo") == (hints == 0)
}

test "a copy replaces a snipped plate only once that's agreed to" {
  set_time_limit(120s)
  (file, tab) = (the_copy(), open_tab("/"))
  pick_dial(tab, 3)
  cut(tab, [:c])
  with_c = corners(tab, ".plate")
  pick_dial(tab, 1)
  cut(tab, [:c])
  tab.click("Logbook")
  load_copy(tab, file)
  expect question(tab) == "Replace the plate on 1 dial?"
  tab.click("Cancel")
  expect read_open_logbook(tab) == [none_mended, "1 begun", "3 begun"]
  tab.press("escape")
  expect corners(tab, ".plate") == with_c and tab.is_enabled("Undo")

  tab.click("Logbook")
  load_copy(tab, file)
  agree_to_replace(tab)
  expect load_message(tab) == "Loaded 3 dials"
  expect read_open_logbook(tab) == copied_wren + ["3 begun"]
  tab.press("escape")
  expect snip_count(tab) == 2 and tags(tab) == ["K ✓", "B ✓", "W ✓"] and tab.is_disabled("Undo")
  pick_dial(tab, 3)
  expect corners(tab, ".plate") == with_c
}

test "a tab that missed a save asks before a copy replaces that plate" {
  tab = open_tab("/")
  tab.click("Logbook")
  save_elsewhere(tab, Dial(:linnet, 2), blank_on(:linnet, 2), is_heard: false)
  load_copy(tab, remounted_copy(3))
  expect question(tab) == "Replace the plate on 1 dial?"
}

test "a plate that another tab cuts while the question is showing isn't replaced unasked" {
  tab = open_tab("/")
  save_elsewhere(tab, Dial(:linnet, 1), blank_on(:linnet, 1))
  tab.click("Logbook")
  load_copy(tab, remounted_copy(3))
  (serial, again, holes) = each(
    (1, "Replace the plate on 1 dial?", [2, 4, 4]),
    (2, "Replace the plates on 2 dials?", [1, 2, 4]),
  )

  save_elsewhere(tab, Dial(:linnet, serial), blank_on(:linnet, 2), is_heard: each(true, false))
  agree_to_replace(tab)
  expect question(tab) == again and stored_holes(tab) == holes
  agree_to_replace(tab)
  expect load_message(tab) == "Loaded 3 dials" and stored_holes(tab) == [0, 0, 0]
}

test "other work that's done in another tab during the question is kept, and it isn't asked again" {
  (first, second) = (open_tab("/?radio=linnet&dial=1"), open_tab("/?radio=linnet&dial=1"))
  second.click("Mount on hole 2")
  first.click("Logbook")
  load_copy(first, remounted_copy(2))
  second.click("Hint")
  save_elsewhere(first, Dial(:linnet, 3), blank_on(:linnet, 2), is_heard: false)
  agree_to_replace(first)
  expect load_message(first) == "Loaded 2 dials" and stored_holes(first) == [0, 0, 2]
  expect is_mounted_on(second, 1) and hints_shown(second) == 1
  expect second.is_disabled("Undo")
}

test "a copy that can't be stored is loaded for the visit, and asks about unstored plates too" {
  tab = open_tab("/?radio=linnet&dial=1")
  tab.set_storage_full(true)
  tab.click("Mount on hole 3")
  tab.click("Logbook")
  load_copy(tab, remounted_copy(2))
  expect question(tab) == "Replace the plate on 1 dial?"
  agree_to_replace(tab)
  expect read_open_logbook(tab) == [none_mended, "1 begun", "2 begun"]
  expect tab.has_text(css("body"), "Your changes couldn't be saved")
}

test "files that aren't copies are refused one after another, and change nothing" {
  set_time_limit(120s)
  (file, tab) = (the_copy(), open_tab("/"))
  cut(tab, [:a])
  before = tab.stored(:local, "logbook")
  tab.click("Logbook")
  picture: List<u8> = [0x89, 'P', 'N', 'G', 13, 10, 26, 10, 0, 0, 0, 13]
  others: List<List<u8>> = [
    [],
    concat(["hello"]),
    concat(["[1, 2, 3]"]),
    picture,
    file[..file.size / 2].list(),
  ]
  for other in others {
    load_copy(tab, other)
    expect load_message(tab) == "That isn't a copy of a logbook."
  }

  expect read_open_logbook(tab) == [none_mended, "1 begun"]
  tab.press("escape")
  expect tags(tab) == ["K ✓", "B −8°", "W −45°"] and tab.stored(:local, "logbook") == before
  tab.click("Undo")
  expect snip_count(tab) == 0
}

test "a load that's refused or canceled changes nothing, and the logbook stays open" {
  tab = open_tab("/?radio=linnet&dial=1")
  tab.click("Mount on hole 3")
  save_elsewhere(tab, Dial(:linnet, 2), blank_on(:linnet, 2))
  _ = open_tab("/?radio=curlew&dial=5")
  tab.click("Logbook")
  before = everything_stored(tab)
  tab.focus("Load a copy")
  way = each("escape", "cancel", "refused")
  if way == "refused" {
    load_copy(tab, remounted_copy(3).replace(`"hole":0`, `"hole":5`))
    expect load_message(tab) == "That isn't a copy of a logbook."
  } else {
    load_copy(tab, remounted_copy(3))
    expect question(tab) == "Replace the plates on 2 dials?"
    if way == "escape" { tab.press("escape") } else { tab.click("Cancel") }
    wait(1s)
    expect load_message(tab) == ""
  }

  expect question(tab) is none and tab.is_focused("Load a copy")
  expect everything_stored(tab) == before
  tab.press("escape")
  expect is_mounted_on(tab, 3) and tab.is_enabled("Undo")
}

test "both buttons and a message fit a phone, and cover no dial that has the focus" {
  tab = Hand.finger.open_game()
  tab.tap("Logbook")
  load_copy(tab, "hello")
  expect not tab.overflows_horizontally(css(".logbook, .copies, .copies > *"))
  for box in tab.bounding_boxes(css(".copies > button, .copies > p")) {
    expect box.x >= 0.0 and box.x + box.width <= 360.0 and box.y + box.height <= 700.0
  }

  tab.focus(css("#dial-1"))
  for row in 1..10 {
    tab.press("down")
    expect not tab.bounding_box(css("#dial-{row * 5 + 1}"))
      .overlaps(tab.bounding_box(css(".copies")))
  }
}

test "a message comes again after an empty line, so that a screen reader repeats it" {
  tab = open_tab("/")
  tab.click("Logbook")
  load_copy(tab, "hello")
  tab.type(css("input[type=file]"), "copy.json")
  expect load_message(tab) == ""
  wait(1s)
  expect load_message(tab) == "That isn't a copy of a logbook."
}
