// Whole visits, from the cases of the ticket for copies. views/logbook.tests has its eighth.
import json
import test_tabs { BrowserTab, css, open_tab }
import ./helpers {
  agree_to_replace, corners, cut, dial_name, hints_shown, is_mounted_on, load_copy, load_message,
  newest_hint, none_mended, note, one_without_hints, pick_dial, question, quick_drag, read_logbook,
  read_open_logbook, snip_count, stored_logbook, tags,
}
import ./rules/dial { Dial, dials_a_model }
import ./rules/logbook { Logbook }
import ./rules/model { Model }

with test_tabs

const copied_wren: List<Text> = [one_without_hints, "1 2 snips, no hints", "2 begun"]

fn save_copy(tab: BrowserTab) -> List<u8> {
  tab.click("Logbook")
  tab.click("Save a copy")
  tab.press("escape")
  [file] = tab.downloads() else panic("it should download one file")
  if file.name != "tuning-plate-logbook.json" { panic("the file is {file.name}") }
  file.body
}

// The work that the copy is made of, which is done in another browser.
fn play_on_laptop() -> BrowserTab {
  tab = open_tab("/", browser: "laptop")
  cut(tab, [:a, :b])
  pick_dial(tab, 2)
  tab.click("Hint")
  cut(tab, [:a])
  tab.click("Linnet")
  tab.click("Mount on hole 1")
  for _ in 0..2 {
    tab.click("Hint")
    (from, to) = newest_hint(tab)
    quick_drag(tab, from, to)
  }

  tab
}

fn the_copy() -> List<u8> {
  laptop = play_on_laptop()
  file = save_copy(laptop)
  laptop.close()
  file
}

test "saving a copy leaves the same dial out, with its Undo" {
  set_time_limit(120s)
  tab = play_on_laptop()
  _ = save_copy(tab)
  expect dial_name(tab) == "The Linnet of 1927, dial 1" and note(tab).starts_with("Mended!")
  tab.click("Undo")
  expect snip_count(tab) == 1
}

test "a copy brings all its work to a new game, and loading it again changes nothing" {
  set_time_limit(120s)
  laptop = play_on_laptop()
  file = save_copy(laptop)
  tab = open_tab("/")
  tab.click("Logbook")
  load_copy(tab, file)
  expect question(tab) is none and load_message(tab) == "Loaded 3 dials"
  expect read_open_logbook(tab) == copied_wren
  tab.press("escape")
  expect tab.texts(css("[role=tab]"))[..3] == ["Wren (mended)", "Linnet (mended)", "Starling"]
  expect dial_name(tab) == "The Wren of 1924, dial 1" and tags(tab) == ["K ✓", "B ✓", "W ✓"]

  tab.reload()
  pick_dial(tab, 2)
  expect snip_count(tab) == 1 and hints_shown(tab) == 1
  expect tags(tab) == ["D −27°", "M −28°", "F −58°"]
  tab.click(css("[role=tab]", showing: "Linnet"))
  expect is_mounted_on(tab, 1)
  expect read_logbook(tab) == ["1 of 50 mended, 0 without hints", "1 2 snips, 2 hints"]
  expect stored_logbook(tab) == stored_logbook(laptop)

  tab.click("Logbook")
  load_copy(tab, file)
  expect question(tab) is none and load_message(tab) == "Loaded 3 dials"
  expect stored_logbook(tab) == stored_logbook(laptop)
}

test "a copy replaces a snipped plate only once that's agreed to" {
  set_time_limit(120s)
  (file, tab) = (the_copy(), open_tab("/"))
  pick_dial(tab, 3)
  cut(tab, [:c])
  with_c = corners(tab, ".plate")
  pick_dial(tab, 1)
  cut(tab, [:c])
  tab.click("Logbook")
  load_copy(tab, file)
  expect question(tab) == "Replace the plate on 1 dial?"
  tab.click("Cancel")
  expect read_open_logbook(tab) == [none_mended, "1 begun", "3 begun"]
  tab.press("escape")
  expect corners(tab, ".plate") == with_c and tab.is_enabled("Undo")

  tab.click("Logbook")
  load_copy(tab, file)
  agree_to_replace(tab)
  expect load_message(tab) == "Loaded 3 dials"
  expect read_open_logbook(tab) == copied_wren + ["3 begun"]
  tab.press("escape")
  expect snip_count(tab) == 2 and tags(tab) == ["K ✓", "B ✓", "W ✓"] and tab.is_disabled("Undo")
  pick_dial(tab, 3)
  expect corners(tab, ".plate") == with_c
}

test "a dial that's untouched in the copy stays out, with its Undo" {
  set_time_limit(120s)
  (file, tab) = (the_copy(), open_tab("/"))
  pick_dial(tab, 3)
  cut(tab, [:c])
  tab.click("Logbook")
  load_copy(tab, file)
  expect question(tab) is none and load_message(tab) == "Loaded 3 dials"
  tab.press("escape")
  expect dial_name(tab) == "The Wren of 1924, dial 3" and snip_count(tab) == 1
  tab.click("Undo")
  expect snip_count(tab) == 0
}

test "files that aren't copies are refused one after another, and change nothing" {
  set_time_limit(120s)
  (file, tab) = (the_copy(), open_tab("/"))
  cut(tab, [:a])
  before = tab.stored(:local, "logbook")
  tab.click("Logbook")
  picture: List<u8> = [0x89, 'P', 'N', 'G', 13, 10, 26, 10, 0, 0, 0, 13]
  others: List<List<u8>> = [
    [],
    concat(["hello"]),
    concat(["[1, 2, 3]"]),
    picture,
    file[..file.size / 2].list(),
  ]
  for other in others {
    load_copy(tab, other)
    expect load_message(tab) == "That isn't a copy of a logbook."
  }

  expect read_open_logbook(tab) == [none_mended, "1 begun"]
  tab.press("escape")
  expect tags(tab) == ["K ✓", "B −8°", "W −45°"] and tab.stored(:local, "logbook") == before
  tab.click("Undo")
  expect snip_count(tab) == 0
}

test "a copy of a new game loads no dials" {
  tab = open_tab("/")
  file = save_copy(tab)
  cut(tab, [:a])
  tab.click("Logbook")
  load_copy(tab, file)
  expect question(tab) is none and load_message(tab) == "Loaded 0 dials"
  tab.press("escape")
  expect tags(tab) == ["K ✓", "B −8°", "W −45°"] and tab.is_enabled("Undo")
}

test "a copy carries all 300 dials" {
  set_time_limit(240s)
  var logbook = Logbook()
  for model in Model.all {
    for serial in 1..=dials_a_model {
      dial = Dial(model, serial)
      logbook.mount(dial, logbook.entry(dial.id), dial.maker)
    }
  }

  laptop = open_tab("/", browser: "laptop")
  laptop.store(:local, "logbook", json.encode(logbook))
  (file, tab) = (save_copy(laptop), open_tab("/"))
  tab.click("Logbook")
  load_copy(tab, file)
  expect load_message(tab) == "Loaded 300 dials" and stored_logbook(tab) == logbook
  tab.press("escape")
  for model in Model.all {
    tab.click(css("[role=tab]", showing: model.title))
    expect read_logbook(tab)[0] == "50 of 50 mended, 50 without hints"
  }
}
