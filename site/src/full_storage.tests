// Work that's done while the browser's storage is full.
import test_tabs { BrowserTab, css, open_tab }
import ./helpers {
  cut, dial_name, load_copy, load_message, pick_dial, read_logbook, read_open_logbook, snip_count,
  tags,
}
import ./rules/dial { Dial }
import ./rules/logbook { Logbook }
import ./rules/logbook_copy { LogbookCopy, write_copy }

with test_tabs

const one_without_hints = "1 of 50 mended, 1 without hints"

fn shows_notice(tab: BrowserTab) -> Bool {
  tab.has_text(css("body"), "Your changes couldn't be saved on this device.")
}

fn hints(tab: BrowserTab) -> Int { tab.count(css("line.scribe")) }

// Snip A couldn't be saved, and the player has dismissed the notice.
fn holding_a_snip() -> BrowserTab {
  tab = open_tab("/")
  tab.set_storage_full(true)
  cut(tab, [:a])
  tab.click("Dismiss")
  expect not shows_notice(tab)
  tab
}

test "once there's room, a change saves the held work, and keeps another tab's" {
  first = holding_a_snip()
  first.set_storage_full(false)
  open_tab("/?radio=wren&dial=2").click("Hint")
  first.click("Logbook")
  expect read_open_logbook(first) == ["0 of 50 mended, 0 without hints", "1 begun", "2 begun"]
  first.click("Save a copy")
  spare = LogbookCopy.read(first.downloads()[0].text()) else panic("it's a copy")
  expect spare.entries.map((id, entry) => (id.serial, entry.standing(:wren))).sorted_by(it => it.0)
    == [(1, :begun), (2, :begun)]
  first.press("escape")
  cut(first, [:b])
  first.reload()
  expect snip_count(first) == 2
  expect read_logbook(first) == [one_without_hints, "1 2 snips, no hints", "2 begun"]
  pick_dial(first, 2)
  expect hints(first) == 1
}

test "on a dial that both tabs changed, the saved plate stays, with the held record" {
  first = holding_a_snip()
  cut(first, [:b])
  expect shows_notice(first)
  first.set_storage_full(false)
  second = open_tab("/?radio=wren&dial=1")
  second.click("Hint")
  cut(second, [:c])
  just_c = tags(second)
  pick_dial(first, 2)
  cut(first, [:a])
  expect not shows_notice(first)
  first.reload()
  expect dial_name(first) == "The Wren of 1924, dial 2" and snip_count(first) == 1
  expect read_logbook(first) == [one_without_hints, "1 2 snips, no hints", "2 begun"]
  pick_dial(first, 1)
  expect snip_count(first) == 1 and tags(first) == just_c and hints(first) == 1
  first.click("Restore best")
  expect tags(first) == ["K ✓", "B ✓", "W ✓"]
}

test "a dismissed notice returns for each load that can't be saved, and can be dismissed there" {
  (tab, dial) = (holding_a_snip(), Dial(:linnet, 1))
  var logbook = Logbook()
  logbook.take_hint(dial.id, logbook.entry(dial.id))
  tab.click("Logbook")
  for _ in 0..2 {
    load_copy(tab, write_copy(logbook))
    expect load_message(tab) == "Loaded 1 dial" and shows_notice(tab)
    tab.click("Dismiss")
    expect not shows_notice(tab) and tab.is_visible("Save a copy")
  }
}

test "where you left off is saved again once there's room, even if another tab saved first" {
  first = holding_a_snip()
  pick_dial(first, 7)
  first.click("Linnet")
  first.set_storage_full(false)
  _ = open_tab("/?radio=curlew&dial=9")
  first.click("Curlew")
  expect dial_name(first) == "The Curlew of 1934, dial 9"
  first.click("Starling")
  first.visit("/")
  expect dial_name(first) == "The Starling of 1931, dial 1"
  first.click("Wren")
  expect dial_name(first) == "The Wren of 1924, dial 7"
}
