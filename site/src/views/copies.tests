import test_tabs { BrowserTab, css, open_tab }
import ../helpers { save_elsewhere, snip_count }
import ../rules/dial { Dial }
import ../rules/logbook_copy { LogbookCopy }

with test_tabs

fn everything_stored(tab: BrowserTab) -> List<(Text, Text?)> {
  tab.stored_keys(:local).sorted().map(key => (key, tab.stored(:local, key)))
}

test "a copy is saved by the keyboard, and that changes nothing" {
  tab = open_tab("/?radio=wren&dial=50")
  snips = each(0, 1)
  for _ in 0..snips { tab.press("a") }
  tab.press_in("Logbook", "enter")
  before = everything_stored(tab)
  tab.press("tab")
  tab.press(each("enter", "space"))
  expect tab.downloads().map(file => file.name) == ["tuning-plate-logbook.json"]
  expect everything_stored(tab) == before and tab.is_focused("Save a copy")
  tab.press("escape")
  expect snip_count(tab) == snips and tab.is_enabled("Undo") == (snips == 1)
}

test "a copy has the work that its tab missed, and the work that couldn't be stored" {
  tab = open_tab("/")
  is_full = each(false, true)
  tab.set_storage_full(is_full)
  tab.press("a")
  tab.click("Logbook")
  if not is_full {
    save_elsewhere(tab, Dial(:curlew, 9), Dial(:curlew, 9).maker, is_heard: false)
  }

  tab.click("Save a copy")
  spare = LogbookCopy.read(tab.downloads()[0].text()) else panic("it's a copy")
  expect spare.entries.map((id, _) => id.serial) == if is_full { [1] } else { [1, 9] }
}
