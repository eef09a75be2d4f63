import test_tabs { css, open_tab }
import ../helpers { area_of, dial_name, snip_count, station_names, visit_dial }

with test_tabs

test "each radio has its own dial and plate, and Undo doesn't reach from one to another" {
  tab = open_tab("/")
  tab.click("Add a snip")
  tab.click("Starling")
  expect station_names(tab) == ["Moth", "Fathom", "Luna", "Waltz"]
  expect area_of(tab, ".plate") == 200.0 * 94.0
  expect tab.is_disabled("Undo") and tab.is_disabled("Remove")
  expect tab.has_text(css(".program"), "Fathom")
  tab.click("Wren")
  expect snip_count(tab) == 1
}

test "another dial asks nothing and clears Undo, and each radio reopens where it was left" {
  tab = open_tab("/")
  first_stations = station_names(tab)
  tab.click("Add a snip")
  tab.click("Another dial")
  expect tab.count(css("dialog")) == 0
  expect snip_count(tab) == 0 and station_names(tab) != first_stations and tab.is_disabled("Undo")
  tab.click("Linnet")
  if each(true, false) { tab.reload() }
  tab.click("Wren")
  expect dial_name(tab) == "The Wren of 1924, dial 2"
  visit_dial(tab, :wren, 1)
  expect snip_count(tab) == 1 and station_names(tab) == first_stations
}
