import test_tabs { css, open_blank_tab, open_tab }
import ./helpers {
  area_of, cut, dial_name, hints_shown, none_mended, pick_dial, read_logbook, save_elsewhere,
  snip_count, station_names, tags,
}

with test_tabs

test "each dial keeps its own plate and hints" {
  tab = open_tab("/")
  cut(tab, [:a])
  expect tags(tab) == ["K ✓", "B −8°", "W −45°"]
  tab.click("Another dial")
  expect tab.count(css("dialog")) == 0 and tags(tab) == ["D −41°", "M −91°", "F −131°"]
  expect read_logbook(tab) == [none_mended, "1 begun"]
  tab.click("Hint")
  tab.reload()
  pick_dial(tab, 1)
  expect snip_count(tab) == 1 and tags(tab) == ["K ✓", "B −8°", "W −45°"]
  expect hints_shown(tab) == 0 and tab.is_disabled("Undo")
  expect read_logbook(tab) == [none_mended, "1 begun", "2 begun"]
  pick_dial(tab, 2)
  expect hints_shown(tab) == 1
}

test "a reload brings back the same radio, dial and plate" {
  tab = open_tab("/")
  tab.click("Curlew")
  tab.click("Another dial")
  tab.click("Add a snip")
  (stations, area) = (station_names(tab), area_of(tab, ".plate"))
  tab.reload()
  expect tab.is_visible("The Curlew of 1934, dial 2")
  expect station_names(tab) == stations and area_of(tab, ".plate") == area and snip_count(tab) == 1
}

test "saved text that can't be read gives a new game" {
  tab = open_blank_tab()
  (key, text) = each(
    ("progress", `{"latest":"wren","jobs":[["wren",{"serial":0,"hole":0}]]}`),
    ("logbook", `{"entries":[[{"model":"wren","serial":0},{"plate":{"hole":0}}]]}`),
    ("bookmarks", `{"latest":"wren","serials":[["wren",51]]}`),
  )
  tab.store(:local, key, text)
  tab.visit("/")
  expect tab.is_visible("The Wren of 1924, dial 1")
}

test "another dial goes round after 50, and passes over one that has a record" {
  tab = open_tab("/")
  cut(tab, [:a, :b])
  pick_dial(tab, 50)
  tab.click("Another dial")
  expect dial_name(tab) == "The Wren of 1924, dial 2" and tab.address() == "/?radio=wren&dial=2"
}

test "Next dial passes over a dial that has a record" {
  tab = open_tab("/?radio=albatross&dial=50")
  for serial in [50, 1] {
    save_elsewhere(tab, Dial(:albatross, serial), Dial(:albatross, serial).maker)
  }

  tab.click("Next dial")
  expect dial_name(tab) == "The Albatross of 1947, dial 2"
}
