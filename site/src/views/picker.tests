import test_tabs { BrowserTab, css, open_blank_tab, open_tab }
import ../helpers {
  area_of, corners, cut, dial_name, is_mounted_on, none_mended, note, pick_dial, quick_hold,
  read_logbook, save_elsewhere, snip_count, visit_dial,
}
import ../rules/dial { Dial, dials_a_model }
import ../rules/model { Model }

with test_tabs

fn names(tab: BrowserTab) -> List<Text> { tab.texts(css("#dial .name")) }

test "each radio has its own dial and plate, and Undo doesn't reach from one to another" {
  tab = open_tab("/")
  tab.click("Add a snip")
  tab.click("Starling")
  expect names(tab) == ["Moth", "Fathom", "Luna", "Waltz"]
  expect area_of(tab, ".plate") == 200.0 * 94.0
  expect tab.is_disabled("Undo") and tab.is_disabled("Remove")
  expect tab.has_text(css(".program"), "Fathom")
  tab.click("Wren")
  expect snip_count(tab) == 1
}

test "a reload brings back the same radio, dial and plate" {
  tab = open_tab("/")
  tab.click("Curlew")
  tab.click("Another dial")
  tab.click("Add a snip")
  (stations, area) = (names(tab), area_of(tab, ".plate"))
  tab.reload()
  expect tab.is_visible("The Curlew of 1934, dial 2")
  expect names(tab) == stations and area_of(tab, ".plate") == area and snip_count(tab) == 1
}

test "another dial asks nothing and clears Undo, and each radio reopens where it was left" {
  tab = open_tab("/")
  first_stations = names(tab)
  tab.click("Add a snip")
  tab.click("Another dial")
  expect tab.count(css("dialog")) == 0
  expect snip_count(tab) == 0 and names(tab) != first_stations and tab.is_disabled("Undo")
  tab.click("Linnet")
  if each(true, false) { tab.reload() }
  tab.click("Wren")
  expect dial_name(tab) == "The Wren of 1924, dial 2"
  visit_dial(tab, :wren, 1)
  expect snip_count(tab) == 1 and names(tab) == first_stations
}

test "two tabs share their work, and neither can undo or nudge what the other has removed" {
  (first, second) = (open_tab("/"), open_tab("/"))
  first.click("Add a snip")
  second.click("Fresh blank")
  first.press("up")
  expect snip_count(first) == 0 and first.is_disabled("Undo") and first.is_disabled("Deeper")

  second.click("Linnet")
  second.click("Add a snip")
  first.click("Add a snip")
  first.click("Add a snip")
  expect first.is_visible("The Wren of 1924, dial 1")
  second.reload()
  expect snip_count(first) == 2 and snip_count(second) == 1
}

test "the game goes on when nothing can be saved" {
  tab = open_tab("/")
  tab.set_storage_full(true)
  tab.click("Add a snip")
  tab.click("Add a snip")
  tab.click("Deeper")
  expect snip_count(tab) == 2

  // The work lasts for the visit, though it was never saved.
  tab.click("Another dial")
  expect read_logbook(tab) == [none_mended, "1 begun"]
  pick_dial(tab, 1)
  expect snip_count(tab) == 2
}

test "saved text that can't be read gives a new game" {
  tab = open_blank_tab()
  (key, text) = each(
    ("progress", `{"latest":"wren","jobs":[["wren",{"serial":0,"hole":0}]]}`),
    ("logbook", `{"entries":[[{"model":"wren","serial":0},{"plate":{"hole":0}}]]}`),
    ("bookmarks", `{"latest":"wren","serials":[["wren",51]]}`),
  )
  tab.store(:local, key, text)
  tab.visit("/")
  expect tab.is_visible("The Wren of 1924, dial 1")
}

// This is written out, so that it stays what a player has in their browser when the code changes.
const saved_nightjar = `{"latest":"nightjar","jobs":[["nightjar",{"serial":17,"hole":0,"snips":[`
  + `{"from":{"x":-64,"y":0},"to":{"x":-70.35,"y":-18.6}},`
  + `{"from":{"x":-70.35,"y":-18.6},"to":{"x":-50.42,"y":-59.09}},`
  + `{"from":{"x":-50.42,"y":-59.09},"to":{"x":-22.5,"y":-59.06}},`
  + `{"from":{"x":-22.5,"y":-59.06},"to":{"x":23.07,"y":-44.17}}`
  + `],"hints":1,"was_mended":true}]]}`

test "a plate that an earlier visit saved still mends its dial" {
  tab = open_blank_tab()
  tab.store(:local, "progress", saved_nightjar)
  tab.visit("/")
  expect tab.is_visible("The Nightjar of 1938, dial 17")
  expect names(tab) == ["Sleeper", "Luna", "Fathom", "Kettle", "Moth"]
  expect note(tab).starts_with("Mended! Every station is on its mark, with 4 snips and 1 hint.")
}

test "an earlier save is taken in once, whatever a tab that runs the earlier page saves next" {
  tab = open_blank_tab()
  tab.store(:local, "progress", saved_nightjar)
  tab.visit("/")
  tab.store(:local, "progress", `{"jobs":[["nightjar",{"serial":18,"hole":4}]]}`)
  tab.visit("/")
  expect dial_name(tab) == "The Nightjar of 1938, dial 17" and note(tab).starts_with("Mended!")

  tab.click("Fresh blank")
  tab.store(:local, "progress", saved_nightjar)
  tab.visit("/")
  expect dial_name(tab) == "The Nightjar of 1938, dial 17" and snip_count(tab) == 0
}

// The rules' tests run as native code, but a player's dials are made by the page's JavaScript.
test "the page makes the same 300 dials as the rules' tests do" {
  set_time_limit(240s)
  model = each(Model.all)
  tab = open_tab("/")
  tab.click(model.title)
  for serial in 1..=dials_a_model {
    dial = Dial(model, serial)
    tab.store(:local, "logbook", none)
    save_elsewhere(tab, dial, dial.maker)
    expect tab.texts(css(".stations li"))
      == dial.stations.map(it => "{it.broadcast.title} marked at {it.mark}° On its mark")
    tab.click("Another dial")
  }
}

test "a drag is dropped when another tab changes the plate, so letting go can't erase that" {
  (first, second) = (open_tab("/"), open_tab("/"))
  quick_hold(first, (-60.0, -30.0), (60.0, -30.0))
  expect snip_count(first) == 1
  second.press("a")
  second.press("a")
  first.pointer_up()
  expect snip_count(first) == 2 and snip_count(second) == 2 and first.is_disabled("Undo")
}

test "Restore best is offered only for a plate that isn't the record's, and is one Undo step" {
  tab = open_tab("/")
  cut(tab, [:c, :a])
  expect not tab.is_visible("Restore best")
  cut(tab, [:b])
  expect note(tab).starts_with("Mended!") and not tab.is_visible("Restore best")
  best = corners(tab, ".plate")
  tab.press("a")
  tab.press("a")
  tab.click("Restore best")
  expect snip_count(tab) == 3
    and corners(tab, ".plate") == best
    and not tab.is_visible("Restore best")
  expect tab.is_disabled("Remove")
  tab.click("Undo")
  expect snip_count(tab) == 5 and tab.is_visible("Restore best")
}

test "Restore best brings back the record's hole" {
  (tab, dial) = (open_tab("/?radio=linnet&dial=1"), Dial(:linnet, 1))
  save_elsewhere(tab, dial, dial.maker)
  tab.click("Fresh blank")
  tab.reload()
  tab.click("Restore best")
  expect is_mounted_on(tab, dial.maker.hole + 1) and note(tab).starts_with("Mended!")
}
