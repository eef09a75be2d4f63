// Saves from before the logbook.
import test_tabs { css, open_blank_tab, open_tab }
import ./helpers {
  dial_name, hints_shown, none_mended, note, read_logbook, snip_count, station_names,
}

with test_tabs

// The earlier page wrote this.
const earlier_save = `{"latest":"linnet","jobs":[["wren",{"serial":2,"hole":0,"snips":[`
  + `{"from":{"x":-41.99920181973728,"y":-0.0023273149887330646},`
  + `"to":{"x":-10.999785757888816,"y":-66.0010642403503}}`
  + `],"hints":1,"was_mended":true}],["linnet",{"serial":1,"hole":0,"snips":[`
  + `{"from":{"x":-81,"y":0},"to":{"x":-66.97913380160203,"y":-70.28304644146434}},`
  + `{"from":{"x":-66.97913380160203,"y":-70.28304644146434},`
  + `"to":{"x":29.817687671509205,"y":-74.87030366520253}}`
  + `],"hints":2,"was_mended":true}]]}`

test "a save from before the logbook opens with its work, its record and its ticks" {
  tab = open_blank_tab()
  tab.store(:local, "progress", earlier_save)
  tab.visit("/")
  expect dial_name(tab) == "The Linnet of 1927, dial 1"
  expect read_logbook(tab) == ["1 of 50 mended, 0 without hints", "1 2 snips, 2 hints"]
  tab.reload()
  expect tab.texts(css("[role=tab]"))[..3] == ["Wren (mended)", "Linnet (mended)", "Starling"]
  tab.click(css("[role=tab]", showing: "Wren"))
  expect dial_name(tab) == "The Wren of 1924, dial 2"
    and snip_count(tab) == 1
    and hints_shown(tab) == 1
  expect read_logbook(tab) == [none_mended, "2 begun"]
}

// This is written out, so that it stays what a player has in their browser when the code changes.
const saved_nightjar = `{"latest":"nightjar","jobs":[["nightjar",{"serial":17,"hole":0,"snips":[`
  + `{"from":{"x":-64,"y":0},"to":{"x":-70.35,"y":-18.6}},`
  + `{"from":{"x":-70.35,"y":-18.6},"to":{"x":-50.42,"y":-59.09}},`
  + `{"from":{"x":-50.42,"y":-59.09},"to":{"x":-22.5,"y":-59.06}},`
  + `{"from":{"x":-22.5,"y":-59.06},"to":{"x":23.07,"y":-44.17}}`
  + `],"hints":1,"was_mended":true}]]}`

test "a plate that an earlier visit saved still mends its dial" {
  tab = open_blank_tab()
  tab.store(:local, "progress", saved_nightjar)
  tab.visit("/")
  expect tab.is_visible("The Nightjar of 1938, dial 17")
  expect station_names(tab) == ["Sleeper", "Luna", "Fathom", "Kettle", "Moth"]
  expect note(tab).starts_with("Mended! Every station is on its mark, with 4 snips and 1 hint.")
}

test "an earlier save is taken in once, whatever a tab that runs the earlier page saves next" {
  tab = open_blank_tab()
  tab.store(:local, "progress", saved_nightjar)
  tab.visit("/")
  tab.store(:local, "progress", `{"jobs":[["nightjar",{"serial":18,"hole":4}]]}`)
  tab.visit("/")
  expect dial_name(tab) == "The Nightjar of 1938, dial 17" and note(tab).starts_with("Mended!")

  tab.click("Fresh blank")
  tab.store(:local, "progress", saved_nightjar)
  tab.visit("/")
  expect dial_name(tab) == "The Nightjar of 1938, dial 17" and snip_count(tab) == 0
}

test "a tab that has saved no work yet shows what the earlier page saves" {
  tab = open_tab("/?radio=nightjar&dial=17")
  tab.store(:local, "progress", saved_nightjar)
  expect snip_count(tab) == 4 and note(tab).starts_with("Mended!")
}
