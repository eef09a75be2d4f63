// Whole visits, from the cases of the logbook's ticket. address.tests has its sixth.
import test_tabs { BrowserTab, css, open_blank_tab, open_tab }
import ./helpers {
  Cut, cut, dial_name, hints_shown, none_mended, note, one_without_hints, pick_dial, quick_hold,
  read_logbook, snip_count, tags,
}

with test_tabs

test "each dial keeps its own plate and hints" {
  tab = open_tab("/")
  cut(tab, [:a])
  expect tags(tab) == ["K ✓", "B −8°", "W −45°"]
  tab.click("Another dial")
  expect tab.count(css("dialog")) == 0 and tags(tab) == ["D −41°", "M −91°", "F −131°"]
  expect read_logbook(tab) == [none_mended, "1 begun"]
  tab.click("Hint")
  tab.reload()
  pick_dial(tab, 1)
  expect snip_count(tab) == 1 and tags(tab) == ["K ✓", "B −8°", "W −45°"]
  expect hints_shown(tab) == 0 and tab.is_disabled("Undo")
  expect read_logbook(tab) == [none_mended, "1 begun", "2 begun"]
  pick_dial(tab, 2)
  expect hints_shown(tab) == 1
}

test "a drag that's still held offers no record" {
  tab = open_tab("/")
  cut(tab, [:a])
  quick_hold(tab, Cut.b.ends().0, Cut.b.ends().1)
  expect tags(tab) == ["K ✓", "B ✓", "W ✓"]
  tab.press("escape")
  tab.pointer_up()
  expect read_logbook(tab) == [none_mended, "1 begun"]
}

test "fewer snips is a better record, which outlasts an Undo" {
  tab = open_tab("/")
  cut(tab, [:c, :a, :b])
  expect read_logbook(tab) == [one_without_hints, "1 3 snips, no hints"]
  tab.click("Snip 1, middle")
  tab.click("Remove")
  expect read_logbook(tab) == [one_without_hints, "1 2 snips, no hints"]
  tab.click("Undo")
  expect read_logbook(tab) == [one_without_hints, "1 2 snips, no hints"] and snip_count(tab) == 3
  tab.click("Restore best")
  expect snip_count(tab) == 2 and tags(tab) == ["K ✓", "B ✓", "W ✓"]
  tab.click("Undo")
  expect snip_count(tab) == 3
}

test "fewer snips with more hints isn't a better record, and hints aren't given back" {
  tab = open_tab("/")
  cut(tab, [:c, :a, :b])
  tab.click("Fresh blank")
  tab.click("Hint")
  cut(tab, [:a, :b])
  expect note(tab).contains("with 2 snips and 1 hint")
  expect read_logbook(tab) == [one_without_hints, "1 3 snips, no hints"]
  tab.click("Restore best")
  expect snip_count(tab) == 3 and hints_shown(tab) == 1
  expect read_logbook(tab) == [one_without_hints, "1 3 snips, no hints"]
}

test "another dial goes round after 50, and passes over one that has a record" {
  tab = open_tab("/")
  cut(tab, [:a, :b])
  pick_dial(tab, 50)
  tab.click("Another dial")
  expect dial_name(tab) == "The Wren of 1924, dial 2" and tab.address() == "/?radio=wren&dial=2"
}

test "two tabs work on two dials of one radio" {
  first = open_tab("/")
  cut(first, [:a])
  is_frozen = each(false, true)

  // A frozen tab is played by one in another browser, which gets the saves without hearing of them.
  second = open_blank_tab(browser: if is_frozen { "apart" } else { "tab" })
  if is_frozen { copy_storage(first, second, true) }
  second.visit("/?radio=wren&dial=2")
  cut(second, [:a])
  if is_frozen { copy_storage(second, first, false) }
  expect tags(second) == ["D −27°", "M −28°", "F −58°"]
  expect dial_name(first) == "The Wren of 1924, dial 1" and first.is_enabled("Undo")

  cut(first, [:b])
  if is_frozen { copy_storage(first, second, true) }
  expect read_logbook(second) == [one_without_hints, "1 2 snips, no hints", "2 begun"]
  expect first.is_enabled("Undo") and second.is_enabled("Undo")
  first.reload()
  second.reload()
  expect dial_name(first) == "The Wren of 1924, dial 1" and tags(first) == ["K ✓", "B ✓", "W ✓"]
  expect dial_name(second) == "The Wren of 1924, dial 2"
  expect tags(second) == ["D −27°", "M −28°", "F −58°"]
}

fn copy_storage(from: BrowserTab, to: BrowserTab, is_heard: Bool) {
  for key in from.stored_keys(:local) {
    to.store(:local, key, from.stored(:local, key), is_heard: is_heard)
  }
}

// The earlier page wrote this.
const earlier_save = `{"latest":"linnet","jobs":[["wren",{"serial":2,"hole":0,"snips":[`
  + `{"from":{"x":-41.99920181973728,"y":-0.0023273149887330646},`
  + `"to":{"x":-10.999785757888816,"y":-66.0010642403503}}`
  + `],"hints":1,"was_mended":true}],["linnet",{"serial":1,"hole":0,"snips":[`
  + `{"from":{"x":-81,"y":0},"to":{"x":-66.97913380160203,"y":-70.28304644146434}},`
  + `{"from":{"x":-66.97913380160203,"y":-70.28304644146434},`
  + `"to":{"x":29.817687671509205,"y":-74.87030366520253}}`
  + `],"hints":2,"was_mended":true}]]}`

test "a save from before the logbook opens with its work, its record and its ticks" {
  tab = open_blank_tab()
  tab.store(:local, "progress", earlier_save)
  tab.visit("/")
  expect dial_name(tab) == "The Linnet of 1927, dial 1"
  expect read_logbook(tab) == ["1 of 50 mended, 0 without hints", "1 2 snips, 2 hints"]
  tab.reload()
  expect tab.texts(css("[role=tab]"))[..3] == ["Wren (mended)", "Linnet (mended)", "Starling"]
  tab.click(css("[role=tab]", showing: "Wren"))
  expect dial_name(tab) == "The Wren of 1924, dial 2"
    and snip_count(tab) == 1
    and hints_shown(tab) == 1
  expect read_logbook(tab) == [none_mended, "2 begun"]
}
