// Tabs that share one storage, and may miss each other's saves.
import random
import test_tabs { BrowserTab, css, open_blank_tab, open_tab }
import ./helpers {
  cut, dial_name, none_mended, one_without_hints, pick_dial, quick_hold, read_logbook,
  save_elsewhere, snip_count, stored_logbook, tags,
}
import ./rules/dial { Dial, DialId }
import ./rules/model { Model }
import ./rules/plate { Plate }
import ./rules/point { point }
import ./rules/snip { Snip }

with test_tabs

test "two tabs share their work, and neither can undo or nudge what the other has removed" {
  (first, second) = (open_tab("/"), open_tab("/"))
  first.click("Add a snip")
  second.click("Fresh blank")
  first.press("up")
  expect snip_count(first) == 0 and first.is_disabled("Undo") and first.is_disabled("Deeper")

  second.click("Linnet")
  second.click("Add a snip")
  first.click("Add a snip")
  first.click("Add a snip")
  expect first.is_visible("The Wren of 1924, dial 1")
  second.reload()
  expect snip_count(first) == 2 and snip_count(second) == 1
}

test "a drag is dropped when another tab changes the plate, so letting go can't erase that" {
  (first, second) = (open_tab("/"), open_tab("/"))
  quick_hold(first, (-60.0, -30.0), (60.0, -30.0))
  expect snip_count(first) == 1
  second.press("a")
  second.press("a")
  first.pointer_up()
  expect snip_count(first) == 2 and snip_count(second) == 2 and first.is_disabled("Undo")
}

test "two tabs work on two dials of one radio" {
  first = open_tab("/")
  cut(first, [:a])
  is_frozen = each(false, true)

  // A frozen tab is played by one in another browser, which gets the saves without hearing of them.
  second = open_blank_tab(browser: if is_frozen { "apart" } else { "tab" })
  if is_frozen { copy_storage(first, second, true) }
  second.visit("/?radio=wren&dial=2")
  cut(second, [:a])
  if is_frozen { copy_storage(second, first, false) }
  expect tags(second) == ["D −27°", "M −28°", "F −58°"]
  expect dial_name(first) == "The Wren of 1924, dial 1" and first.is_enabled("Undo")

  cut(first, [:b])
  if is_frozen { copy_storage(first, second, true) }
  expect read_logbook(second) == [one_without_hints, "1 2 snips, no hints", "2 begun"]
  expect first.is_enabled("Undo") and second.is_enabled("Undo")
  first.reload()
  second.reload()
  expect dial_name(first) == "The Wren of 1924, dial 1" and tags(first) == ["K ✓", "B ✓", "W ✓"]
  expect dial_name(second) == "The Wren of 1924, dial 2"
  expect tags(second) == ["D −27°", "M −28°", "F −58°"]
}

fn copy_storage(from: BrowserTab, to: BrowserTab, is_heard: Bool) {
  for key in from.stored_keys(:local) {
    to.store(:local, key, from.stored(:local, key), is_heard: is_heard)
  }
}

const level = Snip { from: point(-50.0, -30.0), to: point(50.0, -30.0) }
const first_linnet = DialId { model: :linnet, serial: 1 }

// The player has begun on the Linnet's first dial in another tab.
fn newer_plate() -> Plate {
  Plate.from_snips(:linnet, 2, [level]) else panic("it can be cut")
}

test "a tab that missed a save shows that work, and doesn't save over it" {
  tab = open_tab("/")
  tab.click("Linnet")
  save_elsewhere(tab, Dial(:linnet, 1), newer_plate(), is_heard: false)
  newer = stored_logbook(tab)
  tab.click(each("Hint", "Add a snip", "Mount on hole 1"))
  expect stored_logbook(tab) == newer
  expect tab.is_visible("The Linnet of 1927, dial 1") and snip_count(tab) == 1
  expect tab.is_disabled("Undo") and tab.is_disabled("Remove")

  // Now that it has caught up, it saves as usual.
  tab.click("Add a snip")
  expect stored_logbook(tab).plate(first_linnet).snips.size == 2
}

test "a mend that's dropped earns no record and no tick" {
  tab = open_tab("/")
  cut(tab, [:a])
  save_elsewhere(tab, Dial(:wren, 1), Plate(:wren), is_heard: false)
  cut(tab, [:b])
  expect read_logbook(tab) == [none_mended]
  expect tab.texts(css("[role=tab]"))[0] == "Wren"
}

test "a tab that missed a record can't lose it, even if the plate is as the tab left it" {
  tab = open_tab("/")
  cut(tab, [:c, :a])
  wren = Dial(:wren, 1)
  unfinished = stored_logbook(tab).plate(wren.id)
  save_elsewhere(tab, wren, wren.maker, is_heard: false)
  save_elsewhere(tab, wren, unfinished, is_heard: false)
  cut(tab, [:b])
  expect snip_count(tab) == 2 and tab.is_visible("Restore best")
  expect read_logbook(tab) == [one_without_hints, "1 2 snips, no hints"]
}

test "a tab that missed a save catches up as it changes dial, and saves over nothing" {
  tab = open_tab("/")
  tab.click("Linnet")
  save_elsewhere(tab, Dial(:linnet, 1), newer_plate(), is_heard: false)
  save_elsewhere(tab, Dial(:linnet, 2), Dial(:linnet, 2).maker, is_heard: false)
  save_elsewhere(tab, Dial(:linnet, 3), newer_plate(), is_heard: false)
  newer = stored_logbook(tab)
  tab.click("Another dial")
  expect dial_name(tab) == "The Linnet of 1927, dial 3" and snip_count(tab) == 1
  expect stored_logbook(tab) == newer
}

test "a plate that's behind a fresh blank outlasts another tab's look at another radio" {
  (first, second) = (open_tab("/"), open_tab("/"))
  first.click("Add a snip")
  first.click("Fresh blank")
  second.click("Linnet")
  first.press("ctrl+z")
  expect snip_count(first) == 1
}

test "a save for another dial, heard or missed, leaves this tab's Undo alone" {
  tab = open_tab("/")
  tab.click("Add a snip")
  other = each(Dial(:linnet, 1), Dial(:wren, 2))
  save_elsewhere(tab, other, other.maker, is_heard: each(true, false))
  tab.click("Add a snip")
  expect snip_count(tab) == 2 and stored_logbook(tab).plate(other.id) == other.maker
  tab.click("Undo")
  tab.click("Undo")
  expect stored_logbook(tab).plate(DialId { model: :wren, serial: 1 }).snips.is_empty()
}

type Deed = add_snip | fresh_blank | undo | swap_radio | swap_dial

// A plain model of a tab. `earlier` has the number of snips at each step that it can undo.
data Player { tab: BrowserTab, id: DialId, earlier: List<Int> = [] }

test "a tab keeps its Undo exactly until it leaves its dial, or the other tab changes that" {
  set_time_limit(120s)
  start = DialId { model: :wren, serial: 1 }
  var players = [Player { tab: open_tab("/"), id: start }, Player { tab: open_tab("/"), id: start }]
  var left_by_tab = Map<(Int, Model), DialId>(), left_by_either = Map<Model, DialId>()
  var snips = Map<DialId, Int>(), rng = random.new(each(1, 2, 3, 4, 5, 58465306))
  for _ in 0..30 {
    turn = rng.below(2)
    (tab, out) = (players[turn].tab, players[turn].id)
    before = snips.get(out) else 0
    match Deed.all[rng.below(Deed.all.size)] {
      :add_snip => {
        tab.press("a")
        players[turn].earlier.push(before)
        snips[out] = before + 1
      }
      :fresh_blank => {
        if before == 0 { continue }
        tab.click("Fresh blank")
        players[turn].earlier.push(before)
        snips[out] = 0
      }
      :undo => {
        tab.press("ctrl+z")
        snips[out] = players[turn].earlier.pop() else before
      }
      :swap_radio => {
        radio: Model = if out.model == :wren { :linnet } else { :wren }
        next = left_by_tab.get((turn, radio))
          else left_by_either.get(radio)
          else DialId { model: radio, serial: 1 }
        left_by_tab[(turn, out.model)] = out
        players[turn] = Player { tab, id: next }
        tab.click(radio.title)
      }
      :swap_dial => {
        players[turn] = Player { tab, id: DialId { ..out, serial: 3 - out.serial } }
        pick_dial(tab, 3 - out.serial)
      }
    }

    is_changed = (snips.get(out) else 0) != before
    if is_changed and players[1 - turn].id == out { players[1 - turn].earlier.clear() }
    now = players[turn].id
    if is_changed or now != out { left_by_either[now.model] = now }
    for player in players {
      expect player.tab.address() == "/?radio={player.id.model.name}&dial={player.id.serial}"
      expect snip_count(player.tab) == (snips.get(player.id) else 0)
      expect player.tab.is_disabled("Undo") == player.earlier.is_empty()
    }
  }
}
