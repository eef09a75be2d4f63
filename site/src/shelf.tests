import random
import test_tabs { BrowserTab, css, open_tab }
import ./helpers { dial_name, save_elsewhere, stored_logbook }
import ./rules/point { point }
import ./rules/snip { Snip }

with test_tabs

const level = Snip { from: point(-50.0, -30.0), to: point(50.0, -30.0) }
const first_linnet = DialId { model: :linnet, serial: 1 }

// The player has begun on the Linnet's first dial in another tab.
fn newer_plate() -> Plate {
  Plate.restore(:linnet, 2, [level]) else panic("it can be cut")
}

fn stored_plate(tab: BrowserTab, id: DialId) -> Plate {
  stored_logbook(tab).entry(id).plate.restored(id.model)
}

test "a tab that missed a save shows that work, and doesn't save over it" {
  tab = open_tab("/")
  tab.click("Linnet")
  save_elsewhere(tab, Dial(:linnet, 1), newer_plate(), is_heard: false)
  newer = stored_logbook(tab)
  tab.click(each("Hint", "Add a snip", "Mount on hole 1"))
  expect stored_logbook(tab) == newer
  expect tab.is_visible("The Linnet of 1927, dial 1") and tab.count(css(".snip")) == 1
  expect tab.is_disabled("Undo") and tab.is_disabled("Remove")

  // Now that it has caught up, it saves as usual.
  tab.click("Add a snip")
  expect stored_plate(tab, first_linnet).snips.size == 2
}

test "a tab that missed a save catches up as it changes dial, and saves over nothing" {
  tab = open_tab("/")
  tab.click("Linnet")
  save_elsewhere(tab, Dial(:linnet, 1), newer_plate(), is_heard: false)
  save_elsewhere(tab, Dial(:linnet, 2), Dial(:linnet, 2).maker, is_heard: false)
  save_elsewhere(tab, Dial(:linnet, 3), newer_plate(), is_heard: false)
  newer = stored_logbook(tab)
  tab.click("Another dial")
  expect dial_name(tab) == "The Linnet of 1927, dial 3" and tab.count(css(".snip")) == 1
  expect stored_logbook(tab) == newer
}

test "a plate that's behind a fresh blank outlasts another tab's look at another radio" {
  (first, second) = (open_tab("/"), open_tab("/"))
  first.click("Add a snip")
  first.click("Fresh blank")
  second.click("Linnet")
  first.press("ctrl+z")
  expect first.count(css(".snip")) == 1
}

test "a save for another dial, heard or missed, leaves this tab's Undo alone" {
  tab = open_tab("/")
  tab.click("Add a snip")
  other = each(Dial(:linnet, 1), Dial(:wren, 2))
  save_elsewhere(tab, other, other.maker, is_heard: each(true, false))
  tab.click("Add a snip")
  expect tab.count(css(".snip")) == 2 and stored_plate(tab, other.id) == other.maker
  tab.click("Undo")
  tab.click("Undo")
  expect stored_plate(tab, DialId { model: :wren, serial: 1 }).snips.is_empty()
}

type Deed = add_snip | fresh_blank | undo | swap_radio

// A plain model of a tab. `earlier` has the number of snips at each step that it can undo.
data Player { tab: BrowserTab, radio: Model = :wren, earlier: List<Int> = [] }

test "a tab keeps its Undo exactly until it leaves its radio, or the other tab changes that" {
  set_time_limit(120s)
  var players = [Player { tab: open_tab("/") }, Player { tab: open_tab("/") }]
  var snips = Map<Model, Int>(), rng = random.new(each(1, 2, 3, 4, 5, 58465306))
  for _ in 0..24 {
    turn = rng.below(2)
    (tab, radio) = (players[turn].tab, players[turn].radio)
    before = snips.get(radio) else 0
    match Deed.all[rng.below(Deed.all.size)] {
      :add_snip => {
        tab.press("a")
        players[turn].earlier.push(before)
        snips[radio] = before + 1
      }
      :fresh_blank => {
        if before == 0 { continue }
        tab.click("Fresh blank")
        players[turn].earlier.push(before)
        snips[radio] = 0
      }
      :undo => {
        tab.press("ctrl+z")
        snips[radio] = players[turn].earlier.pop() else before
      }
      :swap_radio => {
        players[turn] = Player { tab, radio: if radio == :wren { :linnet } else { :wren } }
        tab.click(players[turn].radio.title)
      }
    }

    is_changed = (snips.get(radio) else 0) != before
    if is_changed and players[1 - turn].radio == radio { players[1 - turn].earlier.clear() }
    for player in players {
      expect player.tab.count(css(".snip")) == (snips.get(player.radio) else 0)
      expect player.tab.is_disabled("Undo") == player.earlier.is_empty()
    }
  }
}
