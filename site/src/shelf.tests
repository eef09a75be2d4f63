import json
import random
import test_tabs { BrowserTab, css, open_tab }
import ./rules/point { point }
import ./rules/snip { Snip }

with test_tabs

const level = Snip { from: point(-50.0, -30.0), to: point(50.0, -30.0) }

// The player mended the Linnet's first dial in another tab, and has begun on its second.
const newer_job = Job { serial: 2, hole: 2, snips: [level], was_mended: true }

// A tab that's frozen, or waiting behind the Back button, doesn't hear of a save.
fn save_elsewhere(tab: BrowserTab, radio: Model, work: Job, is_heard: Bool) {
  var progress = stored_progress(tab)
  progress.jobs[radio] = work
  tab.store(:local, "progress", json.encode(progress), is_heard: is_heard)
}

fn stored_progress(tab: BrowserTab) -> Progress {
  text = tab.stored(:local, "progress") else panic("nothing has been saved")
  json.try_decode<Progress>(text) else panic("{text} can't be read")
}

test "a tab that missed a save shows that work, and doesn't save over it" {
  tab = open_tab("/")
  tab.click("Linnet")
  save_elsewhere(tab, :linnet, newer_job, false)
  tab.click(each("Hint", "Add a snip", "Mount on hole 1", "Another dial"))
  expect stored_progress(tab).job(:linnet) == newer_job
  expect tab.is_visible("The Linnet of 1927, dial 2") and tab.count(css(".snip")) == 1
  expect tab.is_disabled("Undo") and tab.is_disabled("Remove")

  // Now that it has caught up, it saves as usual.
  tab.click("Add a snip")
  expect stored_progress(tab).job(:linnet).snips.size == 2
}

test "Give up is withdrawn if another tab replaces the plate that it asked about" {
  (first, second) = (open_tab("/"), open_tab("/"))
  first.click("Add a snip")
  first.click("Another dial")
  expect first.is_visible("Give up")
  second.click("Another dial")
  second.click("Give up")
  second.click("Add a snip")
  expect first.count(css("dialog")) == 0
  expect second.is_visible("The Wren of 1924, dial 2") and second.count(css(".snip")) == 1
}

test "Give up spares a plate that was saved while it asked, even if this tab missed that" {
  tab = open_tab("/")
  tab.click("Linnet")
  tab.click("Add a snip")
  tab.click("Another dial")
  save_elsewhere(tab, :linnet, newer_job, false)
  tab.click("Give up")
  expect stored_progress(tab).job(:linnet) == newer_job
  expect tab.is_visible("The Linnet of 1927, dial 2") and tab.count(css(".snip")) == 1
}

test "a plate that's behind a fresh blank outlasts another tab's look at another radio" {
  (first, second) = (open_tab("/"), open_tab("/"))
  first.click("Add a snip")
  first.click("Fresh blank")
  second.click("Linnet")
  first.press("ctrl+z")
  expect first.count(css(".snip")) == 1
}

test "a save for another radio, heard or missed, leaves this tab's Undo and its question alone" {
  tab = open_tab("/")
  tab.click("Add a snip")
  tab.click("Another dial")
  save_elsewhere(tab, :linnet, newer_job, each(true, false))
  tab.click("Cancel")
  tab.click("Add a snip")
  expect tab.count(css(".snip")) == 2 and stored_progress(tab).job(:linnet) == newer_job
  tab.click("Undo")
  tab.click("Undo")
  expect stored_progress(tab).job(:wren).snips.is_empty()
}

type Deed = add_snip | fresh_blank | undo | swap_radio

// A plain model of a tab. `earlier` has the number of snips at each step that it can undo.
data Player { tab: BrowserTab, radio: Model = :wren, earlier: List<Int> = [] }

test "a tab keeps its Undo exactly until it leaves its radio, or the other tab changes that" {
  set_time_limit(120s)
  var players = [Player { tab: open_tab("/") }, Player { tab: open_tab("/") }]
  var snips = Map<Model, Int>(), rng = random.new(each(1, 2, 3, 4, 5, 58465306))
  for _ in 0..24 {
    turn = rng.below(2)
    (tab, radio) = (players[turn].tab, players[turn].radio)
    before = snips.get(radio) else 0
    match Deed.all[rng.below(Deed.all.size)] {
      :add_snip => {
        tab.press("a")
        players[turn].earlier.push(before)
        snips[radio] = before + 1
      }
      :fresh_blank => {
        if before == 0 { continue }
        tab.click("Fresh blank")
        players[turn].earlier.push(before)
        snips[radio] = 0
      }
      :undo => {
        tab.press("ctrl+z")
        snips[radio] = players[turn].earlier.pop() else before
      }
      :swap_radio => {
        players[turn] = Player { tab, radio: if radio == :wren { :linnet } else { :wren } }
        tab.click(players[turn].radio.title)
      }
    }

    is_changed = (snips.get(radio) else 0) != before
    if is_changed and players[1 - turn].radio == radio { players[1 - turn].earlier.clear() }
    for player in players {
      expect player.tab.count(css(".snip")) == (snips.get(player.radio) else 0)
      expect player.tab.is_disabled("Undo") == player.earlier.is_empty()
    }
  }
}
