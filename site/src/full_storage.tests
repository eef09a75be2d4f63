// Work that's done while the browser's storage is full.
import random
import test_tabs { BrowserTab, css, open_tab, role }
import ./helpers {
  Cut, cut, dial_name, download_copy, hints_shown, load_copy, load_message, none_mended,
  one_without_hints, pick_dial, read_logbook, read_open_logbook, save_elsewhere, snip_count,
  stored_logbook, tags,
}
import ./rules/dial { Dial, DialId, Serial }
import ./rules/logbook { Logbook }
import ./rules/logbook_copy { LogbookCopy, write_copy }

with test_tabs

fn shows_notice(tab: BrowserTab) -> Bool {
  tab.has_text(css("body"), "Your changes couldn't be saved on this device.")
}

// Snip A couldn't be saved, and the player has dismissed the notice.
fn holding_a_snip() -> BrowserTab {
  tab = open_tab("/")
  tab.set_storage_full(true)
  cut(tab, [:a])
  tab.click("Dismiss")
  expect not shows_notice(tab)
  tab
}

test "the game goes on when nothing can be saved" {
  tab = open_tab("/")
  tab.set_storage_full(true)
  tab.click("Add a snip")
  tab.click("Add a snip")
  tab.click("Deeper")
  expect snip_count(tab) == 2

  // The work lasts for the visit, though it was never saved.
  tab.click("Another dial")
  expect read_logbook(tab) == [none_mended, "1 begun"]
  pick_dial(tab, 1)
  expect snip_count(tab) == 2
}

test "once there's room, a change saves the held work, and keeps another tab's" {
  first = holding_a_snip()
  first.set_storage_full(false)
  open_tab("/?radio=wren&dial=2").click("Hint")
  first.click("Logbook")
  expect read_open_logbook(first) == [none_mended, "1 begun", "2 begun"]
  first.click("Save a copy")
  spare = LogbookCopy.read(first.downloads()[0].text()) else panic("it's a copy")
  expect spare.entries.map((id, entry) => (id.serial, entry.standing(:wren))).sorted_by(it => it.0)
    == [(1, :begun), (2, :begun)]
  first.press("escape")
  cut(first, [:b])
  first.reload()
  expect snip_count(first) == 2
  expect read_logbook(first) == [one_without_hints, "1 2 snips, no hints", "2 begun"]
  pick_dial(first, 2)
  expect hints_shown(first) == 1
}

test "opening a dial doesn't save held work, and a hint there does" {
  first = holding_a_snip()
  first.set_storage_full(false)
  pick_dial(first, 2)
  expect read_logbook(first) == [none_mended, "1 begun"]
  second = open_tab("/?radio=wren&dial=1")
  expect read_logbook(second) == [none_mended]
  first.click("Hint")
  expect read_logbook(second) == [none_mended, "1 begun", "2 begun"]
  expect tags(second) == ["K ✓", "B −8°", "W −45°"]
}

test "a copy that's loaded into a full storage is saved by the next change once there's room" {
  laptop = open_tab("/", browser: "laptop")
  cut(laptop, [:a, :b])
  (file, tab) = (download_copy(laptop), open_tab("/?radio=wren&dial=2"))
  tab.set_storage_full(true)
  tab.click("Logbook")
  load_copy(tab, file)
  expect load_message(tab) == "Loaded 1 dial"
  tab.click("Dismiss")
  tab.click("Close")
  tab.set_storage_full(false)
  tab.click("Hint")
  tab.reload()
  expect read_logbook(tab) == [one_without_hints, "1 2 snips, no hints", "2 begun"]
}

test "on a dial that both tabs changed, the saved plate stays, with the held record" {
  first = holding_a_snip()
  cut(first, [:b])
  expect shows_notice(first)
  first.set_storage_full(false)
  second = open_tab("/?radio=wren&dial=1")
  second.click("Hint")
  cut(second, [:c])
  just_c = tags(second)
  pick_dial(first, 2)
  cut(first, [:a])
  expect not shows_notice(first)
  first.reload()
  expect dial_name(first) == "The Wren of 1924, dial 2" and snip_count(first) == 1
  expect read_logbook(first) == [one_without_hints, "1 2 snips, no hints", "2 begun"]
  pick_dial(first, 1)
  expect snip_count(first) == 1 and tags(first) == just_c and hints_shown(first) == 1
  first.click("Restore best")
  expect tags(first) == ["K ✓", "B ✓", "W ✓"]
}

test "a dismissed notice returns for each load that can't be saved, and can be dismissed there" {
  (tab, dial) = (holding_a_snip(), Dial(:linnet, 1))
  var logbook = Logbook()
  logbook.take_hint(dial.id, logbook.entry(dial.id))
  tab.click("Logbook")
  for _ in 0..2 {
    load_copy(tab, write_copy(logbook))
    expect load_message(tab) == "Loaded 1 dial" and shows_notice(tab)
    tab.click("Dismiss")
    expect not shows_notice(tab) and tab.is_visible("Save a copy")
  }
}

test "a dismissed notice stays away for other changes, until a save has worked" {
  tab = holding_a_snip()
  cut(tab, [:c])
  tab.click("Hint")
  expect not shows_notice(tab)
  tab.set_storage_full(false)
  tab.click("Undo")
  tab.set_storage_full(true)
  tab.click("Redo")
  expect tab.texts(role(:alert)) == ["Your changes couldn't be saved on this device. Dismiss"]
}

test "a tab that holds work saves over none that it missed, and keeps its Undo on another dial" {
  (tab, other) = (holding_a_snip(), Dial(:wren, each(1, 2)))
  tab.set_storage_full(false)
  save_elsewhere(tab, other, other.maker, is_heard: false)
  cut(tab, [:c])
  expect stored_logbook(tab).plate(other.id) == other.maker
  expect snip_count(tab) == 2 and tab.is_enabled("Undo") == (other.id.serial == 2)
}

test "held work is saved even if the logbook has been erased or spoiled, whose text is kept" {
  tab = open_tab("/")
  tab.press("a")
  tab.set_storage_full(true)
  tab.press("a")
  tab.set_storage_full(false)
  text: Text? = each(none, some("spoiled"))
  tab.store(:local, "logbook", text)
  tab.press("a")
  tab.reload()
  expect snip_count(tab) == 3 and tab.stored(:local, "logbook.unread") == text
}

test "where you left off is saved again once there's room, even if another tab saved first" {
  first = holding_a_snip()
  pick_dial(first, 7)
  first.click("Linnet")
  first.set_storage_full(false)
  _ = open_tab("/?radio=curlew&dial=9")
  first.click("Curlew")
  expect dial_name(first) == "The Curlew of 1934, dial 9"
  first.click("Starling")
  first.visit("/")
  expect dial_name(first) == "The Starling of 1931, dial 1"
  first.click("Wren")
  expect dial_name(first) == "The Wren of 1924, dial 7"
}

// A plain model of the work on one of the Wren's dials. `best` has a record's hints and snips.
data Work { cuts: List<Cut> = [], hints: Int = 0, best: (Int, Int)? = none }

fn better(first: (Int, Int)?, second: (Int, Int)?) -> (Int, Int)? {
  [first, second].filter_map(it => it).min()
}

data Player { tab: BrowserTab, serial: Serial = 1, held: Map<Int, Work> = Map() }

data Game { players: List<Player>, saved: Map<Int, Work> = Map(), is_full: Bool = false }

fn Game.seen_by(self, turn: Int, serial: Int) -> Work {
  @players[turn].held.get(serial) else @saved.get(serial) else Work {}
}

// Returns whether the change earned a record.
fn Game.change(edit self, turn: Int, take work: Work) -> Bool {
  (serial, best) = (@players[turn].serial, work.best)
  if serial == 1 and work.cuts.has(:a) and work.cuts.has(:b) {
    work.best = better(best, (work.hints, work.cuts.size))
  }

  @players[turn].held[serial] = work
  if not @is_full { @save_held_work(turn) }
  work.best != best
}

fn Game.save_held_work(edit self, turn: Int) {
  for serial, work in replace(edit @players[turn].held, Map()) {
    if work == (@saved.get(serial) else Work {}) { continue }
    @saved[serial] = work
    if edit @players[1 - turn].held.get(serial) is some(other) {
      other = Work {
        ..work,
        hints: max(work.hints, other.hints),
        best: better(work.best, other.best),
      }
    }
  }
}

fn Game.check(self) {
  for turn, player in @players {
    work = @seen_by(turn, player.serial)
    expect snip_count(player.tab) == work.cuts.size and hints_shown(player.tab) == work.hints
    expect player.tab.texts(css("[role=tab]"))[0]
      == if @seen_by(turn, 1).best is none { "Wren" } else { "Wren (mended)" }
  }

  stored = stored_logbook(@players[0].tab)
  for serial in 1..=2 {
    (entry, work) = (stored.entry(DialId { model: :wren, serial }), @saved.get(serial) else Work {})
    expect entry.plate.snips.size == work.cuts.size and entry.hints == work.hints
    expect entry.record.map(best => (Int(best.hints), best.plate.snips.size)) == work.best
  }
}

// Makes a change that the dial allows, and returns what it leaves.
fn work_on(tab: BrowserTab, work: Work, edit rng: random.Rng) -> Work {
  is_mended = tab.count(css(".note.mended")) == 1
  if work.hints < 2 and not is_mended and rng.chance(0.2) {
    tab.press_in("Hint", "enter")
    return Work { ..work, hints: work.hints + 1 }
  }

  if work.cuts.size == 3 or (work.cuts.size > 0 and rng.chance(0.15)) {
    tab.press_in("Fresh blank", "enter")
    return Work { ..work, cuts: [] }
  }

  next = rng.choice(Cut.all.filter(it => not work.cuts.has(it))) else panic("there are three")
  cut(tab, [next])
  Work { ..work, cuts: work.cuts + [next] }
}

test "however the storage fills and empties, two tabs lose no work, and no record unannounced" {
  set_time_limit(240s)
  var game = Game { players: [Player { tab: open_tab("/") }, Player { tab: open_tab("/") }] }
  var rng = random.new(each(1..=6))
  for _ in 0..30 {
    if rng.chance(0.3) { game.is_full = not game.is_full }
    turn = rng.below(2)
    tab = game.players[turn].tab
    tab.set_storage_full(game.is_full)
    if rng.chance(0.2) {
      game.players[turn].serial = 3 - game.players[turn].serial
      pick_dial(tab, game.players[turn].serial)
    }

    work = work_on(tab, game.seen_by(turn, game.players[turn].serial), edit rng)
    is_record = game.change(turn, work)
    game.check()
    if is_record or not game.is_full { expect shows_notice(tab) == game.is_full }
    if game.is_full and shows_notice(tab) and rng.chance(0.7) { tab.click("Dismiss") }
  }
}
