import ./logbook_copy { write_copy }
import ./point { point }
import ./snip { Snip }

fn wren(serial: Serial) -> DialId { DialId { model: :wren, serial } }

fn mend(edit logbook: Logbook, id: DialId) {
  dial = Dial(id.model, id.serial)
  logbook.mount(dial, logbook.entry(id), dial.maker)
}

test "a plate, its hints and its record come back exactly as they were saved" {
  (dial, level) = (Dial(:linnet, 7), Snip { from: point(-50.0, -30.1), to: point(50.0, -30.0) })
  var plate = Plate(:linnet), logbook = Logbook()
  plate.remount(1)
  plate.cut(level)
  mend(edit logbook, dial.id)
  logbook.take_hint(dial.id, logbook.entry(dial.id))
  logbook.mount(dial, logbook.entry(dial.id), plate)

  loaded = json.decode<Logbook>(json.encode(logbook))
  entry = loaded.entry(dial.id)
  expect entry.plate.to_plate(:linnet) == plate and entry.hints == 1
  expect entry.record?.plate.to_plate(:linnet) == dial.maker and entry.record?.hints == 0
  expect loaded.plate(DialId { model: :curlew, serial: 7 }) == Plate(:curlew)
}

test "a change to work that has since changed is dropped, and earns no record" {
  (dial, stale) = (Dial(:wren, 1), Entry.untouched(:wren))
  var logbook = Logbook()
  logbook.take_hint(dial.id, stale)
  logbook.take_hint(dial.id, stale)
  logbook.mount(dial, stale, dial.maker)
  expect logbook.entry(dial.id) == Entry { ..stale, hints: 1 }
}

test "the next dial is the next with no record, or the next number if the others all have one" {
  var logbook = Logbook()
  expect logbook.next_dial(wren(1)) == wren(2) and logbook.next_dial(wren(50)) == wren(1)
  logbook.take_hint(wren(2), logbook.entry(wren(2)))
  mend(edit logbook, wren(1))
  mend(edit logbook, DialId { model: :linnet, serial: 2 })
  expect logbook.next_dial(wren(50)) == wren(2)

  for serial in 2..=50 {
    if serial != 20 { mend(edit logbook, wren(serial)) }
  }

  expect logbook.next_dial(wren(21)) == wren(20) and logbook.next_dial(wren(20)) == wren(21)
  mend(edit logbook, wren(20))
  expect logbook.next_dial(wren(7)) == wren(8) and logbook.next_dial(wren(50)) == wren(1)
}

fn linnet(serial: Serial) -> DialId { DialId { model: :linnet, serial } }

fn put_on_hole(edit logbook: Logbook, serial: Serial, hole: Int) {
  plate = Plate.from_snips(:linnet, hole, []) else panic("there's no hole {hole}")
  logbook.mount(Dial(:linnet, serial), logbook.entry(linnet(serial)), plate)
}

fn copy_of(logbook: Logbook) -> LogbookCopy {
  LogbookCopy.read(write_copy(logbook)) else panic("a copy can be read")
}

test "a plate is at stake only if it's been worked on, and the copy would bring a different one" {
  var here = Logbook(), there = Logbook()

  // The blank starts on hole 4, and a hint makes a dial begun.
  for i, (ours, theirs) in [(0, 1), (0, 0), (4, 1), (0, 4), (0, 4)] {
    put_on_hole(edit here, i + 1, ours)
    put_on_hole(edit there, i + 1, theirs)
  }

  here.take_hint(linnet(3), here.entry(linnet(3)))
  there.take_hint(linnet(5), there.entry(linnet(5)))
  at_stake = here.plates_at_stake(copy_of(there))
  expect at_stake.keys() == [linnet(1), linnet(5)]
  here.load(copy_of(there), at_stake)
  expect [1, 2, 3, 4, 5].map(serial => here.entry(linnet(serial)).plate.hole) == [1, 0, 1, 0, 4]
}

test "a load changes nothing if a plate has been put at stake since the player agreed" {
  var here = Logbook(), there = Logbook()
  for serial in 1..=3 { put_on_hole(edit there, serial, 0) }
  put_on_hole(edit here, 2, 1)
  given_up = here.plates_at_stake(copy_of(there))
  put_on_hole(edit here, each(2, 3), 2)
  before = copy here
  expect here.load(copy_of(there), given_up) fails NotGivenUp {}
  expect here == before
}

test "a load adds the copy's ticks to those that are here" {
  var ours = EarlierSave {}, theirs = EarlierSave {}
  ours.jobs[:wren] = Job { hole: 0, was_mended: true }
  theirs.jobs[:curlew] = Job { hole: 4, was_mended: true }
  var here = ours.to_logbook(), there = theirs.to_logbook()
  mend(edit here, linnet(1))
  mend(edit there, DialId { model: :albatross, serial: 50 })
  here.load(copy_of(there), Map())
  expect Model.all.filter(model => here.has_tick(model)) == [:wren, :linnet, :curlew, :albatross]
}

test "held work goes in where nothing new was saved, and elsewhere only its hints and records do" {
  var seen = Logbook()
  for serial in 1..=3 { put_on_hole(edit seen, serial, 3) }
  var held = copy seen, saved = copy seen
  mend(edit held, linnet(3))
  for serial in [1, 3, 4] { put_on_hole(edit held, serial, 0) }
  for serial in [2, 3, 5] { put_on_hole(edit saved, serial, 2) }
  held.take_hint(linnet(3), held.entry(linnet(3)))
  saved.add_held_work(held, seen)
  expect [1, 2, 3, 4, 5].map(serial => saved.entry(linnet(serial)).plate.hole) == [0, 2, 2, 0, 2]
  expect saved.entry(linnet(3)).hints == 1
  expect saved.entry(linnet(3)).standing(:linnet) == :mended(2, 0)
}

test "a held record that's only as good as the saved one leaves that standing" {
  dial = Dial(:wren, 1)
  other = Plate.from_snips(:wren, 0, dial.maker.snips.reversed()) else panic("the order is free")
  var held = Logbook(), saved = Logbook()
  held.mount(dial, held.entry(dial.id), other)
  mend(edit saved, dial.id)
  saved.add_held_work(held, Logbook())
  expect saved.entry(dial.id).record?.plate == SavedPlate.of(dial.maker)
}
