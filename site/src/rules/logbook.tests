import ./point { point }
import ./snip { Snip }

fn wren(serial: Serial) -> DialId { DialId { model: :wren, serial } }

fn mend(edit logbook: Logbook, id: DialId) {
  dial = Dial(id.model, id.serial)
  logbook.mount(dial, logbook.entry(id), dial.maker)
}

test "a plate, its hints and its record come back exactly as they were saved" {
  (dial, level) = (Dial(:linnet, 7), Snip { from: point(-50.0, -30.1), to: point(50.0, -30.0) })
  var plate = Plate(:linnet), logbook = Logbook()
  plate.remount(1)
  plate.cut(level)
  mend(edit logbook, dial.id)
  logbook.take_hint(dial.id, logbook.entry(dial.id))
  logbook.mount(dial, logbook.entry(dial.id), plate)

  loaded = json.decode<Logbook>(json.encode(logbook))
  entry = loaded.entry(dial.id)
  expect entry.plate.restored(:linnet) == plate and entry.hints == 1
  expect entry.record?.plate.restored(:linnet) == dial.maker and entry.record?.hints == 0
  expect loaded.entry(DialId { model: :curlew, serial: 7 }).plate.restored(:curlew)
    == Plate(:curlew)
}

test "a change to work that has since changed is dropped, and earns no record" {
  (dial, stale) = (Dial(:wren, 1), Entry.untouched(:wren))
  var logbook = Logbook()
  logbook.take_hint(dial.id, stale)
  logbook.take_hint(dial.id, stale)
  logbook.mount(dial, stale, dial.maker)
  expect logbook.entry(dial.id) == Entry { ..stale, hints: 1 }
}

test "the next dial is the next with no record, or the next number if the others all have one" {
  var logbook = Logbook()
  expect logbook.next_dial(wren(1)) == wren(2) and logbook.next_dial(wren(50)) == wren(1)
  logbook.take_hint(wren(2), logbook.entry(wren(2)))
  mend(edit logbook, wren(1))
  mend(edit logbook, DialId { model: :linnet, serial: 2 })
  expect logbook.next_dial(wren(50)) == wren(2)

  for serial in 2..=50 {
    if serial != 20 { mend(edit logbook, wren(serial)) }
  }

  expect logbook.next_dial(wren(21)) == wren(20) and logbook.next_dial(wren(20)) == wren(21)
  mend(edit logbook, wren(20))
  expect logbook.next_dial(wren(7)) == wren(8) and logbook.next_dial(wren(50)) == wren(1)
}

test "an earlier save's work goes to the dial that each radio was on" {
  (linnet, curlew) = (Dial(:linnet, 9), Dial(:curlew, 3))
  var progress = Progress {}
  progress.jobs[:wren] = Job { serial: 2, hole: 0, hints: 1, was_mended: true }
  progress.jobs[:linnet] = Job {
    serial: 9,
    hole: linnet.maker.hole,
    snips: linnet.maker.snips,
    hints: 2,
  }

  progress.jobs[:curlew] = Job { serial: 3, hole: 9, snips: curlew.maker.snips }
  logbook = Logbook.from_earlier(progress)

  plate = SavedPlate.of(linnet.maker)
  expect logbook.entry(linnet.id).plate == plate and logbook.entry(linnet.id).hints == 2
  expect logbook.entry(linnet.id).record?.plate == plate
  expect logbook.entry(linnet.id).record?.hints == 2
  expect logbook.entry(wren(2)) == Entry { ..Entry.untouched(:wren), hints: 1 }
  expect logbook.entry(wren(1)) == Entry.untouched(:wren)
  expect logbook.entry(curlew.id) == Entry.untouched(:curlew)
  expect Model.all.filter(model => logbook.has_tick(model)) == [:wren, :linnet]
}
