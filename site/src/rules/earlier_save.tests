test "an earlier save's work goes to the dial that each radio was on" {
  (linnet, curlew) = (Dial(:linnet, 9), Dial(:curlew, 3))
  var earlier = EarlierSave {}
  earlier.jobs[:wren] = Job { serial: 2, hole: 0, hints: 1, was_mended: true }
  earlier.jobs[:linnet] = Job {
    serial: 9,
    hole: linnet.maker.hole,
    snips: linnet.maker.snips,
    hints: 2,
  }

  earlier.jobs[:curlew] = Job { serial: 3, hole: 9, snips: curlew.maker.snips }
  logbook = earlier.to_logbook()

  plate = SavedPlate.of(linnet.maker)
  expect logbook.entry(linnet.id).plate == plate and logbook.entry(linnet.id).hints == 2
  expect logbook.entry(linnet.id).record?.plate == plate
  expect logbook.entry(linnet.id).record?.hints == 2
  expect logbook.entry(DialId { model: :wren, serial: 2 })
    == Entry { ..Entry.untouched(:wren), hints: 1 }
  expect logbook.entry(DialId { model: :wren, serial: 1 }) == Entry.untouched(:wren)
  expect logbook.entry(curlew.id) == Entry.untouched(:curlew)
  expect Model.all.filter(model => logbook.has_tick(model)) == [:wren, :linnet]
}

test "an earlier save leaves off on its latest radio, and each radio on its own dial" {
  var earlier = EarlierSave { latest: :curlew }
  earlier.jobs[:curlew] = Job { serial: 17, hole: 0 }
  earlier.jobs[:wren] = Job { serial: 2, hole: 0 }
  bookmarks = earlier.to_bookmarks()
  expect bookmarks.left_off() == DialId { model: :curlew, serial: 17 }
  expect Model.all.map(model => Int(bookmarks.dial_of(model).serial)) == [2, 1, 1, 17, 1, 1]
}
