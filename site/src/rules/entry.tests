import ./point { point }

const level = Snip { from: point(-50.0, -30.1), to: point(50.0, -30.0) }

test "a saved plate that couldn't have been cut gives way to the blank" {
  backward = Snip { from: level.to, to: level.from }
  expect SavedPlate { hole: 0, snips: [backward] }.to_plate(:wren) == Plate(:wren)
  expect SavedPlate { hole: 1, snips: [level] }.to_plate(:wren) == Plate(:wren)
  expect SavedPlate { hole: 0, snips: List.filled(13, level) }.to_plate(:wren) == Plate(:wren)
}

// The maker's plate, with its first snip made again until there are this many.
fn mended_with(dial: Dial, snips: Int) -> Plate {
  var plate = copy dial.maker
  while plate.snips.size < snips { plate.cut(dial.maker.snips[0]) }
  plate
}

test "a record gives way to fewer hints, and then to fewer snips" {
  dial = Dial(:wren, 1)
  best = Record { plate: SavedPlate.of(mended_with(dial, 3)), hints: 1 }
  (hints, snips, is_better) = each((0, 12, true), (1, 2, true), (1, 4, false), (2, 2, false))
  plate = mended_with(dial, snips)
  entry = Entry { ..Entry.untouched(:wren), hints: u8(hints), record: best }.with_plate(dial, plate)
  expect entry.plate.to_plate(:wren) == plate
  expect entry.record
    == if is_better { Record { plate: entry.plate, hints: u8(hints) } } else { best }
}

test "a mend that's only as good leaves the first record standing" {
  dial = Dial(:wren, 1)
  first = Entry.untouched(:wren).with_plate(dial, dial.maker)
  other = Plate.from_snips(:wren, 0, dial.maker.snips.reversed()) else panic("the order is free")
  expect first.record == Record { plate: SavedPlate.of(dial.maker), hints: 0 }
  expect first.with_plate(dial, other).record == first.record
}

test "a plate that mends another dial earns no record" {
  expect Entry.untouched(:wren).with_plate(Dial(:wren, 2), Dial(:wren, 1).maker).record is none
}

test "a merge keeps the chosen plate, the higher count of hints and the better record" {
  dial = Dial(:wren, 1)
  best = Record { plate: SavedPlate.of(mended_with(dial, 3)), hints: 1 }
  ours = Entry { plate: best.plate, hints: 1, record: best }
  (hints, snips, is_better) =
    each((0, 12, true), (1, 2, true), (1, 3, false), (1, 4, false), (2, 2, false))
  other = SavedPlate { hole: 0, snips: mended_with(dial, snips).snips.reversed() }
  plate = SavedPlate { hole: 0, snips: [level] }
  copied = Entry { plate, hints: u8(hints), record: Record { plate: other, hints: u8(hints) } }
  expect ours.merged_with(copied, :their_plate) == Entry {
    plate,
    hints: if hints == 2 { 2 } else { 1 },
    record: if is_better { copied.record } else { ours.record },
  }

  expect ours.merged_with(Entry { plate }, :their_plate) == Entry { ..ours, plate }
  expect ours.merged_with(Entry { plate }, :our_plate) == ours
  expect Entry.untouched(:wren).merged_with(copied, :their_plate) == copied
}
