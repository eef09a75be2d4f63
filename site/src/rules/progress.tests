import ./point { point }

const level = Snip { from: point(-50.0, -30.1), to: point(50.0, -30.0) }

test "a plate comes back exactly as it was saved" {
  var plate = Plate(:linnet)
  plate.remount(1)
  plate.cut(level)
  var progress = Progress {}
  progress.jobs[:linnet] = progress.job(:linnet).with_plate(plate)
  loaded = json.decode<Progress>(json.encode(progress))
  expect loaded.job(:linnet).plate(:linnet) == plate
  expect loaded.job(:curlew).plate(:curlew) == Plate(:curlew)
}

test "a saved plate that couldn't have been cut gives way to the blank" {
  backward = Snip { from: level.to, to: level.from }
  expect Job { hole: 0, snips: [backward] }.plate(:wren) == Plate(:wren)
  expect Job { hole: 1, snips: [level] }.plate(:wren) == Plate(:wren)
  expect Job { hole: 0, snips: List.filled(13, level) }.plate(:wren) == Plate(:wren)
}

expect Job { serial: 50, hole: 0, snips: [level], hints: 2, was_mended: true }.next(:linnet)
  == Job { serial: 1, hole: 4, was_mended: true }
