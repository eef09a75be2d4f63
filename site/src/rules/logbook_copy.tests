import ./logbook { Job, EarlierSave }

// This is written out, so that it stays what a player has in a file when the code changes.
const saved_copy = `{"kind":"tuning_plate_logbook","logbook":{"entries":[`
  + `[{"model":"wren","serial":1},{"plate":{"hole":0,"snips":[]},"hints":2,"record":{"plate":`
  + `{"hole":0,"snips":[{"from":{"x":-42,"y":0},"to":{"x":-11,"y":-66}},`
  + `{"from":{"x":-11,"y":-66},"to":{"x":98,"y":-21}}]},"hints":1}}],`
  + `[{"model":"wren","serial":2},{"plate":{"hole":0,"snips":[]},"hints":0}],`
  + `[{"model":"linnet","serial":50},{"plate":{"hole":3,"snips":[]},"hints":0}]`
  + `],"earlier_ticks":["curlew"]}}`

test "a copy has its begun and mended dials, and its ticks" {
  spare = LogbookCopy.read(saved_copy) else panic("it's a copy")
  expect spare.entries.map((id, entry) => (id.serial, entry.standing(id.model)))
    == [(1, :mended(2, 1)), (50, :begun)]
  expect spare.earlier_ticks == Set.of([Model.curlew])
}

test "a logbook's work is read back from its copy exactly" {
  var earlier = EarlierSave {}
  earlier.jobs[:curlew] = Job { hole: 1, hints: 3, was_mended: true }
  var logbook = earlier.to_logbook()
  for model in Model.all {
    dial = Dial(model, 50)
    logbook.mount(dial, logbook.entry(dial.id), dial.maker)
    logbook.take_hint(dial.id, logbook.entry(dial.id))
  }

  spare = LogbookCopy.read(write_copy(logbook)) else panic("it's a copy")
  expect spare.entries == logbook.entries and spare.earlier_ticks == Set.of([Model.curlew])
}

test "other text isn't a copy, even if it would pass for a logbook in the storage" {
  text = each("", "hello", "[1, 2, 3]", "null", `{}`, `{"entries":[]}`, `{"logbook":{}}`)
  expect LogbookCopy.read(text) is none
}

test "a copy that's cut short anywhere isn't one" {
  for size in 0..saved_copy.size { expect LogbookCopy.read(saved_copy[..size]) is none }
}

test "a copy that has been changed to hold impossible work isn't one" {
  (real, forged) = each(
    ("tuning_plate_logbook", "diary"),
    (`"serial":1}`, `"serial":3}`),
    (`"serial":50`, `"serial":51`),
    (`"x":-42`, `"x":-62`),
    (`"x":-42`, `"x":"NaN"`),
    (`"hole":3`, `"hole":5`),
    (`"hints":2`, `"hints":3`),
    (`"hints":2`, `"hints":0`),
  )

  expect saved_copy.contains(real) and LogbookCopy.read(saved_copy.replace(real, forged)) is none
}
