test "every dial in the game is made, and is mended by cutting its blank as its maker did" {
  set_time_limit(120s)
  model = each(Model.all)
  dial = Dial(model, each(1..=dials_a_model))

  var plate = Plate(model)
  expect not is_mended(dial.stations, curve_of(plate))
  plate.remount(dial.maker.hole)
  for snip in dial.maker.snips { plate.cut(Snip.along(snip.to, snip.from, plate.spindle())) }
  expect plate.snips.size == model.maker_snips
  expect is_mended(dial.stations, curve_of(plate))
  expect Set.of(dial.stations.map(station => station.broadcast)).size == model.station_count
}

test "a serial number always gives the same dial, and the next gives another" {
  expect Dial(:curlew, 7) == Dial(:curlew, 7)
  expect Dial(:curlew, 7).stations != Dial(:curlew, 8).stations
}
