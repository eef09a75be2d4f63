import codec
import sha256
import ./station { Signal, signal_at }

test "every dial in the game is made, and is mended by cutting its blank as its maker did" {
  set_time_limit(120s)
  model = each(Model.all)
  dial = Dial(model, each(1..=dials_a_model))

  var plate = Plate(model)
  expect not is_mended(dial.stations, curve_of(plate))
  plate.remount(dial.maker.hole)
  for snip in dial.maker.snips { plate.cut(Snip.along(snip.to, snip.from, plate.spindle())) }
  expect plate.snips.size == model.maker_snips
  expect is_mended(dial.stations, curve_of(plate))
  expect Set.of(dial.stations.map(station => station.broadcast)).size == model.station_count
}

test "with its maker's plate, every dial plays each station clearly at that station's mark" {
  set_time_limit(120s)
  dial = Dial(each(Model.all), each(1..=dials_a_model))
  curve = curve_of(dial.maker)
  for station in dial.stations {
    expect signal_at(dial.stations, curve[station.mark])
      == Signal { broadcast: station.broadcast, clarity: 100 }
  }
}

test "with the uncut blank, every dial plays each station at the degree where it comes in" {
  set_time_limit(120s)
  dial = Dial(each(Model.all), each(1..=dials_a_model))
  curve = curve_of(Plate(dial.maker.model))
  for station in dial.stations {
    at = landing(curve, station.overlap) else panic("the blank brings every station in")
    expect signal_at(dial.stations, curve[at])?.broadcast == station.broadcast
  }
}

test "a serial number always gives the same dial, and the next gives another" {
  expect Dial(:curlew, 7) == Dial(:curlew, 7)
  expect Dial(:curlew, 7).stations != Dial(:curlew, 8).stations
}

// All that a player can tell about a dial. A hint is written more finely than a saved snip has to
// lie along it.
fn written_out(dial: Dial) -> List<Text> {
  hints = dial.maker.snips.map(hint => {
    ends = [hint.from.x, hint.from.y, hint.to.x, hint.to.y].map(it => it.to_fixed(4))
    "hint {ends.join(" ")}"
  })

  stations = dial.stations.map(it => "{it.broadcast.name} {it.mark}° {it.overlap} ±{it.reach}")
  ["hole {dial.maker.hole}, stray {dial.stray}"] + hints + stations
}

expect written_out(Dial(:wren, 1)) == [
  "hole 0, stray 61722",
  "hint -42.0000 0.0000 -11.0481 -66.0209",
  "hint -11.0481 -66.0209 97.9452 -20.8189",
  "kettle 40° 54717 ±14937",
  "beacon 104° 201965 ±35099",
  "waltz 161° 376433 ±52002",
]

fn fingerprint_of_dials(model: Model) -> Text {
  var hash = sha256.Sha256()
  for serial in 1..=50 { hash.add(written_out(Dial(model, serial)).join("\n")) }
  codec.hex(hash.digest()[..8])
}

// A save holds only the serial number. If this fails, players' saved plates would meet other dials,
// so mend the code, and don't copy in the new fingerprint. New dials need new serial numbers.
test "all 300 dials are the ones that players have saved their plates for" {
  set_time_limit(120s)
  (model, fingerprint) = each(
    (Model.wren, "450821b142144311"),
    (Model.linnet, "a0c022a39fff6721"),
    (Model.starling, "ae0143ddb804bd30"),
    (Model.curlew, "52f079bef16002fc"),
    (Model.nightjar, "da3cc92297699c38"),
    (Model.albatross, "aca4b0730acbd03e"),
  )
  expect fingerprint_of_dials(model) == fingerprint
}

fn climbing_by(area: Int) -> Curve { List.filled_by(181, degree => degree * area) }

// On a curve that climbs by 100, it comes in at the degree `at`.
fn station_marked(mark: Degree, at: Int = 0) -> Station {
  Station { broadcast: :moth, mark, overlap: at * 100, reach: 0 }
}

test "marks are in order, and at least 20° apart" {
  expect are_spaced([station_marked(40), station_marked(60), station_marked(80)])
  expect not are_spaced([station_marked(40), station_marked(60), station_marked(79)])
  expect not are_spaced([station_marked(80), station_marked(40)])
}

test "stations are bunched only if each comes in early, and by 60°" {
  (first, curve) = (station_marked(40, at: 39), climbing_by(100))
  expect are_bunched([first, station_marked(160, at: 60)], curve)
  expect not are_bunched([first, station_marked(160, at: 61)], curve)
  expect not are_bunched([first, station_marked(60, at: 60)], curve)
  expect not are_bunched([first, station_marked(160, at: 200)], curve)
}

test "the curve has to climb by 4 mm² a degree through each mark" {
  expect are_on_a_climb([station_marked(90)], climbing_by(400))
  expect not are_on_a_climb([station_marked(90)], climbing_by(399))
}
