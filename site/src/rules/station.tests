const steady: Curve = List.filled_by(181, degree => degree * 100)

fn marked_at_90(overlap: Area) -> Station {
  Station { broadcast: :moth, mark: 90, overlap, reach: 50_000 }
}

expect marked_at_90(8950).fit(steady) == :on_mark
expect marked_at_90(8949).fit(steady) == :early(1)
expect marked_at_90(9700).fit(steady) == :late(7)
expect marked_at_90(18_001).fit(steady) == :off_dial

test "one station that's a degree out keeps a dial from being mended" {
  expect is_mended([marked_at_90(9000), marked_at_90(9049)], steady)
  expect not is_mended([marked_at_90(9000), marked_at_90(9050)], steady)
}

test "the clearer of two neighbors is heard, and neither from far off" {
  stations = [marked_at_90(900_000), Station { ..marked_at_90(970_000), broadcast: :luna }]
  expect signal_at(stations, 930_000) == Signal { broadcast: :moth, clarity: 50 }
  expect signal_at(stations, 950_000) == Signal { broadcast: :luna, clarity: 75 }
  expect signal_at(stations, 850_000) is none
}
