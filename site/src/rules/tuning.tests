const steady: Curve = List.filled_by(181, degree => degree * 100)

expect frequency(0, 500) == 1600
expect frequency(1500, 500) == 800
expect frequency(4000, 500) == 533

test "a station lands on the nearer degree, and on the later in a tie" {
  expect landing(steady, 4200) == 42
  expect landing(steady, 4249) == 42
  expect landing(steady, 4250) == 43
}

test "a station can land on either end, but not past the last" {
  expect landing(steady, 0) == 0
  expect landing(steady, 18_000) == 180
  expect landing(steady, 18_001) is none
}

test "a curve that stays level, or comes back down, still gives one place" {
  level: Curve = List.filled_by(181, degree => min(degree, 60) * 100)
  hill: Curve = List.filled_by(181, degree => min(degree, 180 - degree) * 100)
  expect landing(level, 6000) == 60
  expect landing(hill, 3010) == 30
}

test "a broadcast fades evenly on both sides" {
  overlaps: List<Area> = [3999, 4000, 4400, 4800, 5000, 5200, 5600, 6000]
  expect overlaps.map(overlap => clarity(overlap, 5000, 1000)) == [0, 0, 50, 100, 100, 100, 50, 0]
}
