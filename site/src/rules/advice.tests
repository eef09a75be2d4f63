const steady: Curve = List.filled_by(181, degree => degree * 100)

// Moth is marked at 40° and Luna at 90°, and they come in at these degrees.
fn advice(moth_at: Int, luna_at: Int) -> Text? {
  stations = [
    Station { broadcast: :moth, mark: 40, overlap: moth_at * 100, reach: 0 },
    Station { broadcast: :luna, mark: 90, overlap: luna_at * 100, reach: 0 },
  ]

  next_task(stations, steady)?.in_words()
}

expect advice(38, 150) == "Moth comes in 2° early. Trim some metal below line M, on the left."

expect advice(40, 93)
  == "Luna comes in 3° late. Move a snip out, to leave more metal between lines M and L."

expect advice(40, 200)?.starts_with("Luna is off the end of the dial.") == true
expect advice(40, 90) is none
