const steady: Curve = List.filled_by(181, degree => degree * 100)

// Moth is marked at 40° and Luna at 90°, and they come in at these degrees.
fn advice(moth_at: Int, luna_at: Int, is_right_of_maker: Bool = false) -> Text? {
  stations = [
    Station { broadcast: :moth, mark: 40, overlap: moth_at * 100, reach: 0 },
    Station { broadcast: :luna, mark: 90, overlap: luna_at * 100, reach: 0 },
  ]

  next_task(stations, steady)?.in_words(is_right_of_maker)
}

expect advice(38, 150) == "Moth comes in 2° early. Trim some metal to the left of line M."

expect advice(40, 93)
  == "Luna comes in 3° late. Move a snip out to leave more metal between lines M and L."

expect advice(40, 200)?.starts_with("Luna is off the dial.") == true
expect advice(40, 93, is_right_of_maker: true)?.ends_with("or try a hole further left.") == true
expect advice(40, 90) is none
