// What to work on next. Metal further round the plate reaches the fixed plate later, so the
// stations are best set in order, from the left.
import ./broadcast { Broadcast }
import ./overlap { Curve }
import ./station { Fit, Station, is_mended }

// `after` is the station before this one, which is already on its mark.
pub data Task { broadcast: Broadcast, fit: Fit, after: Broadcast? }

pub fn next_task(stations: [Station], curve: Curve) -> Task? {
  claim (result is none) == is_mended(stations, curve)

  i = try stations.find_where(station => station.fit(curve) != :on_mark)
  after = if i == 0 { none } else { some(stations[i - 1].broadcast) }
  Task { broadcast: stations[i].broadcast, fit: stations[i].fit(curve), after }
}

// A plate that's to the right of its maker's hole may run short of metal, however it's cut.
pub fn Task.in_words(self, is_right_of_maker: Bool) -> Text {
  (title, line) = (@broadcast.title, @broadcast.initial())
  place = match @after {
    some(after) => "between lines {after.initial()} and {line}"
    none => "to the left of line {line}"
  }

  otherwise = if is_right_of_maker { ", or try a hole further left" } else { "" }
  give_back = "Move a snip out to leave more metal {place}{otherwise}."
  match @fit {
    :early(degrees) => "{title} comes in {degrees}° early. Trim some metal {place}."
    :late(degrees) => "{title} comes in {degrees}° late. {give_back}"
    :off_dial => "{title} is off the dial. {give_back}"
    :on_mark => "{title} is on its mark."
  }
}
