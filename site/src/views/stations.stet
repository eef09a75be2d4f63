// A card for each station, which says how it sits and tunes to it.
import ../receiver
import ../rules/station { Fit, Station }
import ../rules/tuning { landing }
import ../shelf
import ../workshop

pub view Stations() {
  <ul class="stations" aria-label="Stations">
    for station in shelf.dial.stations { <Card station={station}/> }
  </ul>
}

view Card(station: Station) {
  live fit = station.fit(workshop.curve)
  live at = landing(workshop.curve, station.overlap)

  <li class="station-{station.broadcast.name}" class.on-mark={@fit == :on_mark}>
    <button
      class="plain"
      class.heard={receiver.signal?.broadcast == station.broadcast}
      disabled={@at is none}
      data-tip="Tune to {station.broadcast.title}"
      on.click={if @at is some(at) { receiver.turn_to(at) }}
    >
      <strong>{station.broadcast.title}</strong>
      <small>"marked at {station.mark}°"</small>
      <span class="fit">{describe(@fit)}</span>
    </button>
  </li>
}

fn describe(fit: Fit) -> Text {
  match fit {
    :on_mark => "On its mark"
    :early(degrees) => "{degrees}° early"
    :late(degrees) => "{degrees}° late"
    :off_dial => "Off the dial"
  }
}
