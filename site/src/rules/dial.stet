// A dial to mend. Its maker cuts a plate from the blank, by the same rules as the player, and
// prints the stations where that plate tunes them.
import random { Rng }
import ./broadcast { Broadcast }
import ./model { Model }
import ./overlap { Curve, Degree, curve_of, full_turn }
import ./plate { Plate }
import ./point { polar }
import ./snip { Snip }
import ./station { Station, is_mended }
import ./tuning { Stray, landing }

// Each model has this many dials, which is few enough for a test to make them all.
pub const dials_a_model = 50
pub type Serial = Int where 1 <= it <= dials_a_model

pub data DialId { model: Model, serial: Serial }

// The uncut blank brings every station in by this degree.
const bunched_within = 60

// This leaves room to print each name.
const least_gap = 20

// The maker's overlap grows by this much from the degree before each mark to the one after, which
// is 8 mm². Where the curve is more level, a hair's breadth of metal moves a station many degrees.
const least_climb = 800

const max_attempts = 500

pub type Dial {
  pub readonly id: DialId,
  pub readonly maker: Plate,
  pub readonly stations: List<Station>,
  pub readonly stray: Stray,
}
  claim @maker.model == @id.model
  claim @stations.size == @maker.model.station_count
  // The dial can be mended, since its maker's plate does it.
  claim is_mended(@stations, curve_of(@maker))
  // These spell out README.md's figures, so that loosening a limit of the search breaks the proof.
  claim every i in 1..@stations.size { @stations[i].mark - @stations[i - 1].mark >= 20 }
  claim every station in @stations { starts_bunched(station, curve_of(Plate(@maker.model))) }
  claim every station in @stations { climbs_through(curve_of(@maker), station.mark) }

// The station comes in short of its mark, and within the dial's first 60°.
spec fn starts_bunched(station: Station, curve: Curve) -> Bool {
  station.fit(curve) is :early(degrees) and station.mark - degrees <= 60
}

// The overlap grows by 8 mm² from the degree before the mark to the one after.
spec fn climbs_through(curve: Curve, mark: Degree) -> Bool {
  0 < mark < 180 and curve[mark + 1] - curve[mark - 1] >= 800
}

// The player always has something to mend.
pub proof fn the_blank_is_never_right(dial: Dial) {
  claim not is_mended(dial.stations, curve_of(Plate(dial.maker.model)))
}

// Proposes plates and stations until they pass the checks below. The same model and serial number
// always give the same dial.
pub fn Dial.new(model: Model, serial: Serial) -> Dial {
  claim result.maker.model == model and result.id == DialId { model, serial }

  var rng = random.stream(Int(model), serial)
  inherited = curve_of(Plate(model))
  for _ in 0..max_attempts {
    maker = propose_plate(model, edit rng) else continue
    curve = curve_of(maker)
    stations = propose_stations(model.station_count, curve, edit rng)
    if passes_checks(stations, model, curve, inherited) {
      // This puts the far end of the dial at 533 kHz, as on a real medium-wave set.
      stray = max(curve[full_turn] / 8, 1)
      return Dial { id: DialId { model, serial }, maker, stations, stray }
    }
  }

  panic("no dial was found, though the tests make every one")
}

// These are all the checks, and each earns one of Dial's claims. `curve` is the maker's plate's,
// and `inherited` is the uncut blank's.
fn passes_checks(stations: [Station], model: Model, curve: Curve, inherited: Curve) -> Bool {
  stations.size == model.station_count
    and is_mended(stations, curve)
    and are_spaced(stations)
    and are_bunched(stations, inherited)
    and are_on_a_climb(stations, curve)
}

fn are_spaced(stations: [Station]) -> Bool {
  claim result
    == every i in 1..stations.size { stations[i - 1].mark + least_gap <= stations[i].mark }

  for i in 1..stations.size {
    if stations[i - 1].mark + least_gap > stations[i].mark { return false }
  }

  true
}

fn are_bunched(stations: [Station], curve: Curve) -> Bool {
  claim result == every station in stations { starts_bunched(station, curve) }

  stations.all(station => {
    landing(curve, station.overlap) is some(at) and at <= bunched_within and at < station.mark
  })
}

fn are_on_a_climb(stations: [Station], curve: Curve) -> Bool {
  claim result == every station in stations { climbs_through(curve, station.mark) }

  stations.all(station => curve[station.mark + 1] - curve[station.mark - 1] >= least_climb)
}

// Cuts along the chords of a widening spiral, which is roughly the shape that real makers used.
fn propose_plate(model: Model, edit rng: Rng) -> Plate? {
  claim if result is some(plate) { plate.model == model }

  var plate = Plate(model)
  _ = plate.remount(rng.below(min(model.holes().size, 2))) catch _ { return none }
  (narrow, wide) = (F64(rng.between(24, 44)), F64(rng.between(70, 125)))
  step = F64(rng.between(140, 175)) / F64(model.maker_snips)
  var from = plate.spindle() + polar(narrow, 0.0)
  for i in 1..=model.maker_snips {
    degrees = F64(i) * step + F64(rng.between(-10, 5))
    radius = narrow + (wide - narrow) * degrees / 180.0 + F64(rng.between(-5, 5))
    to = plate.spindle() + polar(radius, degrees)
    if not cut_off_some(edit plate, Snip { from, to }) { return none }
    from = to
  }

  plate
}

// Returns false unless the snip is allowed, and takes off a piece that's worth cutting.
fn cut_off_some(edit plate: Plate, snip: Snip) -> Bool {
  claim plate.model == old plate.model

  area = plate.outline().area()
  _ = plate.cut(snip) catch _ { return false }
  plate.outline().area() < area - 200.0
}

fn propose_stations(count: Int, curve: Curve, edit rng: Rng) -> List<Station> {
  var stations = List<Station>()
  for i, broadcast in rng.sample(Broadcast.all, count) {
    spread = if count > 4 { 26 + 140 * i / (count - 1) } else { 40 + 120 * i / (count - 1) }
    mark = spread + rng.between(-4, 4)
    reach = (curve[mark + 6] - curve[mark - 6]).abs()
    stations.push(Station { broadcast, mark, overlap: curve[mark], reach })
  }

  stations
}
