// What the logbook keeps for one dial: the work on it, and its best mend.
import ./dial { Dial }
import ./model { Model }
import ./overlap { curve_of }
import ./plate { Plate }
import ./snip { Snip }
import ./station { is_mended }

pub data SavedPlate { hole: Int, snips: List<Snip> = [] }

pub fn SavedPlate.of(plate: Plate) -> SavedPlate {
  claim identical(result.to_plate(plate.model), plate)

  SavedPlate { hole: plate.hole, snips: plate.snips }
}

// Saved text can be changed by hand, so a plate that breaks the rules gives way to a blank.
pub fn SavedPlate.to_plate(self, model: Model) -> Plate {
  claim result.model == model

  Plate.from_snips(model, @hole, @snips) else Plate(model)
}

// A plate that mended a dial, and the hints that had been taken there by then.
pub data Record { plate: SavedPlate, hints: u8 }

pub spec fn Record.mends(self, dial: Dial) -> Bool {
  is_mended(dial.stations, curve_of(@plate.to_plate(dial.id.model)))
}

pub fn Record.beats(self, other: Record) -> Bool {
  claim result
    == (@hints < other.hints
      or (@hints == other.hints and @plate.snips.size < other.plate.snips.size))

  (@hints, @plate.snips.size) < (other.hints, other.plate.snips.size)
}

pub data Entry { plate: SavedPlate, hints: u8 = 0, record: Record? = none }

pub fn Entry.untouched(model: Model) -> Entry { Entry { plate: SavedPlate.of(Plate(model)) } }

pub type Standing = untouched | begun | mended(snips: Int, hints: Int)

pub fn Entry.standing(self, model: Model) -> Standing {
  spec is_fresh = @hints == 0 and @plate.to_plate(model) == Plate(model)
  claim match result {
    :untouched => @record is none and is_fresh
    :begun => @record is none and not is_fresh
    :mended(snips, hints) => {
      @record is some(best) and snips == best.plate.snips.size and hints == best.hints
    }
  }

  if @record is some(best) { return :mended(best.plate.snips.size, best.hints) }
  if @hints > 0 or @plate.to_plate(model) != Plate(model) { :begun } else { :untouched }
}

// A plate that mends the dial is offered as its record.
pub fn Entry.with_plate(self, dial: Dial, plate: Plate) -> Entry {
  require plate.model == dial.id.model

  claim identical(result.plate.to_plate(dial.id.model), plate) and result.hints == @hints
  spec is_offered = is_mended(dial.stations, curve_of(plate))
  spec offer = Record { plate: result.plate, hints: @hints }
  spec is_better = if @record is some(best) { offer.beats(best) }
  claim identical(result.record, if is_offered and is_better { some(offer) } else { @record })

  mend = Record { plate: SavedPlate.of(plate), hints: @hints }
  is_best =
    (@record.map(best => mend.beats(best)) else true) and is_mended(dial.stations, curve_of(plate))
  Entry { plate: mend.plate, hints: @hints, record: if is_best { mend } else { @record } }
}

pub type KeptPlate = our_plate | their_plate

// Joins two versions of the work on one dial. Whichever plate is kept, hints aren't given back, and
// only a better record replaces ours.
pub fn Entry.merged_with(self, other: Entry, kept: KeptPlate) -> Entry {
  claim identical(result.plate, if kept == :our_plate { @plate } else { other.plate })
  claim result.hints == max(@hints, other.hints)
  spec is_better = other.record is some(theirs) and if @record is some(ours) { theirs.beats(ours) }
  claim identical(result.record, if is_better { other.record } else { @record })

  plate = match kept {
    :our_plate => @plate
    :their_plate => other.plate
  }

  record = match (@record, other.record) {
    (some(ours), some(theirs)) if theirs.beats(ours) => other.record
    (some(_), _) => @record
    (none, _) => other.record
  }

  Entry { plate, hints: max(@hints, other.hints), record }
}
