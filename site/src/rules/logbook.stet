// The work on every dial, which is kept between visits. A dial itself isn't, since its serial
// number makes it again.
part earlier_save

import json { Json }
import ./bookmarks { Bookmarks }
import ./dial { Dial, DialId, Serial, dials_a_model }
import ./entry { Entry, Record, SavedPlate, Standing }
import ./logbook_copy { LogbookCopy }
import ./model { Model }
import ./overlap { curve_of }
import ./plate { Plate }
import ./snip { Snip }
import ./station { is_mended }

pub type Logbook {
  pub readonly entries: Map<DialId, Entry> = Map(),
  // The radios that were mended before there was a logbook, perhaps with a plate that's long gone.
  pub readonly earlier_ticks: Set<Model> = Set(),
}
  // Whatever is done, every dial's record is at least as good afterward, and it keeps its hints.
  claim every method {
    every id: DialId { loses_nothing((old self).entry(id), @entry(id)) }
  }

pub Logbook is Json

spec fn loses_nothing(before: Entry, after: Entry) -> Bool {
  after.hints >= before.hints
    and if before.record is some(was) {
      after.record is some(now)
        and (identical(now, was)
          or now.hints < was.hints
          or (now.hints == was.hints and now.plate.snips.size < was.plate.snips.size))
    }
}

pub fn Logbook.new() -> Logbook { Logbook {} }

pub fn Logbook.entry(self, id: DialId) -> Entry { @entries.get(id) else Entry.untouched(id.model) }

// Both the code and the claims below call this, so it has a claim of its own.
pub fn Logbook.plate(self, id: DialId) -> Plate {
  claim identical(result, @entry(id).plate.to_plate(id.model))

  @entry(id).plate.to_plate(id.model)
}

// `seen` is the work on the dial as the tab knew it. A frozen tab misses other tabs' saves, and if
// it has missed one there, its change is dropped.
pub fn Logbook.mount(edit self, dial: Dial, seen: Entry, plate: Plate) {
  require plate.model == dial.id.model

  spec before = (old self).entry(dial.id)
  claim if before == seen { identical(@entry(dial.id), before.with_plate(dial, plate)) }
  claim if before != seen { identical(self, old self) }
  claim every id: DialId { id == dial.id or identical(@entry(id), (old self).entry(id)) }

  // A new record is true.
  claim identical(@entry(dial.id).record, before.record)
    or (@entry(dial.id).record is some(best) and best.hints == before.hints and best.mends(dial))

  entry = @entry(dial.id)
  if entry == seen { @entries[dial.id] = entry.with_plate(dial, plate) }
}

pub fn Logbook.take_hint(edit self, id: DialId, seen: Entry) {
  spec before = (old self).entry(id)
  claim if before == seen {
    @entry(id).hints == before.hints + 1
      and identical(@entry(id), Entry { ..before, hints: @entry(id).hints })
  }

  claim if before != seen { identical(self, old self) }
  claim every other: DialId {
    other == id or identical(@entry(other), (old self).entry(other))
  }

  entry = @entry(id)
  if entry == seen { @entries[id] = Entry { ..entry, hints: entry.hints + 1 } }
}

// The snipped or remounted plates that loading a copy would put a different plate in place of.
pub fn Logbook.plates_at_stake(self, spare: LogbookCopy) -> Map<DialId, Plate> {
  claim every id: DialId {
    identical(result.get(id), if is_at_stake(self, spare, id) { some(@plate(id)) } else { none })
  }

  var plates = Map<DialId, Plate>()
  for id, copied in spare.entries {
    invariant every done: DialId {
      identical(
        plates.get(done),
        if is_at_stake(self, spare, done) and not _rest.has(done) {
          some(@plate(done))
        } else {
          none
        },
      )
    }

    plate = @plate(id)
    if plate != Plate(id.model) and plate != copied.plate.to_plate(id.model) { plates[id] = plate }
  }

  plates
}

spec fn is_at_stake(logbook: Logbook, spare: LogbookCopy, id: DialId) -> Bool {
  plate = logbook.plate(id)
  (not plate.snips.is_empty() or plate.hole != Plate(id.model).hole)
    and spare.entries.get(id) is some(copied)
    and copied.plate.to_plate(id.model) != plate
}

pub data NotGivenUp {}

// `given_up` has the plates that the player has agreed to lose. If any other is at stake, even one
// that another tab has cut since they agreed, this fails.
pub fn Logbook.load(edit self, spare: LogbookCopy, given_up: Map<DialId, Plate>) {
  claim fails == any id: DialId {
    is_at_stake(old self, spare, id) and given_up.get(id) != (old self).plate(id)
  }

  claim if fails { identical(self, old self) }
  claim if succeeds {
    every id: DialId { identical(@entry(id), loaded_entry(old self, spare, id)) }
  }

  claim if succeeds {
    every model: Model {
      @earlier_ticks.has(model) == (old @earlier_ticks.has(model) or spare.earlier_ticks.has(model))
    }
  }

  // Whatever the copy holds, no work on a plate is lost unasked, and a new record is true.
  claim every id: DialId {
    plate = (old self).plate(id)
    @plate(id) == plate or plate == Plate(id.model) or given_up.get(id) == plate
  }

  claim every id: DialId {
    identical(@entry(id).record, (old self).entry(id).record)
      or (@entry(id).record is some(best) and best.mends(Dial(id.model, id.serial)))
  }

  if @plates_at_stake(spare).any((id, plate) => given_up.get(id) != plate) { fail NotGivenUp {} }
  for id, copied in spare.entries {
    invariant every other: DialId {
      identical(
        @entry(other),
        if _rest.has(other) {
          (old self).entry(other)
        } else {
          loaded_entry(old self, spare, other)
        },
      )
    }

    @entries[id] = @entry(id).merged_with(copied, :their_plate)
  }

  for model in spare.earlier_ticks { @earlier_ticks.add(model) }
}

spec fn loaded_entry(before: Logbook, spare: LogbookCopy, id: DialId) -> Entry {
  copied = spare.entries.get(id) else return before.entry(id)
  before.entry(id).merged_with(copied, :their_plate)
}

// Adds the work that a tab couldn't save to the newest saved logbook. `held` is that tab's logbook,
// and `seen` is what was saved when it last looked.
pub fn Logbook.add_held_work(edit self, held: Logbook, seen: Logbook) {
  claim every id: DialId {
    identical(@entry(id), merged_entry(old self, held, seen, id))
  }

  claim every model: Model {
    @earlier_ticks.has(model) == (old @earlier_ticks.has(model) or held.earlier_ticks.has(model))
  }

  // No plate that the tab hasn't seen is replaced.
  claim every id, saved in old @entries {
    saved == seen.entry(id) or identical(@entry(id).plate, saved.plate)
  }

  // The tab's hints stay taken, and each of its records stays, unless one as good was saved.
  claim every id, work in held.entries {
    @entry(id).hints >= work.hints
      and if work.record is some(best) { @entry(id).record is some(kept) and not best.beats(kept) }
  }

  for id, work in held.entries {
    invariant every other: DialId {
      if _rest.has(other) {
        identical(@entries.get(other), old @entries.get(other))
      } else {
        identical(@entry(other), merged_entry(old self, held, seen, other))
      }
    }

    has_changed = @entries.get(id) is some(saved) and saved != seen.entry(id)
    @entries[id] = @entry(id).merged_with(work, if has_changed { :our_plate } else { :their_plate })
  }

  for model in held.earlier_ticks { @earlier_ticks.add(model) }
}

spec fn merged_entry(saved: Logbook, held: Logbook, seen: Logbook, id: DialId) -> Entry {
  before = saved.entry(id)
  work = held.entries.get(id) else return before
  is_unseen = saved.entries.has(id) and before != seen.entry(id)
  before.merged_with(work, if is_unseen { :our_plate } else { :their_plate })
}

pub fn Logbook.has_record(self, model: Model, serial: Serial) -> Bool {
  claim result == (@entry(DialId { model, serial }).record is not none)

  @entries.get(DialId { model, serial })?.record is not none
}

pub fn Logbook.has_tick(self, model: Model) -> Bool {
  @earlier_ticks.has(model)
    or @entries.any((id, entry) => id.model == model and entry.record is not none)
}

// How each of a radio's dials stands, in order.
pub fn Logbook.standings(self, model: Model) -> List<Standing> {
  claim result.size == 50
  claim every serial in 1..=50 {
    result[serial - 1] == @entry(DialId { model, serial }).standing(model)
  }

  List.filled_by(dials_a_model, i => @entry(DialId { model, serial: i + 1 }).standing(model))
}

// The next dial that has no record, going round after the last, or failing that the next number.
pub fn Logbook.next_dial(self, from: DialId) -> DialId {
  spec ahead = steps_between(from.serial, result.serial)
  claim result.model == from.model and ahead > 0
  claim if @has_record(from.model, result.serial) {
    ahead == 1
      and every serial in 1..=50 { serial == from.serial or @has_record(from.model, serial) }
  }

  claim every serial in 1..=50 {
    if 0 < steps_between(from.serial, serial) < ahead { @has_record(from.model, serial) }
  }

  for steps in 1..dials_a_model {
    invariant every passed in 1..=50 {
      if 0 < steps_between(from.serial, passed) < steps { @has_record(from.model, passed) }
    }

    serial = (from.serial - 1 + steps) % dials_a_model + 1
    if not @has_record(from.model, serial) { return DialId { ..from, serial } }
  }

  DialId { ..from, serial: from.serial % dials_a_model + 1 }
}

spec fn steps_between(from: Int, to: Int) -> Int {
  if to >= from { to - from } else { to + 50 - from }
}
