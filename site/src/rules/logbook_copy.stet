// A copy of a logbook, which is carried from one browser to another in a file.
import json { Json }
import ./dial { Dial, DialId }
import ./entry { Entry, KeptPlate }
import ./logbook { Logbook }
import ./model { Model }
import ./overlap { curve_of }
import ./plate { Plate }
import ./station { is_mended }

// What the file holds. Without its kind, any JSON object would pass for an empty logbook.
type Kind = tuning_plate_logbook
data Contents { kind: Kind, logbook: Logbook }
Contents is Json { is_saved = true }

pub fn write_copy(logbook: Logbook) -> Text {
  claim json.spells(result, Contents { kind: :tuning_plate_logbook, logbook })

  json.encode(Contents { kind: :tuning_plate_logbook, logbook })
}

// The work that was read from such a file. It has an entry for each begun or mended dial.
pub type LogbookCopy {
  pub readonly entries: Map<DialId, Entry>,
  pub readonly earlier_ticks: Set<Model>,
}
  claim every id, entry in @entries {
    entry.standing(id.model) != :untouched and is_possible(entry, id)
  }

// The plate can be cut, the hints were there to take, and the record mends this very dial.
spec fn is_possible(entry: Entry, id: DialId) -> Bool {
  Plate.from_snips(id.model, entry.plate.hole, entry.plate.snips) is not none
    and entry.hints <= id.model.maker_snips
    and if entry.record is some(record) {
      record.hints <= entry.hints and record.mends(Dial(id.model, id.serial))
    }
}

// A file can come from anywhere, and a record or a hint can't be taken back once it's loaded. So
// this is none if the file has any work that the game couldn't have saved.
pub fn LogbookCopy.read(text: Str) -> LogbookCopy? {
  claim every contents: Contents {
    if json.means(text, contents) {
      (result is not none)
          == (every id, entry in contents.logbook.entries { is_possible(entry, id) })
        and if result is some(spare) { has_the_work_of(spare, contents.logbook) }
    }
  }

  claim if result is not none {
    any contents: Contents { json.means(text, contents) }
  }

  logbook = (try json.try_decode<Contents>(text)).logbook
  var entries = Map<DialId, Entry>()
  for id, entry in logbook.entries {
    invariant every done, seen in logbook.entries { _rest.has(done) or is_possible(seen, done) }
    invariant every done: DialId {
      identical(entries.get(done), if _rest.has(done) { none } else { work_on(logbook, done) })
    }

    if not is_sound(entry, id) { return none }
    if entry.standing(id.model) != :untouched { entries[id] = entry }
  }

  LogbookCopy { entries, earlier_ticks: logbook.earlier_ticks }
}

spec fn work_on(logbook: Logbook, id: DialId) -> Entry? {
  if logbook.entry(id).standing(id.model) == :untouched { none } else { logbook.entry(id) }
}

spec fn has_the_work_of(spare: LogbookCopy, logbook: Logbook) -> Bool {
  spare.earlier_ticks == logbook.earlier_ticks
    and every id: DialId { identical(spare.entries.get(id), work_on(logbook, id)) }
}

// It's written apart from `is_possible`, so that one slip can't change both.
fn is_sound(entry: Entry, id: DialId) -> Bool {
  if Plate.from_snips(id.model, entry.plate.hole, entry.plate.snips) is none { return false }
  if entry.hints > id.model.maker_snips { return false }
  record = entry.record else return true
  record.hints <= entry.hints
    and is_mended(Dial(id.model, id.serial).stations, curve_of(record.plate.to_plate(id.model)))
}

// The file that's saved is accepted, and has the logbook's work.
pub proof fn a_saved_copy_is_read_back(logbook: Logbook, text: Str) {
  require json.spells(text, Contents { kind: :tuning_plate_logbook, logbook })
  require every id, entry in logbook.entries { is_possible(entry, id) }

  claim if LogbookCopy.read(text) returns found {
    found is some(spare) and has_the_work_of(spare, logbook)
  }
}

// Loading that into a new game, unasked, gives every dial the plate, hole, hints and record that it
// had, and every radio its tick.
pub proof fn a_new_game_gets_everything(logbook: Logbook, spare: LogbookCopy) {
  require has_the_work_of(spare, logbook)

  claim if in_a_new_game(spare) returns outcome {
    outcome is some(loaded)
      and (every model: Model { loaded.has_tick(model) == logbook.has_tick(model) })
      and every id: DialId {
        (was, now) = (logbook.entry(id), loaded.entry(id))
        identical(loaded.plate(id), logbook.plate(id))
          and now.hints == was.hints
          and identical(now.record, was.record)
      }
  }
}

// Only that claim calls this.
fn in_a_new_game(spare: LogbookCopy) -> Logbook? {
  var logbook = Logbook()
  logbook.load(spare, Map()) catch _ { return none }
  logbook
}

// Play never makes work that a copy would be refused for. It starts from an untouched dial, and can
// change the plate, merge in a copy's work or held work, or take a hint.
pub proof fn play_stays_possible(id: DialId, entry: Entry, plate: Plate, other: Entry) {
  require is_possible(entry, id) and is_possible(other, id) and plate.model == id.model

  claim is_possible(Entry.untouched(id.model), id)
  claim if Dial(id.model, id.serial) returns dial {
    if entry.with_plate(dial, plate) returns next { is_possible(next, id) }
  }

  claim every kept: KeptPlate { is_possible(entry.merged_with(other, kept), id) }
  claim if entry.hints < id.model.maker_snips {
    is_possible(Entry { ..entry, hints: entry.hints + 1 }, id)
  }
}
