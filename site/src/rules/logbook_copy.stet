// A copy of a logbook, which is carried from one browser to another in a file.
import json { Json }
import ./dial { Dial, DialId }
import ./entry { Entry }
import ./logbook { Logbook }
import ./model { Model }
import ./overlap { curve_of }
import ./plate { Plate }
import ./station { is_mended }

// What the file holds. Without its kind, any JSON object would pass for an empty logbook.
type Kind = tuning_plate_logbook
data Contents { kind: Kind, logbook: Logbook }
Contents is Json { is_saved = true }

pub fn write_copy(logbook: Logbook) -> Text {
  json.encode(Contents { kind: :tuning_plate_logbook, logbook })
}

// The work that was read from such a file. It has an entry for each begun or mended dial.
pub type LogbookCopy {
  pub readonly entries: Map<DialId, Entry>,
  pub readonly earlier_ticks: Set<Model>,
}

// A file can come from anywhere, and a record or a hint can't be taken back once it's loaded. So
// this is none if the file has any work that the game couldn't have saved.
pub fn LogbookCopy.read(text: Str) -> LogbookCopy? {
  logbook = (try json.try_decode<Contents>(text)).logbook
  var entries = Map<DialId, Entry>()
  for id, entry in logbook.entries {
    if not is_sound(entry, id) { return none }
    if entry.standing(id.model) != :untouched { entries[id] = entry }
  }

  LogbookCopy { entries, earlier_ticks: logbook.earlier_ticks }
}

fn is_sound(entry: Entry, id: DialId) -> Bool {
  if Plate.restore(id.model, entry.plate.hole, entry.plate.snips) is none { return false }
  if entry.hints > id.model.maker_snips { return false }
  record = entry.record else return true
  record.hints <= entry.hints
    and is_mended(Dial(id.model, id.serial).stations, curve_of(record.plate.restored(id.model)))
}
