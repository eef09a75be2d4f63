// The dial that's out, and the changes that are made to its work.
import ./address
import ./notice
import ./rules/dial { Dial, DialId }
import ./rules/entry { Entry }
import ./rules/logbook { Logbook }
import ./rules/logbook_copy { LogbookCopy }
import ./rules/model { Model }
import ./rules/overlap { curve_of }
import ./rules/plate { Plate }
import ./rules/station
import ./saved_places
import ./saved_work
import ./workshop

// Each tab has its own dial out.
pub var id = address.linked_dial() else saved_places.left_off()

pub live model = @id.model
pub live dial = Dial(@model, @id.serial)
pub live entry = saved_work.logbook.entry(@id)
pub live plate = @entry.plate.to_plate(@model)
pub live curve = curve_of(@plate)
pub live is_mended = station.is_mended(@dial.stations, @curve)
pub live best_plate = @entry.record?.plate.to_plate(@model)

// Each hint shows one more of the maker's snips.
pub live scribes = @dial.maker.snips.first_items(Int(@entry.hints)).list()
pub live has_more_hints = @scribes.size < @dial.maker.snips.size

task follow_the_dial {
  restart on @id, address.linked_dial()

  saved_places.mark(@id)
  address.show(@id)
}

pub fn open(next: DialId) {
  claim never uses saved_work.save

  if next == @id { return }
  saved_work.catch_up()
  workshop.clear_bench()
  @id = next
}

pub fn take_down(radio: Model) {
  if radio != @model { open(saved_places.dial_of(radio)) }
}

pub fn change_dial() {
  saved_work.catch_up()
  open(saved_work.logbook.next_dial(@id))
}

pub fn take_hint() {
  (here, seen) = (@id, @entry)
  if @has_more_hints { save(book => book.take_hint(here, seen)) }
}

pub fn mount(next: Plate) {
  (here, seen) = (@dial, @entry)
  save(book => book.mount(here, seen, next))
}

// It fails, and saves nothing, if it would replace a plate that hasn't been given up.
pub fn load(spare: LogbookCopy, given_up: Map<DialId, Plate>) {
  saved_work.catch_up()
  before = @entry
  save(book => book.load(spare, given_up))
  clear_bench_if_changed(before)
  if saved_work.is_holding_work { notice.show() }
}

// Working on a dial also makes it the one where the player left off.
fn save<E>(change: pure fn(edit Logbook) fails E) {
  saved_work.save(change)
  saved_places.mark(@id)
}

// Undo would erase what another tab or a copy has brought to this dial.
pub fn clear_bench_if_changed(before: Entry) {
  if @entry != before { workshop.clear_bench() }
}
