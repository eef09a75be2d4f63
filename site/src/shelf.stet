// Which dial is out, and the saved work on each.
import json { Json }
import storage
import widgets/toasts
import ./address
import ./rules/bookmarks { Bookmarks }
import ./rules/dial { Dial, DialId }
import ./rules/logbook { EarlierSave, Logbook }
import ./rules/logbook_copy { LogbookCopy }
import ./rules/model { Model }
import ./rules/overlap { curve_of }
import ./rules/plate { Plate }
import ./rules/station
import ./workshop

const logbook_key = "logbook"
const bookmarks_key = "bookmarks"

// The logbook has its own key, so that a tab which still runs the earlier page can't save over it.
live earlier = storage.slot("progress", EarlierSave {}, on.outside_change: hear_other_tab())

live saved = storage.slot(
  logbook_key,
  @earlier.value.to_logbook(),
  shows_notice: false,
  on.outside_change: hear_other_tab(),
)

// This tab's logbook while it can't be saved, and the saved one as the tab last saw it.
data Held { logbook: Logbook, seen: Logbook }

var held: Held? = none
live other_tabs = storage.watch(logbook_key, on.outside_change: catch_up())

// Only the loss of work is worth a notice.
live bookmarks = storage.slot(bookmarks_key, @earlier.value.to_bookmarks(), shows_notice: false)

// Each tab has its own dial out, and remembers where it left each radio.
pub var id = address.linked_dial() else @bookmarks.value.left_off()
var left_at = Map<Model, DialId>()

// The bookmarks that are waiting for room in the storage.
var unsaved_places = Map<Model, DialId>()

pub live logbook = @held?.logbook else @saved.value
live entry = @logbook.entry(@id)

// The entry as this tab last saved it or heard of it, which tells whether another tab changed it.
var known_entry = @entry
tested claim @known_entry == @entry

pub live model = @id.model
pub live dial = Dial(@model, @id.serial)
pub live plate = @entry.plate.to_plate(@model)
pub live curve = curve_of(@plate)
pub live is_mended = station.is_mended(@dial.stations, @curve)
pub live best_plate = @entry.record?.plate.to_plate(@model)

// Each hint shows one more of the maker's snips.
pub live scribes = @dial.maker.snips.first_items(Int(@entry.hints)).list()
pub live has_more_hints = @scribes.size < @dial.maker.snips.size

// An earlier save is copied at once, since the earlier page could still throw its plates away.
task copy_earlier_save {
  if @earlier.found is not none and @saved.found is none and not @saved.is_unreadable {
    save((_) => {})
  }
}

task follow_the_dial {
  restart on @id, address.linked_dial()

  mark_place()
  address.show(@id)
}

pub fn take_hint() {
  (here, seen) = (@id, @entry)
  if @has_more_hints { save(book => book.take_hint(here, seen)) }
}

pub fn mount(next: Plate) {
  (here, seen) = (@dial, @entry)
  save(book => book.mount(here, seen, next))
}

// It fails, and saves nothing, if it would replace a plate that hasn't been given up.
pub fn load(spare: LogbookCopy, given_up: Map<DialId, Plate>) {
  catch_up()
  before = @entry
  save(book => book.load(spare, given_up))
  if @entry != before { workshop.clear_bench() }
  if @held is not none { show_notice() }
}

pub fn take_down(radio: Model) {
  if radio == @model { return }
  open(@left_at.get(radio) else newest_bookmarks().dial_of(radio))
}

pub fn change_dial() {
  catch_up()
  open(@logbook.next_dial(@id))
}

pub fn open(next: DialId) {
  claim never uses save

  if next == @id { return }
  catch_up()
  workshop.clear_bench()
  @left_at[@model] = @id
  @id = next
  @known_entry = @entry
}

// A tab that has been frozen may have missed other tabs' saves.
pub fn catch_up() {
  @saved.read_again()
  if @held is some(work) and stored<Logbook>(logbook_key) is some(newest) {
    var both = copy newest
    both.add_held_work(work.logbook, work.seen)
    @held = Held { logbook: both, seen: newest }
    hear_other_tab()
  }
}

// Once a slot has failed to save, it ignores what other tabs store, and only its `set` can save
// after them. So the newest value has to be read from behind it.
fn stored<T: Json + Owned>(key: Str) -> T? { json.try_decode<T>(try Storage.get(:local, key)) }

// Undo would erase what the other tab has done.
fn hear_other_tab() {
  if @entry == @known_entry { return }
  @known_entry = @entry
  workshop.clear_bench()
}

fn save<E>(change: pure fn(edit Logbook) fails E) {
  catch_up()
  before = copy @logbook
  var after = copy before
  change(edit after)
  @saved.set(after)
  if @saved.has_failed {
    has_new_record = after.entries.any((id, entry) => entry.record != before.entry(id).record)
    if @held is none or has_new_record { show_notice() }
    @held = Held { logbook: after, seen: @held?.seen else before }
  } else {
    show_notice.stop()
    @held = none
  }

  @known_entry = @entry
  mark_place()
}

// A slot's own notice never comes back once it's been dismissed.
pub action show_notice() {
  skip if running

  words = "Your changes couldn't be saved on this device."
  _ = await toasts.show_with_button(words, "Dismiss", duration: 0s)
}

fn newest_bookmarks() -> Bookmarks { stored<Bookmarks>(bookmarks_key) else @bookmarks.value }

fn mark_place() {
  var marks = newest_bookmarks()
  for _, place in @unsaved_places { marks.mark(place) }
  marks.mark(@id)
  @bookmarks.set(marks)
  if @bookmarks.has_failed { @unsaved_places[@model] = @id } else { @unsaved_places.clear() }
}
