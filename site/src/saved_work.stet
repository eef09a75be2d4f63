// This tab's logbook, and the one in the browser's storage, which every tab shares. While the
// storage is full, the tab holds its work in its own logbook, and adds that to what the others
// save.
import json { Json }
import storage
import ./notice
import ./rules/logbook { EarlierSave, Logbook }
import ./shelf

// The logbook has its own key, so that a tab which still runs the earlier page can't save over it.
const key = "logbook"

live earlier = storage.slot("progress", EarlierSave {}, on.outside_change: hear_other_tab())
pub live earlier_save = @earlier.value

live saved = storage.slot(
  key,
  @earlier_save.to_logbook(),
  shows_notice: false,
  on.outside_change: hear_other_tab(),
)

pub var logbook = @saved.value
tested claim @is_holding_work or @logbook == @saved.value

// While work is held, this is the saved logbook that it was last added to. Comparing that with a
// newer one shows which dials other tabs have changed.
var held_over: Logbook? = none
pub live is_holding_work = @held_over is not none

// Nothing reads this, but it listens for as long as it exists. It hears other tabs' saves while
// work is held, when the slot doesn't.
live other_tabs = storage.watch(key, on.outside_change: catch_up())

// An earlier save is copied at once, since the earlier page could still throw its plates away.
task copy_earlier_save {
  if @earlier.found is not none and @saved.found is none and not @saved.is_unreadable {
    save((_) => {})
  }
}

pub fn save<E>(change: pure fn(edit Logbook) fails E) {
  catch_up()
  var after = copy @logbook
  change(edit after)
  @saved.set(after)
  if @saved.has_failed {
    has_new_record = after.entries.any((id, entry) => entry.record != @logbook.entry(id).record)
    if not @is_holding_work or has_new_record { notice.show() }
    if not @is_holding_work { @held_over = @logbook }
  } else {
    notice.hide()
    @held_over = none
  }

  @logbook = after
}

// A tab that has been frozen may have missed other tabs' saves.
pub fn catch_up() {
  @saved.read_again()
  if @held_over is some(seen) and stored<Logbook>(key) is some(newest) {
    var both = copy newest
    both.add_held_work(@logbook, seen)
    @held_over = newest
    take_in(both)
  }
}

fn hear_other_tab() {
  if not @is_holding_work { take_in(@saved.value) }
}

// Every change that isn't this tab's own comes through here.
fn take_in(take newer: Logbook) {
  before = shelf.entry
  @logbook = newer
  shelf.clear_bench_if_changed(before)
}

// Once a slot has failed to save, it ignores what other tabs store, and only its `set` can save
// after them. So the newest value has to be read from behind it.
pub fn stored<T: Json + Owned>(slot_key: Str) -> T? {
  json.try_decode<T>(try Storage.get(:local, slot_key))
}
