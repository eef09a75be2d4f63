// Where this tab left each radio, and the bookmarks in the browser's storage, which say where any
// tab did. While the storage is full, the tab holds its own places, as it does its work.
import storage
import ./rules/bookmarks { Bookmarks }
import ./rules/dial { DialId }
import ./rules/model { Model }
import ./saved_work { stored }

const key = "bookmarks"

// Only the loss of work is worth a notice.
live saved = storage.slot(key, saved_work.earlier_save.to_bookmarks(), shows_notice: false)

var places = Map<Model, DialId>()

// The radios whose places are held. There's nothing to merge, since the place that's saved last
// wins.
var held_radios = Set<Model>()

pub fn left_off() -> DialId { @saved.value.left_off() }

pub fn dial_of(radio: Model) -> DialId { @places.get(radio) else newest().dial_of(radio) }

pub fn mark(id: DialId) {
  @places[id.model] = id
  var marks = newest()
  for radio in @held_radios { marks.mark(@places[radio]) }
  marks.mark(id)
  @saved.set(marks)
  if @saved.has_failed { @held_radios.add(id.model) } else { @held_radios.clear() }
}

fn newest() -> Bookmarks { stored<Bookmarks>(key) else @saved.value }
