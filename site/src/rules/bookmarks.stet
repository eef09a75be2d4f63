// Where the player left off. It's kept apart from the logbook, which opening a dial never writes.
import json { Json }
import ./dial { DialId, Serial }
import ./model { Model }

pub data Bookmarks { latest: Model = :wren, serials: Map<Model, Serial> = Map() }
Bookmarks is Json

pub fn Bookmarks.dial_of(self, model: Model) -> DialId {
  DialId { model, serial: @serials.get(model) else 1 }
}

pub fn Bookmarks.left_off(self) -> DialId { @dial_of(@latest) }

pub fn Bookmarks.mark(edit self, id: DialId) {
  claim @left_off() == id
  claim every radio: Model {
    radio == id.model or @dial_of(radio) == (old self).dial_of(radio)
  }

  @latest = id.model
  @serials[id.model] = id.serial
}
