// The page's address, which names the dial that's out.
import router
import ./rules/dial { DialId, Serial }
import ./rules/model { Model }

// It's none unless the address names both a radio and one of its dials.
pub fn linked_dial() -> DialId? {
  model = try Model.from_name(try router.query("radio"))
  number = try (try router.query("dial")).parse_digits(10)
  DialId { model, serial: try Serial.of(number) }
}

pub fn show(id: DialId) {
  if linked_dial() != id { router.replace("?radio={id.model.name}&dial={id.serial}") }
}
