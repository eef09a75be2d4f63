// The foot of the logbook, which saves a copy of it and loads one.
import icons { Icon }
import ../rules/logbook_copy { write_copy }
import ../shelf

fn save_copy() {
  shelf.catch_up()
  text = write_copy(shelf.logbook)
  Files.download(Files.from_bytes("tuning-plate-logbook.json", "application/json", text))
}

pub view Copies() {
  <div class="copies">
    <button on.click={save_copy()}><Icon name={icons.download}/>"Save a copy"</button>
  </div>
}
