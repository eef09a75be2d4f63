// The foot of the logbook, which saves a copy of it and loads one.
import icons { Icon }
import uploads { FileButton }
import widgets/dialog
import ../rules/logbook { NotGivenUp }
import ../rules/logbook_copy { LogbookCopy, write_copy }
import ../saved_work
import ../shelf

fn save_copy() {
  claim never uses Storage.set

  saved_work.catch_up()
  text = write_copy(saved_work.logbook)
  Files.download(Files.from_bytes("tuning-plate-logbook.json", "application/json", text))
}

fn read_copy(file: File) -> LogbookCopy? { LogbookCopy.read(try await Files.read_text(file)) }

// Returns false if the player cancels. It asks again only if another tab has put a new plate at
// stake while the question was showing.
fn ask_and_load(spare: LogbookCopy) -> Bool {
  loop {
    saved_work.catch_up()
    plates = saved_work.logbook.plates_at_stake(spare)
    if not plates.is_empty() and not await agrees_to_replace(plates.size) { return false }
    shelf.load(spare, plates) catch NotGivenUp(_) { continue }
    return true
  }
}

fn agrees_to_replace(dials: Int) -> Bool {
  plates = if dials == 1 { "plate on 1 dial" } else { "plates on {dials} dials" }
  await dialog.confirm("Replace the {plates}?", accept: "Replace", is_destructive: true)
}

pub view Copies() {
  var message = ""

  // A screen reader only announces a change that it sees. The pause lets it see the line empty,
  // once any question has gone, so that it even repeats a message.
  fn say(words: Text) {
    await sleep(100ms)
    @message = words
  }

  action load_copy(file: File) {
    restart if running

    @message = ""
    spare = await read_copy(file) else {
      await say("That isn't a copy of a logbook.")
      return
    }

    if await ask_and_load(spare) {
      await say("Loaded {spare.entries.size.with_noun("dial", "dials")}")
    }
  }

  <div class="copies">
    <button on.click={save_copy()}><Icon name={icons.download}/>"Save a copy"</button>
    <FileButton
      accept=".json,application/json"
      multiple={false}
      on.files={for file in value { load_copy(file) }}
    >
      <Icon name={icons.upload}/>"Load a copy"
    </FileButton>
    <p role="status">{@message}</p>
  </div>
}
