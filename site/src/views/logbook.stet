// The logbook, which lists the radio's dials and opens any of them.
import icons { Icon }
import widgets/dialog { Dialog }
import ../rules/dial { DialId, Serial, dials_a_model }
import ../rules/entry { Standing }
import ../saved_work
import ../shelf
import ../workshop
import ./copies { Copies }

// logbook.css has the same number.
const columns = 5

pub var is_open = false

pub fn open() {
  workshop.drop_gesture()
  saved_work.catch_up()
  @is_open = true
}

fn pick(serial: Serial) {
  shelf.open(DialId { model: shelf.model, serial })
  @is_open = false

  // On a phone, the logbook's button is at the foot of the page.
  Window.scroll_into_view("mat")
}

fn move_focus(from: Serial, event: KeyEvent) {
  if event.alt or event.ctrl or event.meta { return }
  to: Int = match event.key {
    "ArrowLeft" => from - 1
    "ArrowRight" => from + 1
    "ArrowUp" => from - columns
    "ArrowDown" => from + columns
    "Home" => 1
    "End" => dials_a_model
    else => return
  }

  event.prevent_default()
  if Serial.of(to) is some(serial) { Window.focus("dial-{serial}") }
}

fn in_words(standing: Standing) -> Text {
  match standing {
    :untouched => "untouched"
    :begun => "begun"
    :mended(snips, hints) => "mended, {snips.with_noun("snip", "snips")}, {hint_count(hints)}"
  }
}

pub fn hint_count(hints: Int) -> Text {
  if hints == 0 { "no hints" } else { hints.with_noun("hint", "hints") }
}

pub view LogbookDialog() {
  if @is_open { <Book/> }
}

view Book() {
  live standings = saved_work.logbook.standings(shelf.model)
  live mended = @standings.count(it => it is :mended(_, _))
  live without_hints = @standings.count(it => it is :mended(_, 0))

  <Dialog aria-label="Logbook" aria-describedby="total" class="logbook" on.close={@is_open = false}>
    <header>
      <h2>"The {shelf.model.title}’s logbook"</h2>
      <p id="total">"{@mended} of {dials_a_model} mended, {@without_hints} without hints"</p>
      <button class="plain close" aria-label="Close" on.click={@is_open = false}>
        <Icon name={icons.x}/>
      </button>
    </header>
    <ol>
      for i, standing in @standings key i {
        <li><Line serial={i + 1} standing={standing}/></li>
      }
    </ol>
    <Copies/>
  </Dialog>
}

view Line(serial: Serial, standing: Standing) {
  live is_out = serial == shelf.id.serial

  <button
    id="dial-{serial}"
    class="plain line"
    class.begun={standing is :begun}
    class.mended={standing is :mended(_, _)}
    class.unaided={standing is :mended(_, 0)}
    aria-label="Dial {serial}, {in_words(standing)}"
    aria-current={if @is_out { "true" }}
    autofocus={@is_out}
    on.click={pick(serial)}
    on.keydown={move_focus(serial, event)}
  >
    <b>"{serial}"</b>
    match standing {
      :untouched => <small>"untouched"</small>
      :begun => {
        <Icon name={icons.scissors}/>
        <small>"begun"</small>
      }
      :mended(snips, hints) => {
        <Icon name={if hints == 0 { icons.star } else { icons.check }}/>
        <small>
          <span>"{snips.with_noun("snip", "snips")},"</span>" "<span>{hint_count(hints)}</span>
        </small>
      }
    }
    if @is_out { <span class="out">"on the bench"</span> }
  </button>
}
