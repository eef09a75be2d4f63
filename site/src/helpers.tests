// Ways for the page tests to work the page and read it back.
import json
import test_tabs { BrowserTab, becomes_true, css, open_blank_tab, open_tab }
import ./rules/dial { Dial }
import ./rules/logbook { Logbook }
import ./rules/model { Model }
import ./rules/outline { Outline }
import ./rules/plate { Plate }
import ./rules/point { point }
import ./rules/snip { Snip }

pub fn number(tab: BrowserTab, selector: Str, attribute: Str) -> F64 {
  text = tab.attribute(css(selector), attribute) else panic("{selector} has no {attribute}")
  text.to_float() else panic("{text} isn't a number")
}

pub fn corners(tab: BrowserTab, selector: Str) -> List<(F64, F64)> {
  text = tab.attribute(css(selector), "points") else panic("{selector} has no points")
  text.words().list().map(pair => {
    (x, y) = pair.cut(',')
    (x.to_float() else panic("no x"), y?.to_float() else panic("no y"))
  })
}

pub fn ends_of(tab: BrowserTab, line: Str) -> Snip {
  Snip {
    from: point(number(tab, line, "x1"), number(tab, line, "y1")),
    to: point(number(tab, line, "x2"), number(tab, line, "y2")),
  }
}

// Reads a height in the graph against the numbers on its axis, in mm².
pub fn area_at_height(tab: BrowserTab, y: F64) -> F64 {
  highest = tab.texts(css(".area")).last()?.to_float() else panic("the graph has no axis")
  (224.0 - y) / 196.0 * highest * 100.0
}

pub fn graphed_area(tab: BrowserTab, degree: Int) -> F64 {
  area_at_height(tab, corners(tab, ".curve")[degree].1)
}

// Reads a place across the dial or the graph, in degrees.
pub fn degree_at(x: F64) -> F64 { ((x - 38.0) / 2.6).round_to(1) }

// It works the mat, where places are in millimeters.
pub type Hand = mouse | finger

// A finger plays on a phone.
pub fn Hand.open_game(self, phone_width: Int = 360) -> BrowserTab {
  tab = open_blank_tab()
  if self == :finger {
    tab.add_touch_screen()
    tab.resize(phone_width, 700)
  }

  tab.visit("/")
  tab
}

pub fn Hand.press(self, tab: BrowserTab, place: (F64, F64)) {
  if self == :finger {
    tab.finger_down(css("#bench"), place.0, place.1)
    return
  }

  tab.point_at(css("#bench"), place.0, place.1)
  tab.pointer_down()
}

pub fn Hand.move_to(self, tab: BrowserTab, place: (F64, F64)) {
  match self {
    :mouse => tab.point_at(css("#bench"), place.0, place.1)
    :finger => tab.finger_move(css("#bench"), place.0, place.1)
  }
}

pub fn Hand.let_go(self, tab: BrowserTab) {
  if self == :finger { tab.finger_up() } else { tab.pointer_up() }
}

// Presses at one place and moves to another, without letting go. Like a real hand, it passes
// through the places between, where a press can become a drag, or a snip can be refused.
pub fn Hand.hold(self, tab: BrowserTab, from: (F64, F64), to: (F64, F64)) {
  @press(tab, from)

  // The test browser already slides a finger in eight moves.
  steps = if self == :finger { 1 } else { 12 }
  for step in 1..=steps {
    part = F64(step) / F64(steps)
    @move_to(tab, (from.0 + (to.0 - from.0) * part, from.1 + (to.1 - from.1) * part))
  }
}

pub fn Hand.drag(self, tab: BrowserTab, from: (F64, F64), to: (F64, F64)) {
  @hold(tab, from, to)
  @let_go(tab)
}

// The mouse gets there in a single move. That's much quicker, and suits any test in which only the
// two ends matter.
pub fn quick_hold(tab: BrowserTab, from: (F64, F64), to: (F64, F64)) {
  Hand.mouse.press(tab, from)
  Hand.mouse.move_to(tab, to)
}

pub fn quick_drag(tab: BrowserTab, from: (F64, F64), to: (F64, F64)) {
  quick_hold(tab, from, to)
  Hand.mouse.let_go(tab)
}

pub fn with_a_level_snip() -> BrowserTab {
  tab = open_tab("/")
  quick_drag(tab, (-60.0, -30.0), (60.0, -30.0))
  tab
}

pub fn tags(tab: BrowserTab) -> List<Text> { tab.texts(css(".tag")) }

pub fn snip_count(tab: BrowserTab) -> Int { tab.count(css(".snip")) }

pub fn hints_shown(tab: BrowserTab) -> Int { tab.count(css("line.scribe")) }

// The two ends of the hint that was taken last.
pub fn newest_hint(tab: BrowserTab) -> ((F64, F64), (F64, F64)) {
  hint = ends_of(tab, "line.scribe:last-of-type")
  ((hint.from.x, hint.from.y), (hint.to.x, hint.to.y))
}

pub fn area_of(tab: BrowserTab, selector: Str) -> F64 {
  Outline { corners: corners(tab, selector).map(((x, y)) => point(x, y)) }.area()
}

// How high the metal on the mat reaches above its holes, to the nearest millimeter.
pub fn plate_height(tab: BrowserTab) -> F64 {
  (corners(tab, ".plate").map(corner => -corner.1).max() else 0.0).round()
}

pub fn note(tab: BrowserTab) -> Text { tab.texts(css(".note p")).join(" ") }

pub fn is_mounted_on(tab: BrowserTab, hole: Int) -> Bool {
  tab.attribute("Mount on hole {hole}", "aria-pressed") == "true"
}

pub fn knob_angle(tab: BrowserTab) -> F64 { number(tab, "#knob", "aria-valuenow") }

pub fn tune_to(tab: BrowserTab, degree: Int) {
  tab.press_in("Tuning knob", "home")
  for _ in 0..degree / 10 { tab.press("shift+right") }
  for _ in 0..degree % 10 { tab.press("right") }
}

pub fn dial_name(tab: BrowserTab) -> Text { tab.texts(css(".nameplate p")).join(" ") }

pub fn station_names(tab: BrowserTab) -> List<Text> { tab.texts(css("#dial .name")) }

pub fn stored_logbook(tab: BrowserTab) -> Logbook {
  text = tab.stored(:local, "logbook") else return Logbook()
  json.try_decode<Logbook>(text) else panic("{text} can't be read")
}

// Saves work on a dial as another tab would. A tab that's frozen, or waiting behind the Back
// button, doesn't hear of it.
pub fn save_elsewhere(
  tab: BrowserTab,
  dial: Dial,
  plate: Plate,
  more_hints: Int = 0,
  is_heard: Bool = true,
) {
  var logbook = stored_logbook(tab)
  for _ in 0..more_hints { logbook.take_hint(dial.id, logbook.entry(dial.id)) }
  logbook.mount(dial, logbook.entry(dial.id), plate)
  tab.store(:local, "logbook", json.encode(logbook), is_heard: is_heard)
}

pub fn blank_on(model: Model, hole: Int) -> Plate {
  Plate.from_snips(model, hole, []) else panic("there's no hole {hole}")
}

pub fn visit_dial(tab: BrowserTab, model: Model, serial: Int) {
  tab.visit("/?radio={model.name}&dial={serial}")
}

// On the Wren's first dial, A and B mend it, and C does no harm.
pub type Cut = a | b | c

pub table Cut.ends(self) -> ((F64, F64), (F64, F64)) {
  :a => ((-42.0, 0.0), (-11.0, -66.0))
  :b => ((98.0, -21.0), (-11.0, -66.0))
  :c => ((70.0, 10.0), (110.0, -10.0))
}

pub fn cut(tab: BrowserTab, cuts: [Cut]) {
  for it in cuts { quick_drag(tab, it.ends().0, it.ends().1) }
}

pub const none_mended = "0 of 50 mended, 0 without hints"
pub const one_without_hints = "1 of 50 mended, 1 without hints"

// The open logbook's total, and each dial that isn't untouched.
pub fn read_open_logbook(tab: BrowserTab) -> List<Text> {
  lines = tab.texts(css(".logbook li")).map(line => line.replace(" on the bench", ""))
  if lines.size != 50 { panic("the logbook has {lines.size} dials") }
  tab.texts(css("#total")) + lines.filter(line => not line.ends_with(" untouched"))
}

pub fn read_logbook(tab: BrowserTab) -> List<Text> {
  tab.click("Logbook")
  lines = read_open_logbook(tab)
  tab.press("escape")
  lines
}

pub fn pick_dial(tab: BrowserTab, serial: Int) {
  tab.click("Logbook")
  tab.click(css("#dial-{serial}"))
}

pub fn download_copy(tab: BrowserTab) -> List<u8> {
  tab.click("Logbook")
  tab.click("Save a copy")
  tab.press("escape")
  [file] = tab.downloads() else panic("it should download one file")
  if file.name != "tuning-plate-logbook.json" { panic("the file is {file.name}") }
  file.body
}

// What the open logbook says of the last copy that was loaded.
pub fn load_message(tab: BrowserTab) -> Text { tab.texts(css(".logbook [role=status]")).join("") }

pub fn question(tab: BrowserTab) -> Text? { tab.texts(css("dialog.confirm h2")).first() }

// Chooses a file in the open logbook, and waits for a message or a question.
pub fn load_copy(tab: BrowserTab, contents: [u8]) {
  tab.add_file("copy.json", "application/json", contents)
  tab.type(css("input[type=file]"), "copy.json")
  wait_for_answer(tab)
}

pub fn agree_to_replace(tab: BrowserTab) {
  tab.click("Replace")
  wait_for_answer(tab)
}

fn wait_for_answer(tab: BrowserTab) {
  if not becomes_true(20s, () => load_message(tab) != "" or question(tab) is not none) {
    panic("the logbook said nothing")
  }
}
