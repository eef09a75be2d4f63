import test_tabs { BrowserTab, css, open_blank_tab, open_tab, wait }
import ./helpers {
  Hand, degree_at, dial_name, hints_shown, knob_angle, newest_hint, note, number, quick_drag,
  quick_hold, save_elsewhere, snip_count, tags, visit_dial,
}
import ./rules/dial { Dial, dials_a_model }
import ./rules/model { Model }

with test_tabs

// The first dial needs 547, 2019 and 3764 mm², and the half disk brings in 87 mm² a degree.
test "the blank brings each station in far too early" {
  tab = open_tab("/")
  expect tags(tab) == ["K −34°", "B −81°", "W −118°"]
}

test "the first dial is mended just as README.md shows" {
  (tab, by_key) = (open_tab("/"), each(true, false))
  expect dial_name(tab) == "The Wren of 1924, dial 1"
  steps: List<List<Text>> = [["K ✓", "B −8°", "W −45°"], ["K ✓", "B ✓", "W ✓"]]
  for expected in steps {
    tab.click("Hint")
    (from, to) = newest_hint(tab)
    if by_key { tab.press("t") } else { Hand.mouse.drag(tab, from, to) }
    expect tags(tab) == expected
  }

  expect note(tab).starts_with("Mended! Every station is on its mark, with 2 snips and 2 hints.")
  tab.click("Another dial")
  expect dial_name(tab) == "The Wren of 1924, dial 2"
}

// The rules' tests run as native code, but a player's dials are made by the page's JavaScript.
test "the page makes the same 300 dials as the rules' tests do" {
  set_time_limit(240s)
  model = each(Model.all)
  tab = open_tab("/")
  tab.click(model.title)
  for serial in 1..=dials_a_model {
    dial = Dial(model, serial)
    tab.store(:local, "logbook", none)
    save_elsewhere(tab, dial, dial.maker)
    expect tab.texts(css(".stations li"))
      == dial.stations.map(it => "{it.broadcast.title} marked at {it.mark}° On its mark")
    tab.click("Another dial")
  }
}

// Takes a hint, and drags along the newest line on the mat with a slightly unsteady hand.
fn follow_a_hint(tab: BrowserTab, lets_go: Bool = true) {
  tab.click("Hint")
  (from, to) = newest_hint(tab)
  quick_hold(tab, (to.0 + 1.0, to.1 - 1.0), (from.0 - 1.0, from.1 - 1.0))
  if lets_go { tab.pointer_up() }
}

test "every radio is mended by following its hints, and is then clear at each of its marks" {
  set_time_limit(120s)
  model = each(Model.all)
  dial = Dial(model, 1)
  tab = open_tab("/")
  tab.click(model.title)
  tab.click("Mount on hole {dial.maker.hole + 1}")
  for _ in 0..model.maker_snips { follow_a_hint(tab) }
  expect note(tab).starts_with("Mended!")
  expect tab.texts(css(".fit")) == List.filled(model.station_count, "On its mark")

  for station in dial.stations {
    tab.click(css(".station-{station.broadcast.name} button"))
    expect knob_angle(tab) == F64(station.mark)
    expect tab.texts(css(".program")) == ["{station.broadcast.title}: {station.broadcast.program}"]
    printed = tab.texts(css(".station-{station.broadcast.name} .kilohertz"))
    expect tab.texts(css("#reading strong")) == printed
  }
}

// How many degrees late a station is, by its tag on the mat.
fn lateness(tab: BrowserTab, station: Int) -> Int {
  tag = tags(tab)[station][2..].replace("−", "-").replace("°", "")
  if tag == "✓" { 0 } else { tag.to_int() else panic("{tag} isn't on the dial") }
}

// Swings the selected snip's second end in or out, as the tags say to.
fn bring_in(tab: BrowserTab, snip: Int, station: Int) {
  tab.click("Snip {snip}, second end")
  for _ in 0..80 {
    late = lateness(tab, station)
    if late == 0 { return }
    tab.click(if late > 0 { "Shallower" } else { "Deeper" })
  }

  panic("snip {snip} was drawn too far out to be nudged in")
}

test "the first radio is mended with a plate that isn't its maker's, a station at a time" {
  set_time_limit(120s)
  tab = open_tab("/")
  quick_drag(tab, (-40.0, 6.0), (-33.0, -32.0))
  bring_in(tab, 1, 0)
  expect note(tab).starts_with("Beacon comes in") and note(tab).ends_with("between lines K and B.")
  tab.press("escape")
  quick_drag(tab, (-31.0, -41.0), (16.0, -71.0))
  bring_in(tab, 2, 1)
  tab.press("escape")
  quick_drag(tab, (22.0, -70.0), (48.0, -22.0))
  bring_in(tab, 3, 2)
  expect note(tab)
    == "Mended! Every station is on its mark, with 3 snips and no hints. The maker used 2 snips."
}

test "a radio is mended only once the last snip is let go, and then plays its stations" {
  tab = open_tab("/")
  follow_a_hint(tab)
  follow_a_hint(tab, lets_go: false)
  expect tags(tab) == ["K ✓", "B ✓", "W ✓"] and not note(tab).contains("Mended")
  expect degree_at(number(tab, ".station-waltz .lamp", "cx")) == 161.0
  expect degree_at(number(tab, ".station-waltz .landing", "cx")) == 161.0
  expect tab.texts(css(".station-waltz .fit")) == ["On its mark"]
  tab.pointer_up()
  expect note(tab).contains("with 2 snips and 2 hints")
  wait(3s)
  expect degree_at(number(tab, "#dial .needle", "x1")) == 40.0

  // The tick is for having mended it, so it outlasts an Undo and a reload.
  tab.click("Undo")
  expect not note(tab).contains("Mended") and tab.is_disabled("Hint")
  tab.click("Redo")
  tab.double_click("Next radio")
  tab.reload()
  expect tab.is_visible("The Linnet of 1927, dial 1") and tab.count(css(".scribe")) == 0
  expect tab.texts(css("[role=tab]"))[..2] == ["Wren (mended)", "Linnet"]
}

test "hints lead to the maker's hole, and then to the maker's line" {
  tab = open_tab("/")
  tab.click("Linnet")
  quick_drag(tab, (-60.0, -110.0), (60.0, -110.0))
  expect note(tab).starts_with("That line misses the metal.")
  tab.double_click("Hint")
  expect note(tab).contains("ringed in blue")
  hole = Dial(:linnet, 1).maker.hole
  expect tab.attribute(css(".makers-hole"), "transform") == "translate({hole * 20 - 40} 0)"
  tab.click("Mount on hole {hole + 1}")
  expect note(tab).contains("dashed blue line") and hints_shown(tab) == 1
}

test "hints can be followed after a snip that went too deep, and then that snip is removed" {
  tab = open_tab("/")
  quick_drag(tab, (-25.0, 10.0), (-5.0, -80.0))
  follow_a_hint(tab)
  follow_a_hint(tab)
  expect note(tab).starts_with("Those are all the maker’s snips. Remove any others")
  tab.click("Snip 1, middle")
  tab.click("Remove")
  expect note(tab).starts_with("Mended!")
}

test "the help opens and closes, and keys that are pressed in it leave the plate alone" {
  tab = open_tab("/")
  expect tab.count(css(".cue")) == 1
  tab.click("How it works")
  tab.press("a")
  expect tab.has_text(css("dialog"), "Sweep the dial")
  expect tab.has_text(css("dialog"), "The logbook lists this radio’s 50 dials")
  expect tab.has_text(css("dialog"), "Save a copy, in the logbook, downloads")
  expect tab.has_text(css("dialog"), "Load a copy takes that work in")
  tab.click("Back to the bench")
  expect tab.count(css("dialog")) == 0 and snip_count(tab) == 0
  tab.press("a")
  expect snip_count(tab) == 1 and tab.count(css(".cue")) == 0
}

type Stray = lifted | slid | canceled

// A drag across one drawing, and where on that a stray finger would land.
data Stroke { surface: Text, from: (F64, F64), to: (F64, F64), touched: (F64, F64) }

const strokes = [
  Stroke { surface: "#bench", from: (-60.0, -30.0), to: (60.0, -30.0), touched: (90.0, -90.0) },
  Stroke { surface: "#bench", from: (-60.0, -30.0), to: (60.0, -30.0), touched: (-40.0, 0.0) },
  Stroke { surface: "#knob", from: (0.0, -30.0), to: (30.0, 0.0), touched: (0.0, 30.0) },
  Stroke { surface: "#dial", from: (100.0, 60.0), to: (200.0, 60.0), touched: (400.0, 60.0) },
]

// Makes the drag in a new game, and returns the readings before it moves and after it's let go.
fn Stroke.readings(self, tab: BrowserTab, stray: Stray?) -> List<Text> {
  (surface, readings) = (css(@surface), css(".tag, #reading"))
  tab.store(:local, "logbook", none)
  visit_dial(tab, :linnet, 1)
  tab.point_at(surface, @from.0, @from.1)
  tab.pointer_down()
  if stray is some(how) {
    tab.finger_down(surface, @touched.0, @touched.1)
    if how == :slid { tab.finger_move(surface, @to.0, @to.1) }
    if how == :canceled { tab.cancel_touch() } else { tab.finger_up() }
  }

  before = tab.texts(readings)
  tab.point_at(surface, @to.0, @to.1)
  tab.pointer_up()
  before + tab.texts(readings)
}

test "a stray finger changes nothing about a drag, wherever it lands and however it leaves" {
  set_time_limit(120s)
  (tab, stroke) = (open_blank_tab(), each(strokes))
  undisturbed = stroke.readings(tab, none)
  for stray in Stray.all { expect stroke.readings(tab, stray) == undisturbed }
}

test "the page fits a phone, with the mat and the graph in sight together" {
  tab = open_tab("/")
  tab.resize(360, 700)
  tab.click("Albatross")
  expect not tab.overflows_horizontally(css("html"))
  (graph, words) = (tab.bounding_box(css("#graph")), tab.bounding_box(css(".note p")))
  expect graph.y + graph.height <= 700.0
  expect words.height <= tab.bounding_box(css(".note")).height
}

test "clicking and typing at random breaks nothing" {
  set_time_limit(120s)
  open_tab("/").run_random_steps(60)
}
