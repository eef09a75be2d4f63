import test_tabs { BoundingBox, BrowserTab, css, open_tab }
import ../helpers {
  Hand, blank_on, corners, dial_name, none_mended, one_without_hints, quick_hold, read_logbook,
  read_open_logbook, save_elsewhere, snip_count,
}
import ../rules/dial { Dial }
import ../rules/model { Model }

with test_tabs

fn mend_elsewhere(tab: BrowserTab, model: Model, serial: Int, snips: Int, hints: Int) {
  dial = Dial(model, serial)
  var plate = copy dial.maker
  while plate.snips.size < snips { plate.cut(dial.maker.snips[0]) }
  save_elsewhere(tab, dial, plate, more_hints: hints)
}

test "the logbook says how each of this radio's dials stands, in words and to a screen reader" {
  tab = open_tab("/?radio=linnet&dial=7")
  tab.click("Logbook")
  expect read_open_logbook(tab) == [none_mended]
  mend_elsewhere(tab, :linnet, 2, 3, 0)
  mend_elsewhere(tab, :linnet, 3, 2, 1)
  mend_elsewhere(tab, :linnet, 50, 12, 2)
  mend_elsewhere(tab, :wren, 9, 2, 0)
  save_elsewhere(tab, Dial(:linnet, 4), blank_on(:linnet, 3))
  save_elsewhere(tab, Dial(:linnet, 5), blank_on(:linnet, 4), more_hints: 1)
  save_elsewhere(tab, Dial(:linnet, 6), blank_on(:linnet, 4))
  expect read_open_logbook(tab) == [
    "3 of 50 mended, 1 without hints",
    "2 3 snips, no hints",
    "3 2 snips, 1 hint",
    "4 begun",
    "5 begun",
    "50 12 snips, 2 hints",
  ]
  expect [2, 4, 6].map(serial => tab.name_of(css("#dial-{serial}")))
    == ["Dial 2, mended, 3 snips, no hints", "Dial 4, begun", "Dial 6, untouched"]
  expect tab.texts(css(".unaided b")) == ["2"]
  expect tab.texts(css(".logbook [aria-current=true]")) == ["7 untouched on the bench"]
}

test "a tab that missed a save catches up as its logbook opens" {
  tab = open_tab("/")
  save_elsewhere(tab, Dial(:wren, 2), Dial(:wren, 2).maker, is_heard: false)
  expect read_logbook(tab) == [one_without_hints, "2 2 snips, no hints"]
}

test "a dial is picked by the keyboard alone" {
  tab = open_tab("/?radio=wren&dial=17")
  tab.press_in("Logbook", "enter")
  for (key, serial) in [
    ("right", 18),
    ("down", 23),
    ("left", 22),
    ("up", 17),
    ("home", 1),
    ("up", 1),
    ("end", 50),
    ("right", 50),
    ("shift+tab", 49),
  ] {
    tab.press(key)
    expect tab.is_focused(css("#dial-{serial}"))
  }

  tab.press(each("enter", "space"))
  expect dial_name(tab) == "The Wren of 1924, dial 49" and tab.count(css("dialog")) == 0
  expect tab.is_focused("Logbook")
}

test "no key changes the plate while the logbook is open, and closing it changes nothing" {
  set_time_limit(120s)
  tab = open_tab("/?radio=wren&dial=50")
  tab.click("Hint")
  for key in ["a", "a", "ctrl+z"] { tab.press(key) }
  tab.click("Snip 1, middle")
  before = corners(tab, ".plate")
  tab.click("Logbook")

  // Tab leaves the last button, and then nothing has the focus.
  match each("dial", "heading", "nothing") {
    "heading" => tab.click(css(".logbook h2"))
    "nothing" => tab.press_in("Load a copy", "tab")
    else => {}
  }

  for key in ["a", "t", "delete", "backspace", "ctrl+z", "ctrl+shift+z", "shift+up", "left"] {
    tab.press(key)
    expect corners(tab, ".plate") == before
  }

  match each("escape", "close", "same dial") {
    "escape" => tab.press("escape")
    "close" => tab.click("Close")
    else => tab.click(css("#dial-50"))
  }

  expect tab.count(css("dialog")) == 0 and corners(tab, ".plate") == before
  expect tab.is_enabled("Undo") and tab.is_enabled("Redo") and tab.is_enabled("Remove")
}

test "a drag doesn't outlast the logbook, or a change of dial" {
  tab = open_tab("/")
  quick_hold(tab, (-60.0, -30.0), (60.0, -30.0))
  expect snip_count(tab) == 1
  tab.press_in(each("Logbook", "Another dial"), "enter")
  tab.pointer_up()
  expect snip_count(tab) == 0 and tab.stored(:local, "logbook") is none
}

// Points at the middle of the target, through the logbook. It's false if no dial is over that.
fn point_through_logbook(tab: BrowserTab, target: Str) -> Bool {
  box = tab.bounding_box(target)
  (x, y) = (box.x + box.width / 2.0, box.y + box.height / 2.0)
  tab.click("Logbook")
  for i, line in tab.bounding_boxes(css(".logbook .line")) {
    if line.x < x < line.x + line.width and line.y < y < line.y + line.height {
      tab.point_at(css("#dial-{i + 1}"), x - line.x, y - line.y)
      return true
    }
  }

  false
}

test "a double click on a dial doesn't reach what's under the logbook" {
  tab = open_tab("/?radio=linnet&dial=50")
  expect point_through_logbook(tab, each("Mount on hole 2", "Mount on hole 3"))
  under = tab.texts(css(".line:hover b")).join("")
  tab.double_click(css("#dial-{under}"))
  expect dial_name(tab) == "The Linnet of 1927, dial {under}"
  expect tab.stored(:local, "logbook") is none
}

test "the logbook fits a phone, and opens with the dial that's out in sight" {
  tab = open_tab("/?radio=albatross&dial=48")
  tab.resize(360, 640)
  for serial in 46..=50 { mend_elsewhere(tab, :albatross, serial, 12, serial % 2 * 4) }
  tab.click("Fresh blank")
  expect tab.is_visible("Restore best") and not tab.overflows_horizontally(css("html"))
  tab.click("Logbook")
  expect not tab.overflows_horizontally(css(".logbook, .logbook small"))
  for part in [".logbook", "#total", "#dial-48"] {
    box = tab.bounding_box(css(part))
    expect box.x >= 0.0 and box.x + box.width <= 360.0
    expect box.y >= 0.0 and box.y + box.height <= 640.0
  }
}

fn is_in_view(tab: BrowserTab, selector: Str) -> Bool {
  box = tab.bounding_box(css(selector))
  box.x >= 0.0 and box.x + box.width <= 360.0 and box.y >= 0.0 and box.y + box.height <= 700.0
}

test "on a phone, picking a dial brings the whole mat into view, and closing the logbook doesn't" {
  tab = Hand.finger.open_game()
  tab.scroll_by(css("h1"), 0.0, 3000.0)
  tab.tap("Logbook")
  tab.tap("Close")
  expect is_in_view(tab, ".nameplate") and not is_in_view(tab, "#bench")
  serial = each(47, 1)
  tab.tap("Logbook")
  tab.tap(css("#dial-{serial}"))
  expect dial_name(tab) == "The Wren of 1924, dial {serial}" and is_in_view(tab, "#bench")
}

// Picks a dial by finger from the foot of the page, and returns where the mat is then.
fn mat_after_picking(tab: BrowserTab, width: Int, height: Int) -> BoundingBox {
  tab.resize(width, height)
  tab.tap("Logbook")
  tab.tap(css("#dial-47"))
  tab.bounding_box(css("#bench"))
}

fn fits_with_margins(mat: BoundingBox, width: Int, height: Int) -> Bool {
  mat.x >= 40.0
    and mat.x + mat.width <= F64(width) - 40.0
    and mat.y >= 0.0
    and mat.y + mat.height <= F64(height)
}

test "on a phone's side, picking a dial shows the whole mat, and a swipe beside it scrolls" {
  set_time_limit(120s)
  (width, height) = each((700, 360), (568, 320), (667, 375), (844, 390))
  tab = Hand.finger.open_game()
  mat = mat_after_picking(tab, width, height)
  expect dial_name(tab) == "The Wren of 1924, dial 47" and fits_with_margins(mat, width, height)

  // These places are measured from the top of the page, which has scrolled out of sight.
  top = -tab.bounding_box(css("body")).y
  tab.finger_down(css("body"), 20.0, top + 60.0)
  tab.finger_move(css("body"), 20.0, top + 300.0)
  tab.finger_up()
  expect tab.bounding_box(css(".note")).y >= 0.0 and snip_count(tab) == 0
}

test "the mat fits between its margins in every window from 568 by 320 to 932 by 430" {
  set_time_limit(240s)
  tab = Hand.finger.open_game()
  width = each(568, 640, 720, 800, 932)
  for height in [320, 357, 393, 430] {
    mat = mat_after_picking(tab, width, height)
    expect fits_with_margins(mat, width, height) and not tab.overflows_horizontally(css("html"))

    // It's no smaller than it has to be, and is drawn to scale.
    expect mat.width >= F64(width) - 120.0 or mat.height >= F64(height) - 20.0
    expect (mat.width / mat.height).is_near(244.0 / 148.0, 0.01)
  }
}

test "on an upright phone or a desktop, the mat is as wide as the note" {
  (width, height) = each((320, 568), (360, 700), (430, 932), (768, 1024), (900, 700), (1280, 400))
  tab = open_tab("/")
  tab.resize(width, height)
  expect tab.bounding_box(css("#bench")).width == tab.bounding_box(css(".note")).width
}
