import test_tabs { BrowserTab, css, open_tab }
import ../helpers {
  Hand, blank_on, corners, dial_name, ends_of, hints_shown, is_mounted_on, newest_hint, note,
  number, plate_height, quick_drag, save_elsewhere, snip_count, tags, visit_dial,
}
import ../rules/dial { Dial, dials_a_model }
import ../rules/model { Model }

with test_tabs

// On the Wren's first dial, the hints run from A to B, and from B to C.
const a = (-42.0, 0.0)
const b = (-11.05, -66.02)
const c = (97.95, -20.82)

// The first hint has been traced, and the second is showing.
fn half_mended_wren(hand: Hand) -> BrowserTab {
  tab = hand.open_game()
  tab.click("Hint")
  hand.drag(tab, a, b)
  tab.click("Hint")
  tab
}

test "a hint that's traced from the last snip's end is a new snip, which one Undo takes back" {
  hand = each(Hand.all)
  tab = half_mended_wren(hand)
  hand.drag(tab, b, c)
  expect note(tab)
    == "Mended! Every station is on its mark, with 2 snips and 2 hints. The maker used 2 snips."
  tab.click("Undo")
  expect snip_count(tab) == 1 and tags(tab) == ["K ✓", "B −8°", "W −45°"]
}

test "two hints that are taken first can both be traced from the left, or from the right" {
  (first, last) = each((a, c), (c, a))
  tab = open_tab("/")
  tab.click("Hint")
  tab.click("Hint")
  Hand.mouse.drag(tab, first, b)
  Hand.mouse.drag(tab, b, last)
  expect note(tab).starts_with("Mended!") and snip_count(tab) == 2
}

test "each other radio is mended by tracing each hint from where the one before finished" {
  set_time_limit(240s)
  (model, snips) = each(
    (Model.linnet, 2),
    (Model.starling, 3),
    (Model.curlew, 3),
    (Model.nightjar, 4),
    (Model.albatross, 4),
  )
  hand = each(Hand.all)
  tab = hand.open_game()
  tab.click(model.title)
  tab.click("Mount on hole {Dial(model, 1).maker.hole + 1}")
  for _ in 0..snips {
    tab.click("Hint")
    (from, to) = newest_hint(tab)
    hand.drag(tab, from, to)
  }

  expect note(tab).starts_with("Mended!") and snip_count(tab) == snips
}

test "a trace shows what letting go would give, and Escape cancels it" {
  tab = half_mended_wren(:mouse)
  Hand.mouse.hold(tab, b, c)
  expect snip_count(tab) == 2 and tags(tab) == ["K ✓", "B ✓", "W ✓"]
  tab.press("escape")
  tab.pointer_up()
  expect snip_count(tab) == 1 and tags(tab) == ["K ✓", "B −8°", "W −45°"]
}

test "an end that's dragged away from the hint still moves its snip" {
  tab = half_mended_wren(:mouse)
  tab.click("Snip 1, middle")
  Hand.mouse.drag(tab, b, (-30.0, -80.0))
  expect snip_count(tab) == 1 and tags(tab) == ["K −4°", "B −26°", "W −63°"]
}

test "a maker's line that isn't shown can't be traced" {
  tab = open_tab("/")
  Hand.mouse.drag(tab, a, b)
  Hand.mouse.drag(tab, b, (0.0, -61.0))
  expect snip_count(tab) == 1 and tags(tab) == ["K +3°", "B +5°", "W −32°"]
}

test "an end that's picked up with Shift held is moved, even along a hint" {
  tab = half_mended_wren(:mouse)
  tab.point_at(css("#bench"), b.0, b.1)
  tab.key_down("shift")
  tab.pointer_down()
  tab.key_up("shift")
  tab.point_at(css("#bench"), 10.75, -56.98)
  tab.pointer_up()
  expect snip_count(tab) == 1 and number(tab, ".span", "x2").is_near(10.75, 0.5)
}

test "a hint can be traced from a snip's number, which isn't shown as held meanwhile" {
  tab = open_tab("/")
  quick_drag(tab, (b.0 - 30.0, b.1), (b.0 + 30.0, b.1))
  tab.click("Hint")
  Hand.mouse.hold(tab, b, a)
  expect tab.count(css(".held")) == 0 and tab.count(css(".stroke")) == 1
  tab.pointer_up()
  expect tab.texts(css(".held")) == ["2"] and tags(tab)[0] == "K ✓" and plate_height(tab) == 66.0
}

test "a trace that would be the thirteenth snip is refused, and changes nothing" {
  tab = open_tab("/")
  for _ in 0..11 { tab.press("a") }
  quick_drag(tab, (-90.0, -110.0), b)
  tab.click("Hint")
  before = tab.stored(:local, "logbook")
  outline = corners(tab, ".plate")
  expect snip_count(tab) == 12 and before is not none
  Hand.mouse.drag(tab, b, a)
  expect note(tab) == "A plate takes 12 snips at most. Move one, or remove one."
  expect corners(tab, ".plate") == outline and tab.stored(:local, "logbook") == before
}

// A blank on the maker's hole, with every hint showing.
fn set_out_dial(tab: BrowserTab, model: Model, serial: Int) {
  dial = Dial(model, serial)
  if dial_name(tab) != "The {model.title} of {model.year}, dial {serial}" {
    visit_dial(tab, model, serial)
  }

  hints_left = model.maker_snips - hints_shown(tab)
  save_elsewhere(tab, dial, blank_on(model, dial.maker.hole), more_hints: hints_left)
}

test "on every dial, a hint that ends near a hole can be traced from there" {
  set_time_limit(240s)
  (model, hand) = (each(Model.all), each(Hand.all))
  tab = hand.open_game()
  tab.click(model.title)
  for serial in 1..=dials_a_model {
    maker = Dial(model, serial).maker
    for (from, to) in maker.snips.flat_map(hint => [(hint.from, hint.to), (hint.to, hint.from)]) {
      if model.holes().all(hole => (hole - from).length() > 9.0) { continue }
      set_out_dial(tab, model, serial)
      expect snip_count(tab) == 0
      hand.drag(tab, (from.x, from.y), (to.x, to.y))
      expect snip_count(tab) == 1 and is_mounted_on(tab, maker.hole + 1)
      expect tab.count(css(".note.refused")) == 0
    }
  }
}

// On this dial the maker's hole is the second, and a hint begins 4 mm to the left of the first.
fn with_a_hint_at_a_hole(hand: Hand) -> BrowserTab {
  tab = hand.open_game(phone_width: 390)
  tab.click("Albatross")
  set_out_dial(tab, :albatross, 3)
  tab
}

test "a drag from a hole traces a hint or else is a plain snip, and an unsteady click mounts" {
  set_time_limit(120s)
  hand = each(Hand.all)
  tab = with_a_hint_at_a_hole(hand)
  hints = Dial(:albatross, 3).maker.snips
  hand.drag(tab, (-44.0, 0.0), (-70.0, -50.0))
  expect snip_count(tab) == 1 and is_mounted_on(tab, 2)
  expect not hints.any(hint => ends_of(tab, ".span").is_close_to(hint))
  tab.click("Undo")
  hand.drag(tab, (-44.0, 0.0), (-44.2, -21.4))
  expect snip_count(tab) == 1
    and is_mounted_on(tab, 2)
    and ends_of(tab, ".span").lies_along(hints[0])
  tab.click("Undo")
  hand.drag(tab, (-44.0, 0.0), (-42.0, -1.0))
  expect snip_count(tab) == 0 and is_mounted_on(tab, 1)
}

test "a trace from a hole that's canceled neither cuts nor mounts" {
  tab = with_a_hint_at_a_hole(:mouse)
  end = Dial(:albatross, 3).maker.snips[0].to
  Hand.mouse.hold(tab, (-44.0, 0.0), (end.x, end.y))
  expect snip_count(tab) == 1
  tab.press("escape")
  tab.pointer_up()
  expect snip_count(tab) == 0 and is_mounted_on(tab, 2)
}

test "a trace from a hole can be let go beyond the mat" {
  tab = with_a_hint_at_a_hole(:mouse)
  hint = Dial(:albatross, 3).maker.snips[0]
  beyond = hint.from + (hint.to - hint.from) * (-126.0 / hint.to.y)
  Hand.mouse.drag(tab, (-44.0, 0.0), (beyond.x, beyond.y))
  expect snip_count(tab) == 1 and tab.is_enabled("Undo")
}

test "a hint can be traced by the keyboard, as the note says, and one Undo takes that back" {
  tab = open_tab("/")
  tab.press("t")
  expect snip_count(tab) == 0
  tab.press_in("Hint", "enter")
  expect note(tab).ends_with("Or press T to trace it.")
  tab.press("t")
  tab.press("t")
  expect snip_count(tab) == 1 and tags(tab) == ["K ✓", "B −8°", "W −45°"]
  expect note(tab).starts_with("Beacon comes in 8° early.")
  tab.press("ctrl+z")
  expect snip_count(tab) == 0
}

test "every radio is mended by keys alone, with a hint at a time or with all of them first" {
  set_time_limit(120s)
  (model, takes_all_first) = (each(Model.all), each(false, true))
  tab = open_tab("/")
  tab.focus("Wren")
  for _ in 0..Int(model) { tab.press("right") }
  tab.press_in("Mount on hole {Dial(model, 1).maker.hole + 1}", "enter")
  for _ in 0..model.maker_snips {
    tab.press_in("Hint", "enter")
    if not takes_all_first { tab.press("t") }
  }

  if takes_all_first {
    for _ in 0..model.maker_snips { tab.press("t") }
  }

  expect note(tab).starts_with("Mended!") and snip_count(tab) == model.maker_snips
}
