// The line above the mat, which says what to do next.
import ../rules/advice { next_task }
import ../rules/model { Model }
import ../rules/plate { Plate, Refusal, max_snips }
import ../shelf
import ../workshop
import ./logbook { hint_count }

fn explain(refusal: Refusal) -> Text {
  match refusal {
    :unworkable => "A snip’s two ends have to stay apart."
    :misses_plate => "That line misses the metal. Drag across the plate."
    :too_near_spindle => "That’s too near the spindle. The plate needs some metal to hang on by."
    :too_many_snips => "A plate takes {max_snips} snips at most. Move one, or remove one."
    :hole_is_gone => "That hole has been snipped off. Move or remove the snip to get it back."
  }
}

// This follows the plate that's been let go of, so that it isn't read aloud all through a drag.
fn next_step() -> Text {
  task = next_task(shelf.dial.stations, shelf.curve) else return praise()
  if follow_hints() is some(words) { return words }
  is_right_of_maker = shelf.plate.hole > shelf.dial.maker.hole
  if shelf.plate != Plate(shelf.model) { return task.in_words(is_right_of_maker) }

  how = if is_right_of_maker {
    "Remount the plate on a hole further left, so that less of it goes in first. Then snip."
  } else {
    "Drag a line across the plate to snip it, and spread them out to their marks."
  }

  "The stations are bunched at one end of the dial. {how}"
}

// Someone who has asked for a hint is led to the maker's own plate.
fn follow_hints() -> Text? {
  if shelf.scribes.is_empty() { return none }
  if shelf.plate.hole != shelf.dial.maker.hole {
    return "The maker mounted the plate on the hole that’s ringed in blue."
  }

  if shelf.scribes.any(scribe => not shelf.plate.is_cut_along(scribe)) {
    return "The maker cut along the dashed blue line. Drag a snip close to it, and it will slip in."
      + " Or press T to trace it."
  }

  if shelf.has_more_hints { return none }
  "Those are all the maker’s snips. Remove any others, and the dial will be right."
}

fn praise() -> Text {
  snips = shelf.plate.snips.size.with_noun("snip", "snips")
  hints = hint_count(shelf.scribes.size)
  "Mended! Every station is on its mark, with {snips} and {hints}."
    + " The maker used {shelf.model.maker_snips} snips."
}

// A hint can't be given back, so a double click spends only one.
fn ask_for_hint(event: PointerEvent) {
  if event.click_count > 1 { return }
  workshop.drop_gesture()
  shelf.take_hint()
}

pub view Note() {
  <div class="note" class.refused={workshop.refusal is not none} class.mended={shelf.is_mended}>
    <p role="status">
      if workshop.refusal is some(refusal) { {explain(refusal)} } else { {next_step()} }
    </p>
    if not shelf.is_mended {
      <button disabled={not shelf.has_more_hints} on.click={ask_for_hint(event)}>"Hint"</button>
    } else if Model.all.get(Int(shelf.model) + 1) is some(next) {
      <button on.click={shelf.take_down(next)}>"Next radio"</button>
    } else {
      <button on.click={shelf.change_dial()}>"Next dial"</button>
    }
  </div>
}
