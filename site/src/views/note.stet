// The line above the mat, which says what to do next.
import ../rules/advice { next_task }
import ../rules/plate { Plate, Refusal, max_snips }
import ../shelf
import ../workshop

fn explain(refusal: Refusal) -> Text {
  match refusal {
    :unworkable => "A snip’s two ends have to stay apart."
    :misses_plate => "That line misses the metal. Drag across the plate."
    :too_near_spindle => "That’s too near the spindle. The plate needs some metal to hang on by."
    :too_many_snips => "A plate takes {max_snips} snips at most. Move one, or remove one."
    :hole_is_gone => "That hole has been snipped off. Move or remove the snip to get it back."
  }
}

// This follows the plate that's been let go of, so that it isn't read aloud all through a drag.
fn next_step() -> Text {
  snips = shelf.plate.snips.size
  task = next_task(shelf.dial.stations, shelf.curve)
    else return "Mended! Every station is on its mark, with {snips.with_noun("snip", "snips")}."

  is_right_of_maker = shelf.plate.hole > shelf.dial.maker.hole
  if shelf.plate != Plate(shelf.model) { return task.in_words(is_right_of_maker) }

  "The stations are bunched at one end of the dial. "
    + if is_right_of_maker {
      "Remount the plate on a hole further left, so that less of it goes in first. Then snip."
    } else {
      "Drag a line across the plate to snip it, and spread them out to their marks."
    }
}

pub view Note() {
  <div class="note" class.refused={workshop.refusal is not none} class.mended={shelf.is_mended}>
    <p role="status">
      if workshop.refusal is some(refusal) { {explain(refusal)} } else { {next_step()} }
    </p>
  </div>
}
