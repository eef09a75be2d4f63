// The line above the mat, which says what to do next.
import ../rules/plate { Refusal, max_snips }
import ../workshop

fn explain(refusal: Refusal) -> Text {
  match refusal {
    :unworkable => "A snip’s two ends have to stay apart."
    :misses_plate => "That line misses the metal. Drag across the plate."
    :too_near_spindle => "That’s too near the spindle. The plate needs some metal to hang on by."
    :too_many_snips => "A plate takes {max_snips} snips at most. Move one, or remove one."
    :hole_is_gone => "That hole has been snipped off. Move or remove the snip to get it back."
  }
}

pub view Note() {
  <div class="note" class.refused={workshop.refusal is not none}>
    <p role="status">
      if workshop.refusal is some(refusal) {
        {explain(refusal)}
      } else {
        "Drag a line across the plate to snip it."
      }
    </p>
  </div>
}
