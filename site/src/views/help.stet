// How to play.
import icons { Icon }
import widgets/dialog { Dialog }
import widgets/shortcuts
import ../keys

pub view Help() {
  var is_open = false

  <button class="ghost opener" aria-label="How it works" on.click={@is_open = true}>
    <Icon name={icons.circle_question_mark}/>
    <span class="wide-only">"How it works"</span>
  </button>
  if @is_open {
    <Dialog aria-label="How it works" class="help" on.close={@is_open = false}>
      <h2 tabindex="-1" autofocus>"How it works"</h2>
      <p>
        "The knob turns a brass plate across a fixed steel one. The more they overlap, the lower the "
        "frequency, so each station comes in at one amount of overlap. This plate gets there too soon."
      </p>
      <ol>
        <li>
          <b>"Snip. "</b>"Drag a line across the plate. The side without the spindle falls away."
        </li>
        <li>
          <b>"Work from the left. "</b>
          "Only the metal before a station’s line counts toward its mark. Less metal brings it in "
          "later, and more brings it in earlier."
        </li>
        <li>
          <b>"Adjust. "</b>
          "Slide a snip by its number, or swing it by an end. For the last degree, hold Shift as you "
          "drag, or use the arrow keys, or Deeper and Shallower."
        </li>
        <li>
          <b>"Remount. "</b>"If the blank has other holes, pick one to move the spindle there."
        </li>
      </ol>
      <p>"The radio is mended when every station comes in at exactly its printed degree."</p>
      <p>
        <b>"The logbook "</b>
        "lists this radio’s 50 dials, and opens any of them. Each dial keeps its own plate and hints, "
        "and its best mend: fewest hints first, and then fewest snips. Restore best puts that plate "
        "back on the mat. Hints are never given back."
      </p>
      <p>
        <b>"Save a copy"</b>
        ", in the logbook, downloads your work on all six radios as one file. "
        <b>"Load a copy "</b>
        "takes that work in, here or on another device. It asks before it replaces a plate of yours, "
        "and each dial keeps the better of its two records."
      </p>
      <p>
        "Another dial goes to the next that you’ve never mended. To show a friend the dial that’s out, "
        "send them this page’s address."
      </p>
      <shortcuts.Sheet class="wide-only" commands={keys.commands}/>
      <footer>
        <button class="primary" on.click={@is_open = false}>"Back to the bench"</button>
      </footer>
    </Dialog>
  }
}
