// The buttons under the mat.
import icons { Icon }
import ../rules/plate { Plate }
import ../shelf
import ../workshop { hair }

pub view Tools() {
  live is_idle = workshop.selected is none

  <div class="tools">
    <button on.click={workshop.add_snip()}><Icon name={icons.scissors}/>"Add a snip"</button>
    <div role="group" aria-label="Selected snip">
      <button disabled={@is_idle} data-tip="Cut {hair} mm deeper" on.click={workshop.deepen(hair)}>
        "Deeper"
      </button>
      <button disabled={@is_idle} data-tip="Give back {hair} mm" on.click={workshop.deepen(-hair)}>
        "Shallower"
      </button>
      <button disabled={@is_idle} on.click={workshop.remove_snip()}>"Remove"</button>
    </div>
    <div class="history" role="group" aria-label="History">
      <button
        class="icon"
        aria-label="Undo"
        data-tip="Undo"
        disabled={not workshop.can_undo}
        on.click={workshop.undo()}
      >
        <Icon name={icons.undo_2}/>
      </button>
      <button
        class="icon"
        aria-label="Redo"
        data-tip="Redo"
        disabled={not workshop.can_redo}
        on.click={workshop.redo()}
      >
        <Icon name={icons.redo_2}/>
      </button>
      <button disabled={shelf.plate == Plate(shelf.model)} on.click={workshop.start_over()}>
        "Fresh blank"
      </button>
    </div>
  </div>
}
