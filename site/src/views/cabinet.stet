// The radio itself.
import ../receiver
import ../shelf
import ./face { Face }
import ./knob { Knob }
import ./porthole { Porthole }
import ./screen { Screen }

pub view Cabinet() {
  <div class="cabinet {shelf.model.name}">
    <Screen/>
    <div class="inside">
      <Porthole/>
      <p id="overlap">"{(F64(receiver.overlap) / 10_000.0).to_fixed(1)} cm² shared"</p>
    </div>
    <div class="controls">
      <div class="knob"><Knob/></div>
      <button
        class="plain"
        aria-pressed={receiver.sweep.running}
        on.click={receiver.toggle_sweep()}
      >
        "Sweep"
      </button>
      <p id="reading"><strong>"{receiver.kilohertz}"</strong>" kHz at {receiver.angle}°"</p>
    </div>
    <div class="face"><Face/></div>
  </div>
}
