// The radio that's being mended, and the plate on the bench.
import ./rules/dial { Dial }
import ./rules/gesture { Gesture }
import ./rules/handle { Handle, handle_near }
import ./rules/model { Model }
import ./rules/outline { Outline }
import ./rules/overlap { curve_of }
import ./rules/plate { Plate, Refusal }
import ./rules/point { Point }

pub var model = Model.wren
pub var plate = Plate(:wren)
pub var selected: Handle? = none
pub var gesture: Gesture? = none

// The pointer that began the gesture. A second finger is ignored.
var pointer = 0

// Why the last thing that the player tried wasn't done.
pub var refusal: Refusal? = none

// The piece that was just cut off, which is shown falling.
pub var offcut: Outline? = none

pub live dial = Dial(@model, 1)

// The plate as it would be if the player let go now. Every picture and figure follows this one.
pub live draft = @gesture?.draft else @plate
pub live settled_curve = curve_of(@plate)
pub live curve = if @draft == @plate { @settled_curve } else { curve_of(@draft) }

// Picks up a handle that's within `radius` of the place, or else begins a new snip there.
pub fn press(id: Int, place: Point, radius: F64) {
  if @gesture is not none and id != @pointer { return }
  @pointer = id
  @refusal = none
  @selected = handle_near(@plate, @selected, place, radius)
  @gesture = Gesture(@plate, @selected, place)
}

pub fn drag(id: Int, place: Point, is_fine: Bool) {
  if id == @pointer and edit @gesture is some(gesture) {
    gesture.move_to(place, is_fine: is_fine)
    @refusal = gesture.refusal
  }
}

pub fn release(id: Int) {
  if id != @pointer { return }
  finished = @gesture.take() else return
  @offcut = finished.offcut()
  if @offcut is not none {
    @selected = Handle { snip: @plate.snips.size, grip: :middle }
  }

  @plate = finished.draft
}

pub fn drop_gesture() {
  @gesture = none
  @refusal = none
}

// A button that's let go in another window is never reported.
task drop_gesture_on_leaving {
  loop {
    await Window.wait_for(["blur"])
    drop_gesture()
  }
}
