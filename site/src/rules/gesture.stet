// One drag on the mat. It works on a draft of the plate, so it can be dropped at any moment.
import ./outline { Outline }
import ./plate { Plate, Refusal }
import ./point { Point }
import ./snip { Snip, onto_bench, shortest }

pub type Gesture {
  before: Plate,
  pub readonly start: Point,
  pub readonly pointer: Point,
  pub readonly draft: Plate,
  pub readonly refusal: Refusal? = none,
}
  claim @draft.model == @before.model and @draft.hole == @before.hole

pub fn Gesture.new(plate: Plate, place: Point) -> Gesture {
  Gesture { before: plate, start: onto_bench(place), pointer: onto_bench(place), draft: plate }
}

pub fn Gesture.move_to(edit self, place: Point) {
  @pointer = onto_bench(place)
  @draft = @before
  @refusal = none

  // Until the line has some length, this is only a tap.
  if (@pointer - @start).length() < shortest { return }
  snip = Snip.along(@start, @pointer, @before.spindle())
  if not @before.is_crossed_by(snip) {
    @refusal = :misses_plate
    return
  }

  _ = @draft.cut(snip) catch refusal { @refusal = refusal }
}

// The piece that falls away, if this makes a new snip.
pub fn Gesture.offcut(self) -> Outline? {
  snip = try @draft.snips.get(@before.snips.size)
  var piece = @before.outline()
  piece.clip(snip.to, snip.from)
  piece
}
