// One press on the mat, from when the pointer goes down, which may make a snip or move one. It
// works on a draft of the plate, so it can be dropped at any moment.
import ./handle { Handle }
import ./outline { Outline }
import ./plate { Plate, Refusal }
import ./point { Point }
import ./snip { Snip, shortest }

// A fine drag goes this much of the way that the pointer does.
const fine_gearing = 0.125

// How a pointer went down. Its distances are in millimeters.
pub data Press {
  place: Point,
  // It picks up a handle that's this near.
  reach: F64 = 0.0,
  // That handle stays put until the pointer has been further than this from the place.
  slack: F64 = 0.0,
  with_shift: Bool = false,
}

// What a press has become. One that picks up no handle is a click until the pointer has been a
// snip's length away, and then a stroke. One that picks up a handle is a tap until the pointer has
// been past its slack, and then an adjustment. Neither goes back, even if the pointer does.
pub type Stage = click | stroke | tap(Handle) | adjustment(Handle)

pub type Gesture {
  pub readonly before: Plate,
  scribes: List<Snip>,
  pub readonly press: Press,
  pub readonly stage: Stage,
  // Where the pointer is, and where the drag has got to, which lags behind after a fine move.
  last_place: Point,
  end: Point,
  // A drag traces a hint only while it lies along one, so what it would give otherwise is kept too.
  untraced: Plate,
  traced: Plate? = none,
  pub readonly refusal: Refusal? = none,
}
  claim @untraced.model == @before.model and @untraced.hole == @before.hole
  claim if @traced is some(plate) { plate.model == @before.model and plate.hole == @before.hole }
  // No drag disturbs a snip that it wasn't begun on, and a tap changes nothing.
  claim match @stage {
    :click | :stroke => only_adds_a_snip(@before, @untraced)
    :tap(_) => identical(@untraced, @before) and @traced is none
    :adjustment(handle) => only_moves_snip(handle.snip, @before, @untraced)
  }

pub spec fn only_adds_a_snip(before: Plate, after: Plate) -> Bool {
  before.snips.size <= after.snips.size <= before.snips.size + 1
    and every i in 0..before.snips.size { identical(after.snips[i], before.snips[i]) }
}

spec fn only_moves_snip(moved: Int, before: Plate, after: Plate) -> Bool {
  after.snips.size == before.snips.size
    and every i in 0..before.snips.size { i == moved or identical(after.snips[i], before.snips[i]) }
}

// `handle` is what the press picked up. Without one, it draws a new snip.
pub fn Gesture.new(plate: Plate, handle: Handle?, press: Press, scribes: [Snip] = []) -> Gesture {
  claim identical(result.before, plate) and identical(result.draft(), plate)
  claim identical(result.press, press)
  claim if handle is some(held) { result.stage == :tap(held) } else { result.stage == :click }

  Gesture {
    before: plate,
    scribes: scribes.list(),
    press,
    stage: if handle is some(held) { :tap(held) } else { :click },
    last_place: press.place,
    end: press.place,
    untraced: plate,
  }
}

// The plate that letting go now would give.
pub fn Gesture.draft(self) -> read Plate { @traced else @untraced }

pub fn Gesture.is_tracing(self) -> Bool { @traced is not none }

pub fn Gesture.holds_a_handle(self) -> Bool {
  claim result == (@stage != :click and @stage != :stroke)

  @stage is :tap(_) | :adjustment(_)
}

pub fn Gesture.is_drawing(self) -> Bool { not @holds_a_handle() or @is_tracing() }

pub fn Gesture.line(self) -> Snip { Snip { from: @press.place, to: @end } }

fn Gesture.is_long_enough(self) -> Bool { @line().length() >= shortest }

// It's long enough for a snip, and begins and ends close to a hint that no snip lies along yet. A
// handle that's picked up with Shift is only ever moved.
spec fn Gesture.traces_a_hint(self) -> Bool {
  line = Snip { from: @press.place, to: @end }
  (@stage is :click | :stroke or (@stage is :adjustment(_) and not @press.with_shift))
    and line.length() >= shortest
    and any scribe in @scribes {
      line.is_close_to(scribe) and every snip in @before.snips { not snip.lies_along(scribe) }
    }
}

spec fn Gesture.adds_a_snip_or_says_why(self) -> Bool {
  @draft().snips.size == @before.snips.size + (if @refusal is none { 1 } else { 0 })
}

// It's the same press after one more move, and it doesn't forget how far away it has been.
pub spec fn Gesture.follows_on_from(self, earlier: Gesture, place: Point, is_fine: Bool) -> Bool {
  distance = (place - @press.place).length()
  slack = if is_fine { 0.0 } else { @press.slack }
  identical(@before, earlier.before) and identical(@press, earlier.press) and match earlier.stage {
    :click if distance >= 12.0 => @stage == :stroke
    :tap(handle) if distance > slack => @stage == :adjustment(handle)
    else => @stage == earlier.stage
  }
}

pub fn Gesture.move_to(edit self, place: Point, is_fine: Bool = false) {
  claim @follows_on_from(old self, place, is_fine)
  claim @is_tracing() == @traces_a_hint()

  // A trace adds one snip, unless it's refused, and never moves or removes another.
  claim if @traces_a_hint() {
    @adds_a_snip_or_says_why() and only_adds_a_snip(@before, @draft())
  }

  claim if not @traces_a_hint() { identical(@draft(), @untraced) }

  // A drag that's long enough is never ignored.
  claim if not @holds_a_handle() and Snip { from: @press.place, to: @end }.length() >= shortest {
    @adds_a_snip_or_says_why()
  }

  @end += (place - @last_place) * (if is_fine { fine_gearing } else { 1.0 })
  @last_place = place
  @stage = @stage_at(place, is_fine)
  @refusal = none
  _ = {
    match @stage {
      :click | :stroke => @draw_snip()
      :tap(_) => return
      :adjustment(handle) => @move_snip(copy handle)
    }
  } catch refusal {
    @refusal = refusal
  }

  if @traced_snip() is some(snip) { @trace(snip) } else { @traced = none }
}

// A fine drag has no slack, since it's meant for the smallest moves.
fn Gesture.stage_at(self, place: Point, is_fine: Bool) -> Stage {
  distance = (place - @press.place).length()
  match @stage {
    :click if distance >= shortest => :stroke
    :tap(handle) if distance > (if is_fine { 0.0 } else { @press.slack }) => :adjustment(handle)
    else => @stage
  }
}

fn Gesture.traced_snip(self) -> Snip? {
  proved require @stage is not :tap(_)

  claim (result is not none) == @traces_a_hint()

  if (@holds_a_handle() and @press.with_shift) or not @is_long_enough() { return none }
  line = @line()
  scribe = try line.scribe_near(@scribes.filter(hint => not @before.is_cut_along(hint)))
  prove not @before.is_cut_along(scribe) and any hint in @scribes { identical(hint, scribe) }

  // If the drag's own ends won't do, as when they're out of bounds, the snip takes the hint's.
  ends = line.slipped_into(scribe) else scribe
  Snip.along(ends.from, ends.to, @before.spindle())
}

fn Gesture.trace(edit self, snip: Snip) {
  proved require @stage is not :tap(_)

  var plate = copy @before
  @refusal = none
  _ = plate.cut(snip) catch refusal { @refusal = refusal }
  @traced = plate
}

// If the snip can't go there, it stays at the last place where it could.
fn Gesture.move_snip(edit self, handle: Handle) {
  proved require @stage == :adjustment(handle)

  moved = handle.grip.move(@before.snips[handle.snip], @end - @press.place)
  @untraced.recut(handle.snip, moved.drawn_to(@scribes))
}

fn Gesture.draw_snip(edit self) {
  proved require not @holds_a_handle()

  @untraced = @before
  if not @is_long_enough() { return }
  ends = @line().part_in_bounds() else fail Refusal.misses_plate
  snip = Snip.along(ends.from, ends.to, @before.spindle())

  // A hint can still be followed where another snip has already taken the metal away.
  guided = snip.drawn_to(@scribes)
  is_hinted = @scribes.any(scribe => guided.lies_along(scribe))
  if not is_hinted and not @before.is_crossed_by(snip) { fail Refusal.misses_plate }
  @untraced.cut(guided)
}

// The piece that falls away, if this makes a new snip.
pub fn Gesture.offcut(self) -> Outline? {
  snip = try @draft().snips.get(@before.snips.size)
  var piece = @before.outline()
  piece.clip(snip.to, snip.from)
  piece
}
