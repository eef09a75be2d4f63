// One drag on the mat, which makes a snip or moves one. It works on a draft of the plate, so it can
// be dropped at any moment.
import ./handle { Handle }
import ./outline { Outline }
import ./plate { Plate, Refusal }
import ./point { Point }
import ./snip { Snip, shortest }

// A fine drag goes this much of the way that the pointer does.
const fine_gearing = 0.125

// What the drag began on, which decides what it does unless it traces a hint. A hole counts as mat.
type Origin = mat | handle(Handle)

pub type Gesture {
  pub readonly before: Plate,
  scribes: List<Snip>,
  origin: Origin,
  can_trace: Bool,
  pub readonly start: Point,
  end: Point,
  pointer: Point,
  // A press on a handle is only a tap until the pointer has been more than `slack` from its start.
  pub readonly is_a_tap: Bool,
  pub readonly slack: F64,
  // The pointer has been a snip's length from where it went down, even if it has come back since.
  pub readonly has_strayed: Bool = false,
  // What the drag gives if it turns out not to be a trace, which isn't known until it ends.
  untraced: Plate,
  pub readonly is_tracing: Bool = false,
  pub readonly draft: Plate,
  pub readonly refusal: Refusal? = none,
}
  claim @draft.model == @before.model and @draft.hole == @before.hole
  claim @untraced.model == @before.model and @untraced.hole == @before.hole
  // No drag disturbs a snip that it wasn't begun on.
  claim match @origin {
    :mat => only_adds_a_snip(@before, @untraced)
    :handle(handle) => only_moves_snip(handle.snip, @before, @untraced)
  }
  // A tap changes nothing.
  claim if @is_a_tap {
    @origin != :mat
      and not @is_tracing
      and identical(@draft, @before)
      and identical(@untraced, @before)
  }

pub spec fn only_adds_a_snip(before: Plate, after: Plate) -> Bool {
  before.snips.size <= after.snips.size <= before.snips.size + 1
    and every i in 0..before.snips.size { identical(after.snips[i], before.snips[i]) }
}

spec fn only_moves_snip(moved: Int, before: Plate, after: Plate) -> Bool {
  after.snips.size == before.snips.size
    and every i in 0..before.snips.size { i == moved or identical(after.snips[i], before.snips[i]) }
}

// Without a handle, it draws a new snip. A handle that's picked up with Shift is only ever moved.
pub fn Gesture.new(
  plate: Plate,
  handle: Handle?,
  place: Point,
  scribes: [Snip] = [],
  with_shift: Bool = false,
  slack: F64 = 0.0,
) -> Gesture {
  claim identical(result.before, plate) and identical(result.draft, plate)
  claim result.can_trace == not (with_shift and handle is not none)
  claim result.holds_a_handle() == (handle is not none) and not result.has_strayed
  claim result.is_a_tap == (handle is not none) and identical(result.slack, slack)

  Gesture {
    before: plate,
    scribes: scribes.list(),
    origin: if handle is some(held) { :handle(held) } else { :mat },
    can_trace: handle is none or not with_shift,
    start: place,
    end: place,
    pointer: place,
    is_a_tap: handle is not none,
    slack,
    untraced: plate,
    draft: plate,
  }
}

pub fn Gesture.is_drawing(self) -> Bool { @origin == :mat or @is_tracing }

pub fn Gesture.holds_a_handle(self) -> Bool { @origin is :handle(_) }

pub fn Gesture.stroke(self) -> Snip { Snip { from: @start, to: @end } }

fn Gesture.is_long_enough(self) -> Bool { @stroke().length() >= shortest }

// It's long enough for a snip, and begins and ends close to a hint that no snip lies along yet.
spec fn Gesture.traces_a_hint(self) -> Bool {
  stroke = Snip { from: @start, to: @end }
  @can_trace and not @is_a_tap and stroke.length() >= shortest and any scribe in @scribes {
    stroke.is_close_to(scribe) and every snip in @before.snips { not snip.lies_along(scribe) }
  }
}

// It's the same press after one more move, and it doesn't forget having been a drag, or 12 mm away.
pub spec fn Gesture.follows_on_from(self, earlier: Gesture, place: Point, is_fine: Bool) -> Bool {
  is_past_slack = (place - @start).length() > (if is_fine { 0.0 } else { @slack })
  identical(@before, earlier.before)
    and identical(@start, earlier.start)
    and @origin == earlier.origin
    and identical(@slack, earlier.slack)
    and @is_a_tap == (earlier.is_a_tap and not is_past_slack)
    and @has_strayed == (earlier.has_strayed or (place - @start).length() >= 12.0)
}

pub fn Gesture.move_to(edit self, place: Point, is_fine: Bool = false) {
  claim @follows_on_from(old self, place, is_fine)
  claim @is_tracing == @traces_a_hint()

  // A trace adds one snip, unless it's refused, and never moves or removes another.
  claim if @traces_a_hint() {
    @draft.snips.size == @before.snips.size + (if @refusal is none { 1 } else { 0 })
  }

  claim if @traces_a_hint() {
    every i in 0..@before.snips.size { identical(@draft.snips[i], @before.snips[i]) }
  }

  claim if not @traces_a_hint() { identical(@draft, @untraced) }

  // A drag that's long enough is never ignored. It offers a new snip, or else says why it can't.
  claim if not @holds_a_handle() and Snip { from: @start, to: @end }.length() >= shortest {
    @draft.snips.size == @before.snips.size + (if @refusal is none { 1 } else { 0 })
  }

  claim identical(@before, old @before) and @origin == old @origin and @can_trace == old @can_trace

  @end += (place - @pointer) * (if is_fine { fine_gearing } else { 1.0 })
  @pointer = place
  distance = (place - @start).length()
  if distance >= shortest { @has_strayed = true }
  if distance > (if is_fine { 0.0 } else { @slack }) { @is_a_tap = false }
  @refusal = none
  if @is_a_tap { return }
  _ = {
    match @origin {
      :mat => @draw_snip()
      :handle(handle) => @move_snip(copy handle)
    }
  } catch refusal {
    @refusal = refusal
  }

  traced = @traced_snip()
  @is_tracing = traced is not none
  if traced is some(snip) { @trace(snip) } else { @draft = @untraced }
}

fn Gesture.traced_snip(self) -> Snip? {
  proved require not @is_a_tap

  claim (result is not none) == @traces_a_hint()

  if not (@can_trace and @is_long_enough()) { return none }
  stroke = @stroke()
  scribe = try stroke.scribe_near(@scribes.filter(line => not @before.is_cut_along(line)))
  prove not @before.is_cut_along(scribe) and any line in @scribes { identical(line, scribe) }

  // If the drag's own ends won't do, as when they're off the bench, the snip takes the hint's.
  ends = stroke.slipped_into(scribe) else scribe
  Snip.along(ends.from, ends.to, @before.spindle())
}

fn Gesture.trace(edit self, snip: Snip) {
  proved require not @is_a_tap

  @draft = @before
  @refusal = none
  _ = @draft.cut(snip) catch refusal { @refusal = refusal }
}

// If the snip can't go there, it stays at the last place where it could.
fn Gesture.move_snip(edit self, handle: Handle) {
  proved require @origin == :handle(handle) and not @is_a_tap

  moved = handle.grip.move(@before.snips[handle.snip], @end - @start)
  @untraced.recut(handle.snip, moved.drawn_to(@scribes))
}

fn Gesture.draw_snip(edit self) {
  proved require @origin == :mat

  @untraced = @before

  // Until the line has some length, this is only a tap.
  if not @is_long_enough() { return }
  line = @stroke().part_on_bench() else fail Refusal.misses_plate
  snip = Snip.along(line.from, line.to, @before.spindle())

  // A hint can still be followed where another snip has already taken the metal away.
  guided = snip.drawn_to(@scribes)
  is_hinted = @scribes.any(scribe => guided.lies_along(scribe))
  if not is_hinted and not @before.is_crossed_by(snip) { fail Refusal.misses_plate }
  @untraced.cut(guided)
}

// The piece that falls away, if this makes a new snip.
pub fn Gesture.offcut(self) -> Outline? {
  snip = try @draft.snips.get(@before.snips.size)
  var piece = @before.outline()
  piece.clip(snip.to, snip.from)
  piece
}
