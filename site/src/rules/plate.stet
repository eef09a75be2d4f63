// The moving plate. It's kept as the snips that were made in a blank, and its outline is worked out
// from those, so there's no way to write down a plate that couldn't be cut.
import ./model { Model }
import ./outline { Outline }
import ./point { Point }
import ./snip { Snip, into_bounds }

pub const max_snips = 12

pub type Refusal = unworkable | misses_plate | too_near_spindle | too_many_snips | hole_is_gone

pub type Plate { pub readonly model: Model, pub readonly hole: Int, pub readonly snips: List<Snip> }
  claim 0 <= @hole < @model.holes().size
  claim @snips.size <= 12
  // The plate never falls off its spindle.
  claim every snip in @snips { snip.is_workable() and snip.spares(@model.holes()[@hole]) }

// The uncut blank, as the player inherits it: on the hole that puts its fat side in first.
pub fn Plate.new(model: Model) -> Plate {
  claim result.model == model and result.snips.is_empty()

  Plate { model, hole: model.holes().size - 1, snips: [] }
}

// It's none unless the player could have cut this plate.
pub fn Plate.from_snips(model: Model, hole: Int, snips: [Snip]) -> Plate? {
  spindle = try model.holes().get(hole)
  if snips.size > max_snips { return none }
  if not snips.all(snip => snip.is_workable() and snip.spares(spindle)) { return none }
  Plate { model, hole, snips: snips.list() }
}

pub fn Plate.spindle(self) -> Point { @model.holes()[@hole] }

pub fn Plate.outline(self) -> Outline {
  var outline = @model.blank()
  for snip in @snips { outline.clip(snip.from, snip.to) }
  outline
}

pub fn Plate.is_crossed_by(self, snip: Snip) -> Bool {
  @outline().corners.any(corner => snip.margin(corner) < -0.01)
}

pub fn Plate.is_cut_along(self, line: Snip) -> Bool { @snips.any(snip => snip.lies_along(line)) }

// A snip across the farthest corner, for someone who can't drag one.
pub fn Plate.starter_snip(self) -> Snip {
  arms = @outline().corners.map(corner => corner - @spindle())

  // Among corners that are about as far, this prefers one at the upper left.
  arm = arms.max_by(arm => arm.length() - (arm.x + arm.y) / 20.0) else panic("a plate has corners")
  middle = @spindle() + arm * 0.75
  half = arm.turned(90.0) * (20.0 / arm.length())
  Snip.along(into_bounds(middle - half), into_bounds(middle + half), @spindle())
}

pub fn Plate.cut(edit self, snip: Snip) {
  spec is_safe = snip.is_workable() and snip.spares(old @spindle())
  claim succeeds == (is_safe and old @snips.size < max_snips)
  claim if fails { identical(self, old self) }
  claim if succeeds {
    identical(self, Plate { ..old self, snips: old @snips + [snip] })
  }

  if @snips.size == max_snips { fail Refusal.too_many_snips }
  @check(snip)
  @snips.push(snip)
}

// Makes one of the snips somewhere else, as if it had been there all along.
pub fn Plate.recut(edit self, index: Int, snip: Snip) {
  require 0 <= index < @snips.size

  claim succeeds == (snip.is_workable() and snip.spares(old @spindle()))
  claim if fails { identical(self, old self) } else { identical(@snips[index], snip) }
  claim identical(self, Plate { ..old self, snips: @snips }) and @snips.size == old @snips.size
  claim every i in 0..@snips.size { i == index or identical(@snips[i], (old @snips)[i]) }

  @check(snip)
  @snips[index] = snip
}

pub fn Plate.uncut(edit self, index: Int) {
  require 0 <= index < @snips.size

  claim @model == old @model and @hole == old @hole and @snips.size == old @snips.size - 1
  claim every i in 0..@snips.size {
    identical(@snips[i], (old @snips)[if i < index { i } else { i + 1 }])
  }

  @snips.remove(index)
}

fn Plate.check(self, snip: Snip) {
  if not snip.is_workable() { fail Refusal.unworkable }
  if not snip.spares(@spindle()) { fail Refusal.too_near_spindle }
}

pub fn Plate.has_hole(self, hole: Int) -> Bool {
  place = @model.holes().get(hole) else return false
  @snips.all(snip => snip.spares(place))
}

pub fn Plate.remount(edit self, hole: Int) {
  claim succeeds == old @has_hole(hole)
  claim if fails { identical(self, old self) }
  claim if succeeds { identical(self, Plate { ..old self, hole }) }

  if not @has_hole(hole) { fail Refusal.hole_is_gone }
  @hole = hole
}
