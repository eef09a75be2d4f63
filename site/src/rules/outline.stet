// Convex outlines, and the area that two of them share. A straight cut leaves a convex outline
// convex, so the game needs no other kind.
import ./point { Point, point }

// The corners go clockwise. An outline with no corners is empty.
pub data Outline { corners: List<Point> }

pub fn rectangle(left: F64, top: F64, right: F64, bottom: F64) -> Outline {
  Outline {
    corners: [point(left, top), point(right, top), point(right, bottom), point(left, bottom)],
  }
}

// In square millimeters, by the shoelace formula.
pub fn Outline.area(self) -> F64 {
  var previous = @corners.last() else return 0.0
  var doubled = 0.0
  for corner in @corners {
    doubled += previous.cross(corner)
    previous = corner
  }

  doubled / 2.0
}

pub fn Outline.moved(self, step: Point) -> Outline {
  Outline { corners: @corners.map(corner => corner + step) }
}

// Turns clockwise about the origin.
pub fn Outline.turned(self, degrees: F64) -> Outline {
  across = point(1.0, 0.0).turned(degrees)
  down = point(-across.y, across.x)
  Outline { corners: @corners.map(corner => across * corner.x + down * corner.y) }
}

// Keeps what lies to the right of the endless line that runs through `from` and then `to`.
pub fn Outline.clip(edit self, from: Point, to: Point) {
  along = to - from
  if @corners.all(corner => along.cross(corner - from) >= 0.0) { return }

  var kept = List<Point>()
  var previous = @corners[@corners.size - 1]
  for corner in @corners {
    (before, after) = (along.cross(previous - from), along.cross(corner - from))
    if before * after < 0.0 {
      kept.push(previous + (corner - previous) * (before / (before - after)))
    }

    if after >= 0.0 { kept.push(corner) }
    previous = corner
  }

  @corners = if kept.size >= 3 { kept } else { [] }
}

// The part of this outline that's also inside `other`.
pub fn Outline.shared_with(take self, other: Outline) -> Outline {
  var previous = other.corners.last() else return Outline { corners: [] }
  var shared = self
  for corner in other.corners {
    shared.clip(previous, corner)
    previous = corner
  }

  shared
}

// How far it is from a place inside the outline to its edge, along a direction of length 1.
pub fn Outline.distance_to_edge(self, place: Point, direction: Point) -> F64 {
  var previous = @corners.last() else return 0.0
  var nearest = F64.infinity()
  for corner in @corners {
    edge = corner - previous
    closing_speed = -edge.cross(direction)
    if closing_speed > 0.0 {
      nearest = min(nearest, edge.cross(place - previous) / closing_speed)
    }

    previous = corner
  }

  nearest
}
