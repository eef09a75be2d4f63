// What the drawings share.
import ../rules/outline { Outline }
import ../rules/point { Point }

// For the `points` of a polygon or a polyline.
pub fn points(places: [Point]) -> Text {
  places.map(place => "{place.x.round_to(2)},{place.y.round_to(2)}").join(" ")
}

pub fn translate(place: Point) -> Text { "translate({place.x.round_to(2)} {place.y.round_to(2)})" }

pub view Shape(outline: Outline, ...polygon) {<polygon points={points(outline.corners)} .../>}

pub view Line(from: Point, to: Point, ...line) {
  <line x1={from.x} y1={from.y} x2={to.x} y2={to.y} .../>
}
