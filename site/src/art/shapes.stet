// Small helpers for writing SVG.
import ../rules/geometry { Point, distance }

pub fn points_text(points: [Point]) -> Text { points.map(it => "{it.x},{it.y}").join(" ") }

pub fn moved_to(point: Point) -> Text { "translate({point.x} {point.y})" }

// The point that's `part` of the way from one to the other, which is usually a percentage.
pub fn toward(from: Point, to: Point, part: Int, out_of: Int = 100) -> Point {
  Point { x: from.x + (to.x - from.x) * part / out_of, y: from.y + (to.y - from.y) * part / out_of }
}

pub fn lowered(point: Point, drop: Int) -> Point { Point { x: point.x, y: point.y + drop } }

// A quadratic curve, which leans toward `bend`.
pub data Curve { from: Point, bend: Point, to: Point }

pub fn Curve.path(self) -> Text {
  "M {@from.x} {@from.y} Q {@bend.x} {@bend.y} {@to.x} {@to.y}"
}

pub fn Curve.at(self, percent: Int) -> Point {
  toward(toward(@from, @bend, percent), toward(@bend, @to, percent), percent)
}

// A curve that runs alongside, this far to the right.
pub fn Curve.beside(self, offset: Int) -> Curve {
  Curve {
    from: stepped_aside(@from, @from, @bend, offset),
    bend: stepped_aside(@bend, @from, @to, offset),
    to: stepped_aside(@to, @bend, @to, offset),
  }
}

// Moves a point at right angles to the way from `start` to `end`.
fn stepped_aside(point: Point, start: Point, end: Point, offset: Int) -> Point {
  length = max(distance(start, end), 1)
  Point {
    x: point.x + (start.y - end.y) * offset / length,
    y: point.y + (end.x - start.x) * offset / length,
  }
}
