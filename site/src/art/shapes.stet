// Small helpers for writing SVG.
import ../rules/geometry { Point }

pub fn points_text(points: [Point]) -> Text { points.map(it => "{it.x},{it.y}").join(" ") }

pub fn moved_to(point: Point) -> Text { "translate({point.x} {point.y})" }

// The point that's `percent` of the way from one to the other.
pub fn toward(from: Point, to: Point, percent: Int) -> Point {
  Point { x: from.x + (to.x - from.x) * percent / 100, y: from.y + (to.y - from.y) * percent / 100 }
}

pub fn lowered(point: Point, drop: Int) -> Point { Point { x: point.x, y: point.y + drop } }
