// Exact geometry on a grid of whole numbers, with y pointing down. No verdict depends on the
// browser's floating point.
part lemmas/meeting

pub data Point { x: Int = 0, y: Int = 0 }

// A triangle includes its edges. With two corners the same, it's a line between two points.
pub data Triangle { a: Point, b: Point, c: Point }

pub fn line(from: Point, to: Point) -> Triangle { Triangle { a: from, b: to, c: to } }

pub spec fn square(number: Int) -> Int { number * number }

pub proof fn squares_keep_order(a: Int, b: Int) {
  require a >= 0 and b >= 0
  claim (square(a) <= square(b)) == (a <= b) and (square(b) <= square(a)) == (b <= a)
}

// The square of the distance, for claims, whose numbers have no limit.
pub spec fn squared_gap(from: Point, to: Point) -> Int {
  (dx, dy) = (to.x - from.x, to.y - from.y)
  dx * dx + dy * dy
}

pub fn distance_squared(from: Point, to: Point) -> Int {
  (to.x - from.x) * (to.x - from.x) + (to.y - from.y) * (to.y - from.y)
}

// This is rounded down, so the judge compares squares instead.
pub fn distance(from: Point, to: Point) -> Int { distance_squared(from, to).isqrt() }

// The direction from one point to another, in degrees clockwise from the east. It's for the pointer
// and the drawings, and plays no part in a verdict.
pub fn bearing(from: Point, to: Point) -> Int {
  F64(to.y - from.y).atan2(F64(to.x - from.x)).to_degrees().round().to_int_clamped(-180, 180)
}

// The place (x / scale, y / scale), which may lie between the points of the grid.
pub spec data Spot { x: Int, y: Int, scale: Int }

spec data Weights { a: Int, b: Int, c: Int }

spec fn is_average(triangle: Triangle, weights: Weights, spot: Spot) -> Bool {
  weights.a >= 0
    and weights.b >= 0
    and weights.c >= 0
    and weights.a + weights.b + weights.c == spot.scale
    and spot.scale > 0
    and spot.x == weights.a * triangle.a.x + weights.b * triangle.b.x + weights.c * triangle.c.x
    and spot.y == weights.a * triangle.a.y + weights.b * triangle.b.y + weights.c * triangle.c.y
}

// A triangle covers the spots that are weighted averages of its corners.
pub spec fn covers(triangle: Triangle, spot: Spot) -> Bool {
  any weights: Weights { is_average(triangle, weights, spot) }
}

pub spec fn share_a_spot(first: Triangle, second: Triangle) -> Bool {
  any spot: Spot { covers(first, spot) and covers(second, spot) }
}

// Twice the area between three points. It's negative if they go counterclockwise.
pub spec fn area(a: Point, b: Point, c: Point) -> Int {
  (b.x - a.x) * (c.y - a.y) - (b.y - a.y) * (c.x - a.x)
}

pub spec fn is_clockwise(it: Triangle) -> Bool { area(it.a, it.b, it.c) > 0 }

// The shapes that the judge compares with a wedge of rock.
pub spec fn is_wedge_or_line(it: Triangle) -> Bool { is_clockwise(it) or it.b == it.c }

fn along(axis: Point, point: Point) -> Int { axis.x * point.x + axis.y * point.y }

fn Triangle.start(self, axis: Point) -> Int {
  min(along(axis, @a), min(along(axis, @b), along(axis, @c)))
}

fn Triangle.end(self, axis: Point) -> Int {
  max(along(axis, @a), max(along(axis, @b), along(axis, @c)))
}

// A spot's shadow on an axis is the same weighted average of the corners' shadows, so it lies
// between them.
proof fn is_in_shadow(axis: Point, triangle: Triangle, spot: Spot) {
  require covers(triangle, spot)

  spec shadow = axis.x * spot.x + axis.y * spot.y
  claim spot.scale > 0
  claim triangle.start(axis) * spot.scale <= shadow <= triangle.end(axis) * spot.scale
}

// Whether there's a gap between the two triangles' shadows on the axis.
fn are_split(axis: Point, first: Triangle, second: Triangle) -> Bool {
  claim if result {
    every spot: Spot { not (covers(first, spot) and covers(second, spot)) }
  }

  prove every spot: Spot {
    if covers(first, spot) and covers(second, spot) {
      first.start(axis) <= second.end(axis) and second.start(axis) <= first.end(axis)
    }
  } by {
    is_in_shadow(axis, first, spot)
    is_in_shadow(axis, second, spot)
  }

  first.end(axis) < second.start(axis) or second.end(axis) < first.start(axis)
}

fn across(from: Point, to: Point) -> Point { Point { x: from.y - to.y, y: to.x - from.x } }

fn has_splitting_edge(first: Triangle, second: Triangle) -> Bool {
  claim if is_wedge_or_line(first) and not result { reaches_every_edge(second, first) }

  are_split(across(first.a, first.b), first, second)
    or are_split(across(first.b, first.c), first, second)
    or are_split(across(first.c, first.a), first, second)
}

// Two triangles are apart if a straight line fits between them, and if one does, so does one that
// runs along an edge. Triangles that only touch aren't apart.
pub fn are_apart(first: Triangle, second: Triangle) -> Bool {
  claim if result {
    every spot: Spot { not (covers(first, spot) and covers(second, spot)) }
  }

  claim if is_clockwise(first) and is_wedge_or_line(second) and not result {
    share_a_spot(first, second)
  }

  proof unsplit_shapes_meet(first, second)
  has_splitting_edge(first, second) or has_splitting_edge(second, first)
}
