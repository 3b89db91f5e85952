// Why rounding a turned island to the grid hardly changes its shape.
part of pose

spec data Arrow { x: Int, y: Int }

spec fn between(from: Point, to: Point) -> Arrow { Arrow { x: to.x - from.x, y: to.y - from.y } }

spec fn squared_length(it: Arrow) -> Int { it.x * it.x + it.y * it.y }
spec fn cross(a: Arrow, b: Arrow) -> Int { a.x * b.y - a.y * b.x }

spec fn enlarged(it: Arrow) -> Arrow { Arrow { x: it.x * sine_scale, y: it.y * sine_scale } }

// This is enlarged by `sine_scale` too, so nothing is rounded yet.
spec fn turned(heading: Heading, it: Arrow) -> Arrow {
  Arrow {
    x: it.x * heading.cosine - it.y * heading.sine,
    y: it.x * heading.sine + it.y * heading.cosine,
  }
}

spec fn squared_scale(it: Heading) -> Int { it.cosine * it.cosine + it.sine * it.sine }

proof fn triangle_inequality(a: Arrow, b: Arrow, most_a: Int, most_b: Int) {
  require most_a >= 0 and squared_length(a) <= square(most_a)
  require most_b >= 0 and squared_length(b) <= square(most_b)
  claim square(a.x + b.x) + square(a.y + b.y) <= square(most_a + most_b)

  spec dot = a.x * b.x + a.y * b.y
  prove square(dot) + square(cross(a, b)) == squared_length(a) * squared_length(b)
  product_grows(squared_length(a), squared_length(b), square(most_a), square(most_b))
  if dot >= 0 { squares_keep_order(dot, most_a * most_b) }
}

// Each end slips by half a unit at most each way, so the whole slip is under a unit and a half.
proof fn rounding_keeps_length(heading: Heading, before: Arrow, after: Arrow, within: Int) {
  spec exact = turned(heading, before)
  spec slip = Arrow { x: after.x * sine_scale - exact.x, y: after.y * sine_scale - exact.y }

  require -sine_scale <= slip.x <= sine_scale and -sine_scale <= slip.y <= sine_scale
  require 0 <= within <= 30 * pace

  claim if squared_length(before) <= square(within) { squared_length(after) <= square(within + 2) }
  claim if squared_length(after) <= square(within) { squared_length(before) <= square(within + 2) }

  // Turning scales every length alike, and by very nearly `sine_scale`.
  prove squared_length(exact) == squared_scale(heading) * squared_length(before)

  spec most_slip = sine_scale * 3 / 2
  if squared_length(before) <= square(within) {
    triangle_inequality(exact, slip, within * (sine_scale + 1), most_slip)
  }

  if squared_length(after) <= square(within) {
    spec back = Arrow { x: -slip.x, y: -slip.y }
    triangle_inequality(enlarged(after), back, within * sine_scale, most_slip)
  }
}

spec fn rounds_to(exact: Int, whole: Int) -> Bool {
  -2000 * sine_scale <= exact <= 2000 * sine_scale
    and -sine_scale <= 2 * (whole * sine_scale - exact) <= sine_scale
}

proof fn rounded_product(a: Int, b: Int, whole_a: Int, whole_b: Int) {
  require rounds_to(a, whole_a) and rounds_to(b, whole_b)

  spec unit = sine_scale * sine_scale
  claim -2001 * unit <= whole_a * whole_b * unit - a * b <= 2001 * unit
}

// Rounding changes each of a cross product's two terms by 2001 at most, which can't use up 5000.
proof fn rounding_keeps_order(heading: Heading, from: Arrow, to: Arrow, start: Arrow, end: Arrow) {
  spec (a, b) = (turned(heading, from), turned(heading, to))

  require rounds_to(a.x, start.x) and rounds_to(a.y, start.y)
  require rounds_to(b.x, end.x) and rounds_to(b.y, end.y)
  require cross(from, to) >= 5000

  claim cross(start, end) > 0

  prove cross(a, b) == squared_scale(heading) * cross(from, to)
  rounded_product(a.x, b.y, start.x, end.y)  // The first term.
  rounded_product(a.y, b.x, start.y, end.x)  // The second term.
}
