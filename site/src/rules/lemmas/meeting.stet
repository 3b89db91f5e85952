// Why two shapes that no edge splits have a spot in common. The proof finds one, as a weighted
// average of the second shape's corners: first inside any two of the first's edges, and then inside
// all three.
part of geometry

// How far inside one edge each of a shape's corners is.
spec data Depths { a: Int, b: Int, c: Int }

spec fn depths(from: Point, to: Point, shape: Triangle) -> Depths {
  Depths { a: area(from, to, shape.a), b: area(from, to, shape.b), c: area(from, to, shape.c) }
}

spec fn depth(edge: Depths, at: Weights) -> Int { edge.a * at.a + edge.b * at.b + edge.c * at.c }

spec fn is_reached(edge: Depths) -> Bool { edge.a >= 0 or edge.b >= 0 or edge.c >= 0 }

spec fn reaches_every_edge(shape: Triangle, other: Triangle) -> Bool {
  is_reached(depths(other.a, other.b, shape))
    and is_reached(depths(other.b, other.c, shape))
    and is_reached(depths(other.c, other.a, shape))
}

spec fn total(at: Weights) -> Int { at.a + at.b + at.c }

spec fn is_mix(at: Weights) -> Bool { at.a >= 0 and at.b >= 0 and at.c >= 0 and total(at) > 0 }

spec fn is_inside(at: Weights, edge: Depths, other: Depths) -> Bool {
  is_mix(at) and depth(edge, at) >= 0 and depth(other, at) >= 0
}

spec fn corner_inside(edge: Depths) -> Weights {
  if edge.a >= 0 { return Weights { a: 1, b: 0, c: 0 } }
  if edge.b >= 0 { Weights { a: 0, b: 1, c: 0 } } else { Weights { a: 0, b: 0, c: 1 } }
}

// Where the way from a place inside an edge to a place outside it crosses that edge.
spec fn crossing(edge: Depths, inside: Weights, outside: Weights) -> Weights {
  (near, far) = (-depth(edge, outside), depth(edge, inside))
  Weights {
    a: near * inside.a + far * outside.a,
    b: near * inside.b + far * outside.b,
    c: near * inside.c + far * outside.c,
  }
}

// The crossing is inside any other edge that both ends are inside.
proof fn crosses(edge: Depths, inside: Weights, outside: Weights, other: Depths) {
  require is_mix(inside)
    and is_mix(outside)
    and depth(edge, inside) >= 0
    and depth(edge, outside) < 0

  spec at = crossing(edge, inside, outside)
  claim is_mix(at) and depth(edge, at) == 0
  claim if depth(other, inside) >= 0 and depth(other, outside) >= 0 { depth(other, at) >= 0 }
  claim if depth(other, inside) == 0 and depth(other, outside) == 0 { depth(other, at) == 0 }

  spec (near, far) = (-depth(edge, outside), depth(edge, inside))
  prove depth(other, at) == near * depth(other, inside) + far * depth(other, outside)
}

// Each of three weights is for the corner that's opposite one of the triangle's edges.
spec fn weights_in(triangle: Triangle, shape: Triangle, at: Weights) -> Weights {
  Weights {
    a: depth(depths(triangle.b, triangle.c, shape), at),
    b: depth(depths(triangle.c, triangle.a, shape), at),
    c: depth(depths(triangle.a, triangle.b, shape), at),
  }
}

// A place is as deep inside any line by the one shape's weights as by the other's.
proof fn same_depth(first: Triangle, second: Triangle, at: Weights, from: Point, to: Point) {
  spec (size, own) = (area(first.a, first.b, first.c), weights_in(first, second, at))
  claim total(own) == size * total(at)
  claim depth(depths(from, to, first), own) == size * depth(depths(from, to, second), at)

  spec (edge, other) = (depths(from, to, first), depths(from, to, second))
  spec (a, b) = (weights_of(second.a, first), weights_of(second.b, first))
  spec c = weights_of(second.c, first)
  mixes_depths(edge, other, size, a, b, c, at, own)
}

// What holds at each of three corners holds at any weighted average of them.
proof fn mixes_depths(
  edge: Depths,
  other: Depths,
  size: Int,
  a: Weights,
  b: Weights,
  c: Weights,
  at: Weights,
  own: Weights,
) {
  require depth(edge, a) == size * other.a
    and depth(edge, b) == size * other.b
    and depth(edge, c) == size * other.c
  require own.a == a.a * at.a + b.a * at.b + c.a * at.c
  require own.b == a.b * at.a + b.b * at.b + c.b * at.c
  require own.c == a.c * at.a + b.c * at.b + c.c * at.c
  claim depth(edge, own) == size * depth(other, at)
}

// Two places pass behind corner c, one on each side of it. An edge that has both inside it, and c
// outside, has the other corners outside too.
proof fn shut_out(edge: Depths, beyond_a: Weights, beyond_b: Weights) {
  require total(beyond_a) > 0 and beyond_a.a < 0 and beyond_a.b == 0 and depth(edge, beyond_a) >= 0
  require total(beyond_b) > 0 and beyond_b.a >= 0 and beyond_b.b < 0 and depth(edge, beyond_b) >= 0
  require edge.c < 0
  claim not is_reached(edge)

  // Going away from a makes a place deeper than c, so a is shallower than c. Then so is b.
  prove edge.a < edge.c and edge.b < edge.c
}

// So if the second shape passes behind the first's corner c, its edges all have that corner inside.
proof fn has_corner_inside(
  first: Triangle,
  second: Triangle,
  start: Weights,
  end: Weights,
  from: Point,
  to: Point,
) {
  spec (beyond_b, beyond_a) = (weights_in(first, second, start), weights_in(first, second, end))
  spec edge = depths(from, to, second)

  require is_clockwise(first) and is_reached(depths(from, to, first))
  require is_mix(start) and is_mix(end) and edge.a >= 0 and edge.b >= 0 and edge.c >= 0
  require beyond_a.a < 0 and beyond_a.b == 0 and beyond_b.a >= 0 and beyond_b.b < 0

  claim area(from, to, first.c) >= 0

  same_depth(first, second, start, from, to)
  same_depth(first, second, end, from, to)
  prove depth(edge, start) >= 0 and depth(edge, end) >= 0
  if area(from, to, first.c) < 0 { shut_out(depths(from, to, first), beyond_a, beyond_b) }
}

spec fn weights_of(point: Point, shape: Triangle) -> Weights {
  Weights {
    a: area(shape.b, shape.c, point),
    b: area(shape.c, shape.a, point),
    c: area(shape.a, shape.b, point),
  }
}

// A place in the second shape that's inside both of the edges that meet at the first's corner c.
spec fn in_angle(first: Triangle, second: Triangle) -> Weights {
  opaque
  (left, right) = (depths(first.b, first.c, second), depths(first.c, first.a, second))
  start = corner_inside(left)
  if depth(right, start) >= 0 { return start }
  end = crossing(right, corner_inside(right), start)
  if depth(left, end) >= 0 { end } else { weights_of(first.c, second) }
}

proof fn reaches_angle(first: Triangle, second: Triangle) {
  spec (left, right) = (depths(first.b, first.c, second), depths(first.c, first.a, second))

  require is_clockwise(first) and is_wedge_or_line(second)
  require is_reached(left) and is_reached(right) and reaches_every_edge(first, second)

  claim is_inside(in_angle(first, second), left, right)

  spec start = corner_inside(left)
  if depth(right, start) >= 0 { return }
  spec end = crossing(right, corner_inside(right), start)
  crosses(right, corner_inside(right), start, left)
  if depth(left, end) >= 0 { return }

  // The second shape passes behind the corner, and no edge of it shuts the corner out.
  has_corner_inside(first, second, start, end, second.a, second.b)
  has_corner_inside(first, second, start, end, second.b, second.c)
  has_corner_inside(first, second, start, end, second.c, second.a)
  spec corner = weights_of(first.c, second)
  prove depth(left, corner) == 0 and depth(right, corner) == 0

  // A line can't both pass behind the corner and run through it.
  if second.b == second.c {
    prove area(second.a, second.b, first.c) == 0
    prove left.a * right.b - left.b * right.a
      == area(first.a, first.b, first.c) * area(second.a, second.b, first.c)
    prove left.a * right.b == left.b * right.a and left.b == left.c and right.b == right.c
    prove depth(left, end) == 0
  }
}

// Given a place that's inside each two of three edges, this one is inside all three.
spec fn inside_all(ab: Depths, bc: Depths, at_a: Weights, at_b: Weights, at_c: Weights) -> Weights {
  opaque
  if depth(ab, at_c) >= 0 { return at_c }
  (from_a, from_b) = (crossing(ab, at_a, at_c), crossing(ab, at_b, at_c))
  if depth(bc, from_a) >= 0 { from_a } else { crossing(bc, from_b, from_a) }
}

proof fn reaches_middle(
  ab: Depths,
  bc: Depths,
  ca: Depths,
  at_a: Weights,
  at_b: Weights,
  at_c: Weights,
) {
  require ab.a + bc.a + ca.a > 0 and ab.b + bc.b + ca.b > 0 and ab.c + bc.c + ca.c > 0
  require is_inside(at_a, ca, ab) and is_inside(at_b, ab, bc) and is_inside(at_c, bc, ca)

  spec at = inside_all(ab, bc, at_a, at_b, at_c)
  claim is_inside(at, ab, bc) and depth(ca, at) >= 0

  if depth(ab, at_c) >= 0 { return }
  crosses(ab, at_a, at_c, ca)
  crosses(ab, at_b, at_c, bc)
  spec (from_a, from_b) = (crossing(ab, at_a, at_c), crossing(ab, at_b, at_c))
  if depth(bc, from_a) >= 0 { return }
  crosses(bc, from_b, from_a, ab)
  inside_some_edge(ab, bc, ca, at)
}

proof fn inside_some_edge(ab: Depths, bc: Depths, ca: Depths, at: Weights) {
  require ab.a + bc.a + ca.a > 0
    and ab.b + bc.b + ca.b > 0
    and ab.c + bc.c + ca.c > 0
    and is_mix(at)
  claim depth(ab, at) + depth(bc, at) + depth(ca, at) >= 0
}

proof fn is_shared(first: Triangle, second: Triangle, at: Weights) {
  spec own = weights_in(first, second, at)

  require is_clockwise(first) and is_mix(at) and own.a >= 0 and own.b >= 0 and own.c >= 0

  claim share_a_spot(first, second)

  spec size = area(first.a, first.b, first.c)
  spec other = Weights { a: size * at.a, b: size * at.b, c: size * at.c }
  spec spot = Spot {
    x: other.a * second.a.x + other.b * second.b.x + other.c * second.c.x,
    y: other.a * second.a.y + other.b * second.b.y + other.c * second.c.y,
    scale: total(other),
  }

  prove total(other) == size * total(at) and total(own) == total(other)
  prove is_average(second, other, spot)
  prove is_average(first, own, spot)
}

proof fn unsplit_shapes_meet(first: Triangle, second: Triangle) {
  spec is_unsplit = reaches_every_edge(first, second) and reaches_every_edge(second, first)
  spec applies = is_clockwise(first) and is_wedge_or_line(second) and is_unsplit
  claim if applies { share_a_spot(first, second) }

  if not applies { return }
  spec ending_in_a = Triangle { a: first.b, b: first.c, c: first.a }
  spec ending_in_b = Triangle { a: first.c, b: first.a, c: first.b }
  reaches_angle(ending_in_a, second)
  reaches_angle(ending_in_b, second)
  reaches_angle(first, second)  // And likewise at c.

  spec (at_a, at_b) = (in_angle(ending_in_a, second), in_angle(ending_in_b, second))
  spec at_c = in_angle(first, second)
  spec (ab, bc) = (depths(first.a, first.b, second), depths(first.b, first.c, second))
  reaches_middle(ab, bc, depths(first.c, first.a, second), at_a, at_b, at_c)
  is_shared(first, second, inside_all(ab, bc, at_a, at_b, at_c))
}
