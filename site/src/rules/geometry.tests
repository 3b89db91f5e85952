// On a grid this small, triangles often touch at a corner or share part of an edge.
type Small = Int where 0 <= it <= 7
data SmallPoint { x: Small, y: Small }

fn SmallPoint.point(self) -> Point { Point { x: @x, y: @y } }

fn turn(a: Point, b: Point, c: Point) -> Int {
  ((b.x - a.x) * (c.y - a.y) - (b.y - a.y) * (c.x - a.x)).clamp(-1, 1)
}

fn is_on_edge(from: Point, to: Point, point: Point) -> Bool {
  turn(from, to, point) == 0
    and min(from.x, to.x) <= point.x <= max(from.x, to.x)
    and min(from.y, to.y) <= point.y <= max(from.y, to.y)
}

fn edges_of(triangle: Triangle) -> List<(Point, Point)> {
  [(triangle.a, triangle.b), (triangle.b, triangle.c), (triangle.c, triangle.a)]
}

fn is_inside(triangle: Triangle, point: Point) -> Bool {
  edges = edges_of(triangle)
  edges.any(((from, to)) => is_on_edge(from, to, point))
    or edges.sum(((from, to)) => turn(from, to, point)).abs() == 3
}

// A second opinion by another method: a corner of one is in the other, or two edges cross.
fn do_meet(first: Triangle, second: Triangle) -> Bool {
  for (a, b) in edges_of(first) {
    for (c, d) in edges_of(second) {
      if is_inside(second, a) or is_inside(first, c) { return true }
      if turn(a, b, c) * turn(a, b, d) < 0 and turn(c, d, a) * turn(c, d, b) < 0 { return true }
    }
  }

  false
}

test "a triangle is apart from just the triangles and lines that don't meet it" (
  corners: [SmallPoint; 6],
) {
  points = corners.map(corner => corner.point())
  wedge = Triangle { a: points[0], b: points[1], c: points[2] }
  if turn(wedge.a, wedge.b, wedge.c) == 0 { return }  // A wedge of rock always has some area.

  for other in [Triangle { a: points[3], b: points[4], c: points[5] }, line(points[3], points[4])] {
    expect are_apart(wedge, other) == not do_meet(wedge, other)
    expect are_apart(other, wedge) == not do_meet(wedge, other)
  }
}

test "a line that grazes a corner isn't apart from it, and one that just misses is" {
  wedge = Triangle { a: Point { x: 0, y: 9 }, b: Point { x: 9, y: 9 }, c: Point { x: 4, y: 1 } }
  expect not are_apart(wedge, line(Point { x: 0, y: 1 }, Point { x: 9, y: 1 }))
  expect are_apart(wedge, line(Point { x: 0, y: 1 }, Point { x: 9, y: 0 }))
}

expect distance_squared(Point { x: 1, y: 1 }, Point { x: -2, y: 5 }) == 25
