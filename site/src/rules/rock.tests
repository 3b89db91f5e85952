import ./samples { square }

fn square_at(x: Int, y: Int, degrees: Int = 0) -> Rock { Rock(square(), Pose(x, y, degrees)) }

test "squares overlap until there's a gap between them" {
  expect square_at(0, 0).overlaps(square_at(0, 0))
  expect square_at(0, 0).overlaps(square_at(400, 0))
  expect not square_at(0, 0).overlaps(square_at(401, 0))

  // Turned by 45 degrees, a square's corner reaches out 283.
  expect square_at(0, 0).overlaps(square_at(483, 0, 45))
  expect not square_at(0, 0).overlaps(square_at(484, 0, 45))
}

test "every side of a rock counts, including the one that closes its shore" {
  for (x, y) in [(390, 0), (0, 390), (-390, 0), (0, -390)] {
    expect square_at(0, 0).overlaps(square_at(x, y))
    expect square_at(0, 0).lies_across(Point { x: x / 2, y: y / 2 }, Point { x, y })
  }
}

test "a rock that's wholly inside another overlaps it" {
  pebble = Rock {
    middle: Point { x: 100 },
    shore: [Point { x: 110 }, Point { x: 95, y: 9 }, Point { x: 95, y: -9 }],
  }

  expect square_at(0, 0).overlaps(pebble) and pebble.overlaps(square_at(0, 0))
}

test "a bridge can pass through the mouth of a bay" {
  corners = [(200, -200), (50, 0), (200, 200), (-200, 200), (-200, -200)]
  cove = Rock { middle: Point {}, shore: corners.map(((x, y)) => Point { x, y }) }
  expect not cove.lies_across(Point { x: 100 }, Point { x: 900 })
  expect cove.lies_across(Point { x: 100 }, Point { x: 100, y: 900 })
}
