import ./geometry { distance_squared }

type Offset = Int where -600 <= it <= 600

expect Pose(1000, 50, 0).place(Point { x: 300, y: 20 }) == Point { x: 1300, y: 70 }
expect Pose(1000, 50, 90).place(Point { x: 300, y: 20 }) == Point { x: 980, y: 350 }
expect Pose(0, 0, 30).place(Point { x: 200, y: 0 }) == Point { x: 173, y: 100 }
expect Pose(99_999, -99_999, -90) == Pose { x: sky_edge, y: -sky_edge, degrees: 270 }

expect Pose(0, 0, 350).turn_to(Pose(0, 0, 20)) == 30
  and Pose(0, 0, 20).turn_to(Pose(0, 0, 350)) == -30

test "however an island is turned, two points on it stay as far apart to within 0.015 paces" (
  pose: Pose,
  offsets: [Offset; 4],
) {
  from = Point { x: offsets[0], y: offsets[1] }
  to = Point { x: offsets[2], y: offsets[3] }
  before = F64(distance_squared(from, to)).sqrt()
  after = F64(distance_squared(pose.place(from), pose.place(to))).sqrt()
  expect (after - before).abs() <= 1.5
}

test "the build's check of the headings refuses a table that's mirrored, late or a little out" {
  expect follows_the_circle(headings)
  expect not follows_the_circle(headings.map(it => Heading { cosine: it.cosine, sine: -it.sine }))
  expect not follows_the_circle(headings[1..] + headings[..1])

  var dented = copy headings
  dented[180] = Heading { cosine: headings[180].cosine, sine: 1 }
  expect not follows_the_circle(dented)
}
