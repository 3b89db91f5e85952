// Where an island floats, and which way it faces.
import json { Json }
import ./geometry { Point, square, squared_gap, squares_keep_order }

part lemmas/rounding

// Bridges are measured in paces, and everything else in hundredths of a pace.
pub const pace = 100

// The sky is a square around the origin, several times as wide as the largest village.
pub const sky_edge = 120 * pace

pub type Coordinate = Int where -sky_edge <= it <= sky_edge
pub type Degrees = Int where 0 <= it < 360

// The island's middle is at (x, y), and it's turned clockwise.
pub data Pose { x: Coordinate = 0, y: Coordinate = 0, degrees: Degrees = 0 }
pub Pose is Json

// The nearest pose that's in the sky.
pub fn Pose.new(x: Int, y: Int, degrees: Int = 0) -> Pose {
  Pose {
    x: x.clamp(-sky_edge, sky_edge),
    y: y.clamp(-sky_edge, sky_edge),
    degrees: degrees.floor_mod(360),
  }
}

pub fn Pose.middle(self) -> Point { Point { x: @x, y: @y } }

// The shorter way round to face as `other` does, which is negative if it's counterclockwise.
pub fn Pose.turn_to(self, other: Pose) -> Int {
  (other.degrees - @degrees + 180).floor_mod(360) - 180
}

pub fn Pose.part_way(self, to: Pose, thousandths: Int) -> Pose {
  Pose(
    @x + (to.x - @x) * thousandths / 1000,
    @y + (to.y - @y) * thousandths / 1000,
    @degrees + @turn_to(to) * thousandths / 1000,
  )
}

// The sines are worked out by the build, so that every browser turns a point to the same place.
const sine_scale = 16_384

// Where a turn takes the point that's `sine_scale` to the east. It's that far away, to within 1.
data Heading { cosine: Scaled, sine: Scaled }
  where (sine_scale - 1) * (sine_scale - 1)
    <= cosine * cosine + sine * sine
    <= (sine_scale + 1) * (sine_scale + 1)

type Scaled = Int where -sine_scale <= it <= sine_scale

const headings: List<Heading> = List.filled_by(360, degrees => {
  Heading { cosine: scaled_sine((degrees + 90) % 360), sine: scaled_sine(degrees) }
})

fn scaled_sine(degrees: Int) -> Int {
  (F64(degrees).to_radians().sin() * F64(sine_scale)).round().to_int_clamped()
}

fn unscaled(product: Int) -> Int { (product + sine_scale / 2).floor_div(sine_scale) }

// Takes a point that's measured from the island's middle, and says where it is in the sky.
pub fn Pose.place(self, point: Point) -> Point {
  claim is_placed(self, point, result)

  Heading { cosine, sine } = headings[@degrees]
  Point {
    x: @x + unscaled(point.x * cosine - point.y * sine),
    y: @y + unscaled(point.x * sine + point.y * cosine),
  }
}

// Whether `placed` is as near as the grid allows to the point, once that's been turned about the
// island's middle and carried with it.
pub spec fn is_placed(pose: Pose, point: Point, placed: Point) -> Bool {
  heading = headings[pose.degrees]
  across = (placed.x - pose.x) * sine_scale - (point.x * heading.cosine - point.y * heading.sine)
  down = (placed.y - pose.y) * sine_scale - (point.x * heading.sine + point.y * heading.cosine)
  -sine_scale <= 2 * across <= sine_scale and -sine_scale <= 2 * down <= sine_scale
}

// Whether the point is within ten paces of the middle each way, as all of an island is.
pub fn is_local(point: Point) -> Bool {
  -10 * pace <= point.x <= 10 * pace and -10 * pace <= point.y <= 10 * pace
}

// Whether a stretch of shore goes clockwise about the middle, by more than rounding could undo.
pub fn is_broad(from: Point, to: Point) -> Bool {
  is_local(from) and is_local(to) and from.x * to.y - from.y * to.x >= 5000
}

// Each heading is that many degrees clockwise from the east. The build checks that without the
// library's sine, by going round a degree at a time with five more digits.
pub proof fn headings_are_true() { claim are_headings_true }

const are_headings_true: Bool = follows_the_circle(headings)

fn follows_the_circle(table: [Heading]) -> Bool {
  (billion, degree_cosine, degree_sine) = (1_000_000_000, 999_847_695, 17_452_406)
  var x = billion, y = 0
  for heading in table {
    misses = [heading.cosine * billion - x * sine_scale, heading.sine * billion - y * sine_scale]
    if misses.any(miss => miss.abs() > billion / 100 * 51) { return false }
    (x, y) = (
      (x * degree_cosine - y * degree_sine) / billion,
      (x * degree_sine + y * degree_cosine) / billion,
    )
  }

  table.size == 360
}

// An island that isn't turned is only carried, and a quarter turn takes its east to the south.
pub proof fn square_turns_are_exact(pose: Pose, point: Point) {
  require is_local(point)

  spec placed = pose.place(point)
  spec (across, down) = (placed.x - pose.x, placed.y - pose.y)
  claim if pose.degrees == 0 { across == point.x and down == point.y }
  claim if pose.degrees == 90 { across == -point.y and down == point.x }
  claim if pose.degrees == 180 { across == -point.x and down == -point.y }
  claim if pose.degrees == 270 { across == point.y and down == -point.x }
}

// No pose stretches or shrinks an island. If two of its points are within some distance before
// they're placed, they're within 2 more afterward, and the other way round.
pub proof fn keeps_distances(pose: Pose, from: Point, to: Point, within: Int) {
  require is_local(from) and is_local(to) and 0 <= within <= 30 * pace

  spec before = squared_gap(from, to)
  spec after = squared_gap(pose.place(from), pose.place(to))
  claim if before <= square(within) { after <= square(within + 2) }
  claim if after <= square(within) { before <= square(within + 2) }

  spec placed = between(pose.place(from), pose.place(to))
  rounding_keeps_length(headings[pose.degrees], between(from, to), placed, within)
}

// No pose mirrors an island, or folds a stretch of its shore back.
pub proof fn keeps_clockwise(pose: Pose, from: Point, to: Point, start: Point, end: Point) {
  require is_broad(from, to) and is_placed(pose, from, start) and is_placed(pose, to, end)
  claim (start.x - pose.x) * (end.y - pose.y) - (start.y - pose.y) * (end.x - pose.x) > 0

  rounding_keeps_order(
    headings[pose.degrees],
    Arrow { x: from.x, y: from.y },
    Arrow { x: to.x, y: to.y },
    Arrow { x: start.x - pose.x, y: start.y - pose.y },
    Arrow { x: end.x - pose.x, y: end.y - pose.y },
  )
}
