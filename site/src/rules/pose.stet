// Where an island floats, and which way it faces.
import json { Json }
import ./geometry { Point }

// Bridges are measured in paces, and everything else in hundredths of a pace.
pub const pace = 100

// The sky is a square around the origin, several times as wide as the largest village.
pub const sky_edge = 120 * pace

pub type Coordinate = Int where -sky_edge <= it <= sky_edge
pub type Degrees = Int where 0 <= it < 360

// The island's middle is at (x, y), and it's turned clockwise.
pub data Pose { x: Coordinate = 0, y: Coordinate = 0, degrees: Degrees = 0 }
pub Pose is Json

// The nearest pose that's in the sky.
pub fn Pose.new(x: Int, y: Int, degrees: Int = 0) -> Pose {
  Pose {
    x: x.clamp(-sky_edge, sky_edge),
    y: y.clamp(-sky_edge, sky_edge),
    degrees: degrees.floor_mod(360),
  }
}

pub fn Pose.middle(self) -> Point { Point { x: @x, y: @y } }

// The shorter way round to face as `other` does, which is negative if it's counterclockwise.
pub fn Pose.turn_to(self, other: Pose) -> Int {
  (other.degrees - @degrees + 180).floor_mod(360) - 180
}

// The sines are worked out by the build, so that every browser turns a point to the same place.
const sine_scale = 16_384
const sines: List<Int> = List.filled_by(360, scaled_sine)

fn scaled_sine(degrees: Int) -> Int {
  (F64(degrees).to_radians().sin() * F64(sine_scale)).round().to_int_clamped()
}

fn unscaled(product: Int) -> Int { (product + sine_scale / 2).floor_div(sine_scale) }

// Takes a point that's measured from the island's middle, and says where it is in the sky.
pub fn Pose.place(self, point: Point) -> Point {
  sine = sines[@degrees]
  cosine = sines[(@degrees + 90) % 360]
  Point {
    x: @x + unscaled(point.x * cosine - point.y * sine),
    y: @y + unscaled(point.x * sine + point.y * cosine),
  }
}
