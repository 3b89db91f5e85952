// The ground that an island takes up in the sky. The page draws this same outline.
import ./geometry { Point, Spot, Triangle, are_apart, covers, line }
import ./pose { Pose }
import ./village { Island }

pub data Rock { middle: Point, shore: List<Point> }

pub fn Rock.new(island: Island, pose: Pose) -> Rock {
  Rock { middle: pose.middle(), shore: island.shore.map(point => pose.place(point)) }
}

// A rock is cut like a cake, into a wedge for each stretch of its shore.
pub fn Rock.wedge(self, index: Int) -> Triangle {
  next = if index + 1 < @shore.size { index + 1 } else { 0 }
  Triangle { a: @middle, b: @shore[index], c: @shore[next] }
}

pub spec fn is_on_rock(rock: Rock, spot: Spot) -> Bool {
  any index in 0..rock.shore.size { covers(rock.wedge(index), spot) }
}

pub fn Rock.is_clear_of(self, shape: Triangle) -> Bool {
  claim result == every index in 0..@shore.size { are_apart(@wedge(index), shape) }
  claim if result {
    every spot: Spot { not (is_on_rock(self, spot) and covers(shape, spot)) }
  }

  for index in 0..@shore.size {
    if not are_apart(@wedge(index), shape) { return false }
  }

  true
}

pub fn Rock.lies_across(self, from: Point, to: Point) -> Bool { not @is_clear_of(line(from, to)) }

pub fn Rock.overlaps(self, other: Rock) -> Bool {
  claim result == any index in 0..other.shore.size { not @is_clear_of(other.wedge(index)) }
  claim result or every spot: Spot { not (is_on_rock(self, spot) and is_on_rock(other, spot)) }

  for index in 0..other.shore.size {
    if not @is_clear_of(other.wedge(index)) { return true }
  }

  false
}
