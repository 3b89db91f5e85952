// The ground that an island takes up in the sky. The page draws this same outline.
import ./geometry {
  Point, Spot, Triangle, are_apart, area, covers, is_wedge_or_line, line, share_a_spot,
}
import ./pose { Pose, is_placed, keeps_clockwise }
import ./village { Island }

// Every wedge has some area and goes clockwise, or the tests below could raise a false alarm.
pub type Rock { pub readonly middle: Point, pub readonly shore: List<Point> }
  claim every i in 0..@shore.size { area(@middle, @shore[i], @shore[(i + 1) % @shore.size]) > 0 }

pub fn Rock.new(island: Island, pose: Pose) -> Rock {
  claim result.middle.x == pose.x and result.middle.y == pose.y
  claim result.shore.size == island.shore.size
  claim every i, point in island.shore { is_placed(pose, point, result.shore[i]) }

  shore = island.shore.map(point => pose.place(point))
  prove every i in 0..shore.size {
    area(pose.middle(), shore[i], shore[(i + 1) % shore.size]) > 0
  } by {
    spec next = (i + 1) % shore.size
    keeps_clockwise(pose, island.shore[i], island.shore[next], shore[i], shore[next])
  }

  Rock { middle: pose.middle(), shore }
}

// A rock is cut like a cake, into a wedge for each stretch of its shore.
pub fn Rock.wedge(self, index: Int) -> Triangle {
  claim result.a == @middle and result.b == @shore[index]
  claim result.c == @shore[(index + 1) % @shore.size]

  next = if index + 1 < @shore.size { index + 1 } else { 0 }
  Triangle { a: @middle, b: @shore[index], c: @shore[next] }
}

pub spec fn is_on_rock(rock: Rock, spot: Spot) -> Bool {
  any index in 0..rock.shore.size { covers(rock.wedge(index), spot) }
}

// What the tests are meant to find, said without them: somebody who walks straight from one point
// to another meets rock, or one spot belongs to two islands.

pub spec fn runs_into(rock: Rock, from: Point, to: Point) -> Bool {
  any spot: Spot {
    is_on_rock(rock, spot) and covers(Triangle { a: from, b: to, c: to }, spot)
  }
}

pub spec fn share_ground(rock: Rock, other: Rock) -> Bool {
  any spot: Spot { is_on_rock(rock, spot) and is_on_rock(other, spot) }
}

pub fn Rock.is_clear_of(self, shape: Triangle) -> Bool {
  claim result == every index in 0..@shore.size { are_apart(@wedge(index), shape) }
  claim if result {
    every spot: Spot { not (is_on_rock(self, spot) and covers(shape, spot)) }
  }

  claim if is_wedge_or_line(shape) and not result {
    any spot: Spot { is_on_rock(self, spot) and covers(shape, spot) }
  }

  for index in 0..@shore.size {
    if not are_apart(@wedge(index), shape) { return false }
  }

  true
}

pub fn Rock.lies_across(self, from: Point, to: Point) -> Bool {
  claim result == runs_into(self, from, to)

  not @is_clear_of(line(from, to))
}

pub fn Rock.overlaps(self, other: Rock) -> Bool {
  claim result == any index in 0..other.shore.size { not @is_clear_of(other.wedge(index)) }
  claim result == share_ground(self, other)

  for index in 0..other.shore.size {
    if not @is_clear_of(other.wedge(index)) { return true }
  }

  false
}
