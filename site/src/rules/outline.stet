// Says how deeply something runs into an island, where the judge only says whether it does. Each
// test looks for a spot that's more than `depth` inland. It may miss one, but never makes one up.
import ./rock { Rock }
import ./vector { Vector }

pub type Outline { middle: Vector, shore: List<Vector>, reach: F64 }

pub fn Outline.new(rock: Rock) -> Outline {
  (middle, shore) = (Vector.from(rock.middle), rock.shore.map(point => Vector.from(point)))
  Outline { middle, shore, reach: shore.map(point => (point - middle).length()).max() else 0.0 }
}

// Looks along a line, where it passes nearest to the middle and to each headland. The depth that
// counts changes evenly, from the first of `depths` at one end to the second at the other.
pub fn Outline.is_crossed(self, from: Vector, to: Vector, depths: (F64, F64)) -> Bool {
  if distance_to_line(@middle, from, to) >= @reach { return false }
  ([@middle] + @shore).any(point => {
    along = point.fraction_along(from, to)
    @is_inland(from + (to - from) * along, depths.0 + (depths.1 - depths.0) * along)
  })
}

// Looks at another island's middle and its headlands.
pub fn Outline.is_dented(self, other: Outline, depth: F64) -> Bool {
  if not @is_within_reach(other.middle, depth - other.reach) { return false }
  @is_inland(other.middle, depth) or other.shore.any(point => @is_inland(point, depth))
}

fn Outline.is_within_reach(self, spot: Vector, depth: F64) -> Bool {
  (spot - @middle).length() + depth < @reach
}

// Whether the spot is in one of the island's wedges, and more than `depth` from all of its shore.
fn Outline.is_inland(self, spot: Vector, depth: F64) -> Bool {
  if not @is_within_reach(spot, depth) { return false }

  var is_in_wedge = false
  for i, from in @shore {
    to = @shore[(i + 1) % @shore.size]
    if distance_to_line(spot, from, to) <= depth { return false }
    (a, b, c) = (@middle - spot, from - spot, to - spot)
    if a.cross(b) >= 0.0 and b.cross(c) >= 0.0 and c.cross(a) >= 0.0 { is_in_wedge = true }
  }

  is_in_wedge
}

fn distance_to_line(spot: Vector, from: Vector, to: Vector) -> F64 {
  (from + (to - from) * spot.fraction_along(from, to) - spot).length()
}
