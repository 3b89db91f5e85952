// What the storm left: the islands' shapes, and the bridges that belong between them. Nothing here
// changes during a game. Where the islands are is kept apart, as a list with a Pose for each.
import ./geometry { Point, distance }
import ./pose { is_broad, pace }

// Each island is known by what stands on it.
pub table Landmark | title: Str {
  mill             | "Mill"
  beacon           | "Beacon"
  orchard          | "Orchard"
  chapel           | "Chapel"
  market           | "Market"
  pond             | "Pond"
  keep             | "Keep"
  pines            | "Pines"
  barn             | "Barn"
  stones           | "Stones"
}

// The shore goes once round the island's middle, clockwise, and its points are measured from there.
// The judge relies on each stretch being broad enough to stay clockwise when it's turned.
pub data Island { landmark: Landmark, shore: List<Point> }
  where every i in 0..shore.size { is_broad(shore[i], shore[(i + 1) % shore.size]) }

// How far the island's farthest headland is from its middle.
pub fn Island.reach(self) -> Int { @shore.map(point => distance(Point {}, point)).max() else 0 }

// A post stands at the tip of a short jetty, whose foot is on the shore. So a bridge that leaves
// seaward is clear of its own island, and one that doubles back is blocked like any other.
pub data Post { island: Size, foot: Point, tip: Point }

// A bridge spans any gap from `length - slack` paces up to `length`.
pub data Bridge { from: Post, to: Post, length: Int, slack: Int }
  where from.island != to.island and 0 <= slack < length

pub data Village { islands: List<Island>, bridges: List<Bridge> }
  where bridges.all(bridge => bridge.from.island < islands.size and bridge.to.island < islands.size)

// The two ends of a bridge's range, in hundredths of a pace. The specs and the second judge work
// them out for themselves, so that a slip here can't change those too.
pub fn Bridge.least_gap(self) -> Int { (@length - @slack) * pace }
pub fn Bridge.greatest_gap(self) -> Int { @length * pace }

pub fn Bridge.touches(self, island: Int) -> Bool { @from.island == island or @to.island == island }

pub fn Village.name_of(self, island: Int) -> Str { @islands[island].landmark.title }

pub fn Village.posts_on(self, island: Int) -> List<Post> {
  posts = @bridges.map(bridge => bridge.from) + @bridges.map(bridge => bridge.to)
  posts.filter(post => post.island == island)
}
