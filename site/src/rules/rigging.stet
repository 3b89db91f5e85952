// Chooses the bridges for a new village, whose islands haven't been turned yet.
import random { Rng }
import ./geometry { Point, distance }
import ./pose { Pose, pace }
import ./rock { Rock }
import ./village { Bridge, Island, Post }

pub const jetty_length = 70

// A place where a bridge could go, with its two ends as they are in the sky.
type Route { from: Post, to: Post, start: Point, end: Point }

// Returns none if there isn't room for that many.
pub fn rig(
  islands: [Island],
  poses: [Pose],
  count: Size,
  tight_count: Size,
  edit rng: Rng,
) -> List<Bridge>? {
  claim if result is some(bridges) {
    bridges.size == count and every bridge in bridges { bridge.slack == 1 or bridge.slack == 2 }
  }

  var routes = all_routes(islands, poses)
  rng.shuffle(edit routes)
  obstacles = List.filled_by(islands.size, i => Rock(swollen(islands[i]), poses[i]))

  var chosen = List<Route>()
  while chosen.size < count {
    // A pair of islands only gets a second bridge once the other neighbors have one.
    route = try routes.min_by(it => (count_beside(it, chosen), count_at_ends(it, chosen)))
    routes.retain(other => other != route)
    if obstacles.any(rock => rock.lies_across(route.start, route.end)) { continue }
    routes.retain(other => not other.crowds(route))
    chosen.push(route)
  }

  rng.shuffle(edit chosen)
  List.filled_by(count, i => chosen[i].bridge(slack: if i < tight_count { 1 } else { 2 }))
}

// Bridges keep clear of a slightly larger island, so that no solution depends on a near miss.
fn swollen(island: Island) -> Island {
  Island { ..island, shore: island.shore.map(it => Point { x: it.x * 11 / 10, y: it.y * 11 / 10 }) }
}

fn all_routes(islands: [Island], poses: [Pose]) -> List<Route> {
  var posts = List<(Post, Point)>()
  for i, island in islands {
    for foot in island.shore {
      post = post_at(i, foot)
      posts.push((post, poses[i].place(post.tip)))
    }
  }

  var routes = List<Route>()
  for (from, start) in posts {
    for (to, end) in posts {
      if from.island >= to.island or not is_good_gap(distance(start, end)) { continue }
      if faces(from, start, end) and faces(to, end, start) {
        routes.push(Route { from, to, start, end })
      }
    }
  }

  routes
}

fn post_at(island: Size, foot: Point) -> Post {
  inner = distance(Point {}, foot)
  outer = inner + jetty_length
  Post { island, foot, tip: Point { x: foot.x * outer / inner, y: foot.y * outer / inner } }
}

// The gap is well between two whole numbers of paces, so the bridge has room to give either way.
fn is_good_gap(gap: Int) -> Bool { 3 * pace < gap < 9 * pace and 25 <= gap % pace <= 75 }

// Whether the bridge leaves within about 45 degrees of the way that the jetty points.
fn faces(post: Post, start: Point, end: Point) -> Bool {
  ahead = post.tip.x * (end.x - start.x) + post.tip.y * (end.y - start.y)
  10 * ahead > 7 * distance(Point {}, post.tip) * distance(start, end)
}

fn count_beside(route: Route, chosen: [Route]) -> Int {
  chosen.count(it => it.from.island == route.from.island and it.to.island == route.to.island)
}

fn count_at_ends(route: Route, chosen: [Route]) -> Int {
  chosen.count(it => it.touches(route.from.island))
    + chosen.count(it => it.touches(route.to.island))
}

fn Route.touches(self, island: Int) -> Bool { @from.island == island or @to.island == island }

// The rules would let two bridges cross or share a post, but it would be hard to read.
fn Route.crowds(self, other: Route) -> Bool {
  [@start, @end].any(end => min(distance(end, other.start), distance(end, other.end)) < 2 * pace)
    or (@divides(other) and other.divides(self))
}

// Whether the other's ends are on opposite sides of this one's line.
fn Route.divides(self, other: Route) -> Bool { @is_left(other.start) != @is_left(other.end) }

fn Route.is_left(self, point: Point) -> Bool {
  (@end.x - @start.x) * (point.y - @start.y) < (@end.y - @start.y) * (point.x - @start.x)
}

// The length is the whole number that puts the gap nearest the middle of the slack.
fn Route.bridge(self, slack: Int) -> Bridge {
  length = (distance(@start, @end) + (slack + 1) * pace / 2) / pace
  Bridge { from: @from, to: @to, length, slack }
}
