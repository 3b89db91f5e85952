// Makes up a village from a seed. It lays the islands out as they were before the storm, and then
// strings bridges where they fit. All of it is in whole numbers, so a seed gives the same village
// in every browser.
import random { Rng }
import ./geometry { Point, distance, distance_squared }
import ./links { usable_links }
import ./pose { Pose, pace }
import ./puzzle { Puzzle }
import ./rigging
import ./survey { survey }
import ./swing
import ./village { Island, Landmark, Village }

// `tight_count` of the bridges have one pace of slack, and the others have two.
pub data Recipe { island_count: Size, bridge_count: Size, tight_count: Size }

const shore_points = 14
const narrowest_channel = 4 * pace

// There can't be more islands than there are landmarks to name them by.
pub spec fn follows(village: Village, recipe: Recipe) -> Bool {
  village.islands.size == min(recipe.island_count, Landmark.all.size)
    and village.bridges.size == recipe.bridge_count
    and every bridge in village.bridges { bridge.slack == 1 or bridge.slack == 2 }
}

pub fn found(recipe: Recipe, seed: Int) -> Puzzle {
  claim follows(result.village, recipe)

  var rng = random.new(seed)
  loop {
    if attempt(recipe, edit rng) is some(puzzle) { return puzzle }
  }
}

fn attempt(recipe: Recipe, edit rng: Rng) -> Puzzle? {
  claim if result is some(puzzle) { follows(puzzle.village, recipe) }

  var islands = List<Island>(), poses = List<Pose>()
  for landmark in rng.sample(Landmark.all, recipe.island_count) {
    island = Island { landmark, shore: rough_shore(edit rng) }
    poses.push(try place_among(island, islands, poses, edit rng))
    islands.push(island)
  }

  bridges = try rigging.rig(islands, poses, recipe.bridge_count, recipe.tight_count, edit rng)
  puzzle = try Puzzle.of(Village { islands, bridges }, poses)
  if is_firm(puzzle) { puzzle } else { none }
}

// Once a village is moored, no part of it should be left swinging.
fn is_firm(puzzle: Puzzle) -> Bool {
  links = usable_links(puzzle.village, survey(puzzle.village, puzzle.solution))
  swing.swinging_clusters(links, List.filled(puzzle.solution.size, false)).is_empty()
}

// A circle that's stretched into an oval, pinched into three lobes, and then roughened.
fn rough_shore(edit rng: Rng) -> List<Point> {
  radius = rng.between(310, 365)
  oval = Wave { height: rng.between(10, 45), crests: 2, phase: rng.below(360) }
  lobes = Wave { height: rng.between(20, 45), crests: 3, phase: rng.below(360) }

  var shore = List<Point>()
  for i in 0..shore_points {
    degrees = i * 360 / shore_points + rng.between(-5, 5)
    extent = radius + oval.at(degrees) + lobes.at(degrees) + rng.between(-22, 22)
    shore.push(Pose(0, 0, degrees).place(Point { x: extent }))
  }

  shore
}

type Wave { height: Int, crests: Int, phase: Int }

fn Wave.at(self, degrees: Int) -> Int {
  Pose(0, 0, degrees * @crests + @phase).place(Point { x: @height }).x
}

// Tries places beside the islands so far, and takes the most central. That keeps the village
// compact, so that each island has several neighbors to be bridged to.
fn place_among(island: Island, others: [Island], poses: [Pose], edit rng: Rng) -> Pose? {
  if others.is_empty() { return Pose {} }

  var places = List<Point>()
  for _ in 0..40 {
    host = rng.below(others.size)
    away = island.reach() + others[host].reach() + narrowest_channel + rng.below(2 * pace)
    place = Pose(poses[host].x, poses[host].y, rng.below(360)).place(Point { x: away })
    if has_room(island, place, others, poses) { places.push(place) }
  }

  best = try places.min_by(place => poses.sum(pose => distance_squared(pose.middle(), place)))
  Pose(best.x, best.y)
}

fn has_room(island: Island, place: Point, others: [Island], poses: [Pose]) -> Bool {
  for i, other in others {
    needed = island.reach() + other.reach() + narrowest_channel
    if distance(poses[i].middle(), place) < needed { return false }
  }

  true
}
