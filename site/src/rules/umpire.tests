// A second judge, written from the brief alone. It goes by the outlines that are drawn, and knows
// nothing of wedges or shadows. Don't have it call the real judge's helpers.
import random { Rng }
import ./chapters { Chapter, Seed, Voyage }
import ./geometry { Point }
import ./pose { Pose }
import ./rock { Rock }
import ./survey { survey }
import ./village { Bridge, Island, Village }

fn side(from: Point, to: Point, point: Point) -> Int {
  ((to.x - from.x) * (point.y - from.y) - (to.y - from.y) * (point.x - from.x)).clamp(-1, 1)
}

fn is_between(from: Point, to: Point, point: Point) -> Bool {
  side(from, to, point) == 0
    and (point.x - from.x) * (point.x - to.x) + (point.y - from.y) * (point.y - to.y) <= 0
}

fn do_lines_meet(a: Point, b: Point, c: Point, d: Point) -> Bool {
  (side(a, b, c) * side(a, b, d) < 0 and side(c, d, a) * side(c, d, b) < 0)
    or is_between(a, b, c)
    or is_between(a, b, d)
    or is_between(c, d, a)
    or is_between(c, d, b)
}

fn stretches(shore: [Point]) -> List<(Point, Point)> {
  List.filled_by(shore.size, i => (shore[i], shore[(i + 1) % shore.size]))
}

// From a point that's inland, a line due east crosses the shore an odd number of times.
pub fn is_inland(shore: [Point], point: Point) -> Bool {
  crossings = stretches(shore).count(((from, to)) => {
    (from.y <= point.y < to.y and side(from, to, point) > 0)
      or (to.y <= point.y < from.y and side(from, to, point) < 0)
  })

  crossings % 2 == 1
}

fn is_across(shore: [Point], start: Point, end: Point) -> Bool {
  is_inland(shore, start)
    or stretches(shore).any(((from, to)) => do_lines_meet(from, to, start, end))
}

pub fn do_overlap(shore: [Point], other: [Point]) -> Bool {
  is_inland(other, shore[0]) or stretches(other).any(((from, to)) => is_across(shore, from, to))
}

fn shore_at(island: Island, pose: Pose) -> List<Point> { island.shore.map(it => pose.place(it)) }

fn islands_on_others(shores: [List<Point>]) -> List<Int> {
  all = List.filled_by(shores.size, i => Int(i))
  all.filter(i => all.any(j => i != j and do_overlap(shores[i], shores[j])))
}

fn posts_of(bridge: Bridge, poses: [Pose]) -> (Point, Point) {
  (poses[bridge.from.island].place(bridge.from.tip), poses[bridge.to.island].place(bridge.to.tip))
}

pub fn is_in_range(bridge: Bridge, poses: [Pose]) -> Bool {
  (start, end) = posts_of(bridge, poses)
  paces = F64((end.x - start.x).pow(2) + (end.y - start.y).pow(2)).sqrt() / 100.0
  F64(bridge.length - bridge.slack) <= paces <= F64(bridge.length)
}

pub fn islands_across(bridge: Bridge, poses: [Pose], shores: [List<Point>]) -> List<Int> {
  (start, end) = posts_of(bridge, poses)
  List.filled_by(shores.size, i => Int(i)).filter(i => is_across(shores[i], start, end))
}

pub fn shores_of(village: Village, poses: [Pose]) -> List<List<Point>> {
  List.filled_by(poses.size, i => shore_at(village.islands[i], poses[i]))
}

pub fn is_on_another(village: Village, poses: [Pose], island: Int) -> Bool {
  islands_on_others(shores_of(village, poses)).has(island)
}

pub fn wins(village: Village, poses: [Pose]) -> Bool {
  shores = shores_of(village, poses)
  islands_on_others(shores).is_empty()
    and village.bridges.all(
      it => is_in_range(it, poses) and islands_across(it, poses, shores) == []
    )
}

// Returns whether the layout wins.
fn expect_same_verdict(village: Village, poses: [Pose]) -> Bool {
  (found, shores) = (survey(village, poses), shores_of(village, poses))
  expect found.rocks.map(rock => rock.shore) == shores
  expect found.overlapping == islands_on_others(shores)
  for i, bridge in village.bridges {
    expect found.spans[i].blockers == islands_across(bridge, poses, shores)
    expect (found.spans[i].tension == :taut) == is_in_range(bridge, poses)
  }

  expect found.is_won() == wins(village, poses)
  found.is_won()
}

fn jostled(poses: [Pose], most: Int, edit rng: Rng) -> List<Pose> {
  var moved = List<Pose>()
  for pose in poses {
    (dx, dy, turn) = (rng.between(-most, most), rng.between(-most, most), rng.between(-most, most))
    moved.push(Pose(pose.x + dx, pose.y + dy, pose.degrees + turn / 5))
  }

  moved
}

test "in real villages the two judges agree, from layouts that win to heaps of islands" {
  set_time_limit(120s)
  chapter = each(Chapter.all)
  var rng = random.new(Int(chapter)), verdicts = List<Bool>()
  for seed in [chapter.seed, 700, 701] {
    puzzle = Voyage { chapter, seed }.puzzle()
    for most in [0, 5, 10, 20, 40, 80, 160, 320, 640, 1280] {
      verdicts.push(expect_same_verdict(puzzle.village, jostled(puzzle.solution, most, edit rng)))
    }
  }

  // Three of the layouts are the solutions themselves, and some of the others have to win too.
  expect verdicts.count(is_won => is_won) > 3 and verdicts.has(false)
}

// The greatest distance at which two things meet, as they do at 0 and don't at 2000.
pub fn last_meeting(do_meet: fn(Int) -> Bool) -> Int {
  var near = 0, far = 2000
  while far - near > 1 {
    middle = (near + far) / 2
    if do_meet(middle) { near = middle } else { far = middle }
  }

  near
}

// A false alarm is likeliest in a near miss, which a layout that's drawn at random seldom has.
test "a real island can come within a hair of another, or of a bridge, from any side" (
  seed: Seed,
  here: Pose,
) {
  set_time_limit(120s)
  islands = Voyage { chapter: :first_light, seed }.puzzle().village.islands
  var rng = random.new(seed)
  pose = Pose(here.x * 3 / 4, here.y * 3 / 4, here.degrees)
  (rock, shore) = (Rock(islands[0], pose), shore_at(islands[0], pose))

  for _ in 0..4 {
    (side_on, turn) = (Pose(pose.x, pose.y, rng.below(360)), rng.below(360))
    touching =
      last_meeting(away => do_overlap(shore, shore_at(islands[1], off(side_on, away, turn))))
    for away in touching - 1..=touching + 2 {
      other = off(side_on, away, turn)
      expect rock.overlaps(Rock(islands[1], other))
        == do_overlap(shore, shore_at(islands[1], other))
    }

    (left, right) = (rng.below(500), rng.below(500))
    grazing = last_meeting(away => {
      (start, end) = passing(side_on, away, left, right)
      is_across(shore, start, end)
    })

    for away in grazing - 1..=grazing + 2 {
      (start, end) = passing(side_on, away, left, right)
      expect rock.lies_across(start, end) == is_across(shore, start, end)
    }
  }
}

fn off(from: Pose, away: Int, degrees: Int) -> Pose {
  middle = from.place(Point { x: away })
  Pose(middle.x, middle.y, degrees)
}

fn passing(from: Pose, away: Int, left: Int, right: Int) -> (Point, Point) {
  (from.place(Point { x: away, y: -left }), from.place(Point { x: away, y: right }))
}
