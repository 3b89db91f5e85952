// Chooses one island, and a place to blow it to. If one move can win, that's the hint. Otherwise it
// follows a plan, which is the puzzle's own solution, turned and shifted to agree with as much of
// the player's work as it can.
import ./finishing { winning_place }
import ./geometry { Point, distance }
import ./layout { Layout, with_one_moved }
import ./pose { Pose, pace, sky_edge }
import ./puzzle { Puzzle }
import ./rock { Rock, share_ground }
import ./survey { Survey, survey }
import ./village { Village }

pub data Hint { island: Int, to: Pose }

// An island that's this near its place is taken as work that the player would like to keep.
const near_distance = 150
const near_degrees = 25

// Rounding can leave an island this far from its place, when it's been put right on it.
const exact_distance = 3

// An island that's moved out of the way is left at least this much sky on every side.
const waiting_room = pace / 2

spec fn lands_clear(village: Village, poses: [Pose], island: Int, to: Pose) -> Bool {
  0 <= island < poses.size and every i, other in poses {
    i == island
      or not share_ground(Rock(village.islands[island], to), Rock(village.islands[i], other))
  }
}

// Returns none if the layout has already won. The island may be one that has to be unpinned first.
pub fn hint(puzzle: Puzzle, layout: Layout) -> Hint? {
  claim (result is none) == survey(puzzle.village, layout.poses).is_won()
  claim if result is some(it) { lands_clear(puzzle.village, layout.poses, it.island, it.to) }

  found = survey(puzzle.village, layout.poses)
  if found.is_won() { return none }

  planned = follow_plan(puzzle, layout)
  winning_move(puzzle.village, layout, found, planned) else planned
}

// It only picks a pinned island if no other will do. The planned move is tried before any search.
fn winning_move(village: Village, layout: Layout, found: Survey, planned: Hint) -> Hint? {
  require layout.poses.size == village.islands.size and 0 <= planned.island < layout.poses.size
  claim if result is some(it) { lands_clear(village, layout.poses, it.island, it.to) }

  is_enough = survey(village, with_one_moved(layout.poses, planned.island, planned.to)).is_won()
  for island in islands_of(layout).sorted_by(i => (layout.pins[i], i != planned.island)) {
    if island == planned.island and is_enough { return planned }
    if winning_place(village, layout.poses, found, island) is some(to) {
      return Hint { island, to }
    }
  }

  none
}

fn follow_plan(puzzle: Puzzle, layout: Layout) -> Hint {
  claim lands_clear(puzzle.village, layout.poses, result.island, result.to)

  plan = best_plan(puzzle, layout)
  astray = islands_of(layout).filter(i => layout.poses[i] != plan[i])
  wanted = astray.max_by(
    i => (not is_exact(layout.poses[i], plan[i]), gain(puzzle, layout, plan, i))
  ) else panic("a layout that follows a plan wins")

  // An island that's in the way goes first.
  in_the_way = touched_by(puzzle.village, layout.poses, wanted, plan[wanted])
  island = in_the_way.min_by(i => layout.pins[i]) else wanted
  is_free = touched_by(puzzle.village, layout.poses, island, plan[island]).is_empty()
  Hint { island, to: if is_free { plan[island] } else { clear_sky(puzzle, layout, plan, island) } }
}

// The other islands that one would touch, if it were put down at `pose`.
fn touched_by(village: Village, poses: [Pose], island: Int, pose: Pose) -> List<Int> {
  require 0 <= island < poses.size
  claim result.is_empty() == lands_clear(village, poses, island, pose)

  rock = Rock(village.islands[island], pose)
  var touched = List<Int>()
  for i, other in poses {
    if i != island and rock.overlaps(Rock(village.islands[i], other)) { touched.push(i) }
  }

  touched
}

// The nearest place for an island to wait. It's clear of the plan too, so the island is never in
// the way again, and its second move takes it home.
fn clear_sky(puzzle: Puzzle, layout: Layout, plan: [Pose], island: Int) -> Pose {
  claim lands_clear(puzzle.village, layout.poses, island, result)

  (village, from) = (puzzle.village, layout.poses[island])
  reaches = village.islands.map(it => it.reach())
  fitting = survey(village, layout.poses).spans.filter(span => span.is_usable())
  for away in pace..sky_edge by pace {
    for bearing in 0..360 by 15 {
      middle = Pose(from.x, from.y, bearing).place(Point { x: away })
      to = Pose(middle.x, middle.y, from.degrees)
      if is_crowded(reaches, layout.poses, island, to) or is_crowded(reaches, plan, island, to) {
        continue
      }

      rock = Rock(village.islands[island], to)
      if fitting.any(span => rock.lies_across(span.from, span.to)) { continue }
      if touched_by(village, layout.poses, island, to).is_empty() { return to }
    }
  }

  panic("the sky is many times the size of a village")
}

fn is_crowded(reaches: [Int], poses: [Pose], island: Int, pose: Pose) -> Bool {
  for i, other in poses {
    needed = reaches[island] + reaches[i] + waiting_room
    if i != island and distance(pose.middle(), other.middle()) < needed { return true }
  }

  false
}

// For each island, there's a plan that leaves it where it is. If the edge of the sky spoils them
// all, the village is rebuilt in the middle.
fn best_plan(puzzle: Puzzle, layout: Layout) -> List<Pose> {
  anchored = islands_of(layout).map(i => aligned(puzzle.solution, i, layout.poses[i]))
  winning = anchored.filter(plan => survey(puzzle.village, plan).is_won())
  winning.max_by(plan => agreement(layout, plan)) else puzzle.solution
}

// The solution, moved as a whole so that one island is at `pose`.
fn aligned(solution: [Pose], island: Int, pose: Pose) -> List<Pose> {
  anchor = solution[island]
  frame = Pose(pose.x, pose.y, pose.degrees - anchor.degrees)
  solution.map(it => {
    middle = frame.place(Point { x: it.x - anchor.x, y: it.y - anchor.y })
    Pose(middle.x, middle.y, it.degrees + frame.degrees)
  })
}

// Exact matches come first, so that one hint after another follows the same plan to the end.
fn agreement(layout: Layout, plan: [Pose]) -> (Int, Int, Int) {
  exact = islands_of(layout).filter(i => is_exact(layout.poses[i], plan[i]))
  near = islands_of(layout).count(i => is_near(layout.poses[i], plan[i]))
  (exact.size, near, exact.count(i => layout.pins[i]))
}

// How good it would be to move one island to its place. Most of all it should make bridges fit, and
// then it shouldn't land on another island, or need a pin pulled.
fn gain(puzzle: Puzzle, layout: Layout, plan: [Pose], island: Int) -> (Int, Int, Bool) {
  found = survey(puzzle.village, with_one_moved(layout.poses, island, plan[island]))
  (found.usable_count(), -found.overlapping.size, not layout.pins[island])
}

fn is_exact(pose: Pose, goal: Pose) -> Bool {
  pose.degrees == goal.degrees and distance(pose.middle(), goal.middle()) <= exact_distance
}

fn is_near(pose: Pose, goal: Pose) -> Bool {
  pose.turn_to(goal).abs() <= near_degrees
    and distance(pose.middle(), goal.middle()) <= near_distance
}

fn islands_of(layout: Layout) -> List<Int> { List.filled_by(layout.poses.size, i => Int(i)) }
