// Chooses one island, and a place to blow it to. The puzzle's own solution is first turned and
// shifted to agree with as much of the player's work as it can.
import ./geometry { Point, distance }
import ./layout { Layout }
import ./pose { Pose }
import ./puzzle { Puzzle }
import ./survey { survey }

pub data Hint { island: Int, to: Pose }

// An island that's this near its place is taken as work that the player would like to keep.
const near_distance = 150
const near_degrees = 25

// Rounding can leave an island this far from its place, when it's been put right on it.
const exact_distance = 3

// Returns none if the layout has already won. The island may be one that has to be unpinned first.
pub fn hint(puzzle: Puzzle, layout: Layout) -> Hint? {
  if survey(puzzle.village, layout.poses).is_won() { return none }

  plan = best_plan(puzzle, layout)
  astray = islands_of(layout).filter(i => layout.poses[i] != plan[i])
  island = astray.max_by(
    i => (not is_exact(layout.poses[i], plan[i]), gain(puzzle, layout, plan, i))
  ) else panic("a layout that follows a plan wins")
  Hint { island, to: plan[island] }
}

// For each island, there's a plan that leaves it where it is. If the edge of the sky spoils them
// all, the village is rebuilt in the middle.
fn best_plan(puzzle: Puzzle, layout: Layout) -> List<Pose> {
  anchored = islands_of(layout).map(i => aligned(puzzle.solution, i, layout.poses[i]))
  winning = anchored.filter(plan => survey(puzzle.village, plan).is_won())
  winning.max_by(plan => agreement(layout, plan)) else puzzle.solution
}

// The solution, moved as a whole so that one island is at `pose`.
fn aligned(solution: [Pose], island: Int, pose: Pose) -> List<Pose> {
  anchor = solution[island]
  frame = Pose(pose.x, pose.y, pose.degrees - anchor.degrees)
  solution.map(it => {
    middle = frame.place(Point { x: it.x - anchor.x, y: it.y - anchor.y })
    Pose(middle.x, middle.y, it.degrees + frame.degrees)
  })
}

// Exact matches come first, so that one hint after another follows the same plan to the end.
fn agreement(layout: Layout, plan: [Pose]) -> (Int, Int, Int) {
  exact = islands_of(layout).filter(i => is_exact(layout.poses[i], plan[i]))
  near = islands_of(layout).count(i => is_near(layout.poses[i], plan[i]))
  (exact.size, near, exact.count(i => layout.pins[i]))
}

// How good it would be to move one island to its place. Most of all it should make bridges fit, and
// then it shouldn't land on another island, or need a pin pulled.
fn gain(puzzle: Puzzle, layout: Layout, plan: [Pose], island: Int) -> (Int, Int, Bool) {
  poses = List.filled_by(plan.size, i => if i == island { plan[i] } else { layout.poses[i] })
  found = survey(puzzle.village, poses)
  (found.usable_count(), -found.overlapping.size, not layout.pins[island])
}

fn is_exact(pose: Pose, goal: Pose) -> Bool {
  pose.degrees == goal.degrees and distance(pose.middle(), goal.middle()) <= exact_distance
}

fn is_near(pose: Pose, goal: Pose) -> Bool {
  pose.turn_to(goal).abs() <= near_degrees
    and distance(pose.middle(), goal.middle()) <= near_distance
}

fn islands_of(layout: Layout) -> List<Int> { List.filled_by(layout.poses.size, i => Int(i)) }
