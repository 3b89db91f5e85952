// When an island is moved, the bridges that fitted as it was picked up tow the unpinned islands
// along, and those swing as they come. Against a pin, the held island's bridges strain and then
// snap.
//
// The ropes only propose poses, which are used once the judge finds the other islands' bridges in
// range.
import math { pi, tau }
import ./layout { Layout, holds_pinned, with_one_moved }
import ./pose { Pose }
import ./survey { Survey, is_in_range, is_taut, stretch }
import ./vector { Vector }
import ./village { Bridge, Post, Village }

// Ties aim this far inside their slack, since a pose is then rounded to whole degrees.
const rounding_margin = 12.0

// A move is made in steps this short, so that a quick drag tows as well as a slow one.
const step_length = 15.0
const passes_per_step = 12
const passes_to_settle = 400

// A move that leaves the ropes in a tangle is made again in this many legs, settling after each.
const legs = 8

// An island turns as though all of its weight were this far from its middle.
const turning_radius = 330.0

// No tie moves a body that `is_fixed`, as a pinned or a held island is. `is_stirred` is false until
// it's held or a tie has pulled on it, so that distant islands lie perfectly still.
type Body { middle: Vector, radians: F64, is_fixed: Bool, is_stirred: Bool }

pub type Tow { bodies: List<Body>, pub readonly ties: List<Bridge> }
  claim every method { @ties == old @ties }

// Whether the ties are just the bridges that were found usable.
pub spec fn is_tied_as_found(tow: Tow, village: Village, found: Survey) -> Bool {
  every tie: Bridge {
    tow.ties.has(tie) == any i, bridge in village.bridges {
      bridge == tie and i < found.spans.size and found.spans[i].is_usable()
    }
  }
}

pub fn Tow.new(village: Village, layout: Layout, found: Survey) -> Tow {
  claim is_tied_as_found(result, village, found)

  var ties = List<Bridge>()
  for i, bridge in village.bridges {
    if found.spans[i].is_usable() { ties.push(bridge) }
  }

  Tow { bodies: at_rest(layout), ties }
}

fn at_rest(layout: Layout) -> List<Body> {
  List.filled_by(layout.poses.size, i => Body {
    middle: Vector.from(layout.poses[i].middle()),
    radians: F64(layout.poses[i].degrees).to_radians(),
    is_fixed: layout.pins[i],
    is_stirred: false,
  })
}

// Whether the ties between other islands that were in range still are.
pub spec fn spares_ties(tow: Tow, held: Int, before: [Pose], after: [Pose]) -> Bool {
  every tie in tow.ties {
    tie.touches(held) or is_in_range(tie, after) or not is_in_range(tie, before)
  }
}

// Takes the held island to `goal`. On a leg where the others can't follow it with their own bridges
// in range, they stay where they are.
pub fn Tow.lead_to(edit self, edit layout: Layout, held: Int, goal: Pose) {
  claim spares_ties(self, held, old layout.poses, layout.poses)
  claim layout.pins == old layout.pins and holds_pinned(old layout, layout)
  claim every i, pose in layout.poses { i != held or layout.pins[i] or pose == goal }

  if @try_leading_to(edit layout, held, goal) { return }
  start = copy layout.poses[held]
  for leg in 1..=legs {
    invariant spares_ties(self, held, old layout.poses, layout.poses)
    invariant layout.pins == old layout.pins and holds_pinned(old layout, layout)
    invariant leg <= legs or layout.pins[held] or layout.poses[held] == goal

    stop = start.part_way(goal, 1000 * leg / legs)
    if @try_leading_to(edit layout, held, stop) { continue }
    layout.place_alone(held, stop)
    @bodies = at_rest(layout)
  }
}

// Returns false, and moves nothing, if a bridge between two other islands would be out of range.
fn Tow.try_leading_to(edit self, edit layout: Layout, held: Int, goal: Pose) -> Bool {
  claim every i, pose in layout.poses { not result or i != held or layout.pins[i] or pose == goal }

  var moved = copy layout
  moved.move_to(with_one_moved(@haul_to(held, goal), held, goal))
  if not @ties.all(tie => tie.touches(held) or is_taut(tie, moved.poses)) {
    @bodies = at_rest(layout)
    return false
  }

  layout = moved
  true
}

// Takes the held island to `goal`, and returns where the ropes leave all of them.
fn Tow.haul_to(edit self, held: Int, goal: Pose) -> List<Pose> {
  @bodies[held] = Body { ..@bodies[held], is_fixed: true, is_stirred: true }
  shift = Vector.from(goal.middle()) - @bodies[held].middle
  turn = (F64(goal.degrees).to_radians() - @bodies[held].radians + pi).floor_mod(tau) - pi
  steps = ((shift.length() + turn.abs() * turning_radius) / step_length).to_int_clamped() + 1
  for _ in 0..steps {
    @bodies[held].middle += shift / F64(steps)
    @bodies[held].radians += turn / F64(steps)
    tighten_all(edit @bodies, @ties, held, passes_per_step)
  }

  // If not every tie can hold, it's the held island's that give way, and not the player's other
  // work.
  tighten_all(edit @bodies, @ties, held, passes_to_settle)
  tighten_all(edit @bodies, @ties.filter(tie => not tie.touches(held)), held, passes_to_settle)
  @bodies.map(body => body.pose())
}

fn tighten_all(edit bodies: [Body], ties: [Bridge], held: Int, passes: Int) {
  for _ in 0..passes {
    for tie in ties { tighten(edit bodies, tie, can_snap: tie.touches(held)) }
  }
}

// Moves the tie's two islands just enough to bring its gap within its slack.
fn tighten(edit bodies: [Body], tie: Bridge, can_snap: Bool) {
  (from, to) = (bodies[tie.from.island], bodies[tie.to.island])
  if not from.is_stirred and not to.is_stirred { return }

  (from_arm, to_arm) = (from.arm_to(tie.from), to.arm_to(tie.to))
  between = (to.middle + to_arm) - (from.middle + from_arm)
  gap = between.length()
  least = F64(tie.least_gap()) + rounding_margin
  greatest = F64(tie.greatest_gap()) - rounding_margin
  excess = gap - gap.clamp(least, greatest)
  if excess.abs() < 0.01 or (can_snap and excess.abs() > F64(stretch)) { return }

  direction = between / gap
  give = from.give(from_arm, direction) + to.give(to_arm, direction)
  if give == 0.0 { return }
  pull = direction * (excess / give)
  bodies[tie.from.island].tug(from_arm, pull)
  bodies[tie.to.island].tug(to_arm, -pull)
}

fn Body.arm_to(self, post: Post) -> Vector { Vector.from(post.tip).turned(@radians) }

// How far a post moves under a unit of pull, by sliding and by turning.
fn Body.give(self, arm: Vector, direction: Vector) -> F64 {
  if @is_fixed { 0.0 } else { 1.0 + (arm.cross(direction) / turning_radius).powi(2) }
}

fn Body.tug(edit self, arm: Vector, pull: Vector) {
  if @is_fixed { return }
  @middle += pull
  @radians += arm.cross(pull) / turning_radius.powi(2)
  @is_stirred = true
}

fn Body.pose(self) -> Pose {
  Pose(whole(@middle.x), whole(@middle.y), whole(@radians.to_degrees()))
}

fn whole(number: F64) -> Int { number.round().to_int_clamped() }
