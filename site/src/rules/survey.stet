// The judge. It measures a layout, and says which bridges are usable and whether the game is won.
import ./geometry { Point, distance_squared, squared_gap }
import ./pose { Pose, pace }
import ./rock { Rock, runs_into, share_ground }
import ./village { Bridge, Village }

// A bridge that's up to this much too short still holds, though nobody can cross it.
pub const stretch = pace

pub type Tension = drooping | taut | straining | snapped

// A bridge as it hangs now. `blockers` has the islands that lie across it.
pub data Span { from: Point, to: Point, tension: Tension, blockers: List<Int> }

pub fn Span.is_usable(self) -> Bool { @tension == :taut and @blockers.is_empty() }

// There's a rock for each island and a span for each bridge, in the village's order.
pub data Survey { rocks: List<Rock>, spans: List<Span>, overlapping: List<Int> }

pub fn Survey.usable_count(self) -> Int { @spans.count(span => span.is_usable()) }

pub fn Survey.is_won(self) -> Bool {
  @spans.all(span => span.is_usable()) and @overlapping.is_empty()
}

// The rules, as the brief gives them.

spec fn start_of(bridge: Bridge, poses: [Pose]) -> Point {
  poses[bridge.from.island].place(bridge.from.tip)
}

spec fn end_of(bridge: Bridge, poses: [Pose]) -> Point {
  poses[bridge.to.island].place(bridge.to.tip)
}

pub spec fn is_within_slack(bridge: Bridge, from: Point, to: Point) -> Bool {
  shortest = (bridge.length - bridge.slack) * pace
  longest = bridge.length * pace
  (dx, dy) = (to.x - from.x, to.y - from.y)
  shortest * shortest <= dx * dx + dy * dy <= longest * longest
}

pub spec fn is_in_range(bridge: Bridge, poses: [Pose]) -> Bool {
  bridge.from.island < poses.size
    and bridge.to.island < poses.size
    and is_within_slack(bridge, start_of(bridge, poses), end_of(bridge, poses))
}

// A bridge that doesn't fit droops if its posts are too near, and strains or snaps if they're too
// far apart.
pub spec fn is_right_tension(bridge: Bridge, from: Point, to: Point, tension: Tension) -> Bool {
  (shortest, longest) = ((bridge.length - bridge.slack) * pace, bridge.length * pace)
  gap_squared = squared_gap(from, to)
  match tension {
    :drooping => gap_squared < shortest * shortest
    :taut => is_within_slack(bridge, from, to)
    :straining => longest * longest < gap_squared <= (longest + pace) * (longest + pace)
    :snapped => gap_squared > (longest + pace) * (longest + pace)
  }
}

spec fn is_usable(bridge: Bridge, poses: [Pose], rocks: [Rock]) -> Bool {
  (from, to) = (start_of(bridge, poses), end_of(bridge, poses))
  is_within_slack(bridge, from, to) and every rock in rocks { not runs_into(rock, from, to) }
}

spec fn is_on_another(rocks: [Rock], island: Int) -> Bool {
  0 <= island < rocks.size
    and any other, rock in rocks { other != island and share_ground(rocks[island], rock) }
}

spec fn are_all_apart(rocks: [Rock]) -> Bool {
  every i, rock in rocks {
    every j, other in rocks { i == j or not share_ground(rock, other) }
  }
}

spec fn names_the_blockers(span: Span, rocks: [Rock]) -> Bool {
  every i, rock in rocks { span.blockers.has(i) == runs_into(rock, span.from, span.to) }
}

pub fn survey(village: Village, poses: [Pose]) -> Survey {
  require poses.size == village.islands.size
  claim result.rocks.size == poses.size and result.spans.size == village.bridges.size
  claim every i, rock in result.rocks { rock == Rock(village.islands[i], poses[i]) }
  claim every i, bridge in village.bridges {
    result.spans[i].from == start_of(bridge, poses)
      and result.spans[i].to == end_of(bridge, poses)
      and result.spans[i].is_usable() == is_usable(bridge, poses, result.rocks)
  }

  claim every i, span in result.spans {
    is_right_tension(village.bridges[i], span.from, span.to, span.tension)
  }

  claim every i, bridge in village.bridges {
    (result.spans[i].tension == :taut) == is_in_range(bridge, poses)
  }

  claim result.is_won()
    == ((every bridge in village.bridges { is_usable(bridge, poses, result.rocks) })
      and are_all_apart(result.rocks))

  // The page names the culprits, and marks them.
  claim every span in result.spans { names_the_blockers(span, result.rocks) }
  claim every i in 0..poses.size { result.overlapping.has(i) == is_on_another(result.rocks, i) }

  // The harm that a wrong verdict would do: somebody who crosses a bridge walks into rock, or one
  // spot belongs to two islands.
  claim every span in result.spans {
    if span.is_usable() {
      every rock in result.rocks { not runs_into(rock, span.from, span.to) }
    }
  }

  claim if result.is_won() {
    every i, rock in result.rocks {
      every j, other in result.rocks { i == j or not share_ground(rock, other) }
    }
  }

  rocks = List.filled_by(poses.size, i => Rock(village.islands[i], poses[i]))
  spans = village.bridges.map(bridge => hang(bridge, poses, rocks))
  Survey { rocks, spans, overlapping: find_overlapping(rocks) }
}

fn hang(bridge: Bridge, poses: [Pose], rocks: [Rock]) -> Span {
  require bridge.from.island < poses.size and bridge.to.island < poses.size
  claim result.from == start_of(bridge, poses) and result.to == end_of(bridge, poses)
  claim result.is_usable() == is_usable(bridge, poses, rocks)
  claim is_right_tension(bridge, result.from, result.to, result.tension)
  claim names_the_blockers(result, rocks)

  from = poses[bridge.from.island].place(bridge.from.tip)
  to = poses[bridge.to.island].place(bridge.to.tip)
  Span { from, to, tension: tension(bridge, from, to), blockers: find_blockers(rocks, from, to) }
}

// Whether the bridge's gap is within its slack, whatever lies across it.
pub fn is_taut(bridge: Bridge, poses: [Pose]) -> Bool {
  require bridge.from.island < poses.size and bridge.to.island < poses.size
  claim result == is_in_range(bridge, poses)

  from = poses[bridge.from.island].place(bridge.from.tip)
  to = poses[bridge.to.island].place(bridge.to.tip)
  tension(bridge, from, to) == :taut
}

fn tension(bridge: Bridge, from: Point, to: Point) -> Tension {
  claim is_right_tension(bridge, from, to, result)

  gap_squared = distance_squared(from, to)
  if gap_squared < squared(bridge.least_gap()) { return :drooping }
  if gap_squared <= squared(bridge.greatest_gap()) { return :taut }
  if gap_squared <= squared(bridge.greatest_gap() + stretch) { :straining } else { :snapped }
}

fn squared(distance: Int) -> Int { distance * distance }

fn find_blockers(rocks: [Rock], from: Point, to: Point) -> List<Int> {
  claim result.is_empty() == every rock in rocks { not runs_into(rock, from, to) }
  claim every i, rock in rocks { result.has(i) == runs_into(rock, from, to) }

  var blockers = List<Int>()
  for i, rock in rocks {
    if rock.lies_across(from, to) { blockers.push(i) }
  }

  blockers
}

fn find_overlapping(rocks: [Rock]) -> List<Int> {
  claim result.is_empty() == are_all_apart(rocks)
  claim every i in 0..rocks.size { result.has(i) == is_on_another(rocks, i) }

  var overlapping = List<Int>()
  for i in 0..rocks.size {
    if overlaps_another(rocks, i) { overlapping.push(i) }
  }

  overlapping
}

fn overlaps_another(rocks: [Rock], island: Int) -> Bool {
  require 0 <= island < rocks.size
  claim result == is_on_another(rocks, island)

  for other, rock in rocks {
    if other != island and rocks[island].overlaps(rock) { return true }
  }

  false
}
