// A move is one picking up of an island, by a drag or by a run of nudges. What comes along with the
// island is settled as it begins.
import ./group { Formation, Group, Skip }
import ./harm { stays_whole }
import ./layout { Layout, holds_pinned }
import ./pose { Pose }
import ./survey { Survey, survey }
import ./towing { Tow, is_tied_as_found, spares_ties }
import ./village { Village }

part lemmas/chaining

// What comes along when an island is moved.
pub table Way | title: Str {
  tow         | "Tow"
  group       | "Group"
  alone       | "Alone"
}

pub fn Way.next(self) -> Way { Way.all[(Int(self) + 1) % Way.all.size] }

// The group's leader is the island in hand. `before` is the layout that it was picked up from.
pub type Move { pub readonly group: Group, pub readonly before: Layout, pub readonly tow: Tow }

// Whether a move could have led to this layout.
pub spec fn is_lawful(move: Move, way: Way, village: Village, layout: Layout) -> Bool {
  move.before.poses.size == layout.poses.size
    and move.before.pins == layout.pins
    and holds_pinned(move.before, layout)
    // The bridges that tow are those that were usable when the island was picked up. Towing takes
    // none of them out of range, unless it's a bridge of that island.
    and is_tied_as_found(move.tow, village, survey(village, move.before.poses))
    and (way != :tow or spares_ties(move.tow, move.group.leader, move.before.poses, layout.poses))
    // No group has a pinned member, and only what the way allows has happened.
    and is_unpinned(move.group, layout)
    and follows_way(way, village, move.group, move.before, layout)
}

spec fn is_unpinned(group: Group, layout: Layout) -> Bool {
  group.members.size == layout.pins.size
    and every i, is_member in group.members { not (is_member and layout.pins[i]) }
}

// Alone shifts only the island in hand. Group shifts only its members, and does them no harm.
pub spec fn follows_way(
  way: Way,
  village: Village,
  group: Group,
  before: Layout,
  after: Layout,
) -> Bool {
  match way {
    :tow => true
    :alone => every i, pose in after.poses { i == group.leader or pose == before.poses[i] }
    :group => (every i, pose in after.poses { group.members[i] or pose == before.poses[i] })
      and stays_whole(
        village,
        group.members,
        survey(village, before.poses),
        survey(village, after.poses),
      )
  }
}

// `found` is the verdict on the layout, here and below.
pub fn Move.new(take group: Group, village: Village, layout: Layout, found: Survey) -> Move {
  Move { group, before: layout, tow: Tow(village, layout, found) }
}

// Returns the layout in which the island in hand has gone toward `goal`. Returns none if it's
// pinned, since it then doesn't move, and so tows nothing either.
pub fn Move.lead_to(
  edit self,
  edit formation: Formation,
  way: Way,
  village: Village,
  layout: Layout,
  found: Survey,
  goal: Pose,
  skip: Skip,
) -> Layout? {
  proved require found == survey(village, layout.poses) and is_lawful(self, way, village, layout)
  claim @group == old @group and @before == old @before
  claim (result is none) == layout.pins[@group.leader]
  claim is_lawful(self, way, village, result else layout)
  claim if result is some(led) {
    holds_pinned(layout, led) and follows_way(way, village, @group, layout, led)
  }

  if layout.pins[@group.leader] { return none }
  var led = copy layout
  match way {
    :tow => @tow.lead_to(edit led, @group.leader, goal)
    :group => {
      poses = formation.lead_to(village, layout.poses, found, @group, goal, skip)
      led.move_to(poses)

      // No member is pinned, so a group goes just where it was led.
      prove led.poses == poses
    }
    :alone => led.place_alone(@group.leader, goal)
  }

  proof follows_on(way, village, @group, @before, layout, led)
  led
}
