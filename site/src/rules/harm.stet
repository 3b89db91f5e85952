// What moving a group mustn't do to its members. `members` says of each island whether it's one.
import ./rock { share_ground }
import ./survey { Span, Survey }
import ./village { Bridge, Village }

// Whether the bridge joins two members, and fits but for any outside island that lies across it.
pub spec fn fits_within(members: [Bool], bridge: Bridge, span: Span) -> Bool {
  members[bridge.from.island]
    and members[bridge.to.island]
    and span.tension == :taut
    and every i, is_member in members { not (is_member and span.blockers.has(i)) }
}

// The bridges that fitted between members still do, and members that were apart still are.
pub spec fn stays_whole(village: Village, members: [Bool], before: Survey, after: Survey) -> Bool {
  members.size == village.islands.size == before.rocks.size == after.rocks.size
    and village.bridges.size == before.spans.size == after.spans.size
    and (every i, bridge in village.bridges {
      if fits_within(members, bridge, before.spans[i]) {
        fits_within(members, bridge, after.spans[i])
      }
    })
    and every i in 0..members.size {
      every j in 0..members.size {
        if i != j and members[i] and members[j] and share_ground(after.rocks[i], after.rocks[j]) {
          share_ground(before.rocks[i], before.rocks[j])
        }
      }
    }
}

spec fn names_the_overlaps(found: Survey) -> Bool {
  every i, rock in found.rocks {
    every j, other in found.rocks {
      if i != j and share_ground(rock, other) { found.overlapping.has(i) }
    }
  }
}

pub fn holds(members: [Bool], bridge: Bridge, span: Span) -> Bool {
  require bridge.from.island < members.size and bridge.to.island < members.size
  claim result == fits_within(members, bridge, span)

  members[bridge.from.island]
    and members[bridge.to.island]
    and span.tension == :taut
    and member_across(members, span) is none
}

fn member_across(members: [Bool], span: Span) -> Int? {
  for i, is_member in members {
    if is_member and span.blockers.has(i) { return i }
  }

  none
}

// The members that have a part in the first harm that's found. One of them has to go elsewhere.
pub fn culprits(village: Village, members: [Bool], before: Survey, after: Survey) -> List<Int>? {
  require members.size == village.islands.size == before.rocks.size == after.rocks.size
  require village.bridges.size == before.spans.size == after.spans.size
  proved require names_the_overlaps(after)
  claim (result is none) == stays_whole(village, members, before, after)

  for i, bridge in village.bridges {
    span = after.spans[i]
    if not holds(members, bridge, before.spans[i]) or holds(members, bridge, span) { continue }
    var blamed: List<Int> = [bridge.from.island, bridge.to.island]
    if member_across(members, span) is some(island) { blamed.push(island) }
    return blamed
  }

  for i in 0..members.size {
    if not members[i] or not after.overlapping.has(i) { continue }
    for j in 0..members.size {
      if i != j
          and members[j]
          and after.rocks[i].overlaps(after.rocks[j])
          and not before.rocks[i].overlaps(before.rocks[j]) {
        return [i, j]
      }
    }
  }

  none
}
