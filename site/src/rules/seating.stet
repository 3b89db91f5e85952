// A group that's spun has to be rounded to the grid. This picks a place for each member, from those
// that are near enough, so that the rounding does no harm.
import ./harm { culprits, holds }
import ./pose { Pose }
import ./survey { Survey, survey, tension }
import ./village { Bridge, Village }

// A search that has had this many tries is given up, so that no layout can freeze the page.
const most_tries = 200

// `choices` has the places that each island could have, with the best first.
pub fn seat(
  village: Village,
  members: [Bool],
  before: Survey,
  take choices: List<List<Pose>>,
) -> List<Pose>? {
  var ties = List<Bridge>(), tries = 0
  for i, bridge in village.bridges {
    if holds(members, bridge, before.spans[i]) { ties.push(bridge) }
  }

  // Each step fixes one culprit's place, and the latest step is the first to be thought better of.
  var waiting: List<List<List<Pose>>> = [choices]
  while tries < most_tries and waiting.pop() is some(next) {
    tries += 1
    left = narrowed(next, ties) else continue
    poses = left.map(places => places[0])
    blamed = culprits(village, members, before, survey(village, poses)) else return poses
    island = blamed.first_where(i => left[i].size > 1) else continue
    for place in reverse left[island] {
      waiting.push(List.filled_by(left.size, i => if i == island { [place] } else { left[i] }))
    }
  }

  none
}

// Drops each place from which an island's ties to a neighbor can't all be in range, wherever that
// neighbor goes. Returns none if that leaves an island nowhere.
fn narrowed(take choices: List<List<Pose>>, ties: [Bridge]) -> List<List<Pose>>? {
  loop {
    count = choices.sum(places => places.size)
    for tie in ties {
      (from, to) = (tie.from.island, tie.to.island)
      alike = ties.filter(other => other.from.island == from and other.to.island == to)
      choices[from] = choices[from].filter(start => choices[to].any(end => are_taut(alike, start, end)))
      choices[to] = choices[to].filter(end => choices[from].any(start => are_taut(alike, start, end)))
    }

    if choices.any(places => places.is_empty()) { return none }
    if choices.sum(places => places.size) == count { return choices }
  }
}

fn are_taut(ties: [Bridge], start: Pose, end: Pose) -> Bool {
  ties.all(tie => tension(tie, start.place(tie.from.tip), end.place(tie.to.tip)) == :taut)
}
