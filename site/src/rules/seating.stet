// A group that's spun has to be rounded to the grid. This picks a place for each member, from those
// that are near enough, so that the rounding does no harm.
import ./harm { culprits, holds }
import ./pose { Pose }
import ./survey { Survey, survey }
import ./village { Bridge, Post, Village }

// A search that has had this many tries is given up, so that no layout can freeze the page.
const most_tries = 2000

// `choices` has the places that each island could have, with the best first. `found` is the verdict
// on `poses`, which are from before the spin.
pub fn seat(
  village: Village,
  members: [Bool],
  poses: [Pose],
  found: Survey,
  take choices: List<List<Pose>>,
) -> List<Pose>? {
  var ties = List<Bridge>(), knots = List<Knot>(), tries = 0
  for i, bridge in village.bridges {
    if holds(members, bridge, found.spans[i]) { ties.push(bridge) }
  }

  // It's far quicker to look among the first few places, which nearly always have an answer.
  nearest = choices.map(places => List.filled_by(min(places.size, 12), i => places[i]))

  // Each try takes the best places that are left. If those do harm, it goes on with each place
  // for one of the culprits in turn.
  var waiting: List<List<List<Pose>>> = [choices, nearest]
  while tries < most_tries and waiting.pop() is some(next) {
    tries += 1
    left = narrowed(next, edit knots) else continue
    best = left.map(places => places[0])
    blamed = culprits(village, members, found, survey(village, best))?.sorted() else return best
    if not knots.any(knot => knot.islands == blamed) {
      knots.push(Knot(village, ties, poses, blamed))
      waiting.push(left)
    } else if blamed.first_where(i => left[i].size > 1) is some(island) {
      for place in reverse left[island] {
        waiting.push(List.filled_by(left.size, i => if i == island { [place] } else { left[i] }))
      }
    }
  }

  none
}

// Drops the places that the knots rule out. Returns none if that leaves an island nowhere.
fn narrowed(take choices: List<List<Pose>>, edit knots: [Knot]) -> List<List<Pose>>? {
  loop {
    count = choices.sum(places => places.size)
    for edit knot in knots {
      knot.narrow(edit choices)
      if choices.any(places => places.is_empty()) { return none }
    }

    if choices.sum(places => places.size) == count { return choices }
  }
}

// Two or three members that rounding has been found to harm. They make a small village of their
// own, which is quick to judge, and its verdict only depends on how they lie from each other.
type Knot {
  islands: List<Int>,
  village: Village,
  before: Survey,
  verdicts: Map<(Int, Int, Int, Int), Bool> = Map(),
}

fn Knot.new(whole: Village, ties: [Bridge], poses: [Pose], islands: [Int]) -> Knot {
  bridges = ties.filter_map(tie => Bridge {
    ..tie,
    from: Post { ..tie.from, island: try islands.find(tie.from.island) },
    to: Post { ..tie.to, island: try islands.find(tie.to.island) },
  })

  village = Village { islands: islands.map(i => whole.islands[i]), bridges }
  Knot { islands, village, before: survey(village, islands.map(i => poses[i])) }
}

fn Knot.allows(edit self, places: [Pose]) -> Bool {
  (first, second, last) = (places[0], places[1], places[places.size - 1])
  key = (second.x - first.x, second.y - first.y, last.x - first.x, last.y - first.y)
  if @verdicts.get(key) is some(verdict) { return verdict }

  everyone = List.filled(places.size, true)
  verdict = culprits(@village, everyone, @before, survey(@village, places)) is none
  @verdicts[key] = verdict
  verdict
}

// Keeps each place for an island that some place for another would suit. With a third island, that
// has to wait until one of the three has a single place left.
fn Knot.narrow(edit self, edit choices: [List<Pose>]) {
  islands = copy @islands
  order = List.filled_by(islands.size, k => Int(k)).sorted_by(k => -choices[islands[k]].size)
  if order[2..].any(k => choices[islands[k]].size > 1) { return }

  var places = islands.map(i => choices[i][0])
  for (own, other) in [(order[0], order[1]), (order[1], order[0])] {
    choices[islands[own]] = choices[islands[own]].filter(place => {
      places[own] = place
      choices[islands[other]].any(partner => {
        places[other] = partner
        @allows(places)
      })
    })
  }
}
