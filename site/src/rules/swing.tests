import ./pose { Pose }
import ./samples { squares }
import ./survey { survey }

fn links_of(pairs: [(Int, Int)]) -> List<Link> {
  List.filled_by(pairs.size, i => Link { bridge: i, from: pairs[i].0, to: pairs[i].1 })
}

const no_pins = List.filled(6, false)

test "a tail swings on its one bridge, and an island with none is adrift" {
  links = links_of([(1, 2), (2, 3), (3, 1), (3, 4), (4, 5)])
  expect swinging_groups(links, no_pins)
    == [Group { islands: [0], tether: none }, Group { islands: [4, 5], tether: 3 }]
}

test "a pin at the end of the tail leaves the ring to swing instead" {
  links = links_of([(0, 1), (1, 2), (2, 0), (2, 3)])
  expect swinging_groups(links, only(3, 4)) == [Group { islands: [0, 1, 2], tether: 3 }]
}

test "a chain is held between two pins, and a pair by two bridges" {
  expect swinging_groups(links_of([(0, 1), (1, 2)]), [true, false, true]).is_empty()
  expect swinging_groups(links_of([(0, 1), (1, 0)]), [false, false]).is_empty()
}

test "with no rings and no pins, the main body isn't an island that's all alone" {
  groups = swinging_groups(links_of([(1, 2)]), [false, false, false])
  expect groups.size == 2 and groups[0] == Group { islands: [0], tether: none }
}

test "only usable bridges are links, and half of them isn't most" {
  village = squares(3, [(0, 1), (1, 2)])
  half = survey(village, [Pose(0, 0), Pose(1500, 0), Pose(2400, 0)])
  expect usable_links(village, half) == [Link { bridge: 1, from: 1, to: 2 }]
  expect not do_most_fit(half)
  expect do_most_fit(survey(village, [Pose(600, 0), Pose(1500, 0), Pose(2400, 0)]))
}

type Sixth = Int where 0 <= it < 6

fn is_in(set: Int, island: Int) -> Bool { (set >> island) & 1 == 1 }

// The definition, tried on every set of islands.
fn can_swing(island: Int, links: [Link], pins: [Bool]) -> Bool {
  for set in 0..64 {
    ties = links.count(link => is_in(set, link.from) != is_in(set, link.to))
    has_pin = marked(pins).any(pin => is_in(set, pin))
    if is_in(set, island) and not has_pin and ties <= 1 { return true }
  }

  false
}

test "the groups have just the islands that can swing, each with its only tie" (
  pairs: List<(Sixth, Sixth)>,
  pinned: (Sixth, Sixth),
) {
  links = links_of(pairs.filter(((from, to)) => from != to).map(((a, b)) => (Int(a), Int(b))))
  pins = List.filled_by(6, i => i == pinned.0 or i == pinned.1)
  groups = swinging_groups(links, pins)
  for island in 0..6 {
    expected = if can_swing(island, links, pins) { 1 } else { 0 }
    expect groups.count(group => group.islands.has(island)) == expected
  }

  for group in groups {
    ties = links.filter(link => group.islands.has(link.from) != group.islands.has(link.to))
    expect ties.size <= 1 and ties.first()?.bridge == group.tether
  }
}
