import ./links { usable_links }
import ./pose { Pose }
import ./samples { squares }
import ./survey { survey }

fn links_of(pairs: [(Int, Int)]) -> List<Link> {
  List.filled_by(pairs.size, i => Link { bridge: i, from: pairs[i].0, to: pairs[i].1 })
}

const no_pins = List.filled(6, false)

test "a tail swings on its one bridge, and an island with none is adrift" {
  links = links_of([(1, 2), (2, 3), (3, 1), (3, 4), (4, 5)])
  expect swinging_clusters(links, no_pins)
    == [Cluster { islands: [0], tether: none }, Cluster { islands: [4, 5], tether: 3 }]
}

test "a pin at the end of the tail leaves the ring to swing instead" {
  links = links_of([(0, 1), (1, 2), (2, 0), (2, 3)])
  expect swinging_clusters(links, only(3, 4)) == [Cluster { islands: [0, 1, 2], tether: 3 }]
}

test "a chain is held between two pins, and a pair by two bridges" {
  expect swinging_clusters(links_of([(0, 1), (1, 2)]), [true, false, true]).is_empty()
  expect swinging_clusters(links_of([(0, 1), (1, 0)]), [false, false]).is_empty()
}

test "with no rings and no pins, the main body isn't an island that's all alone" {
  clusters = swinging_clusters(links_of([(1, 2)]), [false, false, false])
  expect clusters.size == 2 and clusters[0] == Cluster { islands: [0], tether: none }
}

test "only usable bridges are links, and half of them isn't most" {
  village = squares(3, [(0, 1), (1, 2)])
  half = survey(village, [Pose(0, 0), Pose(1500, 0), Pose(2400, 0)])
  expect usable_links(village, half) == [Link { bridge: 1, from: 1, to: 2 }]
  expect not do_most_fit(half)
  expect do_most_fit(survey(village, [Pose(600, 0), Pose(1500, 0), Pose(2400, 0)]))
}

type Sixth = Int where 0 <= it < 6

fn is_in(set: Int, island: Int) -> Bool { (set >> island) & 1 == 1 }

// The definition, tried on every set of islands.
fn can_swing(island: Int, links: [Link], pins: [Bool]) -> Bool {
  for set in 0..64 {
    ties = links.count(link => is_in(set, link.from) != is_in(set, link.to))
    has_pin = marked(pins).any(pin => is_in(set, pin))
    if is_in(set, island) and not has_pin and ties <= 1 { return true }
  }

  false
}

fn size_of(set: Int) -> Int { List.filled_by(6, i => Int(i)).count(i => is_in(set, i)) }

// Whether at least two of a set's own bridges cross every way of splitting it in two.
fn holds_together(set: Int, links: [Link]) -> Bool {
  own = links.filter(link => is_in(set, link.from) and is_in(set, link.to))
  for part in 1..set {
    if part & set != part { continue }
    if own.count(link => is_in(part, link.from) != is_in(part, link.to)) < 2 { return false }
  }

  true
}

// What's left still is the pins or, if there are none, a largest set that holds itself together.
fn expect_right_clusters(links: [Link], pins: [Bool]) {
  clusters = swinging_clusters(links, pins)
  is_still = List.filled_by(pins.size, i => not clusters.any(cluster => cluster.islands.has(i)))
  if not pins.has(true) {
    still = marked(is_still).sum(island => 1 << island)
    firm = List.filled_by(1 << pins.size, set => Int(set)).filter(set => holds_together(set, links))
    expect firm.has(still) and size_of(still) == firm.map(size_of).max()
  }

  anchors: [Bool] = if pins.has(true) { pins } else { is_still }
  for island in 0..pins.size {
    expected = if can_swing(island, links, anchors) { 1 } else { 0 }
    expect clusters.count(cluster => cluster.islands.has(island)) == expected
  }

  for cluster in clusters {
    ties = links.filter(link => cluster.islands.has(link.from) != cluster.islands.has(link.to))
    expect ties.size <= 1 and ties.first()?.bridge == cluster.tether

    // A cluster isn't two that have nothing to do with each other, nor a piece of a larger one.
    members = cluster.islands.sum(island => 1 << island)
    for part in 1..members {
      if part & members != part { continue }
      rest = members - part
      expect links.any(link => is_in(part, link.from) and is_in(rest, link.to))
        or links.any(link => is_in(rest, link.from) and is_in(part, link.to))
    }

    expect ties.all(tie => is_still[tie.from] or is_still[tie.to])
  }
}

// The bridges that `code` stands for, with a digit for how many join each pair of islands.
fn links_numbered(code: Int, island_count: Int, most_per_pair: Int) -> List<Link> {
  var pairs = List<(Int, Int)>(), digits = code
  for from in 0..island_count {
    for to in from + 1..island_count {
      for _ in 0..digits % (most_per_pair + 1) { pairs.push((from, to)) }
      digits /= most_per_pair + 1
    }
  }

  links_of(pairs)
}

test "the clusters are right for four islands, with any pins and up to two bridges for each pair" {
  set_time_limit(120s)
  pinned = each(0..16)
  for code in 0..3.pow(6) {
    expect_right_clusters(links_numbered(code, 4, 2), List.filled_by(4, i => is_in(pinned, i)))
  }
}

test "with no pins, the clusters are right for every way of bridging five islands" {
  set_time_limit(120s)
  for code in 0..2.pow(10) {
    expect_right_clusters(links_numbered(code, 5, 1), List.filled(5, false))
  }
}

test "the clusters are right for six islands, with no pins, with one or two, and with any" (
  pairs: List<(Sixth, Sixth)>,
  pinned: (Sixth, Sixth),
  pins: [Bool; 6],
) {
  links = links_of(pairs.filter(((from, to)) => from != to).map(((a, b)) => (Int(a), Int(b))))
  expect_right_clusters(links, no_pins)
  expect_right_clusters(links, List.filled_by(6, i => i == pinned.0 or i == pinned.1))
  expect_right_clusters(links, pins)
}

test "with no pins, a ring stays still though a chain beside it has more islands" {
  links = links_of([(0, 1), (1, 2), (2, 3), (4, 5), (5, 4)])
  expect swinging_clusters(links, no_pins) == [Cluster { islands: [0, 1, 2, 3], tether: none }]
}
