import ./geometry { distance }
import ./storm
import ./survey { survey }
import ./village { Post }

// The jetty's foot is a point of its own island's shore, and the post is just off it.
fn is_on_its_shore(post: Post, puzzle: Puzzle) -> Bool {
  puzzle.village.islands[post.island].shore.has(post.foot) and distance(post.foot, post.tip) < 75
}

fn expect_sound(voyage: Voyage) {
  puzzle = voyage.puzzle()
  (islands, bridges) = (puzzle.village.islands, puzzle.village.bridges)
  expect islands.size == voyage.chapter.islands and bridges.size == voyage.chapter.bridges
  expect bridges.count(bridge => bridge.slack == 1) == voyage.chapter.tight
  expect bridges.all(bridge => bridge.slack == 1 or bridge.slack == 2)
  expect Set.of(islands.map(island => island.landmark)).size == islands.size

  posts = bridges.map(bridge => bridge.from) + bridges.map(bridge => bridge.to)
  expect Set.of(posts).size == posts.size and posts.all(post => is_on_its_shore(post, puzzle))
  expect survey(puzzle.village, puzzle.solution).is_won()
}

test "each chapter makes a sound village of the size that it promises, from many seeds" {
  set_time_limit(120s)
  chapter = each(Chapter.all)
  for seed in [chapter.seed, seed_count - 1] { expect_sound(Voyage { chapter, seed }) }
  for seed in 100..130 { expect_sound(Voyage { chapter, seed }) }
}

test "a seed always makes the same village, and another seed makes another" {
  voyage = Chapter.larkrise.voyage()
  expect voyage.puzzle() == voyage.puzzle()
  expect voyage.puzzle() != Voyage { ..voyage, seed: 77 }.puzzle()
}

expect Chapter.windlass.voyage().title() == "Windlass"
expect Voyage { chapter: :windlass, seed: 42 }.title() == "Windlass no. 42"
expect Chapter.first_light.next() == some(:larkrise) and Chapter.high_haven.next() is none

test "an address has to name a chapter, and any seed has to be in range" {
  expect Voyage.parse("windlass", none) == Chapter.windlass.voyage()
  expect Voyage.parse("windlass", "42") == Voyage { chapter: :windlass, seed: 42 }
  expect Voyage.parse("atlantis", "42") is none
  expect Voyage.parse("windlass", each("-1", "1000000", "six", "")) is none
}

test "any address makes a sound village, which the storm can scatter on either screen" (
  voyage: Voyage,
  shape: storm.Shape,
) {
  set_time_limit(120s)
  expect_sound(voyage)
  village = voyage.puzzle().village
  expect survey(village, storm.scatter(village, voyage.seed, shape).poses).usable_count() == 0
}
