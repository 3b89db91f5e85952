import ./chapters { Chapter, Voyage }
import ./storm

// Does as the hints say until there are none, and returns how many it took.
fn hints_to_win(puzzle: Puzzle, take layout: Layout) -> Int {
  var taken = 0
  while hint(puzzle, layout) is some(advice) and taken < 50 {
    if layout.pins[advice.island] { layout.toggle_pin(advice.island) }
    layout.place_alone(advice.island, advice.to)
    taken += 1
  }

  expect survey(puzzle.village, layout.poses).is_won()
  taken
}

test "from the storm, it takes fewer hints to win than there are islands" {
  set_time_limit(120s)
  chapter = each(Chapter.all)
  for seed in [chapter.seed, 500, 501] {
    puzzle = Voyage { chapter, seed }.puzzle()
    expect hints_to_win(puzzle, storm.scatter(puzzle.village, seed, :wide)) < chapter.islands
  }
}

test "hints win from any layout with any pins, even at the edge of the sky" (
  poses: [Pose; 4],
  pins: [Bool; 4],
) {
  set_time_limit(120s)
  var layout = Layout(poses)
  for i, is_pinned in pins {
    if is_pinned { layout.toggle_pin(i) }
  }

  expect hints_to_win(Chapter.larkrise.voyage().puzzle(), layout) <= 4
}

test "a hint keeps the player's work, and picks the one island that's astray, even if it's pinned" {
  puzzle = Chapter.windlass.voyage().puzzle()
  built = aligned(puzzle.solution, 2, Pose(3000, -500, 140))
  var layout =
    Layout(List.filled_by(7, i => Pose(built[i].x + 5 * i, built[i].y, built[i].degrees)))
  layout.place_alone(5, Pose(-4000, 0))
  if each(true, false) { layout.toggle_pin(5) }
  expect hint(puzzle, layout) is some(advice)
    and advice.island == 5
    and is_near(advice.to, built[5])
}

test "hints win a made-up village of any size from any layout, with a hint at most for each island" (
  voyage: Voyage,
  poses: [Pose; 10],
  shrink: u8,
) {
  set_time_limit(120s)

  // A larger `shrink` heaps the islands together.
  heaped = poses.map(it => Pose(it.x / (Int(shrink) + 1), it.y / (Int(shrink) + 1), it.degrees))
  count = voyage.chapter.islands
  expect hints_to_win(voyage.puzzle(), Layout(heaped[..count])) <= count
}
