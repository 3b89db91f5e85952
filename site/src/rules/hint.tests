import random { Rng }
import ./chapters { Chapter, Voyage, seed_count }
import ./storm
import ./umpire { is_in_range, is_on_another, wins }

// Does as the hints say until there are none, and returns how many it took. No island may be put
// down on another, or be moved a third time unless that wins.
fn hints_to_win(puzzle: Puzzle, take layout: Layout) -> Int {
  var moves = List.filled(layout.poses.size, 0)
  while hint(puzzle, layout) is some(advice) {
    if layout.pins[advice.island] {
      layout.toggle_pin(advice.island)
      continue
    }

    layout.place_alone(advice.island, advice.to)
    moves[advice.island] += 1
    expect moves[advice.island] <= 2 or wins(puzzle.village, layout.poses)
    expect not is_on_another(puzzle.village, layout.poses, advice.island)
  }

  expect survey(puzzle.village, layout.poses).is_won()
  moves.sum()
}

test "from the storm, it takes at most two hints for each island but one" {
  set_time_limit(120s)
  chapter = each(Chapter.all)
  for seed in [chapter.seed, 500, 501] {
    puzzle = Voyage { chapter, seed }.puzzle()
    expect hints_to_win(puzzle, storm.scatter(puzzle.village, seed, :wide))
      <= 2 * (chapter.islands - 1)
  }
}

test "hints win from any layout with any pins, even at the edge of the sky" (
  poses: [Pose; 4],
  pins: [Bool; 4],
) {
  set_time_limit(120s)
  var layout = Layout(poses)
  for i, is_pinned in pins {
    if is_pinned { layout.toggle_pin(i) }
  }

  expect hints_to_win(Chapter.larkrise.voyage().puzzle(), layout) <= 8
}

test "a hint keeps the player's work, and picks the one island that's astray, even if it's pinned" {
  puzzle = Chapter.windlass.voyage().puzzle()
  built = aligned(puzzle.solution, 2, Pose(3000, -500, 140))
  var layout =
    Layout(List.filled_by(7, i => Pose(built[i].x + 5 * i, built[i].y, built[i].degrees)))
  layout.place_alone(5, Pose(-4000, 0))
  if each(true, false) { layout.toggle_pin(5) }
  expect hint(puzzle, layout) is some(advice)
    and advice.island == 5
    and is_near(advice.to, built[5])
}

test "hints win a made-up village of any size from any layout, with two at most for each island" (
  voyage: Voyage,
  poses: [Pose; 10],
  shrink: u8,
) {
  set_time_limit(120s)

  // A larger `shrink` heaps the islands together.
  heaped = poses.map(it => Pose(it.x / (Int(shrink) + 1), it.y / (Int(shrink) + 1), it.degrees))
  count = voyage.chapter.islands
  expect hints_to_win(voyage.puzzle(), Layout(heaped[..count])) <= 2 * count
}

// Each island is on or near a place in the solution, but seldom its own, so most are in the way.
fn shuffled(puzzle: Puzzle, edit rng: Rng) -> Layout {
  anchor = Pose(rng.between(-14_000, 14_000), rng.between(-14_000, 14_000), rng.below(360))
  var poses = aligned(puzzle.solution, 0, anchor)
  rng.shuffle(edit poses[rng.below(poses.size)..])
  most = [0, 20, 150, 400][rng.below(4)]
  for i in 0..poses.size {
    (dx, dy, turn) = (rng.between(-most, most), rng.between(-most, most), rng.between(-most, most))
    poses = changed(poses, i, dx, dy, turn: turn / 10)
  }

  var layout = Layout(poses)
  for i in 0..layout.poses.size {
    if rng.below(5) == 0 { layout.toggle_pin(i) }
  }

  layout
}

test "hints sort out islands that are in each other's places, even against the edge of the sky" {
  set_time_limit(120s)
  chapter = each(Chapter.all)
  var rng = random.new(Int(chapter))
  for _ in 0..10 {
    puzzle = Voyage { chapter, seed: rng.below(seed_count) }.puzzle()
    expect hints_to_win(puzzle, shuffled(puzzle, edit rng)) <= 2 * chapter.islands
  }
}

test "of two islands in each other's places, one waits nearby, and the rest are left alone" {
  puzzle = Chapter.windlass.voyage().puzzle()
  var poses = copy puzzle.solution
  poses.swap(5, 6)
  var layout = Layout(poses)
  aside = hint(puzzle, layout) else panic("a layout that hasn't won has a hint")
  expect aside.island >= 5 and distance(aside.to.middle(), poses[aside.island].middle()) <= 1200
  expect hints_to_win(puzzle, layout) == 3

  for island in [5, 6] { layout.toggle_pin(island) }
  expect hint(puzzle, layout)?.island == aside.island
}

fn changed(poses: [Pose], island: Int, dx: Int, dy: Int, turn: Int = 0) -> List<Pose> {
  pose = Pose(poses[island].x + dx, poses[island].y + dy, poses[island].degrees + turn)
  List.filled_by(poses.size, i => if i == island { pose } else { poses[i] })
}

// Whether the layout wins with the island a tenth of a pace off, in any direction. Nothing is small
// enough to be in its way only inside that ring.
fn has_room_to_spare(village: Village, poses: [Pose], island: Int) -> Bool {
  for dx in -10..=10 {
    for dy in -10..=10 {
      if not (81 < dx * dx + dy * dy <= 100) { continue }
      if not survey(village, changed(poses, island, dx, dy)).is_won() { return false }
    }
  }

  true
}

// A winning layout that a player might have come to. It has wandered far from the solution, and may
// be anywhere in the sky.
fn won_in_its_own_way(puzzle: Puzzle, edit rng: Rng) -> List<Pose> {
  anchor = Pose(rng.between(-7000, 7000), rng.between(-7000, 7000), rng.below(360))
  var poses = aligned(puzzle.solution, 0, anchor)
  for _ in 0..60 * poses.size {
    (dx, dy, turn) = (rng.between(-90, 90), rng.between(-90, 90), rng.between(-15, 15))
    tried = changed(poses, rng.below(poses.size), dx, dy, turn: turn)
    if not puzzle.village.bridges.all(bridge => is_in_range(bridge, tried)) { continue }
    if survey(puzzle.village, tried).is_won() { poses = tried }
  }

  poses
}

test "when one island can finish a village with room to spare, so does one hint, or it needs a pin" {
  set_time_limit(120s)
  chapter = each(Chapter.all)
  var rng = random.new(Int(chapter)), tried = 0
  while tried < 15 {
    puzzle = Voyage { chapter, seed: rng.below(seed_count) }.puzzle()
    (built, last) = (won_in_its_own_way(puzzle, edit rng), rng.below(chapter.islands))
    if not has_room_to_spare(puzzle.village, built, last) { continue }

    // The last island may be nearly home, on top of the others or far away.
    most = [200, 1500, 9000][tried % 3]
    (dx, dy) = (rng.between(-most, most), rng.between(-most, most))
    var layout = Layout(changed(built, last, dx, dy, turn: rng.below(360)))
    for i in 0..chapter.islands {
      if rng.below(3) == 0 { layout.toggle_pin(i) }
    }

    if wins(puzzle.village, layout.poses) { continue }
    advice = hint(puzzle, layout) else panic("a layout that hasn't won has a hint")
    if layout.pins[advice.island] {
      expect layout.pins[last]
      layout.toggle_pin(advice.island)
    }

    expect hints_to_win(puzzle, layout) == 1
    tried += 1
  }
}
