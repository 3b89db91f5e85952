import random
import ./chapters { Chapter, Voyage, seed_count }
import ./samples { squares }
import ./survey { Tension, survey }

fn chain() -> Village { squares(3, [(0, 1), (1, 2)]) }

fn towed(village: Village, take layout: Layout, held: Int, goal: Pose) -> List<Pose> {
  var tow = Tow(village, layout, survey(village, layout.poses))
  tow.lead_to(edit layout, held, goal)
  layout.poses
}

fn in_a_row() -> Layout { Layout([Pose(0, 0), Pose(900, 0), Pose(1800, 0)]) }

fn tensions(poses: [Pose]) -> List<Tension> { survey(chain(), poses).spans.map(it => it.tension) }

test "within a bridge's slack, its other island doesn't stir" {
  expect towed(chain(), in_a_row(), 0, Pose(-80, 0)) == [Pose(-80, 0), Pose(900, 0), Pose(1800, 0)]
}

test "beyond its slack, a chain is towed or pushed along, however far in one go" {
  pulled = towed(chain(), in_a_row(), 0, Pose(-5000, 0))
  expect pulled == [Pose(-5000, 0), Pose(-4012, 0), Pose(-3024, 0)]
  expect towed(chain(), in_a_row(), 0, Pose(400, 0)) == [Pose(400, 0), Pose(1212, 0), Pose(2024, 0)]
}

test "an island that's towed sideways swings round to follow" {
  poses = towed(chain(), in_a_row(), 0, Pose(-2000, -2000))
  expect survey(chain(), poses).is_won() and 20 < poses[1].degrees < 50
}

test "against a pin at the far end, it's the held island's bridge that strains and snaps" {
  var layout = in_a_row()
  layout.toggle_pin(2)
  expect tensions(towed(chain(), layout, 0, Pose(-150, 0))) == [:taut, :taut]
  expect tensions(towed(chain(), layout, 0, Pose(-250, 0))) == [:straining, :taut]
  expect tensions(towed(chain(), layout, 0, Pose(-900, 0))) == [:snapped, :taut]
}

test "a bridge that didn't fit at the start tows nothing, even as it passes through its range" {
  layout = Layout([Pose(300, 0), Pose(900, 0), Pose(1800, 0)])
  expect towed(chain(), layout, 0, Pose(-900, 0))[1..] == layout.poses[1..]
}

test "the held island ends exactly where it's put, and one with no tie is left alone" (goal: Pose) {
  village = squares(3, [(0, 1)])
  poses = towed(village, in_a_row(), 0, goal)
  expect poses[0] == goal and poses[2] == Pose(1800, 0)
}

test "a whole village can be towed by any island, and every gap stays within its slack" {
  set_time_limit(120s)
  puzzle = each(Chapter.all).voyage().puzzle()
  for held, start in puzzle.solution {
    poses = towed(puzzle.village, Layout(puzzle.solution), held, Pose(start.x + 600, start.y - 300))
    expect survey(puzzle.village, poses).spans.all(span => span.tension == :taut)
  }
}

// The layout would put a pinned island back, but its neighbors would have been towed as if it
// moved.
test "in a real village, towing itself leaves the pinned islands and all that lies behind them" (
  pins: [Bool; 6],
  goal: Pose,
) {
  set_time_limit(120s)
  puzzle = Chapter.kites_rest.voyage().puzzle()
  var layout = Layout(puzzle.solution)
  for i in 1..6 {
    if pins[i] { layout.toggle_pin(i) }
  }

  var is_towable = List.filled_by(6, i => i == 0)
  for _ in 0..6 {
    for bridge in puzzle.village.bridges {
      (from, to) = (bridge.from.island, bridge.to.island)
      if is_towable[from] and not layout.pins[to] { is_towable[to] = true }
      if is_towable[to] and not layout.pins[from] { is_towable[from] = true }
    }
  }

  poses = towed(puzzle.village, layout, 0, Pose(goal.x / 8, goal.y / 8, goal.degrees))
  for i, pose in poses { expect is_towable[i] or pose == layout.poses[i] }
}

test "a hard pull against a pin doesn't snap a bridge between two other islands" {
  puzzle = Chapter.thistledown.voyage().puzzle()
  var layout = Layout(puzzle.solution)
  layout.toggle_pin(4)
  start = puzzle.solution[1]
  poses = towed(puzzle.village, layout, 1, Pose(start.x - 776, start.y + 794))
  expect not puzzle.village.bridges[6].touches(1) and not puzzle.village.bridges[6].touches(4)
  expect survey(puzzle.village, poses).spans[6].tension == :taut
}

test "among any pins, drags and spins only take the held island's own bridges out of range" {
  set_time_limit(120s)
  chapter = each(Chapter.all)
  var rng = random.new(chapter.seed)
  for _ in 0..6 {
    puzzle = Voyage { chapter, seed: rng.below(seed_count) }.puzzle()
    var layout = Layout(puzzle.solution)
    for _ in 0..rng.below(4) { layout.toggle_pin(rng.below(chapter.islands)) }

    for held in 0..chapter.islands {
      if layout.pins[held] { continue }
      before = survey(puzzle.village, layout.poses)
      var tow = Tow(puzzle.village, layout, before)
      for turn in [0, rng.below(360)] {
        pose = copy layout.poses[held]
        (dx, dy) = (rng.between(-900, 900), rng.between(-900, 900))
        tow.lead_to(edit layout, held, Pose(pose.x + dx, pose.y + dy, pose.degrees + turn))
        for i, span in survey(puzzle.village, layout.poses).spans {
          if before.spans[i].is_usable() and not puzzle.village.bridges[i].touches(held) {
            expect span.tension == :taut
          }
        }
      }
    }
  }
}

test "a chain that's pushed to the edge of the sky stops there, and the held island goes on" {
  layout = Layout([Pose(9000, 0), Pose(9900, 0), Pose(10800, 0)])
  poses = towed(chain(), layout, 0, Pose(10700, 0))
  expect poses[0] == Pose(10700, 0) and poses[2].x > 11800
  expect tensions(poses) == [:drooping, :taut]
}
