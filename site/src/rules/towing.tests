import ./chapters { Chapter }
import ./samples { squares }
import ./survey { Tension, survey }

fn chain() -> Village { squares(3, [(0, 1), (1, 2)]) }

fn towed(village: Village, layout: Layout, held: Int, goal: Pose) -> List<Pose> {
  var tow = Tow(village, layout, survey(village, layout.poses), held)
  tow.lead_to(goal)
}

fn in_a_row() -> Layout { Layout([Pose(0, 0), Pose(900, 0), Pose(1800, 0)]) }

fn tensions(poses: [Pose]) -> List<Tension> { survey(chain(), poses).spans.map(it => it.tension) }

test "within a bridge's slack, its other island doesn't stir" {
  expect towed(chain(), in_a_row(), 0, Pose(-80, 0)) == [Pose(-80, 0), Pose(900, 0), Pose(1800, 0)]
}

test "beyond its slack, a chain is towed or pushed along, however far in one go" {
  pulled = towed(chain(), in_a_row(), 0, Pose(-5000, 0))
  expect pulled == [Pose(-5000, 0), Pose(-4012, 0), Pose(-3024, 0)]
  expect towed(chain(), in_a_row(), 0, Pose(400, 0)) == [Pose(400, 0), Pose(1212, 0), Pose(2024, 0)]
}

test "an island that's towed sideways swings round to follow" {
  poses = towed(chain(), in_a_row(), 0, Pose(-2000, -2000))
  expect survey(chain(), poses).is_won() and 20 < poses[1].degrees < 50
}

test "against a pin at the far end, it's the held island's bridge that strains and snaps" {
  var layout = in_a_row()
  layout.toggle_pin(2)
  expect tensions(towed(chain(), layout, 0, Pose(-150, 0))) == [:taut, :taut]
  expect tensions(towed(chain(), layout, 0, Pose(-250, 0))) == [:straining, :taut]
  expect tensions(towed(chain(), layout, 0, Pose(-900, 0))) == [:snapped, :taut]
}

test "a bridge that didn't fit at the start tows nothing, even as it passes through its range" {
  layout = Layout([Pose(300, 0), Pose(900, 0), Pose(1800, 0)])
  expect towed(chain(), layout, 0, Pose(-900, 0))[1..] == layout.poses[1..]
}

test "the held island ends exactly where it's put, and one with no tie is left alone" (goal: Pose) {
  village = squares(3, [(0, 1)])
  poses = towed(village, in_a_row(), 0, goal)
  expect poses[0] == goal and poses[2] == Pose(1800, 0)
}

test "a whole village can be towed by any island, and every gap stays within its slack" {
  set_time_limit(120s)
  puzzle = each(Chapter.all).voyage().puzzle()
  for held, start in puzzle.solution {
    poses = towed(puzzle.village, Layout(puzzle.solution), held, Pose(start.x + 600, start.y - 300))
    expect survey(puzzle.village, poses).spans.all(span => span.tension == :taut)
  }
}
