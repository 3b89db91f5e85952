import random { Rng }
import ./chapters { Chapter, Voyage, seed_count }
import ./puzzle { Puzzle }
import ./samples { squares }
import ./umpire { is_in_range, wins }

fn search(village: Village, poses: [Pose], island: Int) -> Pose? {
  winning_place(village, poses, survey(village, poses), island)
}

test "a place is found between two bridges that leave just a tenth of a pace each way" (
  west: Pose,
) {
  set_time_limit(120s)
  (village, x) = (squares(3, [(0, 1), (1, 2)]), min(west.x, sky_edge - 1978))
  poses: List<Pose> = [Pose(x, west.y), Pose(0, 0, west.degrees), Pose(x + 1978, west.y)]
  expect search(village, poses, 1) is some(to) and wins(village, with_one_moved(poses, 1, to))
}

test "an island can't win alone if its bridges can't reach, or if something else is wrong" {
  village = squares(4, [(0, 1), (1, 2)])
  poses: List<Pose> = [Pose(0, 0), Pose(0, 0), Pose(1800, 0), Pose(0, 3000)]
  expect search(village, poses, 1) is not none
  expect search(village, poses, 0) is none
  expect search(village, with_one_moved(poses, 2, Pose(2010, 0)), 1) is none
  expect search(village, with_one_moved(poses, 3, Pose(-300, 0)), 1) is none
}

fn is_won(village: Village, poses: [Pose]) -> Bool {
  village.bridges.all(bridge => is_in_range(bridge, poses)) and survey(village, poses).is_won()
}

// The others fit together, with no thought for the last island, which is far off.
fn built_without(puzzle: Puzzle, last: Int, edit rng: Rng) -> List<Pose> {
  rest = Village {
    ..puzzle.village,
    bridges: puzzle.village.bridges.filter(it => not it.touches(last)),
  }

  var poses = with_one_moved(puzzle.solution, last, Pose(9000, 9000))
  for _ in 0..100 * poses.size {
    (island, dx, dy) = (rng.below(poses.size), rng.between(-200, 200), rng.between(-200, 200))
    from = poses[island]
    tried = with_one_moved(
      poses,
      island,
      Pose(from.x + dx, from.y + dy, from.degrees + rng.between(-30, 30)),
    )
    if is_won(rest, tried) { poses = tried }
  }

  poses
}

// Throws the island down at random near one that it's bridged to, and keeps the first few wins.
fn lucky_throws(village: Village, poses: [Pose], island: Int, edit rng: Rng) -> List<Pose> {
  bridge = village.bridges.first_where(it => it.touches(island)) else panic("it has a bridge")
  near = poses[bridge.from.island + bridge.to.island - island]
  var lucky = List<Pose>()
  for _ in 0..20_000 {
    pose =
      Pose(near.x + rng.between(-1700, 1700), near.y + rng.between(-1700, 1700), rng.below(360))
    if is_won(village, with_one_moved(poses, island, pose)) { lucky.push(pose) }
    if lucky.size == 5 { break }
  }

  lucky
}

// Slides the island from a winning place, until it's within a hair of losing.
fn at_the_brink(village: Village, poses: [Pose], island: Int, from: Pose, bearing: Int) -> Pose {
  var pose = copy from
  for step in [256, 128, 64, 32, 16, 8, 4, 2, 1] {
    middle = Pose(pose.x, pose.y, bearing).place(Point { x: step })
    tried = Pose(middle.x, middle.y, pose.degrees)
    if is_won(village, with_one_moved(poses, island, tried)) { pose = tried }
  }

  pose
}

fn ending_at(end: Int, width: Int, edit rng: Rng) -> Extent {
  low = end - width * rng.below(2)
  Extent { low, high: low + width }
}

test "a patch is never given up while there's a win in it, even a bare one in its farthest corner" {
  set_time_limit(120s)
  chapter = each(Chapter.all[..5])
  var rng = random.new(Int(chapter)), tried = 0
  while tried < 100 {
    puzzle = Voyage { chapter, seed: rng.below(seed_count) }.puzzle()
    last = rng.below(chapter.islands)
    poses = built_without(puzzle, last, edit rng)
    berth = Berth(puzzle.village, survey(puzzle.village, poses), last)
    for lucky in lucky_throws(puzzle.village, poses, last, edit rng) {
      pose = at_the_brink(puzzle.village, poses, last, lucky, rng.below(360))
      expect not berth.is_wrong_by(pose, 0.0)
      for _ in 0..100 {
        (width, turn) = ([0, 2, 14, 90, 700][rng.below(5)], [0, 2, 10, 44, 180][rng.below(5)])
        (x, y) = (ending_at(pose.x, width, edit rng), ending_at(pose.y, width, edit rng))
        patch = Patch { x, y, degrees: ending_at(pose.degrees, turn, edit rng) }
        expect not berth.is_wrong_by(patch.middle(), patch.leeway(berth.arm))
      }

      tried += 1
    }
  }
}

fn Extent.has(self, number: Int) -> Bool { @low <= number <= @high }

test "cutting up the sky gets within a tenth of a pace of any pose, and faces the same way" (
  pose: Pose,
) {
  var patch = everywhere
  while patch.halves(450.0) is some(halves) {
    patch = halves.first_where(
      it => it.x.has(pose.x) and it.y.has(pose.y) and it.degrees.has(pose.degrees)
    ) else panic("the halves leave out the pose")
  }

  middle = patch.middle()
  expect middle.degrees == pose.degrees
  expect (middle.x - pose.x).pow(2) + (middle.y - pose.y).pow(2) <= 100
}
