// The README's rules for moving a group, with the second judge looking on.
import json
import random { Rng }
import ./chapters { Chapter, Seed, Voyage }
import ./layout { Layout, with_one_moved }
import ./logbook { Logbook, SavedGame }
import ./play { Play }
import ./samples { locked_pair, moored_larkrise, squares }
import ./umpire { do_overlap, is_in_range, islands_across, last_meeting, shores_of, wins }

fn grouped(voyage: Voyage, poses: List<Pose>) -> Play {
  saved = json.encode(SavedGame { voyage, layout: Layout(poses) })
  var play = Play(voyage, json.decode<Logbook>(`{"games":[` + saved + "]}"), :wide)
  play.choose(:group)
  play
}

fn plain_members(village: Village, layout: Layout, leader: Int) -> List<Bool> {
  shores = shores_of(village, layout.poses)
  fitting = village.bridges.filter(bridge => {
    is_in_range(bridge, layout.poses) and islands_across(bridge, layout.poses, shores).is_empty()
  })

  var members = List.filled(layout.poses.size, false)
  members[leader] = not layout.pins[leader]
  for _ in 0..members.size {
    for bridge in fitting {
      (from, to) = (bridge.from.island, bridge.to.island)
      if members[from] and not layout.pins[to] { members[to] = true }
      if members[to] and not layout.pins[from] { members[from] = true }
    }
  }

  members
}

fn is_unharmed(village: Village, members: [Bool], before: [Pose], after: [Pose]) -> Bool {
  (old_shores, shores) = (shores_of(village, before), shores_of(village, after))
  for bridge in village.bridges {
    if not members[bridge.from.island] or not members[bridge.to.island] { continue }
    if not is_in_range(bridge, before) or islands_across(bridge, before, old_shores) != [] {
      continue
    }

    if not is_in_range(bridge, after) { return false }
    if islands_across(bridge, after, shores).any(i => members[i]) { return false }
  }

  for i in 0..members.size {
    for j in 0..i {
      if members[i] and members[j] and do_overlap(shores[i], shores[j]) {
        if not do_overlap(old_shores[i], old_shores[j]) { return false }
      }
    }
  }

  true
}

// Whether one exact move, which takes the leader where it went, puts each member within 0.05 paces.
fn has_kept_shape(members: [Bool], leader: Int, before: [Pose], after: [Pose]) -> Bool {
  turn = after[leader].degrees - before[leader].degrees
  (sine, cosine) = (F64(turn).to_radians().sin(), F64(turn).to_radians().cos())
  for i, is_member in members {
    if not is_member { continue }
    (x, y) = (F64(before[i].x - before[leader].x), F64(before[i].y - before[leader].y))
    across = F64(after[i].x - after[leader].x) - (x * cosine - y * sine)
    down = F64(after[i].y - after[leader].y) - (x * sine + y * cosine)
    if across * across + down * down > 25.0 { return false }
    if after[i].degrees != (before[i].degrees + turn).floor_mod(360) { return false }
  }

  true
}

// Pushes each island in turn as far as it can go and still win, so that rounding matters.
fn jammed(village: Village, solution: [Pose], rounds: Int, edit rng: Rng) -> List<Pose> {
  var poses: List<Pose> = solution
  for round in 0..rounds * poses.size {
    (island, heading) = (round % poses.size, rng.below(360))
    from = poses[island]
    away = last_meeting(far => wins(village, pushed(poses, island, from, heading, far)))
    poses = pushed(poses, island, from, heading, away)
  }

  poses
}

fn pushed(poses: [Pose], island: Int, from: Pose, heading: Int, far: Int) -> List<Pose> {
  middle = Pose(from.x, from.y, heading).place(Point { x: far })
  with_one_moved(poses, island, Pose(middle.x, middle.y, from.degrees))
}

test "a moored village at its limits stays moored, and in shape, however often it's moved" {
  set_time_limit(120s)
  chapter = each(Chapter.all)
  var rng = random.new(Int(chapter))
  puzzle = chapter.voyage().puzzle()
  var play = grouped(chapter.voyage(), jammed(puzzle.village, puzzle.solution, 2, edit rng))
  var earlier: List<List<Pose>> = [play.layout.poses]
  everyone = List.filled(chapter.islands, true)

  for _ in 0..150 {
    from = copy play.layout.poses[1]
    goal = Pose(rng.between(-3000, 3000), rng.between(-3000, 3000), rng.below(360))
    match rng.below(8) {
      0 => _ = play.undo()
      1 => for _ in 0..3 { play.choose(play.way.next()) }
      2 | 3 => {
        play.pick_up(1)
        play.steer(goal)
        expect play.layout.poses[1] == goal
        if rng.below(3) == 0 { play.put_back() } else { _ = play.put_down() }
      }
      else => {
        expect play.nudge(1, 0, 0, 7)
        expect play.layout.poses[1] == Pose(from.x, from.y, from.degrees + 7)
      }
    }

    expect wins(puzzle.village, play.layout.poses)
    expect earlier.all(poses => has_kept_shape(everyone, 1, poses, play.layout.poses))
    earlier.push(play.layout.poses)
  }
}

test "in any layout, Group moves just its members, and does them no harm" (seed: Seed) {
  set_time_limit(180s)
  var rng = random.new(seed)
  voyage = Voyage { chapter: Chapter.all[1 + seed % 3], seed }
  (village, count) = (voyage.puzzle().village, voyage.chapter.islands)

  // Some are near the edge of the sky, and some have an island that's out of place, or pinned.
  var start = voyage.puzzle().solution
  start = slide(start, List.filled(count, true), rng.between(-15_000, 15_000), 0)
  for _ in 0..rng.below(3) {
    stray = rng.below(count)
    start = pushed(start, stray, start[stray], rng.below(360), rng.below(1500))
  }

  var play = grouped(voyage, start)
  for _ in 0..rng.below(3) { _ = play.toggle_pin(rng.below(count)) }
  for _ in 0..4 {
    (leader, before) = (rng.below(count), copy play.layout)
    members = plain_members(village, before, leader)
    play.pick_up(leader)
    for _ in 0..3 {
      pose = before.poses[leader]
      (dx, dy) = (rng.between(-2000, 2000), rng.between(-2000, 2000))
      play.steer(Pose(pose.x + dx, pose.y + dy, rng.below(360)))
      after = play.layout.poses
      expect play.group(leader).members == members
      expect is_unharmed(village, members, before.poses, after)
      expect has_kept_shape(members, leader, before.poses, after)
      for i, is_member in members { expect is_member or after[i] == before.poses[i] }
    }

    _ = play.put_down()
  }
}

test "a group that meets the edge of the sky slides along it, as one island does" {
  var play = grouped(Chapter.larkrise.voyage(), moored_larkrise)
  play.pick_up(0)
  play.steer(Pose(-12_000, 700, 299))
  expect play.layout.poses
    == moored_larkrise.map(pose => Pose(pose.x - 11_270, pose.y + 1000, pose.degrees))
}

fn can_turn(village: Village, start: [Pose], degrees: Int) -> Bool {
  near = Pose(0, 0, degrees).place(start[1].middle())
  for x in near.x - 6..=near.x + 6 {
    for y in near.y - 6..=near.y + 6 {
      poses = [Pose(0, 0, degrees), Pose(x, y, degrees)]
      if has_kept_shape([true, true], 0, start, poses) and wins(village, poses) { return true }
    }
  }

  false
}

fn spun_once(village: Village, start: [Pose], degrees: Int, skip: Skip) -> List<Pose> {
  var formation = Formation()
  group = Group { leader: 0, members: List.filled(start.size, true) }
  goal = Pose(start[0].x, start[0].y, degrees)
  formation.lead_to(village, start, survey(village, start), group, goal, skip)
}

test "an angle is skipped just when no rounding will do, for the next one that's possible" {
  set_time_limit(120s)
  (village, start) = locked_pair()
  is_possible = List.filled_by(91, degrees => can_turn(village, start, degrees))
  expect is_possible.has(false) and is_possible[1..90].has(true)

  for degrees in 1..=90 {
    for (skip, step) in [(Skip.clockwise, 1), (Skip.counterclockwise, -1)] {
      var expected = degrees
      while not is_possible[expected] { expected += step }
      poses = spun_once(village, start, degrees, skip)
      expect poses[0] == Pose(0, 0, expected) and wins(village, poses)
    }
  }
}

test "a member that's a hair from another, or from a bridge, still is at every angle" {
  set_time_limit(120s)
  village = squares(3, [(0, 1)])
  start = [Pose(0, 0), Pose(1000, 0), each(Pose(130, 401), Pose(500, 201))]
  expect wins(village, start)
  for degrees in 1..360 {
    poses = spun_once(village, start, degrees, :clockwise)
    expect poses[0].degrees == degrees and wins(village, poses)
    expect has_kept_shape([true, true, true], 0, start, poses)
  }
}

// A search that only tried one island's places after another's gave up on 140 of these angles.
test "a village that's crammed together as tightly as it will go can be spun to every angle" {
  set_time_limit(180s)
  village = Voyage { chapter: :windlass, seed: 6 }.puzzle().village
  start = [
    Pose(-411, 219), Pose(380, -277), Pose(323, 491), Pose(-431, -649), Pose(965, 640),
    Pose(1483, -62), Pose(640, -1225),
  ]

  // Each quarter of the circle is rounded alike.
  for degrees in 1..=90 {
    poses = spun_once(village, start, degrees, :clockwise)
    expect poses[0].degrees == degrees and wins(village, poses)
    expect has_kept_shape(List.filled(7, true), 0, start, poses)
  }
}
