import json
import random
import ./chapters { Chapter, seed_count }
import ./logbook { Honor }
import ./samples { locked_pair, square }
import ./umpire { wins }
import ./village { Village }

type Fourth = Int where 0 <= it < 4
type Near = Int where -400 <= it <= 400

// `carry_home` takes the held island to where it would be in the solution, so that games get won.
type Deed =
  | pick_up(Fourth)
  | carry(Near, Near, Near)
  | carry_home
  | put_down
  | put_back
  | nudge(Fourth, Near)
  | pin(Fourth)
  | choose(Way)
  | hint
  | undo
  | redo
  | start_over(Shape)
  | reload

// One step of a game. Each end has the hint record as it was when the player last left there.
type Step { from: Layout, to: Layout, is_start_over: Bool, was_aided: Bool, is_aided: Bool = false }

// A plain account of a game, from the README. It takes the islands' new places from the real one.
type Account {
  past: List<Step> = [],
  future: List<Step> = [],
  settled: Layout,
  way: Way = :tow,
  held: Int? = none,
  has_stayed_won: Bool = false,
  nudging: Int? = none,
  is_aided: Bool = false,
  honor: Honor = :unfinished,
}

fn Account.step_to(edit self, layout: Layout, nudged: Int? = none, is_start_over: Bool = false) {
  if layout == @settled { return }
  if nudged is none or nudged != @nudging {
    @past.push(Step { from: @settled, to: layout, is_start_over, was_aided: @is_aided })
  }

  @future.clear()
  @settled = layout
  @nudging = nudged
}

// Does the deed as the page would, and returns whether the page would then save the game.
fn perform(edit play: Play, deed: Deed, logbook: Logbook) -> Bool {
  match deed {
    :pick_up(island) => play.pick_up(island)
    :carry(dx, dy, turn) => {
      pose = play.layout.poses[play.held() else 0]
      play.steer(Pose(pose.x + dx, pose.y + dy, pose.degrees + turn / 8))
    }
    :carry_home => play.steer(play.puzzle.solution[play.held() else 0])
    :put_down => return play.put_down()
    :put_back => play.put_back()
    :nudge(island, by_how_much) => return play.nudge(island, by_how_much, 0, by_how_much / 40)
    :pin(island) => return play.toggle_pin(island)
    :choose(way) => play.choose(way)
    :hint => return play.take_hint() is not none
    :undo => return play.undo()
    :redo => return play.redo()
    :start_over(shape) => play.start_over(shape)
    :reload => play = Play(play.voyage, json.decode<Logbook>(json.encode(logbook)), :wide)
  }

  deed is :start_over(_)
}

fn Account.follow(edit self, deed: Deed, was_won: Bool, now: Layout) {
  match deed {
    :start_over(_) => {
      @held = none
      @nudging = none
      @step_to(now, is_start_over: true)
      @is_aided = false
    }
    :reload => self = Account { settled: @settled, is_aided: @is_aided, honor: @honor }
    :put_down if @held is not none => {
      @held = none
      @step_to(now)
    }
    :put_back | :undo if @held is not none => @held = none
    _ if @held is not none => {}
    :pick_up(island) => {
      @held = island
      @has_stayed_won = was_won
    }
    :nudge(island, _) => {
      if was_won { @nudging = none }
      @step_to(now, nudged: island)
    }
    :pin(_) => @step_to(now)
    :choose(way) => if way != @way {
      @way = way
      @nudging = none
    }
    :hint => if not was_won {
      @is_aided = true
      @nudging = none
      @step_to(now)
    }
    :undo => if @past.pop() is some(step) {
      @future.push(Step { ..step, to: @settled, is_aided: @is_aided })
      @settled = step.from
      @is_aided = @is_aided or step.was_aided
      @nudging = none
    }
    :redo => if @future.pop() is some(step) {
      @past.push(Step { ..step, was_aided: @is_aided })
      @settled = step.to
      @is_aided = step.is_aided or (@is_aided and not step.is_start_over)
      @nudging = none
    }
    :carry(..) | :carry_home | :put_down | :put_back => {}
  }
}

// Larkrise, with one island a short way from where it belongs.
fn nearly_won() -> Play {
  voyage = Chapter.larkrise.voyage()
  var poses = copy voyage.puzzle().solution
  poses[3] = Pose(poses[3].x + 250, poses[3].y + 250)
  laid_out(voyage, poses)
}

fn laid_out(voyage: Voyage, poses: List<Pose>) -> Play {
  puzzle = voyage.puzzle()
  Play {
    voyage,
    puzzle,
    layout: Layout(poses),
    found: survey(puzzle.village, poses),
    is_aided: false,
  }
}

// Returns the award that the game ends with.
fn expect_faithful(deeds: [Deed]) -> Honor {
  var play = nearly_won(), logbook = Logbook()
  var account = Account { settled: play.layout }
  (voyage, village) = (copy play.voyage, copy play.puzzle.village)
  logbook.record(play)

  for deed in deeds {
    before = copy play.layout
    is_scattering = deed is :start_over(_)
      or (deed == :redo and account.held is none and account.future.last()?.is_start_over == true)
    if perform(edit play, deed, logbook) { logbook.record(play) }
    account.follow(deed, wins(village, before.poses), play.layout)

    is_won = wins(village, play.layout.poses)
    account.has_stayed_won = account.has_stayed_won and is_won
    if is_won and account.held is none and account.honor != :unaided {
      account.honor = if account.is_aided { :moored } else { :unaided }
    }

    expect play.held() == account.held and play.is_aided == account.is_aided
    expect play.way == account.way
    expect account.held is not none or play.layout == account.settled
    expect play.can_undo() == not account.past.is_empty()
    expect play.can_redo() == not account.future.is_empty()
    expect play.is_moored() == (is_won and (account.held is none or account.has_stayed_won))
    expect logbook.honor_of(voyage.chapter) == account.honor
    expect logbook.game_for(voyage)?.layout == account.settled

    // Only Start over, or the Redo of one, shifts an island while its pin is in.
    for i, is_pinned in before.pins {
      if is_pinned and not is_scattering { expect play.layout.poses[i] == before.poses[i] }
    }
  }

  account.honor
}

test "any run of moves agrees with a plain account of the game" (deeds: List<Deed>) {
  set_time_limit(120s)
  _ = expect_faithful(deeds)
  _ = expect_faithful([Deed.pick_up(3), :carry_home] + deeds)
}

test "only a win that's put down earns an award, and only one with no hint behind it a star" {
  by_hand: List<Deed> = [:pick_up(3), :carry_home, :put_down]
  expect expect_faithful(by_hand) == :unaided
  expect expect_faithful([:pick_up(3), :carry_home, :put_back]) == :unfinished
  expect expect_faithful([:pick_up(3), :carry_home, :reload]) == :unfinished
  expect expect_faithful([Deed.pin(3)] + by_hand) == :unfinished
  expect expect_faithful([Deed.hint, :undo, :reload] + by_hand) == :moored
  expect expect_faithful([Deed.pin(3), :hint, :pin(3)] + by_hand) == :moored
  expect expect_faithful(by_hand + [:undo, :hint, :start_over(:wide)]) == :unaided
}

test "undoing a Start over is no way to a star" {
  by_hand: List<Deed> = [:pick_up(3), :carry_home, :put_down]
  again = Deed.start_over(:wide)
  expect expect_faithful([again, :undo] + by_hand) == :unaided
  expect expect_faithful([Deed.hint, again, :undo]) == :moored
  expect expect_faithful([Deed.hint, again, again, :undo, :redo, :undo, :reload]) == :moored
  expect expect_faithful([Deed.hint, :undo, again, :undo] + by_hand) == :moored
  expect expect_faithful([again, :hint, :undo, :undo] + by_hand) == :moored
}

// This looks at the harm, and knows nothing of how the record is kept.
test "however Start over is undone and redone, what a hint moved never comes without the record" {
  set_time_limit(120s)
  deeds: List<Deed> = [:hint, :start_over(:wide), :undo, :redo]
  var start = nearly_won()
  _ = perform(edit start, each(deeds), Logbook())
  own = [nearly_won().layout, storm.scatter(start.puzzle.village, start.voyage.seed, :wide)]
  var plays: List<Play> = [start]
  for _ in 0..5 {
    plays = plays.flat_map(play => deeds.map(deed => after(play, deed)))
    expect plays.all(play => play.is_aided or own.has(play.layout))
  }
}

fn after(take play: Play, deed: Deed) -> Play {
  _ = perform(edit play, deed, Logbook())
  play
}

test "a drag or a nudge takes an unpinned island exactly where it's asked to" (
  island: Fourth,
  goal: Pose,
  shift: [Near; 3],
) {
  set_time_limit(120s)
  var play = nearly_won()
  start = copy play.layout.poses[island]
  _ = play.nudge(island, shift[0], shift[1], shift[2])
  expect play.layout.poses[island]
    == Pose(start.x + shift[0], start.y + shift[1], start.degrees + shift[2])
  play.pick_up(island)
  play.steer(goal)
  expect play.layout.poses[island] == goal
}

// Generated runs seldom do two things to one island with just one other thing between them.
test "every run of three moves is undone and redone a step at a time" {
  set_time_limit(120s)
  moves: List<List<Deed>> = [
    [:nudge(3, 40)],
    [:nudge(2, 40)],
    [:pick_up(3), :carry(50, 0, 0), :put_down],
    [:pick_up(3), :carry(50, 0, 0), :put_back],
    [:pin(3)],
    [:choose(:group)],
    [:hint],
    [:start_over(:wide)],
    [:pick_up(3), :carry(50, 0, 0), :start_over(:tall)],
    [:undo],
    [:undo, :redo],
  ]
  first = each(moves)
  for second in moves {
    for third in moves {
      _ = expect_faithful(first + second + third + [:undo, :undo, :undo, :redo, :redo, :redo])
    }
  }
}

test "Undo can get back to every layout that the village was moored in" (
  nudges: List<Near>,
  deeds: List<Deed>,
) {
  set_time_limit(120s)
  var play = nearly_won(), moorings = List<Layout>()
  _ = play.nudge(3, -250, -250, 0)
  expect play.is_moored()

  // The others go back on purpose.
  onward = deeds.filter(deed => deed is not (:undo | :redo | :reload))
  for deed in nudges.map(it => Deed.nudge(3, it)) + onward {
    if play.held() is none and play.is_moored() { moorings.push(play.layout) }
    _ = perform(edit play, deed, Logbook())
  }

  play.put_back()
  var reached: List<Layout> = [play.layout]
  while play.undo() { reached.push(play.layout) }
  expect moorings.all(layout => reached.has(layout))
}

// Two islands that can't be spun together to every angle, and a third that's far off.
fn locked() -> Play {
  (pair, poses) = locked_pair()
  village = Village { ..pair, islands: pair.islands + [square(:pond)] }
  puzzle = Puzzle.of(village, poses + [Pose(9000, 9000)]) else panic("the pair fits")
  Play {
    voyage: Chapter.first_light.voyage(),
    puzzle,
    layout: Layout(puzzle.solution),
    found: survey(village, puzzle.solution),
    is_aided: false,
    way: :group,
  }
}

test "a key takes a group on past an angle that's skipped, and a drag stops short of it" {
  set_time_limit(120s)
  sign = each(1, -1)
  var skipped = 0
  for degrees in 1..90 {
    var nudged = locked(), dragged = locked()
    _ = nudged.nudge(0, 0, 0, sign * degrees)
    dragged.pick_up(0)
    dragged.steer(Pose(0, 0, sign * degrees))
    further = sign * Pose(0, 0).turn_to(nudged.layout.poses[0])
    shorter = sign * Pose(0, 0).turn_to(dragged.layout.poses[0])
    expect shorter == degrees == further or 0 <= shorter < degrees < further
    expect nudged.is_moored() and dragged.is_moored()
    if further != degrees { skipped += 1 }
  }

  expect skipped > 0
}

// A village of this size, moored but for a few pins.
fn moored(chapter: Chapter, edit rng: random.Rng) -> Play {
  voyage = Voyage { chapter, seed: rng.below(seed_count) }
  var play = laid_out(voyage, voyage.puzzle().solution)
  for _ in 0..rng.below(3) { _ = play.toggle_pin(rng.below(chapter.islands)) }
  play
}

test "a run of nudges tows just as one drag would, and neither spoils other islands' bridges" {
  set_time_limit(120s)
  chapter = each(Chapter.all)
  var rng = random.new(chapter.seed)
  start = moored(chapter, edit rng)
  for island in 0..chapter.islands {
    if start.layout.pins[island] { continue }
    var nudged = copy start, dragged = copy start
    others = start.puzzle.village.bridges.filter(bridge => not bridge.touches(island))
    (dx, dy, turn) = (rng.between(-400, 400), rng.between(-400, 400), rng.between(-30, 30))
    for _ in 0..10 {
      // A win ends the run.
      if nudged.is_moored() { _ = dragged.put_down() }
      dragged.pick_up(island)
      pose = dragged.layout.poses[island]
      goal = Pose(pose.x + dx, pose.y + dy, pose.degrees + turn)
      dragged.steer(goal)
      _ = nudged.nudge(island, dx, dy, turn)
      expect others.all(bridge => umpire.is_in_range(bridge, nudged.layout.poses))
      expect nudged.layout == dragged.layout and nudged.layout.poses[island] == goal
    }
  }
}

test "Undo keeps the last 1,000 steps" {
  set_time_limit(120s)
  var play = nearly_won(), undone = 0, redone = 0
  for _ in 0..1001 { _ = play.toggle_pin(0) }
  while play.undo() { undone += 1 }
  expect undone == 1000 and play.layout.pins[0]
  while play.redo() { redone += 1 }
  expect redone == 1000 and play.layout.pins[0]
}
