// A game in progress. Its fields can only be changed here, so its claims cover every drag, key,
// button and hint, including any that's added later.
import ./chapters { Voyage }
import ./group { Formation, Group, Skip, gather }
import ./hint { Hint, hint }
import ./history { Direction, History }
import ./layout { Layout, holds_pinned }
import ./logbook { Logbook }
import ./move { Move, Way, follows_way, is_lawful }
import ./pose { Pose }
import ./puzzle { Puzzle }
import ./rock { Rock, share_ground }
import ./storm { Shape }
import ./survey { Survey, is_in_range, survey }
import ./towing { spares_ties }
import ./village { Village }

part lemmas/restarting
part lemmas/sparing

// `has_stayed_won` is true while the layout has won at every moment since the drag began.
type Drag { move: Move, has_stayed_won: Bool }

pub type Play {
  pub readonly voyage: Voyage,
  pub readonly puzzle: Puzzle,
  pub readonly layout: Layout,
  pub readonly found: Survey,
  pub readonly is_aided: Bool,
  pub readonly way: Way = :tow,
  history: History = History(),
  formation: Formation = Formation(),
  drag: Drag? = none,

  // The latest step, if it's a run of nudges that the next one to its leader would take up again.
  // It outlasts a drag that comes to nothing.
  run: Move? = none,
}
  claim @layout.poses.size == @puzzle.village.islands.size == @voyage.chapter.islands
  claim not @puzzle.village.bridges.is_empty()

  // The verdict is never out of date.
  claim @found == survey(@puzzle.village, @layout.poses)
  claim @found.rocks.size == @layout.poses.size
    and @found.spans.size == @puzzle.village.bridges.size

  // Nothing changes an island's shape, or a bridge's posts, length or slack.
  claim every method { @voyage == old @voyage and @puzzle == old @puzzle }

  // Only going back to another layout can shift a pinned island, or pull a pin unasked.
  claim every pub method except [undo, redo, start_over] { holds_pinned(old @layout, @layout) }
  claim every pub method except [undo, redo, start_over, toggle_pin] {
    @layout.pins == old @layout.pins
  }

  // A run of nudges keeps the rules of a drag, from its first nudge to its last.
  claim if @drag is some(drag) { is_lawful(drag.move, @way, @puzzle.village, @layout) }
  claim if @run is some(run) {
    is_lawful(run, @way, @puzzle.village, @drag?.move.before else @layout)
  }

  // A drag's members are settled when it begins, and only a choice changes the way to move.
  claim every pub method {
    if old @drag is some(was) and @drag is some(drag) { drag.move.group == was.move.group }
  }
  claim every method except [choose] { @way == old @way }

  // Nothing that's done with an island in hand changes the layout that it would be put back to.
  claim every pub method {
    if @held() is not none { @layout_at_rest() == old @layout_at_rest() }
  }

  // Only a hint goes on the record, and only starting over clears it. Undo and Redo can repeat
  // those, and do no more.
  claim every method except [take_hint, start_over, undo, redo, retrace] {
    @is_aided == old @is_aided
  }

  // A game that has never had a hint never has one on its record, whatever is undone or redone.
  claim every method except [take_hint] {
    if is_unhinted(old self) { is_unhinted(self) }
  }

  // Only Start over marks a step as one, and a step with that mark always leads to the storm's
  // layout.
  claim every pub method except [start_over] {
    @history.start_overs() <= old @history.start_overs()
  }
  claim every step in @history.future {
    if step.is_start_over { is_scattered(step.layout, @puzzle, @voyage) }
  }
  claim every i, step in @history.past {
    if step.is_start_over {
      is_scattered(
        @history.past.get(i + 1)?.layout else @drag?.move.before else @layout,
        @puzzle,
        @voyage,
      )
    }
  }
  claim if @run is not none { @history.past.last()?.is_start_over == false }

  // A village doesn't become moored while an island is being carried.
  claim if @drag is some(drag) and drag.has_stayed_won { @found.is_won() }
  claim every pub method {
    if old @held() is not none and @held() is not none and @is_moored() { old @is_moored() }
  }

// There's no hint on the record, nor in any step that Undo or Redo could take.
spec fn is_unhinted(play: Play) -> Bool {
  not play.is_aided
    and (every step in play.history.past { not step.is_aided })
    and every step in play.history.future { not step.is_aided }
}

spec fn is_scattered(layout: Layout, puzzle: Puzzle, voyage: Voyage) -> Bool {
  any shape: Shape { layout == storm.scatter(puzzle.village, voyage.seed, shape) }
}

// Takes up the saved game, or else begins with a storm.
pub fn Play.new(voyage: Voyage, logbook: Logbook, shape: Shape) -> Play {
  claim result.voyage == voyage and result.puzzle == voyage.puzzle() and result.held() is none
  claim match logbook.game_for(voyage) {
    some(saved) => result.layout == saved.layout and result.is_aided == saved.is_aided
    none => not result.found.is_won() and not result.is_aided
  }

  claim is_unhinted(result) == not result.is_aided and result.history.start_overs() == 0

  puzzle = voyage.puzzle()
  saved = logbook.game_for(voyage)
  layout = saved?.layout else storm.scatter(puzzle.village, voyage.seed, shape)
  found = survey(puzzle.village, layout.poses)
  Play { voyage, puzzle, layout, found, is_aided: saved?.is_aided else false }
}

pub fn Play.held(self) -> Int? { @drag?.move.group.leader }
pub fn Play.layout_at_rest(self) -> Layout { @drag?.move.before else @layout }
pub fn Play.can_undo(self) -> Bool { not @history.past.is_empty() }
pub fn Play.can_redo(self) -> Bool { not @history.future.is_empty() }

// The group that this island would move now. It only has members while Group is chosen.
pub fn Play.group(self, island: Int) -> Group {
  if @drag is some(drag) and @held() == island { return drag.move.group }
  if @run is some(run) and run.group.leader == island { return run.group }
  @fresh_group(island)
}

fn Play.fresh_group(self, leader: Int) -> Group {
  if @way != :group {
    return Group { leader, members: List.filled(@layout.pins.size, false) }
  }

  Group { leader, members: gather(@puzzle.village, @found, @layout.pins, leader) }
}

fn Play.fresh_move(self, leader: Int) -> Move {
  Move(@fresh_group(leader), @puzzle.village, @layout, @found)
}

// Whether the village is as the storm left it, on a screen of either shape.
pub fn Play.is_untouched(self) -> Bool {
  not @is_aided
    and Shape.all.any(shape => @layout == storm.scatter(@puzzle.village, @voyage.seed, shape))
}

// A win counts once the island is put down, and not while it's only being carried past.
pub fn Play.is_moored(self) -> Bool {
  claim if result { survey(@puzzle.village, @layout.poses).is_won() }
  claim if @held() is none { result == survey(@puzzle.village, @layout.poses).is_won() }

  @found.is_won() and (@drag?.has_stayed_won else true)
}

// Changes the layout as part of the drag, or else of the latest step.
fn Play.lay_out(edit self, take layout: Layout) {
  proved require match if @drag is none { @run } else { @drag?.move } {
    some(move) => is_lawful(move, @way, @puzzle.village, layout)
    none => @history.past.last()?.is_start_over == false
  }

  @found = survey(@puzzle.village, layout.poses)
  @layout = layout
  if not @found.is_won() and edit @drag is some(drag) { drag.has_stayed_won = false }
}

// Adds a step, which Undo will take back to the layout that's at rest now. It ends any run.
fn Play.add_step(edit self) {
  @run = none
  @history.record(@layout_at_rest(), @is_aided)
}

// Makes a change that's one step by itself, and returns whether it changed anything. It ends any
// run even if it didn't.
fn Play.step_to(edit self, take layout: Layout) -> ignorable Bool {
  proved require @drag is none
  claim @layout == layout and @drag is none and @run is none

  @run = none
  if layout == @layout { return false }
  @add_step()
  @lay_out(layout)
  true
}

// Gives up any drag, and clears the hint record. It's a step, unless the layout is the storm's
// already.
pub fn Play.start_over(edit self, shape: Shape) {
  claim @layout == storm.scatter(@puzzle.village, @voyage.seed, shape) and not @found.is_won()
  claim not @is_aided and @held() is none and @run is none
  claim if @layout == old @layout_at_rest() {
    identical(@history, old @history)
  } else {
    @can_undo() and not @can_redo()
  }

  @put_back()
  if @step_to(storm.scatter(@puzzle.village, @voyage.seed, shape)) { @history.mark_start_over() }
  @is_aided = false
}

// A change ends a run of nudges. It does nothing during a drag.
pub fn Play.choose(edit self, way: Way) {
  claim @way == if @held() is none { way } else { old @way }
  claim @layout == old @layout and identical(@history, old @history)

  if @drag is not none or way == @way { return }
  @way = way
  @run = none
}

pub fn Play.pick_up(edit self, island: Int) {
  claim @layout == old @layout and @held() == (old @held() else island)

  if @drag is not none { return }
  @drag = Drag { move: @fresh_move(island), has_stayed_won: @found.is_won() }
}

// Where a group has to skip the angle that a drag asks for, it stops short.
pub fn Play.steer(edit self, goal: Pose) {
  claim @held() == old @held()
  claim if @held() is none or @held() is some(island) and @layout.pins[island] {
    @layout == old @layout
  }

  island = @held() else return
  @drag_to(goal, Skip.short_of(@layout.poses[island].turn_to(goal)))
}

fn Play.drag_to(edit self, goal: Pose, skip: Skip) {
  edit drag = @drag else return
  led = drag.move.lead_to(edit @formation, @way, @puzzle.village, @layout, @found, goal, skip)
  @lay_out(led else return)
}

// Returns whether the drag changed anything.
pub fn Play.put_down(edit self) -> Bool {
  claim @layout == old @layout and @held() is none

  has_moved = @drag is some(drag) and drag.move.before != @layout
  if has_moved { @add_step() }
  @drag = none
  has_moved
}

// Gives up the drag, and puts everything back as it was.
pub fn Play.put_back(edit self) {
  claim @held() is none and @layout == old @layout_at_rest()

  before = copy @drag?.move.before else return
  @lay_out(before)
  @drag = none
}

// Shifts or spins an island a little, and returns whether that made or changed a step. A run of
// nudges to one island is one move and one step to undo, which a win ends. During a drag, a nudge
// is part of that drag.
pub fn Play.nudge(edit self, island: Int, dx: Int, dy: Int, degrees: Int) -> Bool {
  claim @held() == old @held()
  claim if @held() is none {
    follows_way(@way, @puzzle.village, old @group(island), old @layout, @layout)
  }

  pose = @layout.poses[island]
  goal = Pose(pose.x + dx, pose.y + dy, pose.degrees + degrees)

  // A group goes on past an angle that it has to skip, or the same key would never get it there.
  skip = Skip.beyond(degrees)
  if @held() is some(held) {
    if held == island { @drag_to(goal, skip) }
    false
  } else if @run?.group.leader == island {
    @continue_run(goal, skip)
  } else {
    @begin_run(island, goal, skip)
  }
}

// A nudge that moves nothing begins no run, and so doesn't end another island's.
fn Play.begin_run(edit self, island: Int, goal: Pose, skip: Skip) -> Bool {
  proved require @drag is none

  var run = @fresh_move(island)
  led = run.lead_to(edit @formation, @way, @puzzle.village, @layout, @found, goal, skip)
  layout = led else return false
  if layout == @layout { return false }
  @step_to(layout)
  if not @found.is_won() { @run = run }
  true
}

fn Play.continue_run(edit self, goal: Pose, skip: Skip) -> Bool {
  proved require @drag is none

  edit run = @run else return false
  led = run.lead_to(edit @formation, @way, @puzzle.village, @layout, @found, goal, skip)
  layout = led else return false
  has_moved = layout != @layout
  @lay_out(layout)
  if @found.is_won() { @run = none }
  has_moved
}

// Returns false, and does nothing, during a drag.
pub fn Play.toggle_pin(edit self, island: Int) -> Bool {
  claim result == (old @held() is none) and @layout.poses == old @layout.poses
  claim every i, is_pinned in @layout.pins {
    (is_pinned != old @layout.pins[i]) == (result and i == island)
  }

  if @drag is not none { return false }
  var layout = copy @layout
  layout.toggle_pin(island)
  @step_to(layout)
  true
}

// Blows one island to where it could go, unless it's pinned. Either way, the player has been
// helped.
pub fn Play.take_hint(edit self) -> Hint? {
  claim (result is none) == (old @held() is not none or old @found.is_won())
  claim @is_aided == (old @is_aided or result is not none)
  claim result is not none or identical(self, old self)
  claim every i, pose in @layout.poses {
    if result is some(advice) and advice.island == i and not @layout.pins[i] {
      pose == advice.to
    } else {
      pose == old @layout.poses[i]
    }
  }

  // No spot of an island that it has moved is on any other.
  claim every i, pose in @layout.poses {
    if pose != old @layout.poses[i] {
      every other, rock in @found.rocks { other == i or not share_ground(@found.rocks[i], rock) }
    }
  }

  if @drag is not none { return none }
  advice = try hint(@puzzle, @layout)
  @is_aided = true
  var layout = copy @layout
  layout.place_alone(advice.island, advice.to)
  @step_to(layout)
  prove every i, rock in @found.rocks { rock == Rock(@puzzle.village.islands[i], @layout.poses[i]) }
  advice
}

// Returns whether it took back a step. In the middle of a drag, it's the drag that's undone.
pub fn Play.undo(edit self) -> Bool {
  claim @is_aided or not old @is_aided

  if @drag is not none {
    @put_back()
    return false
  }

  @retrace(:back)
}

pub fn Play.redo(edit self) -> Bool {
  // It clears the record only by repeating a Start over.
  claim if old @is_aided and not @is_aided {
    old @history.future.last()?.is_start_over == true and is_scattered(@layout, @puzzle, @voyage)
  }

  @drag is none and @retrace(:forward)
}

// Goes to the far end of the nearest step that way, and returns false if there isn't one.
fn Play.retrace(edit self, direction: Direction) -> Bool {
  proved require @drag is none

  step = @history.retrace(direction, @layout, @is_aided) else return false
  repeats_start_over = direction == :forward and step.is_start_over
  @is_aided = step.is_aided or (@is_aided and not repeats_start_over)
  @run = none
  @found = survey(@puzzle.village, step.layout.poses)
  @layout = step.layout
  true
}
