// The game that's being played. Only this file can change it.
import router
import extra/undo { History }
import widgets/toasts
import ../rules/chapters { Chapter, Voyage }
import ../rules/hint { hint }
import ../rules/layout { Layout }
import ../rules/logbook { SavedGame }
import ../rules/pose { Pose }
import ../rules/storm
import ../rules/survey { survey }
import ../rules/swing { Group, untied }
import ../rules/towing { Tow }
import ./flight
import ./saves

// A move that has begun and isn't over yet, such as a drag.
type Move { island: Int, before: Layout, has_stayed_won: Bool, tow: Tow }

pub var voyage = opening_voyage()
pub var puzzle = @voyage.puzzle()
pub var layout = saved_layout()
pub var is_aided = was_aided()
pub var selected: Int? = none

var move: Move? = none
var history = History<Layout>.new()

// The island that the latest step nudged, if that's all that it did.
var last_nudged: Int? = none

pub live village = @puzzle.village

// What's drawn, which is the layout unless it's in flight.
pub live poses = flight.drawn(@layout.poses)
pub live found = survey(@village, @poses)

// A win counts once the island is put down, and not while it's only being carried past.
pub live is_moored = @found.is_won() and flight.is_over and (@move?.has_stayed_won else true)

pub live is_nearly_moored = swing.do_most_fit(@found) and not @found.is_won()

pub live swinging: List<Group> = if @is_nearly_moored {
  swing.swinging_groups(swing.usable_links(@village, @found), @layout.pins)
} else {
  []
}

// The islands that nothing holds at all: no pin, no bridge and not the player.
pub live drifting = untied(@village, @found).filter(i => not @layout.pins[i] and @selected != i)

pub live held = @move?.island
pub live can_undo = @history.can_undo()
pub live can_redo = @history.can_redo()

// The village that the address names, or else the one that was played last.
fn opening_voyage() -> Voyage {
  if Voyage.parse(router.query("village") else "", router.query("seed")) is some(named) {
    return named
  }

  saves.logbook.games.last()?.voyage else Chapter.first_light.voyage()
}

pub fn open(destination: Voyage) {
  @voyage = destination
  @puzzle = destination.puzzle()
  @is_aided = was_aided()
  begin(saved_layout())
}

pub fn start_over() {
  before = copy @layout.poses
  @is_aided = false
  begin(scattered())
  flight.take_off(before)
}

fn begin(start: Layout) {
  @move = none
  @selected = none
  @layout = start
  @history.clear()
  settle()
}

fn saved_layout() -> Layout { saves.logbook.game_for(@voyage)?.layout else scattered() }

fn was_aided() -> Bool { saves.logbook.game_for(@voyage)?.is_aided else false }

fn scattered() -> Layout {
  (width, height) = Window.size()
  storm.scatter(@puzzle.village, @voyage.seed, if width >= height { :wide } else { :tall })
}

// Every change to the layout ends here, once it's over.
fn settle() {
  flight.land()
  @last_nudged = none
  saves.keep(SavedGame { voyage: @voyage, layout: @layout, is_aided: @is_aided })
  if @found.is_won() {
    saves.honor(@voyage.chapter, if @is_aided { :moored } else { :unaided })
  }
}

// While an island is held, it stays the selected one.
pub fn select(island: Int?) {
  if @move is none { @selected = island }
}

pub fn pick_up(island: Int) {
  if @move is not none { return }
  flight.land()
  @selected = island
  @move = Move {
    island,
    before: @layout,
    has_stayed_won: @found.is_won(),
    tow: Tow(@village, @layout, @found, island),
  }
}

pub fn steer(pose: Pose) {
  island = @held else return
  if @layout.pins[island] { return explain_pin(island) }
  if edit @move is some(move) { @layout.move_to(move.tow.lead_to(pose)) }
  if not @found.is_won() and edit @move is some(move) { move.has_stayed_won = false }
}

// A drag tries to move the island many times a second, and it's enough to be told once.
action explain_pin(island: Int) {
  skip if running for island

  toasts.show("{@village.name_of(island)} is pinned. Unpin it to move it.", duration: 3s)
  await sleep(3s)
}

pub fn toggle_pin() {
  island = @selected else return
  if @move is not none { return }
  @history.change(edit @layout, it => it.toggle_pin(island))
  settle()
}

pub fn put_down() {
  before = @move.take()?.before else return
  if before == @layout { return }
  @history.record(before)
  settle()
}

// Gives up the move, and puts everything back as it was.
pub fn put_back() {
  if @move.take() is some(move) { @layout = move.before }
}

// Shifts or spins the selected island a little. A run of nudges to one island is one step to undo,
// and during a drag they're part of that move.
pub fn nudge(dx: Int = 0, dy: Int = 0, degrees: Int = 0) {
  island = @selected else return
  pose = @layout.poses[island]
  goal = Pose(pose.x + dx, pose.y + dy, pose.degrees + degrees)
  if @move is not none { return steer(goal) }

  pick_up(island)
  steer(goal)
  before = @move.take()?.before else return
  if before == @layout { return }
  if @last_nudged != island { @history.record(before) }
  settle()
  @last_nudged = island
}

// Blows one island to where it could go, or else points out a pin that's in the way.
pub fn take_hint() {
  if @move is not none { return }
  advice = hint(@puzzle, @layout) else return
  before = copy @layout.poses
  @is_aided = true
  @selected = advice.island
  @history.change(edit @layout, it => it.place_alone(advice.island, advice.to))
  settle()
  if @layout.pins[advice.island] {
    toasts.show("The wind would move {@village.name_of(advice.island)}. Unpin it, and ask again.")
  } else {
    flight.take_off(before)
  }
}

// In the middle of a drag, it's the drag that's undone.
pub fn undo() {
  if @move is not none { return put_back() }
  if @history.undo(edit @layout) { settle() }
}

pub fn redo() {
  if @move is none and @history.redo(edit @layout) { settle() }
}
