// The game that's being played. Only this file can change it.
import router
import widgets/toasts
import ../rules/chapters { Chapter, Voyage }
import ../rules/layout { Layout }
import ../rules/logbook { SavedGame }
import ../rules/pose { Pose }
import ../rules/storm
import ../rules/survey { survey }
import ../rules/towing { Tow }
import ./saves

// A move that has begun and isn't over yet, such as a drag.
type Move { island: Int, before: Layout, tow: Tow }

pub var voyage = opening_voyage()
pub var puzzle = @voyage.puzzle()
pub var layout = saved_layout()
pub var selected: Int? = none

var move: Move? = none

pub live village = @puzzle.village
pub live found = survey(@village, @layout.poses)
pub live held = @move?.island

// The village that the address names, or else the one that was played last.
fn opening_voyage() -> Voyage {
  if Voyage.parse(router.query("village") else "", router.query("seed")) is some(named) {
    return named
  }

  saves.logbook.games.last()?.voyage else Chapter.first_light.voyage()
}

pub fn open(destination: Voyage) {
  put_back()
  @selected = none
  @voyage = destination
  @puzzle = destination.puzzle()
  @layout = saved_layout()
  save()
}

fn saved_layout() -> Layout { saves.logbook.game_for(@voyage)?.layout else scattered() }

fn scattered() -> Layout {
  (width, height) = Window.size()
  storm.scatter(@puzzle.village, @voyage.seed, if width >= height { :wide } else { :tall })
}

fn save() { saves.keep(SavedGame { voyage: @voyage, layout: @layout }) }

// While an island is held, it stays the selected one.
pub fn select(island: Int?) {
  if @move is none { @selected = island }
}

pub fn pick_up(island: Int) {
  if @move is not none { return }
  @selected = island
  @move = Move { island, before: @layout, tow: Tow(@village, @layout, @found, island) }
}

pub fn steer(pose: Pose) {
  island = @held else return
  if @layout.pins[island] { return explain_pin(island) }
  if edit @move is some(move) { @layout.move_to(move.tow.lead_to(pose)) }
}

// A drag tries to move the island many times a second, and it's enough to be told once.
action explain_pin(island: Int) {
  skip if running for island

  toasts.show("{@village.name_of(island)} is pinned. Unpin it to move it.", duration: 3s)
  await sleep(3s)
}

pub fn toggle_pin() {
  island = @selected else return
  if @move is not none { return }
  @layout.toggle_pin(island)
  save()
}

pub fn put_down() {
  if @move.take() is some(move) and move.before != @layout { save() }
}

// Gives up the move, and puts everything back as it was.
pub fn put_back() {
  if @move.take() is some(move) { @layout = move.before }
}

// Shifts or spins the selected island a little. During a drag, that's part of the same move.
pub fn nudge(dx: Int = 0, dy: Int = 0, degrees: Int = 0) {
  island = @selected else return
  is_own_move = @move is none
  pick_up(island)
  pose = @layout.poses[island]
  steer(Pose(pose.x + dx, pose.y + dy, pose.degrees + degrees))
  if is_own_move { put_down() }
}
