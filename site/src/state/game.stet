// The game that's being played. Only this file can change it.
import widgets/toasts
import ../rules/chapters { Chapter }
import ../rules/layout { Layout }
import ../rules/pose { Pose }
import ../rules/storm
import ../rules/survey { survey }
import ../rules/towing { Tow }

// A move that has begun and isn't over yet, such as a drag.
type Move { island: Int, before: Layout, tow: Tow }

pub var voyage = Chapter.first_light.voyage()
pub var puzzle = @voyage.puzzle()
pub var layout = storm.scatter(@puzzle.village, @voyage.seed, window_shape())
pub var selected: Int? = none

var move: Move? = none

pub live village = @puzzle.village
pub live found = survey(@village, @layout.poses)
pub live held = @move?.island

fn window_shape() -> storm.Shape {
  (width, height) = Window.size()
  if width >= height { :wide } else { :tall }
}

// While an island is held, it stays the selected one.
pub fn select(island: Int?) {
  if @move is none { @selected = island }
}

pub fn pick_up(island: Int) {
  if @move is not none { return }
  @selected = island
  @move = Move { island, before: @layout, tow: Tow(@village, @layout, @found, island) }
}

pub fn steer(pose: Pose) {
  island = @held else return
  if @layout.pins[island] { return explain_pin(island) }
  if edit @move is some(move) { @layout.move_to(move.tow.lead_to(pose)) }
}

// A drag tries to move the island many times a second, and it's enough to be told once.
action explain_pin(island: Int) {
  skip if running for island

  toasts.show("{@village.name_of(island)} is pinned. Unpin it to move it.", duration: 3s)
  await sleep(3s)
}

pub fn toggle_pin() {
  if @move is none and @selected is some(island) { @layout.toggle_pin(island) }
}

pub fn put_down() { @move = none }

// Gives up the move, and puts everything back as it was.
pub fn put_back() {
  if @move.take() is some(move) { @layout = move.before }
}

// Shifts or spins the selected island a little. During a drag, that's part of the same move.
pub fn nudge(dx: Int = 0, dy: Int = 0, degrees: Int = 0) {
  island = @selected else return
  is_own_move = @move is none
  pick_up(island)
  pose = @layout.poses[island]
  steer(Pose(pose.x + dx, pose.y + dy, pose.degrees + degrees))
  if is_own_move { put_down() }
}
