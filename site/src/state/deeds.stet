// The player's deeds, and what the view does after each. It stays as it is after any that isn't
// here, such as selecting an island, choosing a way to move or giving up a drag.
import widgets/dialog
import ../rules/chapters { Chapter, Voyage, seed_count }
import ./camera
import ./game

const wheel_pause = 400ms

// These show the whole village, even if the player had panned or zoomed.

pub fn go_to(voyage: Voyage) {
  game.open(voyage)
  camera.show_all_at_once()
}

pub fn go_to_another(chapter: Chapter) { go_to(Voyage { chapter, seed: Random.below(seed_count) }) }

pub action start_over() {
  skip if running

  detail = "The islands go back to where the storm left them. Undo brings them back."
  if await dialog.confirm("Start this village over?", detail: detail, accept: "Scatter them") {
    game.start_over()
    camera.show_all()
  }
}

pub fn admire_win() {
  game.select(none)
  camera.show_all()
}

// These widen the page's own view if they have to, but never shift one that the player chose.

pub fn undo() {
  game.undo()
  camera.keep_in_view()
}

pub fn redo() {
  game.redo()
  camera.keep_in_view()
}

// The deed was done in another tab.
pub fn catch_up() {
  if game.catch_up() { camera.keep_in_view() }
}

pub fn put_down_after_tap(is_double: Bool) {
  game.put_down()
  if is_double { game.toggle_pin() }
  camera.keep_in_view()
}

// These also take a chosen view to a group, whose members can be carried out of sight while the
// island in hand isn't.

pub fn put_down_after_drag() {
  carried = copy game.members
  game.put_down()
  camera.keep_in_view(group: carried)
}

pub fn spin_by_button(degrees: Int) {
  game.nudge(degrees: degrees)
  follow_spin()
}

// The view waits until the wheel stops, or the island would slip from under the pointer.
pub fn spin_by_wheel(island: Int, degrees: Int) {
  game.select(island)
  game.nudge(degrees: degrees)
  follow_wheel()
}

pub action follow_wheel() {
  restart if running

  await sleep(wheel_pause)
  follow_spin()
}

// An island that spins by itself stays where it was, so no view follows it.
fn follow_spin() {
  if game.held is none and game.members.size > 1 { camera.keep_in_view(group: copy game.members) }
}

// Keys can't pan the sky, so these take a chosen view to the selected island too.

pub fn nudge_by_key(dx: Int = 0, dy: Int = 0, degrees: Int = 0) {
  game.nudge(dx: dx, dy: dy, degrees: degrees)
  follow_selected(group: copy game.members)
}

pub fn pin_by_key() {
  game.toggle_pin()
  follow_selected()
}

// The focus has already selected the island.
pub fn pick_by_tab() { follow_selected() }

// It's the same by the button as by the key.
pub fn take_hint() {
  game.take_hint()
  follow_selected()
}

fn follow_selected(group: [Int] = []) {
  if game.held is none { camera.keep_in_view(group: group, island: game.selected) }
}

// These don't move the view, and picking up stops one that's on its way.

pub fn pin_by_button() { game.toggle_pin() }

pub fn pick_up(island: Int) {
  camera.hold_still()
  game.pick_up(island)
}
