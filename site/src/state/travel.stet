// The changes to the game that the camera has to follow.
import router
import widgets/dialog
import ../rules/chapters { Chapter, Voyage, seed_count }
import ./camera
import ./game

// The address names the village, so that it can be sent to a friend.
task name_the_village {
  restart on game.voyage

  router.replace("?village={game.voyage.chapter.name}&seed={game.voyage.seed}")
}

pub fn go_to(voyage: Voyage) {
  game.open(voyage)
  camera.show_all_at_once()
}

pub fn go_to_another(chapter: Chapter) { go_to(Voyage { chapter, seed: Random.below(seed_count) }) }

pub fn catch_up() {
  if game.catch_up() { camera.keep_all_in_view() }
}

pub action start_over() {
  skip if running

  detail = "The islands go back to where the storm left them. Undo brings them back."
  if await dialog.confirm("Start this village over?", detail: detail, accept: "Scatter them") {
    game.start_over()
    camera.show_all()
  }
}

pub fn spin(degrees: Int) {
  game.nudge(degrees: degrees)
  camera.keep_group_in_view(copy game.members)
}

pub fn take_hint() {
  game.take_hint()
  camera.keep_selected_in_view()
}

pub fn undo() {
  game.undo()
  camera.keep_all_in_view()
}

pub fn redo() {
  game.redo()
  camera.keep_all_in_view()
}
