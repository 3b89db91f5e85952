// Going from one village to another. The address names the village, so it can be sent to a friend.
import router
import ../rules/chapters { Chapter, Voyage, seed_count }
import ./camera
import ./game

pub fn go_to(voyage: Voyage) {
  game.open(voyage)
  camera.show_all_at_once()
  router.replace("?village={voyage.chapter.name}&seed={voyage.seed}")
}

pub fn go_to_another(chapter: Chapter) { go_to(Voyage { chapter, seed: Random.below(seed_count) }) }
