// The page's address names the village, so that it can be sent to a friend.
import router
import ../rules/chapters { Voyage }
import ./game

// Returns none if the address names no village, or can't be read.
pub fn named_voyage() -> Voyage? {
  Voyage.parse(router.query("village") else "", router.query("seed"))
}

task name_the_village {
  restart on game.voyage

  router.replace("?village={game.voyage.chapter.name}&seed={game.voyage.seed}")
}
