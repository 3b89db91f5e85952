// The game that's being played. Only this file can change it.
import ../rules/chapters { Chapter }
import ../rules/storm
import ../rules/survey { survey }

pub var voyage = Chapter.windlass.voyage()
pub var puzzle = @voyage.puzzle()
pub var layout = storm.scatter(@puzzle.village, @voyage.seed, window_shape())

pub live village = @puzzle.village
pub live found = survey(@village, @layout.poses)

fn window_shape() -> storm.Shape {
  (width, height) = Window.size()
  if width >= height { :wide } else { :tall }
}
