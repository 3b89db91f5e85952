// A puzzle is a village that's known to be winnable, because it comes with a layout that wins.
import ./pose { Pose }
import ./survey { survey }
import ./village { Village }

// The solution is only for hints. Any other layout that passes the survey wins as well.
pub type Puzzle { pub readonly village: Village, pub readonly solution: List<Pose> }
  claim @solution.size == @village.islands.size
  claim survey(@village, @solution).is_won()

pub fn Puzzle.of(village: Village, solution: List<Pose>) -> Puzzle? {
  if solution.size != village.islands.size { return none }
  if not survey(village, solution).is_won() { return none }
  Puzzle { village, solution }
}
