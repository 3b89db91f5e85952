// Scatters a village, for the start of a game.
import random { Rng }
import ./layout { Layout }
import ./pose { Pose, pace }
import ./survey { Survey, survey }
import ./village { Village }

// The islands land in a patch of sky that suits the player's screen.
pub type Shape = wide | tall

// Each island lands somewhere in its own cell of a grid.
const cell_size = 14 * pace
const wander = 2 * pace

pub fn scatter(village: Village, seed: Int, shape: Shape) -> Layout {
  require not village.bridges.is_empty()
  claim result.poses.size == village.islands.size
  claim not survey(village, result.poses).is_won()

  var rng = random.stream(seed, 1)
  loop {
    poses = toss(village.islands.size, shape, edit rng)
    if is_undone(survey(village, poses)) { return Layout(poses) }
  }
}

fn is_undone(found: Survey) -> Bool {
  found.overlapping.is_empty() and found.spans.all(span => not span.is_usable())
}

fn toss(count: Size, shape: Shape, edit rng: Rng) -> List<Pose> {
  claim result.size == count

  rows = if count <= 8 { 2 } else { 3 }
  columns = count.ceil_div(rows)
  var cells = List.filled_by(rows * columns, cell => Int(cell))
  rng.shuffle(edit cells)

  var poses = List<Pose>()
  for i in 0..count {
    (row, column) = (cells[i] / columns, cells[i] % columns)

    // Each row is set off from the last, like bricks, which hides the grid.
    along =
      (4 * column + 2 * (row % 2) - 2 * columns + 1) * cell_size / 4 + rng.between(-wander, wander)
    across = (2 * row - rows + 1) * cell_size / 2 + rng.between(-wander, wander)
    degrees = rng.below(360)
    poses.push(
      if shape == :wide { Pose(along, across, degrees) } else { Pose(across, along, degrees) }
    )
  }

  poses
}
