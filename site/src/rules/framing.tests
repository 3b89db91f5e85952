import ./pose { Pose }
import ./samples { square }

test "the frame goes round every rock, and is scaled by its tighter side" {
  rocks = [Rock(square(), Pose(0, 0)), Rock(square(), Pose(1400, -400))]
  bounds = bounds_of(rocks, 100)
  expect bounds == Bounds { left: -300, top: -700, right: 1700, bottom: 300 }
  expect bounds.middle() == Point { x: 700, y: -200 }
  expect bounds.scale_to_fit(1000.0, 1000.0) == 0.5 and bounds.scale_to_fit(1000.0, 250.0) == 0.25
  expect bounds.contains(bounds_of(rocks, 0)) and not bounds.contains(bounds_of(rocks, 101))
}
