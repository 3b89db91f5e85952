test "a pinned island stays put until it's unpinned" {
  var layout = Layout([Pose(0, 0), Pose(900, 0)])
  layout.toggle_pin(1)
  layout.move_to([Pose(5, 5, 5), Pose(7, 7, 7)])
  expect layout.poses == [Pose(5, 5, 5), Pose(900, 0)]

  layout.toggle_pin(1)
  layout.move_to([Pose(5, 5, 5), Pose(7, 7, 7)])
  expect layout.poses == [Pose(5, 5, 5), Pose(7, 7, 7)]
}
