import ./samples { squares }

fn pair_apart(distance: Int) -> Survey {
  survey(squares(2, [(0, 1)]), [Pose(0, 0), Pose(distance, 0)])
}

test "a bridge is taut from its length less its slack up to its length, to the last unit" {
  tensions = [799, 800, 1000, 1001, 1100, 1101].map(x => pair_apart(x).spans[0].tension)
  expect tensions == [:drooping, :taut, :taut, :straining, :straining, :snapped]
  expect [799, 800, 1000, 1001].map(x => pair_apart(x).is_won()) == [false, true, true, false]
}

test "the gap is measured in a straight line between the posts" {
  village = squares(2, [(0, 1)])
  expect survey(village, [Pose(0, 0), Pose(900, 300)]).is_won()
  expect not survey(village, [Pose(0, 0), Pose(900, 301)]).is_won()
}

test "a third island blocks a bridge that would otherwise fit" {
  village = squares(3, [(0, 1)])
  blocked = survey(village, [Pose(0, 0), Pose(1000, 0), Pose(500, 200)])
  expect blocked.spans[0].tension == :taut and blocked.spans[0].blockers == [2]
  expect blocked.usable_count() == 0 and not blocked.is_won()
  expect survey(village, [Pose(0, 0), Pose(1000, 0), Pose(500, 201)]).is_won()
}

test "a bridge can't double back across its own island" {
  found = survey(squares(2, [(0, 1)]), [Pose(0, 0), Pose(500, 0, 180)])
  expect found.spans[0].tension == :taut and found.spans[0].blockers == [1]
}

test "islands that overlap don't win, even with every bridge usable" {
  found = survey(squares(3, [(0, 1)]), [Pose(0, 0), Pose(900, 0), Pose(1200, 0)])
  expect found.usable_count() == 1 and found.overlapping == [1, 2] and not found.is_won()
}

test "a layout wins wherever it is and whichever way it faces" (whole: Pose) {
  frame = Pose(whole.x / 2, whole.y / 2, whole.degrees)
  east = frame.place(Point { x: 900 })
  expect survey(squares(2, [(0, 1)]), [frame, Pose(east.x, east.y, frame.degrees)]).is_won()
}
