import ./chapters { Chapter }

fn extent(values: [Int]) -> Int { (values.max() else 0) - (values.min() else 0) }

test "a storm leaves no bridge usable, no island on another and none pinned" {
  village = each(Chapter.all).voyage().puzzle().village
  for seed in 0..10 {
    layout = scatter(village, seed, :wide)
    found = survey(village, layout.poses)
    expect found.usable_count() == 0 and found.overlapping.is_empty() and not layout.pins.has(true)
  }
}

test "the islands are strewn the long way of the screen" {
  village = Chapter.mares_tail.voyage().puzzle().village
  shape = each(Shape.all)
  poses = scatter(village, 1, shape).poses
  is_wider = extent(poses.map(it => Int(it.x))) > extent(poses.map(it => Int(it.y)))
  expect is_wider == (shape == :wide)
}
