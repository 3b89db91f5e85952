fn word(x: Int, y: Int) -> Label {
  Label { middle: Point { x, y }, half_width: 100, half_height: 20 }
}

test "a label with room stays put, and one without takes the shortest way out" {
  expect spread([]) == []
  expect spread([word(0, 0), word(200, 0), word(0, 40)]) == [word(0, 0), word(200, 0), word(0, 40)]
  expect spread([word(0, 0), word(50, -10)]) == [word(0, 0), word(50, -40)]
  expect spread([word(0, 0), word(-190, 5)]) == [word(0, 0), word(-200, 5)]
  expect spread([word(0, 0), word(0, 0), word(0, 0)]) == [word(0, 0), word(0, 40), word(0, -40)]
}

test "a heap of all the labels that a village can have is spread out close by" {
  placed = spread(List.filled(74, word(0, 0)))
  for i, label in placed {
    expect not placed[..i].any(other => label.covers(other))
    expect distance_squared(Point {}, label.middle) <= 800 * 800
  }
}
