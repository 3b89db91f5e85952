import test_tabs { css, open_tab }

with test_tabs

test "every island is drawn inside the sky" {
  tab = open_tab("/")
  boxes = tab.bounding_boxes(css(".shore"))
  expect boxes.size == 3
  expect boxes.all(it => it.x > 0.0 and it.x + it.width < tab.bounding_box(css(".stage")).width)
  expect boxes.all(it => it.y > 0.0 and it.y + it.height < 800.0)
}

test "each bridge has two posts with its letter" {
  tab = open_tab("/")
  letters = tab.texts(css(".post"))
  expect letters[..6] == ["A", "A", "B", "B", "C", "C"]
  expect letters.size == 2 * tab.count(css(".bridge"))
}

test "each island has a name of its own" {
  names = open_tab("/").texts(css(".name"))
  expect Set.of(names).size == 3
}
