// The page as a whole.
import test_tabs { css, open_tab }
import ./helpers/looking { islands }
import ./helpers/opening { desktop, mouse_screen, phone, sideways_phone, tab_on }
import ./helpers/player { tap }

with test_tabs

test "every island is drawn inside the sky" {
  tab = open_tab("/")
  boxes = tab.bounding_boxes(css(".shore"))
  expect boxes.size == 3
  expect boxes.all(it => it.x > 0.0 and it.x + it.width < tab.bounding_box(css(".stage")).width)
  expect boxes.all(it => it.y > 0.0 and it.y + it.height < 800.0)
}

test "each bridge has two posts with its letter" {
  tab = open_tab("/")
  letters = tab.texts(css(".post"))
  expect letters[..6] == ["A", "A", "B", "B", "C", "C"]
  expect letters.size == 2 * tab.count(css(".bridge"))
}

test "each island has a name of its own" {
  names = open_tab("/").texts(css(".name"))
  expect Set.of(names).size == 3
}

test "on a phone, held either way, nothing is cut off and the buttons cover no island" {
  tab = tab_on(each(phone, sideways_phone))
  tab.visit("/?village=high_haven&seed=123456")
  tap(tab, islands(tab)[0])
  expect not tab.overflows_horizontally(css("html, header, aside"))

  toolbar = tab.bounding_box(css(".toolbar"))
  expect not toolbar.overlaps(tab.bounding_box("Zoom in"))
  expect tab.bounding_boxes(css(".shore")).all(shore => not shore.overlaps(toolbar))
}

test "clicking, typing and reloading at random breaks nothing" {
  set_time_limit(120s)
  tab = open_tab("/")
  tab.set_frame_rate(5)
  tab.run_random_steps(60)
  expect tab.count(css(".island")) >= 3
}

test "the README's example moors First Light" {
  set_time_limit(120s)
  tab = tab_on(each(desktop, mouse_screen(900, 600)))
  tab.visit("/")
  expect tab.is_visible("0 of 3 bridges fit")
  tap(tab, :keep)
  for _ in 0..3 { tab.press("shift+e") }
  tap(tab, :pines)
  for (key, count) in [("shift+q", 9), ("shift+right", 2), ("shift+down", 5)] {
    for _ in 0..count { tab.press(key) }
  }

  expect tab.is_visible("1 of 3 bridges fit")
  tap(tab, :pond)
  for _ in 0..21 { tab.press("shift+left") }
  expect tab.is_visible("First Light is moored!")
}
