// Pinning an island, and what a pin stops.
import test_tabs { css, open_tab }
import ./helpers/looking { middle_of, poses, target_of }
import ./helpers/player { carry, pin, shifted, tap }

with test_tabs

test "a double click pins an island, and another unpins it" {
  tab = open_tab("/")
  for expected in [1, 0] {
    tap(tab, :keep)
    tab.double_click(target_of(:keep))
    expect tab.count(css(".pin")) == expected
  }
}

test "a pinned island can't be dragged or spun, and the page says why once" {
  tab = open_tab("/")
  (before, start) = (poses(tab), middle_of(tab, :pines))
  pin(tab, :pines)
  expect tab.count(css(".pin")) == 1 and tab.is_disabled("Spin left")
  carry(tab, :pines, shifted(start, 300, 0))
  tab.scroll_by(target_of(:pines), 0.0, 100.0)
  expect poses(tab) == before
  expect tab.count(css(".toast"), showing: "Pines is pinned") == 1

  tab.click("Unpin")
  carry(tab, :pines, shifted(start, 300, 0))
  expect tab.count(css(".pin")) == 0 and middle_of(tab, :pines) != start
}

test "a key that would move a pinned island says why it doesn't" {
  tab = open_tab("/")
  tab.focus(target_of(:keep))
  tab.press("p")
  expect tab.count(css(".toast")) == 0
  tab.press("left")
  expect tab.count(css(".toast"), showing: "Keep is pinned") == 1
}
