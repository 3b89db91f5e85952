// What a mouse can look at, a keyboard has to be able to look at too.
import test_tabs { BrowserTab, becomes_true, css, open_tab, wait }
import ./player { middle_of }

with test_tabs

fn bridge_list() -> Text { css("aside ul") }

fn tab_on_to(tab: BrowserTab, target: Str) {
  for _ in 0..30 {
    if tab.is_focused(target) { return }
    tab.press("tab")
  }

  panic("Tab doesn't reach it")
}

test "the down arrow in the list of bridges doesn't move the island that Tab passed last" {
  set_time_limit(120s)
  tab = open_tab("/?village=high_haven")
  start = middle_of(tab, 9)
  tab_on_to(tab, bridge_list())
  tab.press("down")
  expect middle_of(tab, 9) == start
}

test "on any screen, the keys scroll the list from end to end, and leave the game alone" {
  set_time_limit(180s)
  (width, height) = each([(1280, 800), (360, 740), (740, 360)])
  tab = open_tab("/?village=high_haven")
  tab.resize(width, height)
  tab_on_to(tab, bridge_list())
  panel = tab.bounding_box(css("aside"))

  for key in ["left", "right", "shift+left", "shift+right", "shift+up", "shift+down"] {
    tab.press(key)
  }

  for (key, row) in [("down", ".entry:last-child"), ("up", ".entry:first-child")] {
    for _ in 0..40 { tab.press(key) }
    expect becomes_true(5s, () => tab.bounding_box(css(row)).overlaps(panel))
    expect tab.is_disabled("Undo")
  }
}

fn is_in_view(tab: BrowserTab, island: Int) -> Bool {
  (shore, stage) =
    (tab.bounding_box(css("#island-{island} .shore")), tab.bounding_box(css(".stage")))
  (x, y) = (shore.x + shore.width / 2.0 - stage.x, shore.y + shore.height / 2.0 - stage.y)
  0.0 < x < stage.width and 0.0 < y < stage.height
}

test "after zooming in, Tab brings the island that it picks into view" {
  set_time_limit(120s)
  tab = open_tab("/?village=high_haven")
  for _ in 0..2 { tab.press_in("Zoom in", "enter") }
  expect not is_in_view(tab, 0)
  tab.press_in("How to play", "tab")
  wait(1s)
  expect tab.is_focused(css("#island-0")) and is_in_view(tab, 0)
}
