// What a mouse can look at, a keyboard has to be able to look at too.
import random
import test_tabs { BrowserTab, becomes_true, css, open_tab, wait }
import ./helpers/looking { is_in_view, islands, middle_of, selected, target_of }

with test_tabs

fn bridge_list() -> Text { css("aside ul") }

fn tab_on_to(tab: BrowserTab, target: Str) {
  for _ in 0..30 {
    if tab.is_focused(target) { return }
    tab.press("tab")
  }

  panic("Tab doesn't reach it")
}

test "the down arrow in the list of bridges doesn't move the island that Tab passed last" {
  set_time_limit(120s)
  tab = open_tab("/?village=high_haven")
  start = middle_of(tab, :pond)
  tab_on_to(tab, bridge_list())
  tab.press("down")
  expect middle_of(tab, :pond) == start
}

test "on any screen, the keys scroll the list from end to end, and leave the game alone" {
  set_time_limit(180s)
  (width, height) = each([(1280, 800), (360, 740), (740, 360)])
  tab = open_tab("/?village=high_haven")
  tab.resize(width, height)
  tab_on_to(tab, bridge_list())
  panel = tab.bounding_box(css("aside"))

  for key in ["left", "right", "shift+left", "shift+right", "shift+up", "shift+down"] {
    tab.press(key)
  }

  for (key, row) in [("down", ".entry:last-child"), ("up", ".entry:first-child")] {
    for _ in 0..40 { tab.press(key) }
    expect becomes_true(5s, () => tab.bounding_box(css(row)).overlaps(panel))
    expect tab.is_disabled("Undo")
  }
}

test "after zooming in, Tab brings the island that it picks into view" {
  set_time_limit(120s)
  tab = open_tab("/?village=high_haven")
  for _ in 0..2 { tab.press_in("Zoom in", "enter") }
  expect not is_in_view(tab, :barn)
  tab.press_in("How to play", "tab")
  wait(1s)
  expect tab.is_focused(target_of(:barn)) and is_in_view(tab, :barn)
}

test "at any zoom, the island that a key picks, moves, pins or asks about is in view" {
  set_time_limit(180s)
  (width, height, zooms) = each([(1280, 800, 0), (1280, 800, 3), (360, 740, 2), (740, 360, 5)])
  tab = open_tab("/?village=windlass")
  tab.resize(width, height)
  tab.set_frame_rate(2)

  var rng = random.new(zooms)
  keys: List<Text> = ["tab", "shift+tab", "shift+left", "shift+down", "e", "p", "h"]
  for key in keys + keys {
    // The zoom buttons go by the middle of the view, and may leave the island outside it.
    tab.click("Show all")
    wait(2s)
    tab.focus(target_of(islands(tab)[rng.between(1, 5)]))
    for _ in 0..zooms {
      if tab.is_enabled("Zoom in") { tab.fire_event("Zoom in", "click") }
    }

    for _ in 0..if key is "shift+left" | "shift+down" { 6 } else { 1 } { tab.press(key) }
    wait(2s)
    expect selected(tab) is some(island) and is_in_view(tab, island)
  }
}
