// The keys, for the islands and for the list of bridges.
import test_tabs { BrowserTab, becomes_true, css, open_tab }
import ./helpers/layouts { first_light_with }
import ./helpers/looking { middle_of, pose_of, target_of }
import ./helpers/opening { resume }
import ./helpers/player { drop, grab, point_at, shifted, tap }
import ./rules/pose { Pose }

with test_tabs

fn bridge_list() -> Text { css("aside ul") }

fn tab_on_to(tab: BrowserTab, target: Str) {
  for _ in 0..30 {
    if tab.is_focused(target) { return }
    tab.press("tab")
  }

  panic("Tab doesn't reach it")
}

test "the down arrow in the list of bridges doesn't move the island that Tab passed last" {
  set_time_limit(120s)
  tab = open_tab("/?village=high_haven")
  start = middle_of(tab, :pond)
  tab_on_to(tab, bridge_list())
  tab.press("down")
  expect middle_of(tab, :pond) == start
}

test "on any screen, the keys scroll the list from end to end, and leave the game alone" {
  set_time_limit(180s)
  (width, height) = each([(1280, 800), (360, 740), (740, 360)])
  tab = open_tab("/?village=high_haven")
  tab.resize(width, height)
  tab_on_to(tab, bridge_list())
  panel = tab.bounding_box(css("aside"))

  for key in ["left", "right", "shift+left", "shift+right", "shift+up", "shift+down"] {
    tab.press(key)
  }

  for (key, row) in [("down", ".entry:last-child"), ("up", ".entry:first-child")] {
    for _ in 0..40 { tab.press(key) }
    expect becomes_true(5s, () => tab.bounding_box(css(row)).overlaps(panel))
    expect tab.is_disabled("Undo")
  }
}

test "the keys do what the help says" {
  tab = open_tab("/")
  start = pose_of(tab, :pond)
  tab.focus(target_of(:pines))
  for key in ["tab", "left", "shift+up", "shift+e", "q"] { tab.press(key) }
  moved = Pose(start.x - 20, start.y - 100, start.degrees + 12)
  expect pose_of(tab, :pond) == moved

  tab.press("p")
  tab.press("right")
  expect pose_of(tab, :pond) == moved and tab.attribute(target_of(:pond), "aria-pressed") == "true"
  tab.press("enter")
  expect tab.attribute(target_of(:pond), "aria-pressed") == "false"

  for _ in 0..3 { tab.press("ctrl+z") }
  expect pose_of(tab, :pond) == start
  tab.press("ctrl+shift+z")
  tab.press("escape")
  tab.press("down")
  expect pose_of(tab, :pond) == moved and tab.count(css(".ring")) == 0
}

test "a village can be won by the keyboard alone" {
  tab = resume(:first_light, first_light_with(keep: Pose(486, -1553)))
  tab.focus(target_of(:keep))
  for _ in 0..5 { tab.press("shift+down") }
  expect tab.is_visible("First Light is moored!")
}

test "Escape or Undo gives up a drag, along with any spin during it" {
  tab = open_tab("/")
  start = pose_of(tab, :pines)
  grab(tab, :pines)
  tab.press("e")
  point_at(tab, shifted(start.middle(), 300, 100))
  expect pose_of(tab, :pines).degrees == (start.degrees + 3) % 360
    and middle_of(tab, :pines) != start.middle()
  tab.press(each("escape", "ctrl+z"))
  point_at(tab, shifted(start.middle(), 400, 100))
  drop(tab)
  expect pose_of(tab, :pines) == start and tab.is_disabled("Undo")
}

test "keys don't reach the islands while the help is open" {
  tab = open_tab("/")
  start = pose_of(tab, :pines)
  tap(tab, :pines)
  tab.click("How to play")
  expect tab.has_text(css("dialog"), "Any layout wins")
  tab.press("e")
  tab.click("Close")
  expect pose_of(tab, :pines) == start
}
