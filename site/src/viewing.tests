// Panning and zooming, and how the view follows a move. For a group's moves, see grouping.tests.
import random
import test_tabs { css, open_tab, wait }
import ./helpers/looking { is_in_view, islands, pose_of, poses, selected, sky, target_of, view_box }
import ./helpers/opening { open }
import ./helpers/player { drop, grab, tap }
import ./rules/pose { Pose }

with test_tabs

test "dragging the sky moves only the view, and a button brings the village back" {
  tab = open_tab("/")
  (framed, before) = (view_box(tab), poses(tab))
  tab.point_at(css(".stage"), 5.0, 300.0)
  tab.pointer_down()
  tab.point_at(css(".stage"), 600.0, 300.0)
  drop(tab)
  expect view_box(tab) != framed and poses(tab) == before
  tab.click("Show all")
  wait(1s)
  expect view_box(tab) == framed
}

test "over open sky the wheel zooms, and a view that the player chose outlasts a move" {
  tab = open_tab("/")
  (framed, before) = (view_box(tab), poses(tab))
  tap(tab, :keep)
  tab.scroll_by(sky(), 0.0, -200.0)
  zoomed = view_box(tab)
  expect zoomed != framed and poses(tab) == before
  tab.press("shift+down")
  wait(1s)
  expect view_box(tab) == zoomed
}

test "an island that's dropped half out of the window is brought back into view" {
  tab = open_tab("/")
  grab(tab, :pines)
  tab.point_at(css(".stage"), 2.0, 300.0)
  expect tab.bounding_box(target_of(:pines)).x < 0.0
  drop(tab)
  expect tab.bounding_box(target_of(:pines)).x > 0.0
}

test "after zooming in, Tab brings the island that it picks into view" {
  set_time_limit(120s)
  tab = open_tab("/?village=high_haven")
  for _ in 0..2 { tab.press_in("Zoom in", "enter") }
  expect not is_in_view(tab, :barn)
  tab.press_in("How to play", "tab")
  wait(1s)
  expect tab.is_focused(target_of(:barn)) and is_in_view(tab, :barn)
}

test "at any zoom, the island that a key picks, moves, pins or asks about is in view" {
  set_time_limit(180s)
  (width, height, zooms) = each([(1280, 800, 0), (1280, 800, 3), (360, 740, 2), (740, 360, 5)])
  tab = open_tab("/?village=windlass")
  tab.resize(width, height)
  tab.set_frame_rate(2)

  var rng = random.new(zooms)
  keys: List<Text> = ["tab", "shift+tab", "shift+left", "shift+down", "e", "p", "h"]
  for key in keys + keys {
    // The zoom buttons go by the middle of the view, and may leave the island outside it.
    tab.click("Show all")
    wait(2s)
    tab.focus(target_of(islands(tab)[rng.between(1, 5)]))
    for _ in 0..zooms {
      if tab.is_enabled("Zoom in") { tab.fire_event("Zoom in", "click") }
    }

    for _ in 0..if key is "shift+left" | "shift+down" { 6 } else { 1 } { tab.press(key) }
    wait(2s)
    expect selected(tab) is some(island) and is_in_view(tab, island)
  }
}

test "a key takes a zoomed view to an island that's out of sight, and the buttons don't" {
  tab = open(:larkrise)
  tap(tab, :keep)
  for _ in 0..3 { tab.click("Zoom in") }
  zoomed = view_box(tab)
  expect not is_in_view(tab, :keep)
  for button in ["Spin right", "Pin", "Unpin", "Undo", "Redo"] {
    tab.click(button)
    wait(1s)
    expect view_box(tab) == zoomed
  }

  tab.press("e")
  wait(1s)
  expect pose_of(tab, :keep) == Pose(-1127, -812, 287) and is_in_view(tab, :keep)
  expect view_box(tab).width == zoomed.width
}
