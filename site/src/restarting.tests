// Start over, which is a step that Undo takes back.
import test_tabs { BrowserTab, css, open_tab, wait }
import ./helpers/layouts { larkrise_but_keep, larkrise_with, with_island_at }
import ./helpers/looking { fitting, is_all_in_view, middle_of, pinned, pose_of, poses, target_of }
import ./helpers/opening { mouse_screen, open, resume }
import ./helpers/player { carry, drop, grab, pin, point_at, shifted }
import ./rules/geometry { Point }
import ./rules/pose { Pose }
import ./rules/samples { moored_larkrise }

with test_tabs

// Where the storm leaves Larkrise, on a wide screen.
const storm: List<Pose> = [
  Pose(911, 757, 50), Pose(408, -703, 0), Pose(-1127, -812, 274), Pose(-421, 519, 297),
]

fn start_over(tab: BrowserTab) {
  tab.click("Start over")
  tab.click("Scatter them")
  wait(1s)
}

test "one Undo takes back Start over, more go on through the earlier steps, and Redo doesn't ask" {
  tab = resume(:larkrise, larkrise_but_keep)
  expect fitting(tab) == "ACD"
  tab.press_in(target_of(:pond), "p")
  for _ in 0..3 { tab.press_in(target_of(:keep), "shift+right") }
  start_over(tab)
  expect poses(tab) == storm and pinned(tab) == []

  tab.click("Undo")
  expect poses(tab) == larkrise_with(keep: Pose(4300, 0)) and pinned(tab) == [:pond]
  wait(1s)
  expect is_all_in_view(tab)
  tab.click("Undo")
  expect poses(tab) == larkrise_but_keep and pinned(tab) == [:pond]
  tab.click("Undo")
  expect poses(tab) == larkrise_but_keep and pinned(tab) == [] and tab.is_disabled("Undo")

  for _ in 0..3 { tab.click("Redo") }
  expect poses(tab) == storm and pinned(tab) == [] and tab.is_disabled("Redo")
  expect not tab.is_visible("Scatter them")
}

test "an Undo that comes while the view is still closing in on the storm leaves no island out" {
  tab = resume(:larkrise, larkrise_but_keep)
  tab.set_frame_rate(60)
  tab.click("Start over")
  tab.click("Scatter them")
  wait(each(0ms, 60ms, 200ms))
  tab.press("ctrl+z")
  wait(1s)
  expect poses(tab) == larkrise_but_keep and is_all_in_view(tab)
}

test "a fresh try is undone back to the first, which is then the one that's saved" {
  tab = resume(:larkrise, larkrise_but_keep)
  start_over(tab)
  tab.press_in(target_of(:keep), "shift+right")
  expect poses(tab) == with_island_at(:larkrise, storm, :keep, Pose(-1027, -812, 274))
  tab.click("Undo")
  expect poses(tab) == storm
  tab.click("Undo")
  expect poses(tab) == larkrise_but_keep
  tab.press_in(target_of(:mill), "p")
  expect tab.is_disabled("Redo")
  tab.reload()
  expect poses(tab) == larkrise_but_keep and pinned(tab) == [:mill] and tab.is_disabled("Undo")
}

test "starting over from the storm adds no step, and leaves what can be redone" {
  tab = open(:larkrise)
  start_over(tab)
  expect tab.is_disabled("Undo")
  tab.press_in(target_of(:keep), "shift+right")
  tab.click("Undo")
  start_over(tab)
  expect tab.is_disabled("Undo")
  tab.click("Redo")
  expect poses(tab) == with_island_at(:larkrise, storm, :keep, Pose(-1027, -812, 274))
}

test "starting over twice is one step, and Cancel leaves it to be redone" {
  tab = resume(:larkrise, larkrise_but_keep)
  for _ in 0..2 { start_over(tab) }
  tab.click("Undo")
  expect poses(tab) == larkrise_but_keep and tab.is_disabled("Undo")

  tab.click("Start over")
  expect tab.is_visible("The islands go back to where the storm left them. Undo brings them back.")
  tab.click("Cancel")
  wait(1s)
  expect poses(tab) == larkrise_but_keep
  tab.click("Redo")
  expect poses(tab) == storm
}

test "a village that was moored is moored again, crowd and all" {
  tab = resume(:larkrise, moored_larkrise)
  start_over(tab)
  expect tab.is_visible("0 of 5 bridges fit") and tab.count(css(".walker")) == 0
  tab.click("Undo")
  expect tab.is_visible("Larkrise is moored!") and tab.count(css(".walker")) > 0
}

test "Redo scatters the islands to the same places, though the screen has been turned" {
  tall: List<Pose> = [
    Pose(757, 911, 50), Pose(-703, 408, 0), Pose(-812, -1127, 274), Pose(519, -421, 297),
  ]
  tab = resume(:larkrise, larkrise_but_keep, screen: mouse_screen(360, 740))
  start_over(tab)
  expect poses(tab) == tall
  tab.click("Undo")
  tab.resize(740, 360)
  tab.click("Redo")
  expect poses(tab) == tall
}

test "another tab follows a Start over and its Undo, and has nothing to undo itself" {
  set_time_limit(120s)
  first = resume(:larkrise, larkrise_but_keep)
  second = open_tab("/")
  start_over(first)
  expect poses(second) == storm and second.is_disabled("Undo")
  first.click("Undo")
  expect poses(first) == larkrise_but_keep and poses(second) == larkrise_but_keep
}

test "a drag that's under way is given up, so Undo goes back to before it" {
  tab = resume(:larkrise, larkrise_but_keep)
  grab(tab, :keep)
  point_at(tab, Point { x: 3000, y: -500 })
  expect poses(tab) != larkrise_but_keep
  for button in ["Start over", "Scatter them"] { tab.press_in(button, "enter") }
  drop(tab)
  wait(1s)
  expect poses(tab) == storm
  tab.click("Undo")
  expect poses(tab) == larkrise_but_keep and tab.is_disabled("Undo")
}

test "a win by a hint earns no star for being scattered and brought back" {
  tab = resume(:larkrise, larkrise_but_keep)
  tab.click("Hint")
  wait(1s)
  start_over(tab)
  tab.click("Undo")
  tab.reload()
  expect tab.texts(css(".verdict")) == ["Every bridge fits, and the whole village is out walking."]
  tab.click(css("#village"))
  expect tab.texts(css(".badge")) == ["Moored"]
}

test "starting over asks first, and then brings back the storm's layout" {
  tab = open_tab("/")
  start = poses(tab)
  carry(tab, :pines, shifted(middle_of(tab, :pines), 300, 0))
  pin(tab, :pines)
  tab.click("Start over")
  tab.click("Cancel")
  expect poses(tab) != start
  tab.click("Start over")
  tab.click("Scatter them")
  wait(1s)
  expect poses(tab) == start and tab.count(css(".pin")) == 0 and tab.is_enabled("Undo")
}

test "on starting over, the islands are seen on their way back" {
  tab = open_tab("/")
  start = middle_of(tab, :pines)
  tab.focus(target_of(:pines))
  for _ in 0..3 { tab.press("shift+left") }
  tab.click("Start over")
  tab.click("Scatter them")
  wait(300ms)
  expect start.x - 300 < pose_of(tab, :pines).x < start.x
}
