// Start over is a step that Undo takes back.
import test_tabs { BrowserTab, css, open_blank_tab, open_tab, wait }
import ./player { drop, fitting, grab, is_in_view, point_at, poses_of, resume_in }
import ./rules/chapters { Chapter }
import ./rules/geometry { Point }
import ./rules/layout { with_one_moved }
import ./rules/pose { Pose }

with test_tabs

// Larkrise's islands are Pond, Mill, Keep and Chapel.
const keep = 2

const storm: List<Pose> = [
  Pose(911, 757, 50), Pose(408, -703, 0), Pose(-1127, -812, 274), Pose(-421, 519, 297),
]

const first_try: List<Pose> = [
  Pose(20, -300, 299), Pose(-730, -870, 340), Pose(4000, 0, 0), Pose(-280, -2120, 329),
]

fn screen(width: Int = 1366, height: Int = 800) -> BrowserTab {
  tab = open_blank_tab()
  tab.resize(width, height)
  tab.set_frame_rate(10)
  tab
}

fn larkrise(layout: List<Pose>, width: Int = 1366, height: Int = 800) -> BrowserTab {
  tab = screen(width: width, height: height)
  resume_in(tab, Chapter.larkrise.voyage(), layout)
  tab
}

fn poses(tab: BrowserTab) -> List<Pose> {
  poses_of(tab, Chapter.larkrise.voyage().puzzle().village)
}

fn pinned(tab: BrowserTab) -> List<Int> {
  [0, 1, 2, 3].filter(i => tab.attribute(css("#island-{i}"), "aria-pressed") == "true")
}

fn start_over(tab: BrowserTab) {
  tab.click("Start over")
  tab.click("Scatter them")
  wait(1s)
}

test "one Undo takes back Start over, more go on through the earlier steps, and Redo doesn't ask" {
  tab = larkrise(first_try)
  expect fitting(tab) == "ACD"
  tab.press_in("Pin Pond", "p")
  for _ in 0..3 { tab.press_in("Pin Keep", "shift+right") }
  start_over(tab)
  expect poses(tab) == storm and pinned(tab) == []

  tab.click("Undo")
  expect poses(tab) == with_one_moved(first_try, keep, Pose(4300, 0, 0)) and pinned(tab) == [0]
  wait(1s)
  expect [0, 1, 2, 3].all(island => is_in_view(tab, island))
  tab.click("Undo")
  expect poses(tab) == first_try and pinned(tab) == [0]
  tab.click("Undo")
  expect poses(tab) == first_try and pinned(tab) == [] and tab.is_disabled("Undo")

  for _ in 0..3 { tab.click("Redo") }
  expect poses(tab) == storm and pinned(tab) == [] and tab.is_disabled("Redo")
  expect not tab.is_visible("Scatter them")
}

test "an Undo that comes while the view is still closing in on the storm leaves no island out" {
  tab = larkrise(first_try)
  tab.set_frame_rate(60)
  tab.click("Start over")
  tab.click("Scatter them")
  wait(each(0ms, 60ms, 200ms))
  tab.press("ctrl+z")
  wait(1s)
  expect poses(tab) == first_try and [0, 1, 2, 3].all(island => is_in_view(tab, island))
}

test "a fresh try is undone back to the first, which is then the one that's saved" {
  tab = larkrise(first_try)
  start_over(tab)
  tab.press_in("Pin Keep", "shift+right")
  expect poses(tab) == with_one_moved(storm, keep, Pose(-1027, -812, 274))
  tab.click("Undo")
  expect poses(tab) == storm
  tab.click("Undo")
  expect poses(tab) == first_try
  tab.press_in("Pin Mill", "p")
  expect tab.is_disabled("Redo")
  tab.reload()
  expect poses(tab) == first_try and pinned(tab) == [1] and tab.is_disabled("Undo")
}

test "starting over from the storm adds no step, and leaves what can be redone" {
  tab = screen()
  tab.visit("/?village=larkrise")
  start_over(tab)
  expect tab.is_disabled("Undo")
  tab.press_in("Pin Keep", "shift+right")
  tab.click("Undo")
  start_over(tab)
  expect tab.is_disabled("Undo")
  tab.click("Redo")
  expect poses(tab) == with_one_moved(storm, keep, Pose(-1027, -812, 274))
}

test "starting over twice is one step, and Cancel leaves it to be redone" {
  tab = larkrise(first_try)
  for _ in 0..2 { start_over(tab) }
  tab.click("Undo")
  expect poses(tab) == first_try and tab.is_disabled("Undo")

  tab.click("Start over")
  expect tab.is_visible("The islands go back to where the storm left them. Undo brings them back.")
  tab.click("Cancel")
  wait(1s)
  expect poses(tab) == first_try
  tab.click("Redo")
  expect poses(tab) == storm
}

test "a village that was moored is moored again, crowd and all" {
  tab = larkrise(with_one_moved(first_try, keep, Pose(560, -1120, 5)))
  start_over(tab)
  expect tab.is_visible("0 of 5 bridges fit") and tab.count(css(".walker")) == 0
  tab.click("Undo")
  expect tab.is_visible("Larkrise is moored!") and tab.count(css(".walker")) > 0
}

test "Redo scatters the islands to the same places, though the screen has been turned" {
  tall: List<Pose> = [
    Pose(757, 911, 50), Pose(-703, 408, 0), Pose(-812, -1127, 274), Pose(519, -421, 297),
  ]
  tab = larkrise(first_try, width: 360, height: 740)
  start_over(tab)
  expect poses(tab) == tall
  tab.click("Undo")
  tab.resize(740, 360)
  tab.click("Redo")
  expect poses(tab) == tall
}

test "another tab follows a Start over and its Undo, and has nothing to undo itself" {
  set_time_limit(120s)
  first = larkrise(first_try)
  second = open_tab("/")
  start_over(first)
  expect poses(second) == storm and second.is_disabled("Undo")
  first.click("Undo")
  expect poses(first) == first_try and poses(second) == first_try
}

test "a drag that's under way is given up, so Undo goes back to before it" {
  tab = larkrise(first_try)
  grab(tab, keep)
  point_at(tab, Point { x: 3000, y: -500 })
  expect poses(tab) != first_try
  for button in ["Start over", "Scatter them"] { tab.press_in(button, "enter") }
  drop(tab)
  wait(1s)
  expect poses(tab) == storm
  tab.click("Undo")
  expect poses(tab) == first_try and tab.is_disabled("Undo")
}

test "a win by a hint earns no star for being scattered and brought back" {
  tab = larkrise(first_try)
  tab.click("Hint")
  wait(1s)
  start_over(tab)
  tab.click("Undo")
  tab.reload()
  expect tab.texts(css(".verdict")) == ["Every bridge fits, and the whole village is out walking."]
  tab.click(css("#village"))
  expect tab.texts(css(".badge")) == ["Moored"]
}
