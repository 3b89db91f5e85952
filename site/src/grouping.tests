// Moving a group as one.
import test_tabs { BrowserTab, css }
import ./player {
  drop, fitting, grab, is_near, carry, pin, point_at, poses_of, resume, shifted, tap,
}
import ./rules/chapters { Chapter }
import ./rules/pose { Pose }
import ./rules/samples { moored_high_haven, moored_larkrise }

with test_tabs

fn grouped(chapter: Chapter, layout: List<Pose>, island: Int) -> BrowserTab {
  tab = resume(chapter.voyage(), layout)
  tab.set_frame_rate(2)
  tab.press_in(css("#island-{island}"), "g")
  tab
}

fn poses(tab: BrowserTab, chapter: Chapter) -> List<Pose> {
  poses_of(tab, chapter.voyage().puzzle().village)
}

fn bar(tab: BrowserTab) -> Text { tab.texts(css(".toolbar strong")).join("") }

fn slid(pose: Pose, dx: Int, dy: Int) -> Pose { Pose(pose.x + dx, pose.y + dy, pose.degrees) }

test "a group stops at pins, Escape puts it back, and a pinned island moves nothing" {
  set_time_limit(120s)
  (keep, beacon, stones, pines, chapel) = (1, 2, 3, 6, 8)
  tab = grouped(:high_haven, moored_high_haven, chapel)
  tab.click("Zoom out")
  for island in [keep, beacon] { pin(tab, island) }
  goal = shifted(moored_high_haven[chapel].middle(), -3000, 0)
  grab(tab, chapel)
  point_at(tab, goal)
  expect bar(tab) == "Chapel and 2 more" and fitting(tab) == "ABCEFHIJKMNOP"
  expect tab.texts(css(".toolbar [role=status]")) == ["Group moves Stones, Pines and Chapel."]

  carried = poses(tab, :high_haven)
  (dx, dy) = (carried[chapel].x + 2330, carried[chapel].y - 1380)
  expect (dx + 3000).abs() <= 15 and dy.abs() <= 15
  for i, pose in moored_high_haven {
    expect carried[i] == if [stones, pines, chapel].has(i) { slid(pose, dx, dy) } else { pose }
  }

  tab.press("escape")
  drop(tab)
  expect poses(tab, :high_haven) == moored_high_haven
  carry(tab, keep, shifted(moored_high_haven[keep].middle(), 500, 0))
  expect poses(tab, :high_haven) == moored_high_haven and bar(tab) == "Keep"
}

test "a run of nudges collects nobody in passing, until the way to move is changed" {
  set_time_limit(120s)
  start = moored_larkrise[..2] + [Pose(4000, 0, 0), Pose(-280, -2620, 329)]
  tab = grouped(:larkrise, start, 0)
  expect fitting(tab) == "AC"
  for press in 1..=10 {
    tab.press("shift+up")
    expect fitting(tab).contains("D") == (press >= 5) and bar(tab) == "Pond and 1 more"
  }

  expect poses(tab, :larkrise) == [Pose(20, -1300, 299), Pose(-730, -1870, 340)] + start[2..]
  tab.click("Group")
  expect bar(tab) == "Pond and 1 more"
  for _ in 0..3 { tab.press("g") }
  expect bar(tab) == "Pond and 2 more"
  tab.click("Undo")
  expect poses(tab, :larkrise) == start and tab.is_disabled("Undo")
}

test "at the edge of the sky the whole group stops" {
  set_time_limit(120s)
  tab = grouped(:larkrise, moored_larkrise.map(pose => slid(pose, 11_000, 0)), 0)
  for _ in 0..10 { tab.press("shift+right") }
  stopped = moored_larkrise.map(pose => slid(pose, 11_440, 0))
  expect poses(tab, :larkrise) == stopped and stopped[2] == Pose(12_000, -1120, 5)
  expect tab.is_visible("Larkrise is moored!")
}
