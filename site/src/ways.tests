// Choosing a way to move, and moving an island alone.
import test_tabs { BrowserTab, css, open_tab, wait }
import ./helpers/looking { chosen_way, fitting, is_near, middle_of, moved_from, poses, target_of }
import ./helpers/opening { resume }
import ./helpers/player { carry, choose_village, drop, grab, point_at, spin, tap }
import ./rules/geometry { Point }
import ./rules/samples { moored_larkrise }

with test_tabs

fn larkrise() -> BrowserTab {
  tab = resume(:larkrise, moored_larkrise)
  tab.set_frame_rate(2)
  tab
}

test "Alone lifts one island out of a moored village, and a reload chooses Tow again" {
  set_time_limit(120s)
  tab = larkrise()
  tap(tab, :keep)
  tab.click("Alone")
  tab.click("Zoom out")
  carry(tab, :keep, Point { x: 4000, y: 0 })
  after = poses(tab)
  expect is_near(middle_of(tab, :keep), Point { x: 4000, y: 0 }) and fitting(tab) == "ACD"
  expect moved_from(tab, moored_larkrise) == [:keep]

  tab.reload()
  tap(tab, :keep)
  expect poses(tab) == after and chosen_way(tab) == "Tow"
}

test "Alone governs the ring, the wheel, the keys and the spin buttons too" {
  set_time_limit(120s)
  tab = larkrise()
  tap(tab, :pond)
  tab.click("Alone")
  spin(tab, 40)
  tab.scroll_by(target_of(:pond), 0.0, 300.0)
  for key in ["shift+e", "shift+down", "shift+down"] { tab.press(key) }
  tab.click("Spin right")
  expect moved_from(tab, moored_larkrise) == [:pond]
}

test "G steps through the ways, which is nothing to undo, and does nothing during a drag" {
  set_time_limit(120s)
  tab = larkrise()
  tap(tab, :pond)
  for expected in ["Group", "Alone", "Tow"] {
    tab.press("g")
    expect chosen_way(tab) == expected and tab.is_disabled("Undo")
  }

  grab(tab, :pond)
  point_at(tab, Point { x: 100, y: -300 })
  tab.press("g")
  drop(tab)
  expect chosen_way(tab) == "Tow"
}

test "with no island selected, G says what it chose" {
  tab = open_tab("/")
  tab.press("g")
  expect tab.count(css(".toast"), showing: "Group is chosen.") == 1
}

test "a tab keeps its own choice across islands, villages and another tab's moves" {
  set_time_limit(120s)
  (tab, other) = (open_tab("/"), open_tab("/"))
  tab.focus(target_of(:keep))
  tab.click("Alone")
  other.press_in(target_of(:pond), "p")
  wait(100ms)
  tab.focus(target_of(:pines))
  expect tab.count(css(".pin")) == 1 and chosen_way(tab) == "Alone" and chosen_way(other) == "Tow"

  choose_village(tab, "Larkrise")
  tab.focus(target_of(:mill))
  expect chosen_way(tab) == "Alone"
}
