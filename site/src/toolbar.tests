import test_tabs { BrowserTab, css, open_tab }
import ./helpers/looking { chosen_way, drawn_state, middle_of, pose_of, poses, target_of }
import ./helpers/opening { Screen, desktop, open, phone, resume }
import ./helpers/player { carry, grab, pin, place, point_at, shifted, tap }
import ./rules/geometry { Point }
import ./rules/pose { Pose }
import ./rules/samples { moored_high_haven }

with test_tabs

test "the buttons spin the selected island, each its own way" {
  tab = open_tab("/")
  before = pose_of(tab, :pond)
  tap(tab, :pond)
  expect tab.texts(css(".toolbar strong")) == ["Pond"]
  tab.click("Spin right")
  expect pose_of(tab, :pond) == Pose(before.x, before.y, before.degrees + 10)
  tab.click("Spin left")
  tab.click("Spin left")
  expect pose_of(tab, :pond) == Pose(before.x, before.y, before.degrees - 10)
}

test "a pinned island can't be dragged or spun, and the page says why once" {
  tab = open_tab("/")
  (before, start) = (poses(tab), middle_of(tab, :pines))
  pin(tab, :pines)
  expect tab.count(css(".pin")) == 1 and tab.is_disabled("Spin left")
  carry(tab, :pines, shifted(start, 300, 0))
  tab.scroll_by(target_of(:pines), 0.0, 100.0)
  expect poses(tab) == before
  expect tab.count(css(".toast"), showing: "Pines is pinned") == 1

  tab.click("Unpin")
  carry(tab, :pines, shifted(start, 300, 0))
  expect tab.count(css(".pin")) == 0 and middle_of(tab, :pines) != start
}

test "a double click pins an island, and another unpins it" {
  tab = open_tab("/")
  for expected in [1, 0] {
    tap(tab, :keep)
    tab.double_click(target_of(:keep))
    expect tab.count(css(".pin")) == expected
  }
}

test "a bridge that fits tows a free island, but strains and snaps against a pinned one" {
  tab = open_tab("/")
  place(tab, :pines, Pose(-900, -540))
  place(tab, :pond, Pose(255, -600))
  expect drawn_state(tab, 2) == "fits"

  carry(tab, :pond, Point { x: 800, y: -600 })
  towed = middle_of(tab, :pines)
  expect drawn_state(tab, 2) == "fits" and towed.x > -500

  pin(tab, :pines)
  grab(tab, :pond)
  for (x, state) in [(860, "straining"), (1100, "snapped"), (700, "fits"), (500, "drooping")] {
    point_at(tab, Point { x, y: -600 })
    expect drawn_state(tab, 2) == state and middle_of(tab, :pines) == towed
  }
}

test "a key that would move a pinned island says why it doesn't" {
  tab = open_tab("/")
  tab.focus(target_of(:keep))
  tab.press("p")
  expect tab.count(css(".toast")) == 0
  tab.press("left")
  expect tab.count(css(".toast"), showing: "Keep is pinned") == 1
}

test "the island in hand stays selected, even if the focus moves on" {
  tab = open_tab("/")
  grab(tab, :pines)
  tab.focus(target_of(:keep))
  expect tab.texts(css(".toolbar strong")) == ["Pines"]
}

fn expect_room_at_the_foot(tab: BrowserTab) {
  stage = tab.bounding_box(css(".stage"))
  boxes = tab.bounding_boxes(css(".foot button, .toolbar strong"))
  expect boxes.size == 10
  for i, box in boxes {
    expect stage.x <= box.x and box.x + box.width <= stage.x + stage.width
    expect stage.y <= box.y and box.y + box.height <= stage.y + stage.height
    expect not boxes[..i].any(other => other.overlaps(box))
  }

  expect tab.bounding_boxes(css(".foot button")).all(it => min(it.width, it.height) >= 32.0)
  expect not tab.overflows_horizontally(css("html, .toolbar, .toolbar strong, .toolbar button"))
}

test "from 360 pixels up, every button at the foot of the sky has room of its own" {
  set_time_limit(180s)
  screen = Screen { .. desktop, is_touch: each(true, false) }
  tab = resume(:high_haven, moored_high_haven, screen: screen)
  (key, words) = each([("p", "Orchard"), ("g", "Orchard and 9 more")])
  tab.press_in(target_of(:orchard), key)
  expect tab.texts(css(".toolbar strong")) == [words]
  upright = [360, 390, 427, 428, 441, 600, 729, 730, 761].map(width => (width, 900))
  for (width, height) in upright + [(360, 320), (568, 320), (640, 360), (740, 360), (1080, 600)] {
    tab.resize(width, height)
    expect_room_at_the_foot(tab)
  }
}

test "on a phone, a finger reaches each button at the foot of the sky" {
  set_time_limit(120s)
  tab = if each(true, false) {
    open(:high_haven, screen: phone)
  } else {
    resume(:high_haven, moored_high_haven, screen: phone)
  }

  tap(tab, :orchard)
  for way in ["Alone", "Tow", "Group"] {
    tab.tap(way)
    expect chosen_way(tab) == way
  }

  expect_room_at_the_foot(tab)
  for label in ["Spin left", "Spin right", "Pin", "Zoom in", "Zoom out", "Show all"] {
    tab.tap(label)
  }

  expect tab.attribute(target_of(:orchard), "aria-pressed") == "true"
}
