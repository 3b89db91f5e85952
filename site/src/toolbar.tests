import test_tabs { BrowserTab, css, open_tab }
import ./helpers/looking { chosen_way, drawn_state, middle_of, pose_of, poses }
import ./helpers/opening { Screen, desktop, open, phone, resume }
import ./helpers/player { carry, grab, pin, place, point_at, shifted, tap }
import ./rules/geometry { Point }
import ./rules/pose { Pose }
import ./rules/samples { moored_high_haven }

with test_tabs

test "the buttons spin the selected island, each its own way" {
  tab = open_tab("/")
  before = pose_of(tab, 1)
  tap(tab, 1)
  expect tab.texts(css(".toolbar strong")) == ["Pond"]
  tab.click("Spin right")
  expect pose_of(tab, 1) == Pose(before.x, before.y, before.degrees + 10)
  tab.click("Spin left")
  tab.click("Spin left")
  expect pose_of(tab, 1) == Pose(before.x, before.y, before.degrees - 10)
}

test "a pinned island can't be dragged or spun, and the page says why once" {
  tab = open_tab("/")
  before = poses(tab)
  pin(tab, 0)
  expect tab.count(css(".pin")) == 1 and tab.is_disabled("Spin left")
  carry(tab, 0, shifted(before[0].middle(), 300, 0))
  tab.scroll_by(css("#island-0"), 0.0, 100.0)
  expect poses(tab) == before
  expect tab.count(css(".toast"), showing: "Pines is pinned") == 1

  tab.click("Unpin")
  carry(tab, 0, shifted(before[0].middle(), 300, 0))
  expect tab.count(css(".pin")) == 0 and pose_of(tab, 0) != before[0]
}

test "a double click pins an island, and another unpins it" {
  tab = open_tab("/")
  for expected in [1, 0] {
    tap(tab, 2)
    tab.double_click(css("#island-2"))
    expect tab.count(css(".pin")) == expected
  }
}

test "a bridge that fits tows a free island, but strains and snaps against a pinned one" {
  tab = open_tab("/")
  place(tab, 0, Pose(-900, -540))
  place(tab, 1, Pose(255, -600))
  expect drawn_state(tab, 2) == "fits"

  carry(tab, 1, Point { x: 800, y: -600 })
  towed = middle_of(tab, 0)
  expect drawn_state(tab, 2) == "fits" and towed.x > -500

  pin(tab, 0)
  grab(tab, 1)
  for (x, state) in [(860, "straining"), (1100, "snapped"), (700, "fits"), (500, "drooping")] {
    point_at(tab, Point { x, y: -600 })
    expect drawn_state(tab, 2) == state and middle_of(tab, 0) == towed
  }
}

test "a key that would move a pinned island says why it doesn't" {
  tab = open_tab("/")
  tab.focus("Pin Keep")
  tab.press("p")
  expect tab.count(css(".toast")) == 0
  tab.press("left")
  expect tab.count(css(".toast"), showing: "Keep is pinned") == 1
}

test "the island in hand stays selected, even if the focus moves on" {
  tab = open_tab("/")
  grab(tab, 0)
  tab.focus("Pin Keep")
  expect tab.texts(css(".toolbar strong")) == ["Pines"]
}

fn expect_room_at_the_foot(tab: BrowserTab) {
  stage = tab.bounding_box(css(".stage"))
  boxes = tab.bounding_boxes(css(".foot button, .toolbar strong"))
  expect boxes.size == 10
  for i, box in boxes {
    expect stage.x <= box.x and box.x + box.width <= stage.x + stage.width
    expect stage.y <= box.y and box.y + box.height <= stage.y + stage.height
    expect not boxes[..i].any(other => other.overlaps(box))
  }

  expect tab.bounding_boxes(css(".foot button")).all(it => min(it.width, it.height) >= 32.0)
  expect not tab.overflows_horizontally(css("html, .toolbar, .toolbar strong, .toolbar button"))
}

test "from 360 pixels up, every button at the foot of the sky has room of its own" {
  set_time_limit(180s)
  screen = Screen { ..desktop, is_touch: each(true, false) }
  tab = resume(:high_haven, moored_high_haven, screen: screen)
  (key, words) = each([("p", "Orchard"), ("g", "Orchard and 9 more")])
  tab.press_in("Pin Orchard", key)
  expect tab.texts(css(".toolbar strong")) == [words]
  upright = [360, 390, 427, 428, 441, 600, 729, 730, 761].map(width => (width, 900))
  for (width, height) in upright + [(360, 320), (568, 320), (640, 360), (740, 360), (1080, 600)] {
    tab.resize(width, height)
    expect_room_at_the_foot(tab)
  }
}

test "on a phone, a finger reaches each button at the foot of the sky" {
  set_time_limit(120s)
  tab = if each(true, false) {
    open(:high_haven, screen: phone)
  } else {
    resume(:high_haven, moored_high_haven, screen: phone)
  }

  tap(tab, 4)
  for way in ["Alone", "Tow", "Group"] {
    tab.tap(way)
    expect chosen_way(tab) == way
  }

  expect_room_at_the_foot(tab)
  for label in ["Spin left", "Spin right", "Pin", "Zoom in", "Zoom out", "Show all"] {
    tab.tap(label)
  }

  expect tab.attribute("Pin Orchard", "aria-pressed") == "true"
}
