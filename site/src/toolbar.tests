// The buttons at the foot of the sky.
import test_tabs { BrowserTab, css, open_tab }
import ./helpers/looking { chosen_way, pose_of, target_of }
import ./helpers/opening { Screen, desktop, open, phone, resume }
import ./helpers/player { tap }
import ./rules/pose { Pose }
import ./rules/samples { moored_high_haven }

with test_tabs

test "the buttons spin the selected island, each its own way" {
  tab = open_tab("/")
  before = pose_of(tab, :pond)
  tap(tab, :pond)
  expect tab.texts(css(".toolbar strong")) == ["Pond"]
  tab.click("Spin right")
  expect pose_of(tab, :pond) == Pose(before.x, before.y, before.degrees + 10)
  tab.click("Spin left")
  tab.click("Spin left")
  expect pose_of(tab, :pond) == Pose(before.x, before.y, before.degrees - 10)
}

fn expect_room_at_the_foot(tab: BrowserTab) {
  stage = tab.bounding_box(css(".stage"))
  boxes = tab.bounding_boxes(css(".foot button, .toolbar strong"))
  expect boxes.size == 10
  for i, box in boxes {
    expect stage.x <= box.x and box.x + box.width <= stage.x + stage.width
    expect stage.y <= box.y and box.y + box.height <= stage.y + stage.height
    expect not boxes[..i].any(other => other.overlaps(box))
  }

  expect tab.bounding_boxes(css(".foot button")).all(it => min(it.width, it.height) >= 32.0)
  expect not tab.overflows_horizontally(css("html, .toolbar, .toolbar strong, .toolbar button"))
}

test "from 360 pixels up, every button at the foot of the sky has room of its own" {
  set_time_limit(180s)
  screen = Screen { .. desktop, is_touch: each(true, false) }
  tab = resume(:high_haven, moored_high_haven, screen: screen)
  (key, words) = each([("p", "Orchard"), ("g", "Orchard and 9 more")])
  tab.press_in(target_of(:orchard), key)
  expect tab.texts(css(".toolbar strong")) == [words]
  upright = [360, 390, 427, 428, 441, 600, 729, 730, 761].map(width => (width, 900))
  for (width, height) in upright + [(360, 320), (568, 320), (640, 360), (740, 360), (1080, 600)] {
    tab.resize(width, height)
    expect_room_at_the_foot(tab)
  }
}

test "on a phone, a finger reaches each button at the foot of the sky" {
  set_time_limit(120s)
  tab = if each(true, false) {
    open(:high_haven, screen: phone)
  } else {
    resume(:high_haven, moored_high_haven, screen: phone)
  }

  tap(tab, :orchard)
  for way in ["Alone", "Tow", "Group"] {
    tab.tap(way)
    expect chosen_way(tab) == way
  }

  expect_room_at_the_foot(tab)
  for label in ["Spin left", "Spin right", "Pin", "Zoom in", "Zoom out", "Show all"] {
    tab.tap(label)
  }

  expect tab.attribute(target_of(:orchard), "aria-pressed") == "true"
}
