// One village, open in two tabs of one browser.
import test_tabs { BrowserTab, css, open_tab, wait }
import ./player { poses_of, resume }
import ./rules/chapters { Chapter }
import ./rules/pose { Pose }

with test_tabs

fn poses(tab: BrowserTab) -> List<Pose> {
  poses_of(tab, Chapter.first_light.voyage().puzzle().village)
}

// Keep is a pace short of where it would win.
fn two_tabs() -> (BrowserTab, BrowserTab) {
  first = resume(Chapter.first_light.voyage(), [Pose(0, 0), Pose(1155, -61), Pose(486, -1153)])
  second = open_tab("/")
  for tab in [first, second] { tab.set_frame_rate(2) }
  (first, second)
}

test "a move in a forgotten tab doesn't throw away what was done in the other" {
  set_time_limit(120s)
  (forgotten, used) = two_tabs()
  used.press_in("Pin Keep", "shift+down")
  forgotten.press_in("Pin Pines", "p")
  used.reload()
  expect poses(used)[2] == Pose(486, -1053) and used.count(css(".pin")) == 1
}

test "a hint in one tab costs the star in the other" {
  set_time_limit(120s)
  (watching, asking) = two_tabs()
  asking.click("Hint")
  asking.click("Undo")
  watching.press_in("Pin Keep", "shift+down")
  wait(1s)
  expect watching.texts(css(".verdict"))
    == ["Every bridge fits, and the whole village is out walking."]
  watching.click(css("#village"))
  expect watching.texts(css(".badge")) == ["Moored"]
}
