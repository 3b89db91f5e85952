import test_tabs { BrowserTab, css, open_tab, wait }
import ./player { drop, grab, point_at, resume }
import ./rules/chapters { Chapter }
import ./rules/geometry { Point }
import ./rules/pose { Pose }
import ./state/speaker { Speaker }

with test_tabs, Speaker = Silence {}

type Silence {}

Silence is Speaker {
  fn ring(self, _semitones: Int, _delay: F64) {}
}

fn with_keep_astray() -> BrowserTab {
  tab = resume(Chapter.first_light.voyage(), [Pose(0, 0), Pose(1155, -61), Pose(486, -1700)])
  tab.set_frame_rate(10)
  tab
}

test "a bell rings as bridges come to fit and a peal for the win, but not for opening a village" {
  tab = with_keep_astray()
  grab(tab, 2)
  expect Speaker.ring.calls.size == 0
  point_at(tab, Point { x: 486, y: -1053 })
  expect Speaker.ring.calls.size == 1
  drop(tab)
  expect Speaker.ring.calls.size == 8

  tab.click("On to Larkrise")
  tab.click(css("#village"))
  tab.click("First Light")
  expect tab.is_visible("First Light is moored!") and Speaker.ring.calls.size == 8
}

test "the sound stays off once it's turned off" {
  tab = with_keep_astray()
  tab.click("Turn sound off")
  tab.reload()
  tab.click("Hint")
  wait(1s)
  expect tab.is_visible("First Light is moored!") and Speaker.ring.calls.size == 0
  expect tab.is_visible("Turn sound on")
}

test "a win rings in the tab that it's won in, and not in another that follows it" {
  set_time_limit(120s)
  tab = with_keep_astray()
  follower = open_tab("/")
  grab(tab, 2)
  point_at(tab, Point { x: 486, y: -1053 })
  drop(tab)
  expect follower.is_visible("First Light is moored!") and Speaker.ring.calls.size == 8
}
