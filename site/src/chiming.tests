// When the bells ring.
import test_tabs { open_tab, wait }
import ./helpers/layouts { first_light_but_keep, keep_home }
import ./helpers/opening { resume }
import ./helpers/player { choose_village, drop, grab, point_at }
import ./state/speaker { Speaker }

with test_tabs, Speaker = Silence {}

type Silence {}

Silence is Speaker {
  fn ring(self, _semitones: Int, _delay: F64) {}
}

test "a bell rings as bridges come to fit and a peal for the win, but not for opening a village" {
  tab = resume(:first_light, first_light_but_keep)
  grab(tab, :keep)
  expect Speaker.ring.calls.size == 0
  point_at(tab, keep_home)
  expect Speaker.ring.calls.size == 1
  drop(tab)
  expect Speaker.ring.calls.size == 8

  tab.click("On to Larkrise")
  choose_village(tab, "First Light")
  expect tab.is_visible("First Light is moored!") and Speaker.ring.calls.size == 8
}

test "the sound stays off once it's turned off" {
  tab = resume(:first_light, first_light_but_keep)
  tab.click("Turn sound off")
  tab.reload()
  tab.click("Hint")
  wait(1s)
  expect tab.is_visible("First Light is moored!") and Speaker.ring.calls.size == 0
  expect tab.is_visible("Turn sound on")
}

test "a win rings in the tab that it's won in, and not in another that follows it" {
  set_time_limit(120s)
  tab = resume(:first_light, first_light_but_keep)
  follower = open_tab("/")
  grab(tab, :keep)
  point_at(tab, keep_home)
  drop(tab)
  expect follower.is_visible("First Light is moored!") and Speaker.ring.calls.size == 8
}
