import test_tabs { css, open_tab, wait }
import ./helpers/layouts { first_light_with_keep_adrift }
import ./helpers/looking { middle_of, moved_from, pose_of, poses, target_of }
import ./helpers/opening { open, phone, resume, tab_on }
import ./helpers/player { carry, pin, shifted, tap }

with test_tabs

test "one Undo takes back a whole drag with all that it towed, and Redo repeats it" {
  start = first_light_with_keep_adrift
  tab = resume(:first_light, start)
  tap(tab, :pond)
  expect tab.is_disabled("Undo") and tab.is_disabled("Redo")
  carry(tab, :pond, shifted(middle_of(tab, :pond), 500, 0))
  moved = poses(tab)
  expect moved_from(tab, start).has(:pines)

  tab.click("Undo")
  expect poses(tab) == start and tab.is_disabled("Undo")
  tab.click("Redo")
  expect poses(tab) == moved and tab.is_disabled("Redo")
  tab.click("Undo")
  tab.reload()
  expect poses(tab) == start
}

test "a run of spins is one step, and so is a pin" {
  tab = open_tab("/")
  start = poses(tab)
  tap(tab, :pines)
  for _ in 0..3 { tab.click("Spin left") }
  spun = poses(tab)
  tab.click("Pin")
  tab.click("Undo")
  expect tab.count(css(".pin")) == 0 and poses(tab) == spun

  tab.click("Spin left")
  tab.click("Undo")
  expect poses(tab) == spun
  tab.click("Undo")
  expect poses(tab) == start and tab.is_disabled("Undo")
}

test "Undo doesn't reach into the last village" {
  tab = open_tab("/")
  pin(tab, :pines)
  tab.click(css("#village"))
  tab.click("Larkrise")
  expect tab.is_disabled("Undo")
}

test "starting over asks first, and then brings back the storm's layout" {
  tab = open_tab("/")
  start = poses(tab)
  carry(tab, :pines, shifted(middle_of(tab, :pines), 300, 0))
  pin(tab, :pines)
  tab.click("Start over")
  tab.click("Cancel")
  expect poses(tab) != start
  tab.click("Start over")
  tab.click("Scatter them")
  wait(1s)
  expect poses(tab) == start and tab.count(css(".pin")) == 0 and tab.is_enabled("Undo")
}

test "a move that's redone is saved" {
  tab = open_tab("/")
  tab.focus(target_of(:keep))
  for key in ["p", "ctrl+z", "ctrl+shift+z"] { tab.press(key) }
  tab.reload()
  expect tab.count(css(".pin")) == 1
}

test "on starting over, the islands are seen on their way back" {
  tab = open_tab("/")
  start = middle_of(tab, :pines)
  tab.focus(target_of(:pines))
  for _ in 0..3 { tab.press("shift+left") }
  tab.click("Start over")
  tab.click("Scatter them")
  wait(300ms)
  expect start.x - 300 < pose_of(tab, :pines).x < start.x
}

test "on a phone, a move that's undone can be redone" {
  set_time_limit(120s)
  tab = open(:high_haven, screen: phone)
  start = middle_of(tab, :barn)
  carry(tab, :barn, shifted(start, 400, 0))
  moved = middle_of(tab, :barn)
  tab.tap("Undo")
  expect middle_of(tab, :barn) == start and moved != start
  tab.tap("Redo")
  expect middle_of(tab, :barn) == moved and not tab.overflows_horizontally(css("html"))
}

test "from 360 pixels up, Redo is beside Undo, and each button in the bar has room of its own" {
  set_time_limit(120s)
  tab = tab_on(phone)
  tab.visit("/?village=thistledown&seed=888888")
  for width in [360, 390, 521, 640, 861] {
    tab.resize(width, 740)
    buttons = tab.bounding_boxes(css("header button"))
    expect buttons.size == 7
    expect buttons[2] == tab.bounding_box("Undo") and buttons[3] == tab.bounding_box("Redo")

    var right = 0.0
    for button in buttons {
      expect button.x >= right and button.width >= 32.0 and button.height >= 32.0
      right = button.x + button.width
    }

    expect right <= F64(width) and not tab.overflows_horizontally(css("html, header"))
  }
}
