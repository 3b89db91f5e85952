import test_tabs { css, open_tab, wait }
import ./helpers/layouts { first_light_with, first_light_with_keep_adrift }
import ./helpers/looking { middle_of, pose_of, target_of }
import ./helpers/opening { resume }
import ./helpers/player { drop, grab, point_at, shifted, tap }
import ./rules/pose { Pose }

with test_tabs

test "the keys do what the help says" {
  tab = open_tab("/")
  start = pose_of(tab, :pond)
  tab.focus(target_of(:pines))
  for key in ["tab", "left", "shift+up", "shift+e", "q"] { tab.press(key) }
  moved = Pose(start.x - 20, start.y - 100, start.degrees + 12)
  expect pose_of(tab, :pond) == moved

  tab.press("p")
  tab.press("right")
  expect pose_of(tab, :pond) == moved and tab.attribute(target_of(:pond), "aria-pressed") == "true"
  tab.press("enter")
  expect tab.attribute(target_of(:pond), "aria-pressed") == "false"

  for _ in 0..3 { tab.press("ctrl+z") }
  expect pose_of(tab, :pond) == start
  tab.press("ctrl+shift+z")
  tab.press("escape")
  tab.press("down")
  expect pose_of(tab, :pond) == moved and tab.count(css(".ring")) == 0
}

test "a village can be won by the keyboard alone" {
  tab = resume(:first_light, first_light_with(keep: Pose(486, -1553)))
  tab.focus(target_of(:keep))
  for _ in 0..5 { tab.press("shift+down") }
  expect tab.is_visible("First Light is moored!")
}

test "Escape or Undo gives up a drag, along with any spin during it" {
  tab = open_tab("/")
  start = pose_of(tab, :pines)
  grab(tab, :pines)
  tab.press("e")
  point_at(tab, shifted(start.middle(), 300, 100))
  expect pose_of(tab, :pines).degrees == (start.degrees + 3) % 360
    and middle_of(tab, :pines) != start.middle()
  tab.press(each("escape", "ctrl+z"))
  point_at(tab, shifted(start.middle(), 400, 100))
  drop(tab)
  expect pose_of(tab, :pines) == start and tab.is_disabled("Undo")
}

test "keys don't reach the islands while the help is open" {
  tab = open_tab("/")
  start = pose_of(tab, :pines)
  tap(tab, :pines)
  tab.click("How to play")
  expect tab.has_text(css("dialog"), "Any layout wins")
  tab.press("e")
  tab.click("Close")
  expect pose_of(tab, :pines) == start
}

test "the help says what counts as rock" {
  tab = open_tab("/")
  tab.click("How to play")
  expect tab.has_text(css("dialog"), "Only the grass counts as rock.")
}

test "the help explains each way to move, and the advice follows the one that's chosen" {
  tab = resume(:first_light, first_light_with_keep_adrift)
  for words in ["will tow its islands", "will move as one", "Only the selected island"] {
    expect tab.has_text(css(".advice"), words)
    tab.press("g")
  }

  tab.click("How to play")
  for words in ["Tow lets", "Group slides and spins", "Alone moves no other", "Next way to move"] {
    expect tab.has_text(css("dialog"), words)
  }
}

test "a newcomer is coached until a bridge fits" {
  tab = open_tab("/")
  expect tab.has_text(css(".coach"), "Drag an island to begin.")
  tap(tab, :pines)
  expect tab.has_text(css(".coach"), "Drag the ring to spin it.")
  tab.press("h")
  wait(1s)
  expect tab.count(css(".coach")) == 0
}
