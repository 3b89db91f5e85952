// Undo and Redo, and what makes one step.
import test_tabs { BrowserTab, css, open_tab }
import ./helpers/layouts { first_light_with_keep_adrift }
import ./helpers/looking { middle_of, moved_from, pose_of, poses, selected, target_of }
import ./helpers/opening { open, phone, resume }
import ./helpers/player { carry, choose_village, pin, shifted, tap }
import ./rules/pose { Pose }

with test_tabs

test "one Undo takes back a whole drag with all that it towed, and Redo repeats it" {
  start = first_light_with_keep_adrift
  tab = resume(:first_light, start)
  tap(tab, :pond)
  expect tab.is_disabled("Undo") and tab.is_disabled("Redo")
  carry(tab, :pond, shifted(middle_of(tab, :pond), 500, 0))
  moved = poses(tab)
  expect moved_from(tab, start).has(:pines)

  tab.click("Undo")
  expect poses(tab) == start and tab.is_disabled("Undo")
  tab.click("Redo")
  expect poses(tab) == moved and tab.is_disabled("Redo")
  tab.click("Undo")
  tab.reload()
  expect poses(tab) == start
}

test "a run of spins is one step, and so is a pin" {
  tab = open_tab("/")
  start = poses(tab)
  tap(tab, :pines)
  for _ in 0..3 { tab.click("Spin left") }
  spun = poses(tab)
  tab.click("Pin")
  tab.click("Undo")
  expect tab.count(css(".pin")) == 0 and poses(tab) == spun

  tab.click("Spin left")
  tab.click("Undo")
  expect poses(tab) == spun
  tab.click("Undo")
  expect poses(tab) == start and tab.is_disabled("Undo")
}

test "Undo doesn't reach into the last village" {
  tab = open_tab("/")
  pin(tab, :pines)
  choose_village(tab, "Larkrise")
  expect tab.is_disabled("Undo")
}

test "a move that's redone is saved" {
  tab = open_tab("/")
  tab.focus(target_of(:keep))
  for key in ["p", "ctrl+z", "ctrl+shift+z"] { tab.press(key) }
  tab.reload()
  expect tab.count(css(".pin")) == 1
}

test "on a phone, a move that's undone can be redone" {
  set_time_limit(120s)
  tab = open(:high_haven, screen: phone)
  start = middle_of(tab, :barn)
  carry(tab, :barn, shifted(start, 400, 0))
  moved = middle_of(tab, :barn)
  tab.tap("Undo")
  expect middle_of(tab, :barn) == start and moved != start
  tab.tap("Redo")
  expect middle_of(tab, :barn) == moved and not tab.overflows_horizontally(css("html"))
}

// Nudges Pond a pace to the east, twice, with Mill selected for a moment in between.
fn with_pond_nudged() -> BrowserTab {
  tab = open(:larkrise)
  tap(tab, :pond)
  for key in ["shift+right", "tab"] { tab.press(key) }
  expect selected(tab) == :mill
  for key in ["shift+tab", "shift+right"] { tab.press(key) }
  tab
}

test "selecting another island doesn't end a run of nudges" {
  tab = with_pond_nudged()
  expect pose_of(tab, :pond) == Pose(1111, 757, 50)
  tab.click("Undo")
  expect pose_of(tab, :pond) == Pose(911, 757, 50) and tab.is_disabled("Undo")
}

test "choosing the village that's open keeps its layout, but no selection and no steps" {
  tab = with_pond_nudged()
  for button in ["Undo", "Redo"] { tab.click(button) }
  choose_village(tab, "Larkrise")
  expect pose_of(tab, :pond) == Pose(1111, 757, 50) and selected(tab) is none
  expect tab.is_disabled("Undo") and tab.is_disabled("Redo")
}
