import json
import test_tabs { BrowserTab, becomes_true, css, open_tab, wait }
import ./player { carry, grab, middle_of, pin, poses_of, resume }
import ./rules/chapters { Chapter }
import ./rules/geometry { Point }
import ./rules/logbook { Logbook }
import ./rules/pose { Pose }

with test_tabs

fn poses(tab: BrowserTab) -> List<Pose> {
  poses_of(tab, Chapter.first_light.voyage().puzzle().village)
}

fn with_keep_astray() -> BrowserTab {
  tab = resume(Chapter.first_light.voyage(), [Pose(0, 0), Pose(1155, -61), Pose(486, -1700)])
  tab.set_frame_rate(10)
  tab
}

test "hints moor a village, even when they're asked for faster than the wind blows" {
  tab = open_tab("/?village=thistledown")
  tab.set_frame_rate(10)
  for _ in 0..4 { tab.click("Hint") }
  wait(1s)
  expect tab.is_visible("Thistledown is moored!") and tab.is_disabled("Hint")
  tab.click(css("#village"))
  expect tab.texts(css(".badge")) == ["Moored"]
}

test "a hint moves one island, and it's remembered after an Undo and a reload" {
  tab = with_keep_astray()
  tab.click("Hint")
  wait(1s)
  expect poses(tab) == [Pose(0, 0), Pose(1155, -61), Pose(486, -1053)]
  tab.click("Undo")
  tab.reload()
  carry(tab, 2, Point { x: 486, y: -1053 })
  expect tab.texts(css(".verdict")) == ["Every bridge fits, and the whole village is out walking."]
}

test "a hint leaves a pinned island where it is, and says so" {
  tab = with_keep_astray()
  pin(tab, 2)
  before = poses(tab)
  tab.click("Hint")
  wait(1s)
  expect poses(tab) == before
  expect tab.has_text(css(".toast"), "The wind would move Keep. Unpin it, and ask again.")
  tab.click("Undo")
  expect tab.count(css(".pin")) == 0
}

test "a flight is cut short by an Undo, or by leaving for another village" {
  tab = with_keep_astray()
  tab.click("Hint")
  wait(300ms)
  expect -1700 < middle_of(tab, 2).y < -1053
  tab.click("Undo")
  expect middle_of(tab, 2).y == -1700

  tab.click("Hint")
  tab.click(css("#village"))
  tab.click("Windlass")
  wait(1s)
  expect tab.is_visible("0 of 11 bridges fit")
}

test "a hint counts against its own game, and not another village's or a fresh start's" {
  tab = with_keep_astray()
  tab.click(css("#village"))
  tab.click("Larkrise")
  tab.click("Hint")
  tab.click(css("#village"))
  tab.click("First Light")
  carry(tab, 2, Point { x: 486, y: -1053 })
  expect tab.has_text(css(".verdict"), "You did it without a hint.")

  tab.click("On to Larkrise")
  expect is_saved_as_aided(tab)
  tab.click("Start over")
  tab.click("Scatter them")
  expect not is_saved_as_aided(tab)
}

fn is_saved_as_aided(tab: BrowserTab) -> Bool {
  logbook = json.decode<Logbook>(tab.stored(:local, "logbook") else "")
  logbook.games[logbook.games.size - 1].is_aided
}

test "after a hint that wins, the crowd waits until the island has landed" {
  tab = with_keep_astray()
  tab.click("Hint")
  wait(300ms)
  expect tab.count(css(".crowd")) == 0 and not tab.is_visible("First Light is moored!")
  wait(1s)
  expect tab.count(css(".crowd")) == 1 and tab.is_visible("First Light is moored!")
}

test "picking an island up ends a flight, so that what's drawn is what's being moved" {
  tab = with_keep_astray()
  tab.click("Hint")
  grab(tab, 0)
  expect middle_of(tab, 2).y == -1053
}

test "while a hint's island is landing, the player isn't told to let go of it" {
  tab = with_keep_astray()
  tab.click("Hint")
  expect becomes_true(1s, () => tab.is_visible("3 of 3 bridges fit"))
  expect not tab.has_text(css("aside"), "Let go!")
}
