// One village, open in two tabs of one browser.
import random
import test_tabs { BrowserTab, css, open_tab, wait }
import ./helpers/layouts { first_light_but_a_pace }
import ./helpers/looking { any_island, is_near, islands, middle_of, pose_of, poses, target_of }
import ./helpers/opening { resume }
import ./helpers/player { drop, grab, point_at, shifted }
import ./rules/pose { Pose }
import ./rules/village { Landmark }

with test_tabs

fn two_tabs() -> (BrowserTab, BrowserTab) {
  first = resume(:first_light, first_light_but_a_pace)
  second = open_tab("/")
  for tab in [first, second] { tab.set_frame_rate(2) }
  (first, second)
}

test "a move in a forgotten tab doesn't throw away what was done in the other" {
  set_time_limit(120s)
  (forgotten, used) = two_tabs()
  used.press_in(target_of(:keep), "shift+down")
  forgotten.press_in(target_of(:pines), "p")
  used.reload()
  expect pose_of(used, :keep) == Pose(486, -1053) and used.count(css(".pin")) == 1
}

test "a hint in one tab costs the star in the other" {
  set_time_limit(120s)
  (watching, asking) = two_tabs()
  asking.click("Hint")
  asking.click("Undo")
  watching.press_in(target_of(:keep), "shift+down")
  wait(1s)
  expect watching.texts(css(".verdict"))
    == ["Every bridge fits, and the whole village is out walking."]
  watching.click(css("#village"))
  expect watching.texts(css(".badge")) == ["Moored"]
}

fn perform(tab: BrowserTab, island: Landmark, deed: Str) {
  if deed == "Start over" {
    tab.click("Start over")
    tab.click("Scatter them")
  } else {
    // After a win, an island is only selected again when the focus comes back to it.
    tab.focus("How to play")
    tab.press_in(target_of(island), deed)
  }

  wait(2s)
}

// The two have a browser each, and the test carries the logbook across. That way it can also be
// written unheard, as it is while a tab is frozen.
test "two tabs that take turns, awake or frozen in between, play the game that one tab would" {
  set_time_limit(180s)
  deeds: List<Text> = ["shift+down", "shift+left", "e", "p", "p", "h", "h", "Start over"]
  alone = open_tab("/", browser: "alone")
  tabs = [open_tab("/", browser: "left"), open_tab("/", browser: "right")]
  for tab in [alone, tabs[0], tabs[1]] { tab.set_frame_rate(2) }

  var rng = random.new(each(1, 2))
  for _ in 0..16 {
    (turn, island) = (rng.below(2), islands(alone)[rng.below(3)])
    deed = deeds[rng.below(deeds.size)]
    (playing, other) = (tabs[turn], tabs[1 - turn])
    is_frozen = rng.below(2) == 0
    if is_frozen { other.hide() }
    for tab in [alone, playing] { perform(tab, island, deed) }
    other.store(:local, "logbook", playing.stored(:local, "logbook"), is_heard: not is_frozen)
    if is_frozen { other.show() }

    expect playing.stored(:local, "logbook") == alone.stored(:local, "logbook")
    for tab in tabs {
      expect poses(tab) == poses(alone) and tab.count(css(".pin")) == alone.count(css(".pin"))
    }
  }
}

test "Undo doesn't reach back past the other tab's move" {
  set_time_limit(120s)
  (first, second) = two_tabs()
  first.press_in(target_of(:pines), "p")
  expect first.is_enabled("Undo")
  second.press_in(target_of(:pond), "p")
  expect first.is_disabled("Undo") and first.count(css(".pin")) == 2
}

test "a save in another village leaves this tab's drag and its Undo alone" {
  set_time_limit(120s)
  here = open_tab("/?village=first_light")
  elsewhere = open_tab("/?village=larkrise")
  here.press_in(target_of(:pines), "p")
  goal = shifted(middle_of(here, :keep), 200, 0)
  grab(here, :keep)
  point_at(here, goal)
  elsewhere.press_in(any_island(), "p")
  drop(here)
  expect is_near(middle_of(here, :keep), goal)
  for _ in 0..2 { here.click("Undo") }
  expect here.count(css(".pin")) == 0
}

test "moves that there was no room to save aren't given up for an older save" {
  set_time_limit(120s)
  tab = open_tab("/")
  tab.press_in(target_of(:pines), "p")
  tab.set_storage_full(true)
  tab.press_in(target_of(:pond), "p")
  if each(true, false) {
    tab.hide()
    tab.show()
  } else {
    tab.set_storage_full(false)
    open_tab("/?village=larkrise").press_in(any_island(), "p")
  }

  expect tab.count(css(".pin")) == 2
}
