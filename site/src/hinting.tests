// Hints, and what the page says about them.
import json
import random
import test_tabs { BrowserTab, becomes_true, css, role, wait }
import ./helpers/layouts {
  first_light_but_keep, first_light_with, keep_home, larkrise_but_keep, with_island_at,
}
import ./helpers/looking { fitting, middle_of, moved_from, poses, target_of }
import ./helpers/opening { open, resume }
import ./helpers/player { carry, choose_village, grab, pin }
import ./rules/chapters { Chapter }
import ./rules/logbook { Logbook }
import ./rules/pose { Pose }
import ./rules/samples { moored_high_haven }
import ./rules/village { Landmark }

with test_tabs

test "hints moor a village, even when they're asked for faster than the wind blows" {
  tab = open(:thistledown)
  for _ in 0..4 { tab.click("Hint") }
  wait(1s)
  expect tab.is_visible("Thistledown is moored!") and tab.is_disabled("Hint")
  tab.click(css("#village"))
  expect tab.texts(css(".badge")) == ["Moored"]
}

test "a hint moves one island, and it's remembered after an Undo and a reload" {
  tab = resume(:first_light, first_light_but_keep)
  tab.click("Hint")
  wait(1s)
  expect poses(tab) == first_light_with()
  tab.click("Undo")
  tab.reload()
  carry(tab, :keep, keep_home)
  expect tab.texts(css(".verdict")) == ["Every bridge fits, and the whole village is out walking."]
}

test "a hint leaves a pinned island where it is, and says so" {
  tab = resume(:first_light, first_light_but_keep)
  pin(tab, :keep)
  before = poses(tab)
  tab.click("Hint")
  wait(1s)
  expect poses(tab) == before
  expect tab.has_text(css(".toast"), "The wind would move Keep. Unpin it, and ask again.")
  tab.click("Undo")
  expect tab.count(css(".pin")) == 0
}

test "a flight is cut short by an Undo, or by leaving for another village" {
  tab = resume(:first_light, first_light_but_keep)
  tab.click("Hint")
  wait(300ms)
  expect -1700 < middle_of(tab, :keep).y < -1053
  tab.click("Undo")
  expect middle_of(tab, :keep).y == -1700

  tab.click("Hint")
  choose_village(tab, "Windlass")
  wait(1s)
  expect tab.is_visible("0 of 11 bridges fit")
}

test "a hint counts against its own game, and not another village's or a fresh start's" {
  tab = resume(:first_light, first_light_but_keep)
  choose_village(tab, "Larkrise")
  tab.click("Hint")
  choose_village(tab, "First Light")
  carry(tab, :keep, keep_home)
  expect tab.has_text(css(".verdict"), "You did it without a hint.")

  tab.click("On to Larkrise")
  expect is_saved_as_aided(tab)
  tab.click("Start over")
  tab.click("Scatter them")
  expect not is_saved_as_aided(tab)
}

fn is_saved_as_aided(tab: BrowserTab) -> Bool {
  logbook = json.decode<Logbook>(tab.stored(:local, "logbook") else "")
  logbook.games[logbook.games.size - 1].is_aided
}

test "after a hint that wins, the crowd waits until the island has landed" {
  tab = resume(:first_light, first_light_but_keep)
  tab.click("Hint")
  wait(300ms)
  expect tab.count(css(".crowd")) == 0 and not tab.is_visible("First Light is moored!")
  wait(1s)
  expect tab.count(css(".crowd")) == 1 and tab.is_visible("First Light is moored!")
}

test "picking an island up ends a flight, so that what's drawn is what's being moved" {
  tab = resume(:first_light, first_light_but_keep)
  tab.click("Hint")
  grab(tab, :pines)
  expect middle_of(tab, :keep).y == -1053
}

test "while a hint's island is landing, the player isn't told to let go of it" {
  tab = resume(:first_light, first_light_but_keep)
  tab.click("Hint")
  expect becomes_true(1s, () => tab.is_visible("3 of 3 bridges fit"))
  expect not tab.has_text(css("aside"), "Let go!")
}

const high_haven_but_barn = with_island_at(:high_haven, moored_high_haven, :barn, Pose(4000, 0))

fn ask(tab: BrowserTab) {
  tab.set_frame_rate(2)
  tab.click("Hint")
  wait(2s)
}

test "with one island left to place, one hint places it and moves nothing else" {
  set_time_limit(120s)
  (chapter, start, last, progress) = each([
    (Chapter.larkrise, larkrise_but_keep, Landmark.keep, "3 of 5 bridges fit"),
    (Chapter.high_haven, high_haven_but_barn, Landmark.barn, "13 of 18 bridges fit"),
  ])
  tab = resume(chapter, start)
  expect tab.is_visible(progress)
  ask(tab)
  expect moved_from(tab, start) == [last]
  expect tab.is_visible("{chapter.title} is moored!")
  tab.click("Undo")
  expect poses(tab) == start
  tab.click(css("#village"))
  expect tab.texts(css(".badge")) == ["Moored"]
}

test "if the last island is pinned, a hint asks for its pin, and the next one wins" {
  set_time_limit(120s)
  tab = resume(:larkrise, larkrise_but_keep)
  tab.press_in(target_of(:keep), "p")
  ask(tab)
  expect poses(tab) == larkrise_but_keep
  expect tab.has_text(css(".toast"), "The wind would move Keep. Unpin it, and ask again.")
  tab.click("Unpin")
  ask(tab)
  expect tab.is_visible("Larkrise is moored!")
}

test "pins in all the other islands don't stop a hint from placing the last" {
  set_time_limit(120s)
  tab = resume(:larkrise, larkrise_but_keep)
  for island in [Landmark.pond, :mill, :chapel] { tab.press_in(target_of(island), "p") }
  ask(tab)
  expect tab.is_visible("Larkrise is moored!")
}

test "from the storm, hints alone win without ever putting one island on another" {
  set_time_limit(120s)
  (chapter, most) = each([(Chapter.high_haven, 20), (Chapter.windlass, 14)])
  tab = open(chapter)
  for _ in 0..most {
    if tab.is_enabled("Hint") { ask(tab) }
    expect not tab.has_text(css("aside"), "overlap")
  }

  expect tab.is_visible("{chapter.title} is moored!")
}

// Takes a hint, and returns how many bridges it broke. The page has to name just those.
fn expect_losses_named(tab: BrowserTab) -> Int {
  before = fitting(tab)
  ask(tab)
  after = fitting(tab)
  lost = before.bytes.filter(it => not after.has(it)).map(it => "{Char(it)}")
  said = tab.texts(role(:status)).filter(text => text.contains("let go"))
  match lost.size {
    0 => expect not tab.has_text(css("body"), "let go")
    1 => expect said == ["The wind had to let go of bridge {lost[0]}."]
    else => {
      letters = "{lost[..lost.size - 1].join(", ")} and {lost[lost.size - 1]}"
      expect said == ["The wind had to let go of bridges {letters}."]
    }
  }

  expect said.all(text => tab.is_visible(text))
  lost.size
}

fn high_haven_but_two() -> BrowserTab {
  resume(:high_haven, with_island_at(:high_haven, high_haven_but_barn, :pond, Pose(-6000, 0)))
}

test "with two islands left to place, each hint names the bridges that it had to let go" {
  set_time_limit(120s)
  tab = high_haven_but_two()
  var losses = List<Int>()
  while tab.is_enabled("Hint") and losses.size < 20 { losses.push(expect_losses_named(tab)) }
  expect tab.is_visible("High Haven is moored!") and losses.sum() > 0
}

test "the page only ever names the bridges that the latest change let go, if that was a hint" {
  set_time_limit(180s)
  var rng = random.new(each(1, 2)), losses = List<Int>()

  // The village is built in two halves, far apart, so one of them has to be taken to pieces.
  voyage = Chapter.kites_rest.voyage()
  var halves = copy voyage.puzzle().solution
  for i in rng.sample([0, 1, 2, 3, 4, 5], 3) { halves[i] = Pose(halves[i].x + 5000, halves[i].y) }
  tab = resume(:kites_rest, halves)
  for _ in 0..10 {
    if tab.is_enabled("Hint") { losses.push(expect_losses_named(tab)) }
    if rng.below(2) == 0 {
      tab.click("Undo")
      expect not tab.has_text(css("body"), "let go")
    }
  }

  expect losses.has(0) and losses.sum() > 0
}

test "word of a bridge that was let go is in sight, and doesn't outlast its game" {
  set_time_limit(120s)
  tab = high_haven_but_two()
  for _ in 0..10 {
    if expect_losses_named(tab) > 0 { break }
  }

  // The list is scrolled to its end, which takes its own advice out of sight.
  tab.resize(360, 740)
  tab.scroll_by(css("aside"), 0.0, 2000.0)
  (word, stage) = (tab.bounding_box(css(".let-go")), tab.bounding_box(css(".stage")))
  expect stage.y <= word.y and word.y + word.height <= tab.bounding_box(css(".toolbar")).y
  expect 0.0 <= word.x and word.x + word.width <= 360.0

  choose_village(tab, "First Light")
  expect not tab.has_text(css("body"), "let go")
}
