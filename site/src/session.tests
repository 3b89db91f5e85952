// The rules of play are proved, but not that the page calls them rightly or draws what they say. So
// this plays at random by pointer and key, and has the second judge look at what's on the screen.
import json
import random { Rng }
import test_tabs { BrowserTab, css, wait }
import ./helpers/layouts { first_light_but_a_pace }
import ./helpers/looking { islands, middle_of, moved_from, pinned, poses, target_of }
import ./helpers/opening { resume }
import ./helpers/player { carry, grab, point_at, shifted }
import ./rules/chapters { Chapter }
import ./rules/logbook { Logbook }
import ./rules/umpire { wins }

with test_tabs

const keys: List<Text> = [
  "left", "shift+up", "shift+down", "q", "shift+e", "p", "ctrl+z", "ctrl+shift+z",
]

fn ranges_of(tab: BrowserTab) -> List<Text> {
  tab.texts(css(".figures")).map(text => Text(text.cut(',').1 else ""))
}

// Returns whether it asked for a hint.
fn do_something(tab: BrowserTab, edit rng: Rng) -> Bool {
  island = islands(tab)[rng.below(3)]
  goal = shifted(middle_of(tab, island), rng.between(-300, 300), rng.between(-300, 300))
  match rng.below(8) {
    0 | 1 => carry(tab, island, goal)
    2 => {
      // A key comes in the middle of a drag, which then ends or is given up.
      grab(tab, island)
      point_at(tab, goal)
      tab.press(["h", "p", "e", "escape", "ctrl+z"][rng.below(5)])
      tab.pointer_up()
    }
    3 => if not tab.is_disabled("Hint") {
      tab.click("Hint")
      return true
    }
    else => {
      tab.focus(target_of(island))
      tab.press(keys[rng.below(keys.size)])
    }
  }

  false
}

test "whatever is done, pins hold, what's drawn is saved, and the crowd comes just with a win" {
  set_time_limit(180s)
  voyage = Chapter.first_light.voyage()
  village = voyage.puzzle().village
  tab = resume(:first_light, first_light_but_a_pace)
  tab.set_frame_rate(2)
  tab.focus(target_of(:pond))
  tab.press("p")

  // G chooses Group, and then Alone.
  (seed, presses) = each([(1, 0), (2, 0), (1, 1), (2, 2)])
  for _ in 0..presses { tab.press("g") }

  var rng = random.new(seed), is_aided = false, verdicts = Set<Bool>()
  ranges = ranges_of(tab)
  for _ in 0..40 {
    (before, was_pinned) = (poses(tab), pinned(tab))
    if do_something(tab, edit rng) { is_aided = true }
    wait(2s)

    (after, now_pinned) = (poses(tab), pinned(tab))
    expect not moved_from(tab, before).any(island => was_pinned.has(island))
    expect ranges_of(tab) == ranges

    is_won = wins(village, after)
    verdicts.add(is_won)
    expect tab.is_visible("First Light is moored!") == is_won
    expect (tab.count(css(".walker")) > 0) == is_won

    logbook = json.decode<Logbook>(tab.stored(:local, "logbook") else "")
    expect logbook.game_for(voyage) is some(saved)
      and saved.layout.poses == after
      and saved.layout.pins == islands(tab).map(island => now_pinned.has(island))
      and saved.is_aided == is_aided
    expect (logbook.honor_of(:first_light) != :unfinished) == verdicts.has(true)
  }

  expect verdicts.size == 2
}
