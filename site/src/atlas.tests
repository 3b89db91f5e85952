import json
import random
import test_tabs { BrowserTab, css, open_blank_tab, open_tab }
import ./helpers/looking { any_island, islands, middle_of, poses }
import ./helpers/opening { mouse_screen, resume, tab_on }
import ./helpers/player { carry, pin, shifted }
import ./rules/chapters { Chapter, Voyage, seed_count }
import ./rules/layout { Layout }
import ./rules/logbook { SavedGame }
import ./rules/pose { Pose }

with test_tabs

fn choose(tab: BrowserTab, label: Str) {
  tab.click(css("#village"))
  tab.click(css("dialog button[aria-label=\"{label}\"]"))
}

fn shown_title(tab: BrowserTab) -> Text { tab.texts(css("#village")).join("") }

test "each village has the islands and the bridges that its entry promises" {
  set_time_limit(120s)
  tab = open_tab("/")
  tab.click(css("#village"))
  promises = tab.texts(css("dialog small"))
  tab.press("escape")
  for i, chapter in Chapter.all {
    choose(tab, chapter.title)
    expect shown_title(tab) == chapter.title and tab.count(css("dialog")) == 0
    stage = tab.bounding_box(css(".stage"))
    expect tab.bounding_boxes(css(".shore")).all(it => 0.0 < it.x and it.x + it.width < stage.width)
    expect promises[i] == "{tab.count(css(".island"))} islands, {tab.count(css(".bridge"))} bridges"
  }
}

test "a game is as it was left, after a reload or a visit to another village" {
  tab = open_tab("/")
  choose(tab, "Thistledown")
  carry(tab, :orchard, shifted(middle_of(tab, :orchard), 200, 100))
  pin(tab, :orchard)
  left = poses(tab)

  choose(tab, "First Light")
  expect tab.count(css(".pin")) == 0 and tab.count(css(".toolbar")) == 0
  choose(tab, "Thistledown")
  expect poses(tab) == left
  tab.visit("/")
  expect poses(tab) == left and tab.count(css(".pin")) == 1
}

test "a made-up village's address opens the same one in another browser" {
  tab = open_tab("/")
  choose(tab, "Another like Larkrise")
  friend = open_tab(tab.address(), browser: "friend")
  expect shown_title(tab).starts_with("Larkrise no. ") and shown_title(friend) == shown_title(tab)
  expect friend.texts(css(".entry")) == tab.texts(css(".entry"))
}

test "a village that's taken up on a later visit has its address too" {
  set_time_limit(120s)
  tab = open_tab("/?village=larkrise&seed=4242")
  tab.press_in(any_island(), "p")
  tab.visit("/")
  expect shown_title(tab) == "Larkrise no. 4242"
  expect shown_title(open_tab(tab.address(), browser: "friend")) == "Larkrise no. 4242"
}

test "however a village is reached, its address opens it for a friend and after a reload" {
  set_time_limit(180s)
  voyage = Voyage { chapter: :larkrise, seed: 4242 }
  tab = resume(voyage.chapter, voyage.puzzle().solution, seed: voyage.seed)
  tab.set_frame_rate(2)
  match each(0..7) {
    0 => {}
    1 => tab.visit("/?village=atlantis")
    2 => tab.visit("/?village=windlass&seed=1000000")
    3 => tab.visit("/?village=windlass")
    4 => tab.click("On to Thistledown")
    5 => tab.click("Another this size")
    else => choose(tab, "First Light")
  }

  title = shown_title(tab)
  expect shown_title(open_tab(tab.address(), browser: "friend")) == title
  open_tab("/?village=kites_rest").press_in(any_island(), "p")
  tab.reload()
  expect shown_title(tab) == title
}

test "a bad address or a damaged logbook opens the first village" {
  tab = open_blank_tab()
  layout = `"layout":{"poses":[{"x":1,"y":1,"degrees":0}],"pins":[false]}`
  too_few = `{"games":[{"voyage":{"chapter":"first_light","seed":1},` + layout + "}]}"
  tab.store(:local, "logbook", each("not JSON", too_few))
  tab.visit("/?village=atlantis&seed=-4")
  expect shown_title(tab) == "First Light" and tab.count(css(".island")) == 3
}

test "two tabs that play different villages keep both games" {
  first = open_tab("/?village=larkrise")
  second = open_tab("/?village=thistledown")
  pin(first, :pond)
  pin(second, :keep)
  pin(first, :mill)
  first.reload()
  second.reload()
  expect first.count(css(".pin")) == 2 and second.count(css(".pin")) == 1
}

test "the game goes on when the browser has no room to save it" {
  tab = open_tab("/")
  tab.set_storage_full(true)
  pin(tab, :pines)
  expect tab.count(css(".pin")) == 1
  tab.press("ctrl+z")
  expect tab.count(css(".pin")) == 0
}

// This text was saved by the first version that was published. Unlike the recorded villages in
// founding.tests, it's read by the page's own JavaScript.
test "a game that an earlier version saved is still moored, with the same gaps, hint and award" {
  places = [
    `{"x":1099,"y":581,"degrees":300}`,
    `{"x":321,"y":1508,"degrees":300}`,
    `{"x":1586,"y":1708,"degrees":300}`,
    `{"x":2462,"y":862,"degrees":300}`,
  ]
  layout = `"layout":{"poses":[` + places.join(",") + `],"pins":[false,false,false,false]}`
  game = `{"voyage":{"chapter":"larkrise","seed":4242},` + layout + `,"is_aided":true}`
  tab = open_blank_tab()
  tab.store(:local, "logbook", `{"games":[` + game + `],"honors":[["larkrise","moored"]]}`)
  tab.visit("/")

  expect tab.texts(css("aside h2")) == ["Larkrise no. 4242 is moored!"]
  expect tab.texts(css(".figures")).map(text => Text(text.cut(' ').0))
    == ["5.2", "5.5", "3.7", "4.7", "6.4"]
  expect tab.texts(css(".verdict")) == ["Every bridge fits, and the whole village is out walking."]
  tab.click(css("#village"))
  expect tab.texts(css(".destination:has(.badge) strong")) == ["Larkrise"]
  expect tab.texts(css(".badge")) == ["Moored"]
}

test "each size shows its own award, and no other's" {
  set_time_limit(120s)
  chapter = each(Chapter.all)
  tab = open_blank_tab()
  tab.store(:local, "logbook", `{"honors":[["` + chapter.name + `","unaided"]]}`)
  tab.visit("/")
  tab.click(css("#village"))
  expect tab.texts(css(".destination:has(.badge) strong")) == [chapter.title]
  expect tab.texts(css(".badge")) == ["★ No hints"]
}

test "rolling the dice, however often, doesn't throw away a game that's under way" {
  set_time_limit(180s)
  tab = open_tab("/?village=larkrise")
  tab.set_frame_rate(2)
  tab.press_in(any_island(), "p")
  for _ in 0..40 { choose(tab, "Another like First Light") }
  choose(tab, "Larkrise")
  expect tab.count(css(".pin")) == 1
}

test "a game in a made-up village can be found again after a look at another" {
  set_time_limit(120s)
  tab = open_tab("/")
  choose(tab, "Another like Larkrise")
  title = shown_title(tab)
  tab.press_in(any_island(), "p")
  choose(tab, "Larkrise")
  choose(tab, title)
  expect shown_title(tab) == title and tab.count(css(".pin")) == 1
}

test "every game in a full logbook can be taken up from the list, even on a phone" {
  set_time_limit(180s)
  var rng = random.new(1)
  var voyages = Chapter.all.map(chapter => chapter.voyage())
  for _ in 0..32 {
    voyages.push(Voyage { chapter: Chapter.all[rng.below(8)], seed: rng.below(seed_count) })
  }

  // Each game is known by how far east its islands are.
  var games = List<SavedGame>()
  for i, voyage in voyages {
    layout = List.filled_by(voyage.chapter.islands, island => Pose(i, 1000 * island))
    games.push(SavedGame { voyage, layout: Layout(layout) })
  }

  tab = tab_on(mouse_screen(360, 740))
  tab.store(:local, "logbook", `{"games":` + json.encode(games) + "}")
  tab.visit("/")
  tab.set_frame_rate(2)
  rng.shuffle(edit games)
  for saved in games {
    choose(tab, saved.voyage.title())
    expect shown_title(tab) == saved.voyage.title()
    expect middle_of(tab, islands(tab)[0]) == saved.layout.poses[0].middle()
  }

  tab.click(css("#village"))
  expect not tab.overflows_horizontally(css("html, dialog"))
}

test "forty finished games don't push out an unfinished one, though forty unfinished ones do" {
  set_time_limit(360s)
  are_won = each(true, false)
  tab = open_tab("/?village=high_haven")
  tab.set_reduced_motion(true)
  tab.press_in(any_island(), "shift+left")
  left = poses(tab)
  for seed in 101..=140 {
    tab.visit("/?village=first_light&seed={seed}")
    tab.press_in(any_island(), "left")
    while are_won and tab.is_enabled("Hint") { tab.click("Hint") }
  }

  tab.click(css("#village"))
  expect tab.is_visible("First Light no. 101") == not are_won
  expect tab.is_visible("First Light no. 102") and tab.is_visible("First Light no. 140")
  tab.click("High Haven")
  expect (poses(tab) == left) == are_won
}
