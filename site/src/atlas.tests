// The list of villages, and their addresses.
import json
import random
import test_tabs { BrowserTab, css, open_blank_tab, open_tab }
import ./helpers/looking { any_island, islands, middle_of }
import ./helpers/opening { mouse_screen, resume, tab_on }
import ./helpers/player { choose_village }
import ./rules/chapters { Chapter, Voyage, seed_count }
import ./rules/layout { Layout }
import ./rules/logbook { SavedGame }
import ./rules/pose { Pose }

with test_tabs

fn shown_title(tab: BrowserTab) -> Text { tab.texts(css("#village")).join("") }

test "each village has the islands and the bridges that its entry promises" {
  set_time_limit(120s)
  tab = open_tab("/")
  tab.click(css("#village"))
  promises = tab.texts(css("dialog small"))
  tab.press("escape")
  for i, chapter in Chapter.all {
    choose_village(tab, chapter.title)
    expect shown_title(tab) == chapter.title and tab.count(css("dialog")) == 0
    stage = tab.bounding_box(css(".stage"))
    expect tab.bounding_boxes(css(".shore")).all(it => 0.0 < it.x and it.x + it.width < stage.width)
    expect promises[i] == "{tab.count(css(".island"))} islands, {tab.count(css(".bridge"))} bridges"
  }
}

test "a made-up village's address opens the same one in another browser" {
  tab = open_tab("/")
  choose_village(tab, "Another like Larkrise")
  friend = open_tab(tab.address(), browser: "friend")
  expect shown_title(tab).starts_with("Larkrise no. ") and shown_title(friend) == shown_title(tab)
  expect friend.texts(css(".entry")) == tab.texts(css(".entry"))
}

test "a village that's taken up on a later visit has its address too" {
  set_time_limit(120s)
  tab = open_tab("/?village=larkrise&seed=4242")
  tab.press_in(any_island(), "p")
  tab.visit("/")
  expect shown_title(tab) == "Larkrise no. 4242"
  expect shown_title(open_tab(tab.address(), browser: "friend")) == "Larkrise no. 4242"
}

test "however a village is reached, its address opens it for a friend and after a reload" {
  set_time_limit(180s)
  voyage = Voyage { chapter: :larkrise, seed: 4242 }
  tab = resume(voyage.chapter, voyage.puzzle().solution, seed: voyage.seed)
  tab.set_frame_rate(2)
  match each(0..7) {
    0 => {}
    1 => tab.visit("/?village=atlantis")
    2 => tab.visit("/?village=windlass&seed=1000000")
    3 => tab.visit("/?village=windlass")
    4 => tab.click("On to Thistledown")
    5 => tab.click("Another this size")
    else => choose_village(tab, "First Light")
  }

  title = shown_title(tab)
  expect shown_title(open_tab(tab.address(), browser: "friend")) == title
  open_tab("/?village=kites_rest").press_in(any_island(), "p")
  tab.reload()
  expect shown_title(tab) == title
}

test "a bad address or a damaged logbook opens the first village" {
  tab = open_blank_tab()
  layout = `"layout":{"poses":[{"x":1,"y":1,"degrees":0}],"pins":[false]}`
  too_few = `{"games":[{"voyage":{"chapter":"first_light","seed":1},` + layout + "}]}"
  tab.store(:local, "logbook", each("not JSON", too_few))
  tab.visit("/?village=atlantis&seed=-4")
  expect shown_title(tab) == "First Light" and tab.count(css(".island")) == 3
}

test "each size shows its own award, and no other's" {
  set_time_limit(120s)
  chapter = each(Chapter.all)
  tab = open_blank_tab()
  tab.store(:local, "logbook", `{"honors":[["` + chapter.name + `","unaided"]]}`)
  tab.visit("/")
  tab.click(css("#village"))
  expect tab.texts(css(".destination:has(.badge) strong")) == [chapter.title]
  expect tab.texts(css(".badge")) == ["★ No hints"]
}

test "a game in a made-up village can be found again after a look at another" {
  set_time_limit(120s)
  tab = open_tab("/")
  choose_village(tab, "Another like Larkrise")
  title = shown_title(tab)
  tab.press_in(any_island(), "p")
  choose_village(tab, "Larkrise")
  choose_village(tab, title)
  expect shown_title(tab) == title and tab.count(css(".pin")) == 1
}

test "every game in a full logbook can be taken up from the list, even on a phone" {
  set_time_limit(180s)
  var rng = random.new(1)
  var voyages = Chapter.all.map(chapter => chapter.voyage())
  for _ in 0..32 {
    voyages.push(Voyage { chapter: Chapter.all[rng.below(8)], seed: rng.below(seed_count) })
  }

  // Each game is known by how far east its islands are.
  var games = List<SavedGame>()
  for i, voyage in voyages {
    layout = List.filled_by(voyage.chapter.islands, island => Pose(i, 1000 * island))
    games.push(SavedGame { voyage, layout: Layout(layout) })
  }

  tab = tab_on(mouse_screen(360, 740))
  tab.store(:local, "logbook", `{"games":` + json.encode(games) + "}")
  tab.visit("/")
  tab.set_frame_rate(2)
  rng.shuffle(edit games)
  for saved in games {
    choose_village(tab, saved.voyage.title())
    expect shown_title(tab) == saved.voyage.title()
    expect middle_of(tab, islands(tab)[0]) == saved.layout.poses[0].middle()
  }

  tab.click(css("#village"))
  expect not tab.overflows_horizontally(css("html, dialog"))
}
