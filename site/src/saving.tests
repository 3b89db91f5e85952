// The games and awards that the browser keeps.
import test_tabs { css, open_blank_tab, open_tab }
import ./helpers/looking { any_island, middle_of, poses }
import ./helpers/player { carry, choose_village, pin, shifted }

with test_tabs

test "a game is as it was left, after a reload or a visit to another village" {
  tab = open_tab("/")
  choose_village(tab, "Thistledown")
  carry(tab, :orchard, shifted(middle_of(tab, :orchard), 200, 100))
  pin(tab, :orchard)
  left = poses(tab)

  choose_village(tab, "First Light")
  expect tab.count(css(".pin")) == 0 and tab.count(css(".toolbar")) == 0
  choose_village(tab, "Thistledown")
  expect poses(tab) == left
  tab.visit("/")
  expect poses(tab) == left and tab.count(css(".pin")) == 1
}

test "two tabs that play different villages keep both games" {
  first = open_tab("/?village=larkrise")
  second = open_tab("/?village=thistledown")
  pin(first, :pond)
  pin(second, :keep)
  pin(first, :mill)
  first.reload()
  second.reload()
  expect first.count(css(".pin")) == 2 and second.count(css(".pin")) == 1
}

test "the game goes on when the browser has no room to save it" {
  tab = open_tab("/")
  tab.set_storage_full(true)
  pin(tab, :pines)
  expect tab.count(css(".pin")) == 1
  tab.press("ctrl+z")
  expect tab.count(css(".pin")) == 0
}

// This text was saved by the first version that was published. Unlike the recorded villages in
// founding.tests, it's read by the page's own JavaScript.
test "a game that an earlier version saved is still moored, with the same gaps, hint and award" {
  places = [
    `{"x":1099,"y":581,"degrees":300}`,
    `{"x":321,"y":1508,"degrees":300}`,
    `{"x":1586,"y":1708,"degrees":300}`,
    `{"x":2462,"y":862,"degrees":300}`,
  ]
  layout = `"layout":{"poses":[` + places.join(",") + `],"pins":[false,false,false,false]}`
  game = `{"voyage":{"chapter":"larkrise","seed":4242},` + layout + `,"is_aided":true}`
  tab = open_blank_tab()
  tab.store(:local, "logbook", `{"games":[` + game + `],"honors":[["larkrise","moored"]]}`)
  tab.visit("/")

  expect tab.texts(css("aside h2")) == ["Larkrise no. 4242 is moored!"]
  expect tab.texts(css(".figures")).map(text => Text(text.cut(' ').0))
    == ["5.2", "5.5", "3.7", "4.7", "6.4"]
  expect tab.texts(css(".verdict")) == ["Every bridge fits, and the whole village is out walking."]
  tab.click(css("#village"))
  expect tab.texts(css(".destination:has(.badge) strong")) == ["Larkrise"]
  expect tab.texts(css(".badge")) == ["Moored"]
}

test "rolling the dice, however often, doesn't throw away a game that's under way" {
  set_time_limit(180s)
  tab = open_tab("/?village=larkrise")
  tab.set_frame_rate(2)
  tab.press_in(any_island(), "p")
  for _ in 0..40 { choose_village(tab, "Another like First Light") }
  choose_village(tab, "Larkrise")
  expect tab.count(css(".pin")) == 1
}

test "forty finished games don't push out an unfinished one, though forty unfinished ones do" {
  set_time_limit(360s)
  are_won = each(true, false)
  tab = open_tab("/?village=high_haven")
  tab.set_reduced_motion(true)
  tab.press_in(any_island(), "shift+left")
  left = poses(tab)
  for seed in 101..=140 {
    tab.visit("/?village=first_light&seed={seed}")
    tab.press_in(any_island(), "left")
    while are_won and tab.is_enabled("Hint") { tab.click("Hint") }
  }

  tab.click(css("#village"))
  expect tab.is_visible("First Light no. 101") == not are_won
  expect tab.is_visible("First Light no. 102") and tab.is_visible("First Light no. 140")
  tab.click("High Haven")
  expect (poses(tab) == left) == are_won
}
