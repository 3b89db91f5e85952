// Which island is selected, even after leaving the page and coming back.
import random
import test_tabs { BrowserTab, css, open_tab, wait }
import ./helpers/looking { islands, pinned, poses, selected, target_of }
import ./helpers/opening { open }
import ./helpers/player { grab, tap }
import ./rules/village { Landmark }

with test_tabs

// A browser tells the focused element that it has lost the focus, and later that it has it again,
// though the document's focus never moves. `hide` and `show` leave that out.
fn look_away(tab: BrowserTab) {
  focused = islands(tab).map(target_of).first_where(it => tab.is_focused(it))
    else panic("an island has the focus")
  for event in ["blur", "focusout"] { tab.fire_event(focused, event) }
  tab.hide()
  tab.show()
  for event in ["focus", "focusin"] { tab.fire_event(focused, event) }
}

fn with_pond_clicked() -> BrowserTab {
  tab = open(:larkrise)
  tap(tab, :pond)
  tab
}

test "after a look at another tab, P pins the island that a hint or the wheel had selected" {
  set_time_limit(120s)
  tab = with_pond_clicked()
  island = each(Landmark.mill, :keep)
  if island == :mill { tab.press("h") } else { tab.scroll_by(target_of(:keep), 0.0, 100.0) }
  wait(2s)
  look_away(tab)
  expect selected(tab) == island
  tab.press("p")
  expect pinned(tab) == [island]
}

test "whatever has been done, leaving and coming back changes nothing that the page shows" {
  set_time_limit(180s)
  tab = with_pond_clicked()
  var rng = random.new(each(1, 2)), seen = Set<Landmark?>()
  for _ in 0..16 {
    match rng.below(4) {
      0 => tab.press("h")
      1 => tab.press("escape")
      2 => tab.scroll_by(target_of(islands(tab)[rng.below(4)]), 0.0, 100.0)
      else => tab.press(if tab.is_focused(target_of(:pond)) { "tab" } else { "shift+tab" })
    }

    wait(2s)
    (before, island) = (tab.screen(), selected(tab))
    seen.add(island)
    look_away(tab)
    expect selected(tab) == island and tab.screen() == before
  }

  expect seen.has(none) and seen.size > 2
}

test "after coming back, Tab and Shift+Tab pick each island, even the one that had the focus" {
  set_time_limit(120s)
  tab = with_pond_clicked()
  tab.press("escape")
  look_away(tab)
  picks: List<(Text, Landmark?)> = [
    ("shift+tab", none), ("tab", :pond), ("tab", :mill), ("tab", :keep), ("shift+tab", :mill),
  ]
  for (key, island) in picks {
    tab.press(key)
    expect selected(tab) == island
    if island is not none { look_away(tab) }
  }
}

test "a tap selects an island without moving it, and a tap on the sky lets it go" {
  tab = open_tab("/")
  before = poses(tab)
  tap(tab, :pond)
  expect tab.count(css(".ring")) == 1 and poses(tab) == before
  tab.point_at(css(".stage"), 5.0, 300.0)
  tab.pointer_down()
  tab.pointer_up()
  expect tab.count(css(".ring")) == 0
}

test "the island in hand stays selected, even if the focus moves on" {
  tab = open_tab("/")
  grab(tab, :pines)
  tab.focus(target_of(:keep))
  expect tab.texts(css(".toolbar strong")) == ["Pines"]
}
