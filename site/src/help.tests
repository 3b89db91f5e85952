// The help, the advice and the opening tip.
import test_tabs { css, open_tab, wait }
import ./helpers/layouts { first_light_with_keep_adrift }
import ./helpers/opening { resume }
import ./helpers/player { tap }

with test_tabs

test "the help says what counts as rock" {
  tab = open_tab("/")
  tab.click("How to play")
  expect tab.has_text(css("dialog"), "Only the grass counts as rock.")
}

test "the help explains each way to move, and the advice follows the one that's chosen" {
  tab = resume(:first_light, first_light_with_keep_adrift)
  for words in ["will tow its islands", "will move as one", "Only the selected island"] {
    expect tab.has_text(css(".advice"), words)
    tab.press("g")
  }

  tab.click("How to play")
  for words in ["Tow lets", "Group slides and spins", "Alone moves no other", "Next way to move"] {
    expect tab.has_text(css("dialog"), words)
  }
}

test "a newcomer is coached until a bridge fits" {
  tab = open_tab("/")
  expect tab.has_text(css(".coach"), "Drag an island to begin.")
  tap(tab, :pines)
  expect tab.has_text(css(".coach"), "Drag the ring to spin it.")
  tab.press("h")
  wait(1s)
  expect tab.count(css(".coach")) == 0
}
