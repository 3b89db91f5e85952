// What a mouse can look at, a keyboard has to be able to look at too.
import test_tabs { BrowserTab, css, open_tab, wait }
import ./player { middle_of }

with test_tabs

fn bridge_list() -> Text { css("aside ul") }

fn tab_on_to(tab: BrowserTab, target: Str) {
  for _ in 0..30 {
    if tab.is_focused(target) { return }
    tab.press("tab")
  }

  panic("Tab doesn't reach it")
}

test "the down arrow in the list of bridges doesn't move the island that Tab passed last" {
  set_time_limit(120s)
  tab = open_tab("/?village=high_haven")
  start = middle_of(tab, 9)
  tab_on_to(tab, bridge_list())
  tab.press("down")
  expect middle_of(tab, 9) == start
}
