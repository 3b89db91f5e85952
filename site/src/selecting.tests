// What leaving the page, and coming back, does to the selection.
import test_tabs { BrowserTab, css, wait }
import ./player { open_on, pinned_name, selected_name, tap }

with test_tabs

// A browser tells the focused element that it has lost the focus, and later that it has it again,
// though the document's focus never moves. `hide` and `show` leave that out.
fn look_away(tab: BrowserTab) {
  focused = ["Pin Pond", "Pin Mill", "Pin Keep", "Pin Chapel"].first_where(it => tab.is_focused(it))
    else panic("an island has the focus")
  for event in ["blur", "focusout"] { tab.fire_event(focused, event) }
  tab.hide()
  tab.show()
  for event in ["focus", "focusin"] { tab.fire_event(focused, event) }
}

fn with_pond_clicked() -> BrowserTab {
  tab = open_on(1366, 800, :larkrise)
  tap(tab, 0)
  tab
}

test "after a look at another tab, P pins the island that a hint or the wheel had selected" {
  set_time_limit(120s)
  tab = with_pond_clicked()
  name = each("Mill", "Keep")
  if name == "Mill" { tab.press("h") } else { tab.scroll_by("Pin Keep", 0.0, 100.0) }
  wait(2s)
  look_away(tab)
  expect selected_name(tab) == name
  tab.press("p")
  expect pinned_name(tab) == name
}
