// The bar along the top.
import test_tabs { css }
import ./helpers/opening { phone, tab_on }

with test_tabs

test "from 360 pixels up, Redo is beside Undo, and each button in the bar has room of its own" {
  set_time_limit(120s)
  tab = tab_on(phone)
  tab.visit("/?village=thistledown&seed=888888")
  for width in [360, 390, 521, 640, 861] {
    tab.resize(width, 740)
    buttons = tab.bounding_boxes(css("header button"))
    expect buttons.size == 7
    expect buttons[2] == tab.bounding_box("Undo") and buttons[3] == tab.bounding_box("Redo")

    var right = 0.0
    for button in buttons {
      expect button.x >= right and button.width >= 32.0 and button.height >= 32.0
      right = button.x + button.width
    }

    expect right <= F64(width) and not tab.overflows_horizontally(css("html, header"))
  }
}
