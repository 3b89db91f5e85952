// A browser aims a tap's focus and its click at whatever is under the finger once it has lifted,
// which may have only just come there. This keeps them from any control that the press didn't begin
// on. It listens to the whole document, so that no button can be left out.
import browser

// A click that comes later than this after a lift isn't that press's own.
const click_milliseconds = 500.0

var began_on: Element? = none

// When the latest press was lifted, unless its click has come.
var lifted_at: F64? = none

pub fn turn_away() {
  document.on_pointerdown(event => @began_on = control_of(event), capture: true)
  document.on_pointerup(event => @lifted_at = event.time_stamp, capture: true)
  document.on_mousedown(event => stop_if_stray(event), capture: true)
  document.on_click(event => end_press(event), capture: true)
}

fn end_press(click: MouseEvent) {
  stop_if_stray(click)
  @lifted_at = none
}

fn control_of(event: MouseEvent) -> Element? { event.target_element?.closest("button, [tabindex]") }

// A key's click has no count of presses. A screen reader's may have one, but follows no lift.
fn stop_if_stray(event: MouseEvent) {
  lift = @lifted_at else return
  if event.detail == 0 or event.time_stamp - lift > click_milliseconds { return }
  if control_of(event) is some(control) and control != @began_on {
    event.prevent_default()
    event.stop_propagation()
  }
}
