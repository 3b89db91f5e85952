// Tells a double tap on one island from two taps that only come close together.
import extra/gestures
import ./aim { Target }

// This only remembers taps on what was pressed last.
var recent = gestures.Taps.new()
var last_pressed = Target.sky

pub fn note_press(target: Target) {
  if target != @last_pressed { @recent = gestures.Taps.new() }
  @last_pressed = target
}

// Notes the lift that ends a tap, and returns whether it's the second on one island.
pub fn is_double(lift: PointerEvent) -> Bool {
  @last_pressed is :island(_) and @recent.is_double(lift)
}
