// Where the selected island's ring is, both to draw it and to find its knobs under the pointer.
import ../art/handles { Ring, knob_pixels }
import ./camera
import ./game
import ./labels

// A pinned island has none.
pub live shown: Ring? = if game.selected is some(island) and not game.layout.pins[island] {
  Ring { island, pose: game.poses[island], radius: radius_of(island) }
} else {
  none
}

// The knobs keep their size on the screen, and have to clear the letters at any scale.
fn radius_of(island: Int) -> Int {
  labels.letters_reach(island) + (knob_pixels / camera.scale).ceil().to_int_clamped()
}
