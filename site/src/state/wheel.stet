// The wheel spins the island that's held or under the pointer, and otherwise it zooms.
import extra/gestures
import ./aim
import ./camera
import ./deeds
import ./game

// A mouse's notch is about 100 pixels, and a trackpad sends many small steps.
const pixels_a_degree = 20.0
const most_degrees = 15

pub fn turn(event: PointerEvent) {
  event.prevent_default()
  aimed = game.held else aim.island_near(camera.point_under(event.x, event.y))
  if aimed is some(island) and not event.ctrl and not event.meta {
    degrees = (event.dy.abs() / pixels_a_degree).ceil() * event.dy.sign()
    deeds.spin_by_wheel(island, degrees.to_int_clamped(-most_degrees, most_degrees))
  } else {
    camera.follow(gestures.wheel(event, always_zooms: true))
  }
}
