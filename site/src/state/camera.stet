// What part of the sky is on the screen.
import extra/gestures { Placement }
import ../rules/framing { bounds_of }
import ./game

const margin = 480
const smallest_scale = 0.02
const largest_fitted_scale = 0.3

// The size of the sky's element, in pixels.
var width = 1000.0
var height = 700.0

var placement = Placement { x: 500.0, y: 350.0, scale: 0.2 }

pub live scale = @placement.scale

pub live view_box = {
  (left, top) = @placement.point_under(0.0, 0.0)
  "{left} {top} {@width / @scale} {@height / @scale}"
}

pub fn resize(new_width: F64, new_height: F64) {
  if new_width < 1.0 or new_height < 1.0 { return }
  @width = new_width
  @height = new_height
  @placement = showing_all()
}

fn showing_all() -> Placement {
  bounds = bounds_of(game.found.rocks, margin)
  fitted = bounds.scale_to_fit(@width, @height).clamp(smallest_scale, largest_fitted_scale)
  middle = bounds.middle()
  Placement {
    x: @width / 2.0 - F64(middle.x) * fitted,
    y: @height / 2.0 - F64(middle.y) * fitted,
    scale: fitted,
  }
}
