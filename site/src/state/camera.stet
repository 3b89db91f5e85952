// What part of the sky is on the screen. deeds.stet says how that follows a move.
import extra/gestures { Motion, Placement }
import ../rules/framing { Bounds, bounds_of }
import ../rules/geometry { Point }
import ../rules/rock { Rock }
import ./deeds
import ./game

// This leaves room for the crags and the jetties.
const margin = 440

// The view only widens by itself when an island comes this close to its edge.
const least_margin = 200

const smallest_scale = 0.01
const largest_scale = 0.8
const largest_fitted_scale = 0.24
const glide_milliseconds = 400.0

// The size of the sky's element, in pixels.
var width = 1000.0
var height = 700.0

var placement = Placement { x: 500.0, y: 350.0, scale: 0.2 }

// Where the latest glide was bound for.
var glide_goal = @placement

// Once the player has chosen a view, its zoom is left alone until they ask to see everything.
var is_steered = false

// The buttons cover this many pixels at the foot of the sky. In a narrow one they take two rows.
live buttons_height = if @width < 428.0 { 86.0 } else if @width < 730.0 { 64.0 } else { 50.0 }

// The coach covers this many at the top.
live coach_height = if game.is_coached { 32.0 } else { 0.0 }

live clear_height = @height - @buttons_height - @coach_height

pub live scale = @placement.scale
pub live can_zoom_in = @scale < largest_scale

pub live view_box = {
  (left, top) = @placement.point_under(0.0, 0.0)
  "{left} {top} {@width / @scale} {@height / @scale}"
}

pub fn point_under(x: F64, y: F64) -> Point { point_in(@placement, x, y) }

fn point_in(seen: Placement, x: F64, y: F64) -> Point {
  (across, down) = seen.point_under(x, y)
  Point { x: across.round().to_int_clamped(), y: down.round().to_int_clamped() }
}

pub fn resize(new_width: F64, new_height: F64) {
  if new_width < 1.0 or new_height < 1.0 or (new_width, new_height) == (@width, @height) { return }
  hold_still()
  @width = new_width
  @height = new_height
  if not @is_steered { @placement = showing_all() }
}

pub fn follow(motion: Motion) {
  hold_still()
  @is_steered = true
  @placement.follow(motion, smallest_scale, largest_scale)
}

// A factor of 0 shows the whole village.
pub fn zoom(factor: F64) {
  if factor == 0.0 { return show_all() }
  follow(Motion { x: @width / 2.0, y: @height / 2.0, scale: factor })
}

pub fn show_all() {
  @is_steered = false
  glide_to(showing_all())
}

pub fn show_all_at_once() {
  hold_still()
  @is_steered = false
  @placement = showing_all()
}

// The page's own view widens to take in the whole village. One that the player chose stays as it
// is, unless a member of this group or this island is out of its sight.
pub fn keep_in_view(group: [Int] = [], island: Int? = none) {
  if not @is_steered { return widen_to_village() }
  if group.size > 1 and not group.all(member => is_in_sight(member)) { center_on_group(group) }
  if island is some(wanted) and not is_in_sight(wanted) {
    @placement = centered_on(game.layout.poses[wanted].middle(), @scale)
  }
}

// A glide that's under way was aimed at an earlier layout, so where it ends has to do as well.
fn widen_to_village() {
  bounds = village_bounds(least_margin)
  ending = if glide_to.running { @glide_goal } else { @placement }
  if not (visible(@placement).contains(bounds) and visible(ending).contains(bounds)) { show_all() }
}

// It zooms out only if the members wouldn't fit.
fn center_on_group(members: [Int]) {
  bounds = bounds_of(members.map(i => rock_of(i)), least_margin)
  fitted = bounds.scale_to_fit(@width, @clear_height).clamp(smallest_scale, @scale)
  @placement = centered_on(bounds.middle(), fitted)
}

fn is_in_sight(island: Int) -> Bool {
  point = game.layout.poses[island].middle()
  visible(@placement)
    .contains(Bounds { left: point.x, top: point.y, right: point.x, bottom: point.y })
}

fn visible(seen: Placement) -> Bounds {
  (corner, opposite) = (point_in(seen, 0.0, 0.0), point_in(seen, @width, @height - @buttons_height))
  Bounds { left: corner.x, top: corner.y, right: opposite.x, bottom: opposite.y }
}

// Stops a glide, and forgets a spin by the wheel that the view has yet to follow.
pub fn hold_still() {
  glide_to.stop()
  deeds.follow_wheel.stop()
}

action glide_to(goal: Placement) {
  restart if running

  @glide_goal = goal
  start = @placement
  began = await Window.next_frame()
  loop {
    progress = (await Window.next_frame() - began) / glide_milliseconds
    if progress >= 1.0 { break }
    eased = progress * (2.0 - progress)
    @placement = Placement {
      x: start.x + (goal.x - start.x) * eased,
      y: start.y + (goal.y - start.y) * eased,
      scale: start.scale + (goal.scale - start.scale) * eased,
    }
  }

  @placement = goal
}

fn showing_all() -> Placement {
  bounds = village_bounds(margin)
  fitted = bounds.scale_to_fit(@width, @clear_height).clamp(smallest_scale, largest_fitted_scale)
  centered_on(bounds.middle(), fitted)
}

fn centered_on(point: Point, new_scale: F64) -> Placement {
  Placement {
    x: @width / 2.0 - F64(point.x) * new_scale,
    y: @coach_height + @clear_height / 2.0 - F64(point.y) * new_scale,
    scale: new_scale,
  }
}

fn village_bounds(spare: Int) -> Bounds {
  bounds_of(List.filled_by(game.layout.poses.size, i => rock_of(i)), spare)
}

// This goes by where the island will land, if it's in flight.
fn rock_of(island: Int) -> Rock {
  Rock(game.village.islands[island], game.layout.poses[island])
}
