// Turns the pointer's presses and movements into moves of the islands and of the camera.
import extra/gestures
import ../art/handles { knob_pixels }
import ../rules/geometry { Point, bearing, distance }
import ../rules/pose { Pose }
import ./camera
import ./deeds
import ./game
import ./labels

pub type Target = sky | island(Int) | ring(Int)

// Each keeps where the island was gripped, so that it doesn't jump to the pointer.
type Grip = carrying(offset: Point) | spinning(offset_degrees: Int)
type Drag { pointer: Int, grip: Grip }

var target = Target.sky
var drag: Drag? = none

// This tells taps from drags for every pointer, and makes pans and pinches of those on the sky.
var pointers = gestures.Pointers.new()

// This only remembers taps on what was pressed last, so that a double tap is all on one thing.
var taps = gestures.Taps.new()
var last_pressed = Target.sky

// The ring's cursor gives way to the grass, as a press would.
pub var is_over_grass = false

// A piece calls this as a press passes through it, on its way up to the sky's own handler.
pub fn aim_at(piece: Target) { @target = piece }

// What a press is for. Only a knob comes before grass, though the rest of the ring, and other
// islands' letters and jetties, are drawn over it too. `top` is the piece that the browser found,
// which for a broad finger may only be nearby.
fn target_at(point: Point, top: Target) -> Target {
  if game.selected is some(island) and is_on_knob(island, point) { return :ring(island) }
  if top is :island(island) and is_on_grass(island, point) { return top }

  // Where islands overlap, the selected one is on top, and otherwise the last.
  if game.selected is some(island) and is_on_grass(island, point) { return :island(island) }
  for island in reverse 0..game.poses.size {
    if is_on_grass(island, point) { return :island(island) }
  }

  top
}

// A pinned island has no ring.
fn is_on_knob(island: Int, point: Point) -> Bool {
  if game.layout.pins[island] { return false }
  radius = labels.ring_radius(island)
  knobs = [radius, -radius].map(x => game.poses[island].place(Point { x }))
  knobs.any(knob => F64(distance(knob, point)) * camera.scale <= knob_pixels)
}

// An island that's adrift may be drawn anywhere down to the foot of its bobbing.
fn is_on_grass(island: Int, point: Point) -> Bool {
  sunk = if game.drifting.has(island) { 2 * labels.bobbing } else { 0 }
  game.found.rocks[island].lies_across(point, Point { x: point.x, y: point.y - sunk })
}

pub fn press(event: PointerEvent) {
  point = camera.point_under(event.x, event.y)
  pressed = target_at(point, replace(edit @target, :sky))
  if pressed != @last_pressed { @taps = gestures.Taps.new() }
  @last_pressed = pressed

  // On a Mac, a click with Control opens a menu, which swallows the release.
  if event.button != 0 or event.ctrl { return }

  // A second finger makes a pinch, which shouldn't leave the first one's island moved.
  if @pointers.count() > 0 { let_go() }
  @pointers.press(event)
  if @pointers.count() > 1 { return }

  match pressed {
    :sky => {}
    :island(island) => {
      pose = game.layout.poses[island]
      grab(island, event.id, :carrying(Point { x: pose.x - point.x, y: pose.y - point.y }))
    }
    :ring(island) => {
      pose = game.layout.poses[island]
      grab(island, event.id, :spinning(pose.degrees - bearing(pose.middle(), point)))
    }
  }
}

fn grab(island: Int, pointer: Int, grip: Grip) {
  deeds.pick_up(island)
  @drag = Drag { pointer, grip }
}

pub fn move(event: PointerEvent) {
  point = camera.point_under(event.x, event.y)
  if @pointers.count() == 0 { @is_over_grass = target_at(point, :sky) is :island(_) }
  motion = @pointers.move(event) else return
  current = @drag else return camera.follow(motion)
  pose = game.layout.poses[game.held else return]
  game.steer(match current.grip {
    :carrying(offset) => Pose(point.x + offset.x, point.y + offset.y, pose.degrees)
    :spinning(offset) => Pose(pose.x, pose.y, bearing(pose.middle(), point) + offset)
  })
}

pub fn lift(event: PointerEvent) {
  is_tap = @pointers.lift(event)
  if @drag?.pointer == event.id {
    @drag = none
    if not is_tap { return deeds.put_down_after_drag() }
    deeds.put_down_after_tap(is_double: @last_pressed is :island(_) and @taps.is_double(event))
  } else if is_tap {
    game.select(none)
  }
}

pub fn cancel(event: PointerEvent) {
  @pointers.cancel(event)
  if @drag?.pointer == event.id { let_go() }
}

// A button that's released in another window may never be reported.
task let_go_on_leaving {
  loop {
    await Window.wait_for(["blur", "visibilitychange"])
    @pointers = gestures.Pointers.new()
    let_go()
  }
}

fn let_go() {
  @drag = none
  game.put_back()
}

// The wheel spins the island that's held or under the pointer, and otherwise it zooms.
pub fn turn_wheel(event: PointerEvent) {
  event.prevent_default()
  island = game.held else island_near(camera.point_under(event.x, event.y))
  if island is none or event.ctrl or event.meta {
    return camera.follow(gestures.wheel(event, always_zooms: true))
  }

  // A mouse's notch is about 100 pixels, and a trackpad sends many small steps.
  degrees = ((event.dy.abs() / 20.0).ceil() * event.dy.sign()).to_int_clamped(-15, 15)
  deeds.spin_by_wheel(island else return, degrees)
}

// This goes by a circle, so that an island can't spin out from under the pointer.
fn island_near(point: Point) -> Int? {
  var nearest: (Int, Int)? = none
  for i, island in game.village.islands {
    away = distance(game.layout.poses[i].middle(), point)
    if away <= (nearest?.0 else island.reach()) { nearest = (away, i) }
  }

  nearest?.1
}
