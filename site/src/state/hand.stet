// Follows each pointer from its press to its lift, and drags an island or the view with it.
import extra/gestures
import ../rules/geometry { Point, bearing }
import ../rules/pose { Pose }
import ./aim
import ./camera
import ./deeds
import ./game
import ./taps

// Each keeps where the island was gripped, so that it doesn't jump to the pointer.
type Grip = carrying(offset: Point) | spinning(offset_degrees: Int)

// The pointer that has an island in hand.
type Hold { pointer: Int, grip: Grip }

var hold: Hold? = none

// This tells taps from drags for every pointer, and makes pans and pinches of those on the sky.
var pointers = gestures.Pointers.new()

// The ring's cursor gives way to the grass, as a press would.
pub var is_over_grass = false

pub fn press(event: PointerEvent) {
  point = camera.point_under(event.x, event.y)
  pressed = aim.target_of(event)
  taps.note_press(pressed)

  // On a Mac, a click with Control opens a menu, which swallows the release.
  if event.button != 0 or event.ctrl { return }

  // A second finger makes a pinch, which shouldn't leave the first one's island moved.
  if @pointers.count() > 0 { give_up_drag() }
  @pointers.press(event)
  if @pointers.count() > 1 { return }

  match pressed {
    :sky => {}
    :island(island) => {
      pose = game.layout.poses[island]
      grab(island, event.id, :carrying(Point { x: pose.x - point.x, y: pose.y - point.y }))
    }
    :ring(island) => {
      pose = game.layout.poses[island]
      grab(island, event.id, :spinning(pose.degrees - bearing(pose.middle(), point)))
    }
  }
}

fn grab(island: Int, pointer: Int, grip: Grip) {
  deeds.pick_up(island)
  @hold = Hold { pointer, grip }
}

pub fn move(event: PointerEvent) {
  point = camera.point_under(event.x, event.y)
  if @pointers.count() == 0 { @is_over_grass = aim.is_open_grass(point) }
  motion = @pointers.move(event) else return
  current = @hold else return camera.follow(motion)
  pose = game.layout.poses[game.held else return]
  game.steer(match current.grip {
    :carrying(offset) => Pose(point.x + offset.x, point.y + offset.y, pose.degrees)
    :spinning(offset) => Pose(pose.x, pose.y, bearing(pose.middle(), point) + offset)
  })
}

pub fn lift(event: PointerEvent) {
  is_tap = @pointers.lift(event)
  if @hold?.pointer == event.id {
    @hold = none
    if not is_tap { return deeds.put_down_after_drag() }
    deeds.put_down_after_tap(is_double: taps.is_double(event))
  } else if is_tap {
    game.select(none)
  }
}

pub fn cancel(event: PointerEvent) {
  @pointers.cancel(event)
  if @hold?.pointer == event.id { give_up_drag() }
}

// A button that's released in another window may never be reported.
task give_up_on_leaving {
  loop {
    await Window.wait_for(["blur", "visibilitychange"])
    @pointers = gestures.Pointers.new()
    give_up_drag()
  }
}

fn give_up_drag() {
  @hold = none
  game.put_back()
}
