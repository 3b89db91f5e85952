// Finds what the pointer is on.
import browser
import ../art/island { bob_depth }
import ../rules/geometry { Point, distance }
import ./camera
import ./game
import ./ring

pub type Target = sky | island(Int) | ring(Int)

// What a press is for. A knob comes first, and then grass, whatever is drawn over it. Only then
// does the piece on top count, which for a broad finger may only be nearby.
pub fn target_of(press: PointerEvent) -> Target {
  point = camera.point_under(press.x, press.y)
  piece = browser.event_of(press.handle)?.target_element
  if ring.shown is some(shown) and shown.has_knob_at(point, camera.scale) {
    return :ring(shown.island)
  }

  owner = piece?.closest(".part")?.get_attribute("data-island")?.to_int()
  if (grass_at(point, on_top: owner) else owner) is some(island) { return :island(island) }
  if ring.shown is some(shown) and piece?.closest(".ring") is not none {
    return :ring(shown.island)
  }

  :sky
}

// Whether a press here would go to an island's grass, even through the ring.
pub fn is_open_grass(point: Point) -> Bool {
  ring.shown?.has_knob_at(point, camera.scale) != true and grass_at(point) is not none
}

// Where islands overlap, it's the one whose piece is on top. Failing that, it's the selected one,
// and then the last, as they're drawn.
fn grass_at(point: Point, on_top: Int? = none) -> Int? {
  if on_top is some(island) and is_on_grass(island, point) { return island }
  if game.selected is some(island) and is_on_grass(island, point) { return island }
  for island in reverse 0..game.poses.size {
    if is_on_grass(island, point) { return island }
  }

  none
}

// An island that's adrift may be drawn anywhere down to the foot of its bobbing.
fn is_on_grass(island: Int, point: Point) -> Bool {
  sunk = if game.drifting.has(island) { bob_depth } else { 0 }
  game.found.rocks[island].lies_across(point, Point { x: point.x, y: point.y - sunk })
}

// The island for the wheel. This goes by a circle, so that it can't spin out from under the
// pointer.
pub fn island_near(point: Point) -> Int? {
  var nearest: (Int, Int)? = none
  for i, island in game.village.islands {
    away = distance(game.layout.poses[i].middle(), point)
    if away <= (nearest?.0 else island.reach()) { nearest = (away, i) }
  }

  nearest?.1
}
