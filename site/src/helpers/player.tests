// Helpers that read the sky and work it as a player does, by what's drawn and by the pointer.
import test_tabs { BrowserTab, css, wait }
import ../art/shapes { points_text }
import ../rules/geometry { Point, distance }
import ../rules/pose { Pose }
import ../rules/rock { Rock }
import ../rules/village { Village }

pub fn sky() -> Text { css("#sky") }

// The whole numbers in an attribute, such as a path's coordinates.
pub fn numbers_in(tab: BrowserTab, selector: Str, attribute: Str) -> List<Int> {
  text = tab.attribute(css(selector), attribute) else panic("{selector} has no {attribute}")
  spaced = text.replace(",", " ").replace("(", " ").replace(")", " ")
  spaced.words().list().filter_map(word => word.to_int())
}

// An island's lanes meet in its middle.
pub fn middle_of(tab: BrowserTab, island: Int) -> Point {
  numbers = numbers_in(tab, "#island-{island} .lanes", "d")
  Point { x: numbers[0], y: numbers[1] }
}

// The pose in which the rules' rock is exactly the shore that's drawn.
pub fn pose_of(tab: BrowserTab, village: Village, island: Int) -> Pose {
  middle = middle_of(tab, island)
  drawn = tab.attribute(css("#island-{island} .shore"), "points")
  for degrees in 0..360 {
    pose = Pose(middle.x, middle.y, degrees)
    if drawn == points_text(Rock(village.islands[island], pose).shore) { return pose }
  }

  panic("the shore that's drawn isn't this island's")
}

pub fn poses_of(tab: BrowserTab, village: Village) -> List<Pose> {
  List.filled_by(village.islands.size, island => pose_of(tab, village, island))
}

// The pointer is only as exact as a pixel, which is several of the sky's units.
pub fn is_near(point: Point, other: Point) -> Bool { distance(point, other) <= 10 }

pub fn shifted(point: Point, dx: Int, dy: Int) -> Point {
  Point { x: point.x + dx, y: point.y + dy }
}

pub fn point_at(tab: BrowserTab, point: Point) { tab.point_at(sky(), F64(point.x), F64(point.y)) }

pub fn grab(tab: BrowserTab, island: Int) {
  point_at(tab, middle_of(tab, island))
  tab.pointer_down()
}

// Lets go, and gives the camera time to settle.
pub fn drop(tab: BrowserTab) {
  tab.pointer_up()
  wait(600ms)
}

pub fn tap(tab: BrowserTab, island: Int) {
  grab(tab, island)
  drop(tab)
}

pub fn carry(tab: BrowserTab, island: Int, to: Point) {
  grab(tab, island)
  point_at(tab, to)
  drop(tab)
}

// Spins the selected island clockwise, by its ring.
pub fn spin(tab: BrowserTab, degrees: Int) {
  ring = numbers_in(tab, ".ring", "transform")
  knob = Point { x: numbers_in(tab, ".ring .track", "r")[0] }
  point_at(tab, Pose(ring[0], ring[1], ring[2]).place(knob))
  tab.pointer_down()
  point_at(tab, Pose(ring[0], ring[1], ring[2] + 90).place(knob))
  point_at(tab, Pose(ring[0], ring[1], ring[2] + degrees).place(knob))
  drop(tab)
}

// Spins an island and carries it to a pose, and then lets go of it.
pub fn place(tab: BrowserTab, village: Village, island: Int, goal: Pose) {
  tap(tab, island)
  spin(tab, goal.degrees - pose_of(tab, village, island).degrees)
  carry(tab, island, goal.middle())
}

pub fn pin(tab: BrowserTab, island: Int) {
  tap(tab, island)
  tab.click("Pin")
}

// The state that a bridge is drawn in, such as "fits".
pub fn drawn_state(tab: BrowserTab, bridge: Int) -> Text {
  classes = tab.attribute(css("#bridge-{bridge}"), "class") else ""
  classes.words().list().filter_map(word => word.strip_prefix("is-")).join(" ")
}

// The letters of the bridges that are listed as fitting, such as "ACD".
pub fn fitting(tab: BrowserTab) -> Text { tab.texts(css(".entry.is-fits .letter")).join("") }

pub fn chosen_way(tab: BrowserTab) -> Text { tab.texts(css(".ways [aria-pressed=true]")).join("") }

pub fn is_in_view(tab: BrowserTab, island: Int) -> Bool {
  view_box = tab.attribute(sky(), "viewBox") else ""
  [left, top, width, height] =
    view_box.words().list().filter_map(it => it.to_float()) else panic("a viewBox has four numbers")
  middle = middle_of(tab, island)
  left <= F64(middle.x) <= left + width and top <= F64(middle.y) <= top + height
}

// The name of the island that's drawn as selected, or "" if none is.
pub fn selected_name(tab: BrowserTab) -> Text { name_of_match(tab, ".island:has(.is-selected)") }

// The same for the pinned island. The test fails if there are two.
pub fn pinned_name(tab: BrowserTab) -> Text { name_of_match(tab, ".island[aria-pressed=true]") }

fn name_of_match(tab: BrowserTab, selector: Str) -> Text {
  if tab.count(css(selector)) == 0 { "" } else { tab.name_of(css(selector)).replace("Pin ", "") }
}
