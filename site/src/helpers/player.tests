// Works the page as a player does, by the pointer.
import test_tabs { BrowserTab, css, wait }
import ../rules/geometry { Point }
import ../rules/pose { Pose }
import ../rules/village { Landmark }
import ./looking { middle_of, numbers_in, pose_of, sky }

pub fn shifted(point: Point, dx: Int, dy: Int) -> Point {
  Point { x: point.x + dx, y: point.y + dy }
}

pub fn point_at(tab: BrowserTab, point: Point) { tab.point_at(sky(), F64(point.x), F64(point.y)) }

pub fn grab(tab: BrowserTab, island: Landmark) {
  point_at(tab, middle_of(tab, island))
  tab.pointer_down()
}

// Lets go, and gives the camera time to settle.
pub fn drop(tab: BrowserTab) {
  tab.pointer_up()
  wait(600ms)
}

pub fn tap(tab: BrowserTab, island: Landmark) {
  grab(tab, island)
  drop(tab)
}

pub fn carry(tab: BrowserTab, island: Landmark, to: Point) {
  grab(tab, island)
  point_at(tab, to)
  drop(tab)
}

// Spins the selected island clockwise, by its ring.
pub fn spin(tab: BrowserTab, degrees: Int) {
  ring = numbers_in(tab, ".ring", "transform")
  knob = Point { x: numbers_in(tab, ".ring .track", "r")[0] }
  point_at(tab, Pose(ring[0], ring[1], ring[2]).place(knob))
  tab.pointer_down()
  point_at(tab, Pose(ring[0], ring[1], ring[2] + 90).place(knob))
  point_at(tab, Pose(ring[0], ring[1], ring[2] + degrees).place(knob))
  drop(tab)
}

// Spins an island and carries it to a pose, and then lets go of it.
pub fn place(tab: BrowserTab, island: Landmark, goal: Pose) {
  tap(tab, island)
  spin(tab, goal.degrees - pose_of(tab, island).degrees)
  carry(tab, island, goal.middle())
}

pub fn pin(tab: BrowserTab, island: Landmark) {
  tap(tab, island)
  tab.click("Pin")
}

// Opens the list of villages, and presses the button that has this label.
pub fn choose_village(tab: BrowserTab, label: Str) {
  tab.click(css("#village"))
  tab.click(css("dialog button[aria-label=\"{label}\"]"))
}
