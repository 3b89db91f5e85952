// Reads the page back, by what's drawn and written on it. An island goes by its landmark, as in
// `:mill`, and a list of islands or of poses is in the village's order.
import test_tabs { BoundingBox, BrowserTab, css }
import ../art/shapes { points_text }
import ../rules/chapters { Voyage }
import ../rules/geometry { Point, distance }
import ../rules/pose { Pose }
import ../rules/rock { Rock }
import ../rules/vector { Vector }
import ../rules/village { Island, Landmark, Village }

pub fn sky() -> Text { css("#sky") }

pub fn selector_of(island: Landmark) -> Text { `.island[aria-label="Pin ` + island.title + `"]` }

// What to click, focus or scroll over, to reach an island.
pub fn target_of(island: Landmark) -> Text { css(selector_of(island)) }

// The same, for a test that has no need to know which island it is.
pub fn any_island() -> Text { css("#island-0") }

// The whole numbers in an attribute, such as a path's coordinates.
pub fn numbers_in(tab: BrowserTab, selector: Str, attribute: Str) -> List<Int> {
  text = tab.attribute(css(selector), attribute) else panic("{selector} has no {attribute}")
  spaced = text.replace(",", " ").replace("(", " ").replace(")", " ")
  spaced.words().list().filter_map(word => word.to_int())
}

// The village that the tab's address names.
pub fn village_of(tab: BrowserTab) -> Village {
  (chapter, seed) = (tab.address().strip_prefix("/?village=") else "").cut_text("&seed=")
  voyage = Voyage.parse(chapter, seed) else panic("the address names no village")
  voyage.puzzle().village
}

pub fn islands(tab: BrowserTab) -> List<Landmark> {
  village_of(tab).islands.map(island => island.landmark)
}

// Where an island comes in the village's order.
pub fn index_of(tab: BrowserTab, island: Landmark) -> Int {
  id = tab.attribute(target_of(island), "id") else ""
  id.strip_prefix("island-")?.to_int() else panic("an island's id has its index")
}

// An island's lanes meet in its middle.
pub fn middle_of(tab: BrowserTab, island: Landmark) -> Point {
  numbers = numbers_in(tab, "{selector_of(island)} .lanes", "d")
  Point { x: numbers[0], y: numbers[1] }
}

pub fn pose_of(tab: BrowserTab, island: Landmark) -> Pose {
  drawn_pose(tab, village_of(tab).islands[index_of(tab, island)])
}

pub fn poses(tab: BrowserTab) -> List<Pose> {
  village_of(tab).islands.map(island => drawn_pose(tab, island))
}

// The islands that have shifted or turned at all, from where a layout has them.
pub fn moved_from(tab: BrowserTab, layout: [Pose]) -> List<Landmark> {
  (all, drawn) = (islands(tab), poses(tab))
  expect layout.size == all.size
  List.filled_by(all.size, i => Int(i)).filter(i => drawn[i] != layout[i]).map(i => all[i])
}

// The pose in which the rules' rock is exactly the shore that's drawn.
fn drawn_pose(tab: BrowserTab, island: Island) -> Pose {
  middle = middle_of(tab, island.landmark)
  drawn = tab.attribute(css("{selector_of(island.landmark)} .shore"), "points")
  for degrees in 0..360 {
    pose = Pose(middle.x, middle.y, degrees)
    if drawn == points_text(Rock(island, pose).shore) { return pose }
  }

  panic("the shore that's drawn isn't this island's")
}

// The pointer is only as exact as a pixel, which is several of the sky's units.
pub fn is_near(point: Point, other: Point) -> Bool { distance(point, other) <= 10 }

// The island that's drawn as selected. The test fails if there are two.
pub fn selected(tab: BrowserTab) -> Landmark? {
  found = islands_matching(tab, ":has(.is-selected)")
  expect found.size <= 1
  found.first()
}

pub fn pinned(tab: BrowserTab) -> List<Landmark> { islands_matching(tab, "[aria-pressed=true]") }

fn islands_matching(tab: BrowserTab, condition: Str) -> List<Landmark> {
  islands(tab).filter(island => tab.count(css("{selector_of(island)}{condition}")) == 1)
}

// The state that a bridge is drawn in, such as "fits".
pub fn drawn_state(tab: BrowserTab, bridge: Int) -> Text {
  classes = tab.attribute(css("#bridge-{bridge}"), "class") else ""
  classes.words().list().filter_map(word => word.strip_prefix("is-")).join(" ")
}

// The letters of the bridges that are listed as fitting, such as "ACD".
pub fn fitting(tab: BrowserTab) -> Text { tab.texts(css(".entry.is-fits .letter")).join("") }

pub fn chosen_way(tab: BrowserTab) -> Text { tab.texts(css(".ways [aria-pressed=true]")).join("") }

// The part of the sky that's in view, in the sky's units.
pub fn view_box(tab: BrowserTab) -> BoundingBox {
  numbers = (tab.attribute(sky(), "viewBox") else "").words().list().filter_map(it => it.to_float())
  [x, y, width, height] = numbers else panic("a viewBox has four numbers")
  BoundingBox { x, y, width, height }
}

pub fn is_in_view(tab: BrowserTab, island: Landmark) -> Bool {
  (box, middle) = (view_box(tab), Vector.from(middle_of(tab, island)))
  box.x <= middle.x <= box.x + box.width and box.y <= middle.y <= box.y + box.height
}

pub fn is_all_in_view(tab: BrowserTab) -> Bool { islands(tab).all(it => is_in_view(tab, it)) }

pub fn center(box: BoundingBox) -> Vector {
  Vector { x: box.x + box.width / 2.0, y: box.y + box.height / 2.0 }
}

// The middles of the ring's two knobs, in pixels from the window's corner.
pub fn knobs(tab: BrowserTab) -> List<Vector> {
  tab.bounding_boxes(css(".knob circle")).map(center)
}
