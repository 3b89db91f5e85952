// Reads the page back, by what's drawn and written on it.
import test_tabs { BoundingBox, BrowserTab, css }
import ../art/shapes { points_text }
import ../rules/chapters { Voyage }
import ../rules/geometry { Point, distance }
import ../rules/pose { Pose }
import ../rules/rock { Rock }
import ../rules/vector { Vector }
import ../rules/village { Landmark, Village }

pub fn sky() -> Text { css("#sky") }

// The whole numbers in an attribute, such as a path's coordinates.
pub fn numbers_in(tab: BrowserTab, selector: Str, attribute: Str) -> List<Int> {
  text = tab.attribute(css(selector), attribute) else panic("{selector} has no {attribute}")
  spaced = text.replace(",", " ").replace("(", " ").replace(")", " ")
  spaced.words().list().filter_map(word => word.to_int())
}

// The village that the tab's address names.
pub fn village_of(tab: BrowserTab) -> Village {
  (chapter, seed) = (tab.address().strip_prefix("/?village=") else "").cut_text("&seed=")
  voyage = Voyage.parse(chapter, seed) else panic("the address names no village")
  voyage.puzzle().village
}

// An island's lanes meet in its middle.
pub fn middle_of(tab: BrowserTab, island: Int) -> Point {
  numbers = numbers_in(tab, "#island-{island} .lanes", "d")
  Point { x: numbers[0], y: numbers[1] }
}

pub fn pose_of(tab: BrowserTab, island: Int) -> Pose { drawn_pose(tab, village_of(tab), island) }

// Every island's pose, in the village's order.
pub fn poses(tab: BrowserTab) -> List<Pose> {
  village = village_of(tab)
  List.filled_by(village.islands.size, island => drawn_pose(tab, village, island))
}

// The pose in which the rules' rock is exactly the shore that's drawn.
fn drawn_pose(tab: BrowserTab, village: Village, island: Int) -> Pose {
  middle = middle_of(tab, island)
  drawn = tab.attribute(css("#island-{island} .shore"), "points")
  for degrees in 0..360 {
    pose = Pose(middle.x, middle.y, degrees)
    if drawn == points_text(Rock(village.islands[island], pose).shore) { return pose }
  }

  panic("the shore that's drawn isn't this island's")
}

// The pointer is only as exact as a pixel, which is several of the sky's units.
pub fn is_near(point: Point, other: Point) -> Bool { distance(point, other) <= 10 }

// The island that's drawn as selected. The test fails if there are two.
pub fn selected(tab: BrowserTab) -> Landmark? {
  found = islands_matching(tab, ":has(.is-selected)")
  expect found.size <= 1
  found.first()
}

// The islands that are pinned, in the village's order.
pub fn pinned(tab: BrowserTab) -> List<Landmark> { islands_matching(tab, "[aria-pressed=true]") }

fn islands_matching(tab: BrowserTab, condition: Str) -> List<Landmark> {
  count = tab.count(css(".island{condition}"))
  var found = List<Landmark>(), index = 0
  while found.size < count {
    if tab.count(css("#island-{index}{condition}")) == 1 {
      name = tab.name_of(css("#island-{index}"))
      found.push(Landmark.all.first_where(it => name == "Pin {it.title}") else panic("no {name}"))
    }

    index += 1
  }

  found
}

// The state that a bridge is drawn in, such as "fits".
pub fn drawn_state(tab: BrowserTab, bridge: Int) -> Text {
  classes = tab.attribute(css("#bridge-{bridge}"), "class") else ""
  classes.words().list().filter_map(word => word.strip_prefix("is-")).join(" ")
}

// The letters of the bridges that are listed as fitting, such as "ACD".
pub fn fitting(tab: BrowserTab) -> Text { tab.texts(css(".entry.is-fits .letter")).join("") }

pub fn chosen_way(tab: BrowserTab) -> Text { tab.texts(css(".ways [aria-pressed=true]")).join("") }

// The part of the sky that's in view, in the sky's units.
pub fn view_box(tab: BrowserTab) -> BoundingBox {
  numbers = (tab.attribute(sky(), "viewBox") else "").words().list().filter_map(it => it.to_float())
  [x, y, width, height] = numbers else panic("a viewBox has four numbers")
  BoundingBox { x, y, width, height }
}

pub fn is_in_view(tab: BrowserTab, island: Int) -> Bool {
  (box, middle) = (view_box(tab), Vector.from(middle_of(tab, island)))
  box.x <= middle.x <= box.x + box.width and box.y <= middle.y <= box.y + box.height
}

pub fn center(box: BoundingBox) -> Vector {
  Vector { x: box.x + box.width / 2.0, y: box.y + box.height / 2.0 }
}

// The middles of the ring's two knobs, in pixels from the window's corner.
pub fn knobs(tab: BrowserTab) -> List<Vector> {
  tab.bounding_boxes(css(".knob circle")).map(center)
}
