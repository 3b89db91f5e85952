// Every letter, name and tag in the sky can be read.
import test_tabs { BoundingBox, BrowserTab, css, open_blank_tab, wait }
import ./player { pose_of, resume_in }
import ./rules/chapters { Chapter }
import ./rules/pose { Pose }
import ./rules/samples { moored_high_haven }
import ./rules/vector { Vector }
import ./rules/village { Village }

with test_tabs

fn screen(width: Int, height: Int) -> BrowserTab {
  tab = open_blank_tab()
  if width < 800 { tab.add_touch_screen() }
  tab.resize(width, height)
  tab.set_frame_rate(5)
  tab
}

fn expect_labels_apart(tab: BrowserTab) {
  labels = tab.bounding_boxes(css(".post, .name, .pill"))
  for i, label in labels { expect not labels[..i].any(other => other.overlaps(label)) }
}

test "as a listed village opens, every letter and name is in the sky, with nothing over it" {
  set_time_limit(180s)
  (width, height) = each([(360, 740), (360, 640), (412, 915), (640, 360), (740, 360), (1366, 800)])
  tab = screen(width, height)
  for chapter in Chapter.all {
    tab.visit("/?village={chapter.name}")
    wait(300ms)
    expect tab.count(css(".post, .name")) == 2 * chapter.bridges + chapter.islands
    expect_labels_apart(tab)

    stage = tab.bounding_box(css(".stage"))
    covers = tab.bounding_boxes(css(".coach, .foot button"))
    for label in tab.bounding_boxes(css(".post, .name")) {
      expect stage.x <= label.x and label.x + label.width <= stage.x + stage.width
      expect stage.y <= label.y and label.y + label.height <= stage.y + stage.height
      expect not covers.any(cover => cover.overlaps(label))
    }
  }
}

test "the tags of two bridges that hang close together can both be read" {
  tab = screen(1366, 800)
  poses: List<Pose> = [Pose(0, 0, 60), Pose(0, -700, 30), Pose(3000, 0, 0), Pose(-3000, 0, 0)]
  resume_in(tab, Chapter.larkrise.voyage(), poses)
  expect tab.texts(css(".pill")) == ["droops", "crosses rock"]
  expect_labels_apart(tab)
}

test "labels keep apart in a moored village and in a heap, at any zoom" {
  set_time_limit(180s)
  tab = screen(360, 740)
  squeeze = each(1, 2, 20)
  poses = moored_high_haven.map(pose => Pose(pose.x / squeeze, pose.y / squeeze, pose.degrees))
  resume_in(tab, Chapter.high_haven.voyage(), poses)
  for button in ["Show all", "Zoom in", "Zoom out", "Zoom out"] {
    tab.click(button)
    wait(600ms)
    expect_labels_apart(tab)
  }
}

fn center(box: BoundingBox) -> Vector {
  Vector { x: box.x + box.width / 2.0, y: box.y + box.height / 2.0 }
}

// Each of the island's letters is inside the ring, and no knob would touch it at any angle. Returns
// those letters.
fn expect_ring_clear(tab: BrowserTab, village: Village, island: Int) -> Text {
  [knob, opposite] = tab.bounding_boxes(css(".knob circle")).map(center) else panic("two knobs")
  middle = (knob + opposite) * 0.5
  (discs, letters) = (tab.bounding_boxes(css(".post circle")), tab.texts(css(".post text")))

  var own = ""
  for i, post in village.bridges.flat_map(bridge => [bridge.from, bridge.to]) {
    if post.island != island { continue }

    // These radii take in the rims, which the boxes leave out.
    (letter_radius, knob_radius) = (discs[i].width / 2.0 * 51.0 / 46.0, 15.75)
    expect (center(discs[i]) - middle).length() + letter_radius + knob_radius
      <= (knob - middle).length()
    own.add(letters[i])
  }

  own
}

test "on a phone, Orchard's letters can be read at every angle, and either knob spins it" {
  set_time_limit(180s)
  (village, orchard) = high_haven_island("Orchard")
  tab = screen(360, 740)
  tab.visit("/?village=high_haven")
  tab.focus("Pin Orchard")
  expect expect_ring_clear(tab, village, orchard) == "CEO"
  for _ in 0..36 {
    tab.click("Spin right")
    expect expect_ring_clear(tab, village, orchard) == "CEO"
  }

  // A finger takes each knob a quarter of the way round.
  for side in 0..2 {
    before = pose_of(tab, village, orchard)
    knobs = tab.bounding_boxes(css(".knob circle")).map(center)
    (from, middle) = (knobs[side], (knobs[0] + knobs[1]) * 0.5)
    to = middle + (from - middle).turned(F64(90).to_radians())
    tab.finger_down(css("body"), from.x, from.y)
    tab.finger_move(css("body"), to.x, to.y)
    tab.finger_up()
    after = pose_of(tab, village, orchard)
    expect after.middle() == before.middle() and 88 <= before.turn_to(after) <= 92
  }
}

fn high_haven_island(name: Str) -> (Village, Int) {
  village = Chapter.high_haven.voyage().puzzle().village
  (village, village.islands.find_where(it => it.landmark.title == name) else panic("it's there"))
}

test "the ring clears each island's letters in a crowd and in a heap, at any zoom" {
  set_time_limit(180s)
  (width, height, squeeze) = each([(360, 740, 2), (360, 740, 20), (1366, 800, 2)])
  voyage = Chapter.high_haven.voyage()
  village = voyage.puzzle().village
  tab = screen(width, height)
  poses = moored_high_haven.map(pose => Pose(pose.x / squeeze, pose.y / squeeze, pose.degrees))
  resume_in(tab, voyage, poses)
  for (button, presses) in [("Show all", 1), ("Zoom out", 4), ("Zoom in", 8)] {
    for _ in 0..presses { tab.click(button) }
    wait(600ms)
    for island in 0..poses.size {
      tab.focus(css("#island-{island}"))
      expect expect_ring_clear(tab, village, island).size == village.posts_on(island).size
    }
  }
}
