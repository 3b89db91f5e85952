// Every letter, name and tag in the sky can be read.
import test_tabs { BrowserTab, css, wait }
import ./helpers/layouts { squeezed_high_haven, tangled_larkrise }
import ./helpers/looking { center, index_of, islands, knobs, pose_of, target_of, village_of }
import ./helpers/opening { desktop, open, phone, resume, sideways_phone, tab_on, touch_screen }
import ./rules/chapters { Chapter }
import ./rules/village { Landmark }

with test_tabs

fn expect_labels_apart(tab: BrowserTab) {
  labels = tab.bounding_boxes(css(".post, .name, .pill"))
  for i, label in labels { expect not labels[..i].any(other => other.overlaps(label)) }
}

test "as a listed village opens, every letter and name is in the sky, with nothing over it" {
  set_time_limit(180s)
  other_phones = [touch_screen(360, 640), touch_screen(412, 915), touch_screen(640, 360)]
  tab = tab_on(each([phone, sideways_phone, desktop][..] + other_phones))
  for chapter in Chapter.all {
    tab.visit("/?village={chapter.name}")
    wait(300ms)
    expect tab.count(css(".post, .name")) == 2 * chapter.bridges + chapter.islands
    expect_labels_apart(tab)

    stage = tab.bounding_box(css(".stage"))
    covers = tab.bounding_boxes(css(".coach, .foot button"))
    for label in tab.bounding_boxes(css(".post, .name")) {
      expect stage.x <= label.x and label.x + label.width <= stage.x + stage.width
      expect stage.y <= label.y and label.y + label.height <= stage.y + stage.height
      expect not covers.any(cover => cover.overlaps(label))
    }
  }
}

test "the tags of two bridges that hang close together can both be read" {
  tab = resume(:larkrise, tangled_larkrise)
  expect tab.texts(css(".pill")) == ["droops", "crosses rock"]
  expect_labels_apart(tab)
}

test "labels keep apart in a moored village and in a heap, at any zoom" {
  set_time_limit(180s)
  tab = resume(:high_haven, squeezed_high_haven(each(100, 50, 5)), screen: phone)
  for button in ["Show all", "Zoom in", "Zoom out", "Zoom out"] {
    tab.click(button)
    wait(600ms)
    expect_labels_apart(tab)
  }
}

// Each of the island's letters is inside the ring, and no knob would touch it at any angle. Returns
// those letters.
fn expect_ring_clear(tab: BrowserTab, island: Landmark) -> Text {
  (village, index) = (village_of(tab), index_of(tab, island))
  [knob, opposite] = knobs(tab) else panic("two knobs")
  middle = (knob + opposite) * 0.5
  (discs, letters) = (tab.bounding_boxes(css(".post circle")), tab.texts(css(".post text")))

  var own = ""
  for i, post in village.bridges.flat_map(bridge => [bridge.from, bridge.to]) {
    if post.island != index { continue }

    // These radii take in the rims, which the boxes leave out.
    (letter_radius, knob_radius) = (discs[i].width / 2.0 * 51.0 / 46.0, 15.75)
    expect (center(discs[i]) - middle).length() + letter_radius + knob_radius
      <= (knob - middle).length()
    own.add(letters[i])
  }

  own
}

test "on a phone, Orchard's letters can be read at every angle, and either knob spins it" {
  set_time_limit(180s)
  tab = open(:high_haven, screen: phone)
  tab.focus(target_of(:orchard))
  expect expect_ring_clear(tab, :orchard) == "CEO"
  for _ in 0..36 {
    tab.click("Spin right")
    expect expect_ring_clear(tab, :orchard) == "CEO"
  }

  // A finger takes each knob a quarter of the way round.
  for side in 0..2 {
    before = pose_of(tab, :orchard)
    (from, middle) = (knobs(tab)[side], (knobs(tab)[0] + knobs(tab)[1]) * 0.5)
    to = middle + (from - middle).turned(F64(90).to_radians())
    tab.finger_down(css("body"), from.x, from.y)
    tab.finger_move(css("body"), to.x, to.y)
    tab.finger_up()
    after = pose_of(tab, :orchard)
    expect after.middle() == before.middle() and 88 <= before.turn_to(after) <= 92
  }
}

test "the ring clears each island's letters in a crowd and in a heap, at any zoom" {
  set_time_limit(180s)
  (screen, percent) = each([(phone, 50), (phone, 5), (desktop, 50)])
  village = Chapter.high_haven.voyage().puzzle().village
  tab = resume(:high_haven, squeezed_high_haven(percent), screen: screen)
  for (button, presses) in [("Show all", 1), ("Zoom out", 4), ("Zoom in", 8)] {
    for _ in 0..presses { tab.click(button) }
    wait(600ms)
    for index, island in islands(tab) {
      tab.focus(target_of(island))
      expect expect_ring_clear(tab, island).size == village.posts_on(index).size
    }
  }
}
