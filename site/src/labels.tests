// Every letter, name and tag in the sky can be read.
import test_tabs { BrowserTab, css, open_blank_tab, wait }
import ./player { resume_in }
import ./rules/chapters { Chapter }
import ./rules/pose { Pose }
import ./rules/samples { moored_high_haven }

with test_tabs

fn screen(width: Int, height: Int) -> BrowserTab {
  tab = open_blank_tab()
  if width < 800 { tab.add_touch_screen() }
  tab.resize(width, height)
  tab.set_frame_rate(5)
  tab
}

fn expect_labels_apart(tab: BrowserTab) {
  labels = tab.bounding_boxes(css(".post, .name, .pill"))
  for i, label in labels { expect not labels[..i].any(other => other.overlaps(label)) }
}

test "as a listed village opens, every letter and name is in the sky, with nothing over it" {
  set_time_limit(180s)
  (width, height) = each([(360, 740), (360, 640), (412, 915), (640, 360), (740, 360), (1366, 800)])
  tab = screen(width, height)
  for chapter in Chapter.all {
    tab.visit("/?village={chapter.name}")
    wait(300ms)
    expect tab.count(css(".post, .name")) == 2 * chapter.bridges + chapter.islands
    expect_labels_apart(tab)

    stage = tab.bounding_box(css(".stage"))
    covers = tab.bounding_boxes(css(".coach, .foot button"))
    for label in tab.bounding_boxes(css(".post, .name")) {
      expect stage.x <= label.x and label.x + label.width <= stage.x + stage.width
      expect stage.y <= label.y and label.y + label.height <= stage.y + stage.height
      expect not covers.any(cover => cover.overlaps(label))
    }
  }
}

test "the tags of two bridges that hang close together can both be read" {
  tab = screen(1366, 800)
  poses: List<Pose> = [Pose(0, 0, 60), Pose(0, -700, 30), Pose(3000, 0, 0), Pose(-3000, 0, 0)]
  resume_in(tab, Chapter.larkrise.voyage(), poses)
  expect tab.texts(css(".pill")) == ["droops", "crosses rock"]
  expect_labels_apart(tab)
}

test "labels keep apart in a moored village and in a heap, at any zoom" {
  set_time_limit(180s)
  tab = screen(360, 740)
  squeeze = each(1, 2, 20)
  poses = moored_high_haven.map(pose => Pose(pose.x / squeeze, pose.y / squeeze, pose.degrees))
  resume_in(tab, Chapter.high_haven.voyage(), poses)
  for button in ["Show all", "Zoom in", "Zoom out", "Zoom out"] {
    tab.click(button)
    wait(600ms)
    expect_labels_apart(tab)
  }
}
