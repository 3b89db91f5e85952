// Moving a group as one.
import test_tabs { BrowserTab, css, open_tab, wait }
import ./art/bridge { hue }
import ./helpers/layouts { larkrise_with, with_island_at }
import ./helpers/looking {
  fitting, index_of, is_all_in_view, islands, middle_of, moved_from, numbers_in, pose_of, poses,
  target_of, view_box, village_of,
}
import ./helpers/opening { resume }
import ./helpers/player { carry, drop, grab, pin, point_at, shifted, spin }
import ./rules/chapters { Chapter }
import ./rules/geometry { Point, distance }
import ./rules/pose { Pose }
import ./rules/reading { letter }
import ./rules/samples { moored_high_haven, moored_larkrise }
import ./rules/village { Landmark }

with test_tabs

fn grouped(chapter: Chapter, layout: List<Pose>, island: Landmark) -> BrowserTab {
  tab = resume(chapter, layout)
  tab.set_frame_rate(2)
  tab.press_in(target_of(island), "g")
  tab
}

fn bar(tab: BrowserTab) -> Text { tab.texts(css(".toolbar strong")).join("") }

fn marked(tab: BrowserTab) -> List<Landmark> {
  islands(tab).filter(island => tab.count(css("#member-{index_of(tab, island)} .dashes")) == 1)
}

fn slid(pose: Pose, dx: Int, dy: Int) -> Pose { Pose(pose.x + dx, pose.y + dy, pose.degrees) }

test "a group stops at pins, Escape puts it back, and a pinned island moves nothing" {
  set_time_limit(120s)
  tab = grouped(:high_haven, moored_high_haven, :chapel)
  tab.click("Zoom out")
  for island in [Landmark.keep, :beacon] { pin(tab, island) }
  goal = shifted(middle_of(tab, :chapel), -3000, 0)
  grab(tab, :chapel)
  point_at(tab, goal)
  expect bar(tab) == "Chapel and 2 more" and fitting(tab) == "ABCEFHIJKMNOP"
  expect marked(tab) == [:stones, :pines, :chapel]
  expect tab.texts(css(".toolbar [role=status]")) == ["Group moves Stones, Pines and Chapel."]

  (dx, dy) = (middle_of(tab, :chapel).x + 2330, middle_of(tab, :chapel).y - 1380)
  expect (dx + 3000).abs() <= 15 and dy.abs() <= 15
  expect moved_from(tab, moored_high_haven) == [:stones, :pines, :chapel]
  for island in marked(tab) {
    expect pose_of(tab, island) == slid(moored_high_haven[index_of(tab, island)], dx, dy)
  }

  tab.press("escape")
  drop(tab)
  expect poses(tab) == moored_high_haven
  carry(tab, :keep, shifted(middle_of(tab, :keep), 500, 0))
  expect poses(tab) == moored_high_haven and bar(tab) == "Keep" and marked(tab) == []
}

test "a run of nudges collects nobody in passing, until the way to move is changed" {
  set_time_limit(120s)
  start = larkrise_with(keep: Pose(4000, 0), chapel: Pose(-280, -2620, 329))
  tab = grouped(:larkrise, start, :pond)
  expect fitting(tab) == "AC"
  for press in 1..=10 {
    tab.press("shift+up")
    expect fitting(tab).contains("D") == (press >= 5) and bar(tab) == "Pond and 1 more"
  }

  expect moved_from(tab, start) == [:pond, :mill]
  expect pose_of(tab, :pond) == Pose(20, -1300, 299)
    and pose_of(tab, :mill) == Pose(-730, -1870, 340)
  tab.click("Group")
  expect bar(tab) == "Pond and 1 more" and marked(tab) == [:pond, :mill]
  for _ in 0..3 { tab.press("g") }
  expect bar(tab) == "Pond and 2 more" and marked(tab) == [:pond, :mill, :chapel]
  tab.click("Undo")
  expect poses(tab) == start and tab.is_disabled("Undo")
}

test "at the edge of the sky the whole group stops" {
  set_time_limit(120s)
  tab = grouped(:larkrise, moored_larkrise.map(pose => slid(pose, 11_000, 0)), :pond)
  for _ in 0..10 { tab.press("shift+right") }
  stopped = moored_larkrise.map(pose => slid(pose, 11_440, 0))
  expect poses(tab) == stopped and pose_of(tab, :keep) == Pose(12_000, -1120, 5)
  expect tab.is_visible("Larkrise is moored!")
  tab.press("e")
  expect poses(tab) == stopped
  tab.press("q")
  expect poses(tab).map(pose => pose.degrees) == [296, 337, 2, 326]
}

fn are_close(found: [Pose], expected: [Pose]) -> Bool {
  found.map(pose => pose.degrees) == expected.map(pose => pose.degrees)
    and List
      .filled_by(found.size, i => distance(found[i].middle(), expected[i].middle()))
      .all(miss => miss < 5)
}

// Beacon, Stones and Chapel fit together, but are far to the west and a quarter turn out.
fn in_two_parts() -> List<Pose> {
  var layout = copy moored_high_haven
  layout = with_island_at(:high_haven, layout, :beacon, Pose(-4390, 540, 84))
  layout = with_island_at(:high_haven, layout, :stones, Pose(-5570, 770, 78))
  with_island_at(:high_haven, layout, :chapel, Pose(-5230, -400, 92))
}

test "a part of a village is spun and carried to the rest, for a star, and undone in two steps" {
  set_time_limit(120s)
  tab = grouped(:high_haven, in_two_parts(), :beacon)
  expect bar(tab) == "Beacon and 2 more" and fitting(tab).size == 15
  for _ in 0..9 { tab.click("Spin left") }
  spun = [pose_of(tab, :stones), pose_of(tab, :chapel)]
  expect are_close(spun, [Pose(-4160, 1720, 348), Pose(-5330, 1380, 2)])
  expect fitting(tab).size == 15

  wait(2s)
  grab(tab, :beacon)
  point_at(tab, Point { x: -1390, y: 540 })
  expect tab.is_visible("That's it. Let go!")
  drop(tab)
  expect tab.is_visible("High Haven is moored!") and tab.has_text(css("aside"), "without a hint")
  expect moved_from(tab, in_two_parts()) == [:beacon, :stones, :chapel]

  for _ in 0..2 { tab.click("Undo") }
  expect poses(tab) == in_two_parts() and tab.is_disabled("Undo")
  tab.click(css("#village"))
  expect tab.texts(css(".badge")) == ["★ No hints"]
}

// Moored Larkrise, spun a quarter turn about Pond.
const quarter_turned: List<Pose> = [
  Pose(20, -300, 29), Pose(590, -1050, 70), Pose(840, 240, 95), Pose(1840, -600, 59),
]

test "a village with a bridge at its very limit stays moored all the way round" {
  set_time_limit(180s)
  tab = grouped(:larkrise, moored_larkrise, :pond)
  for press in 1..=120 {
    tab.press("e")
    expect tab.is_visible("Larkrise is moored!")
    if press == 30 { expect are_close(poses(tab), quarter_turned) }
  }

  expect poses(tab) == moored_larkrise
}

test "the ring and the wheel spin the whole group, and a hint moves one island" {
  set_time_limit(120s)
  tab = grouped(:high_haven, in_two_parts(), :beacon)
  spin(tab, 40)
  tab.scroll_by(target_of(:beacon), 0.0, 100.0)
  (start, spun) = (in_two_parts(), poses(tab))
  expect moved_from(tab, start) == [:beacon, :stones, :chapel]
  turns = marked(tab).map(island => index_of(tab, island)).map(i => start[i].turn_to(spun[i]))
  expect 43 <= turns[0] <= 47 and turns == List.filled(3, turns[0])

  tab.click("Hint")
  wait(2s)
  expect moved_from(tab, spun).size == 1
}

// The letter of each band, and the post that it goes round.
fn bands(tab: BrowserTab) -> List<(Text, Point)> {
  List.filled_by(tab.count(css(".band")), n => {
    band = ".band:nth-of-type({n + 1})"
    style = tab.attribute(css(band), "style")
    bridge = List.filled_by(18, i => style == "--hue: {hue(i)};").find(true) else panic("no hue")
    center = Point { x: numbers_in(tab, band, "cx")[0], y: numbers_in(tab, band, "cy")[0] }
    (letter(bridge), center)
  })
}

test "only Group marks members, and its bands go round the outside posts of their bridges" {
  set_time_limit(120s)
  tab = grouped(:high_haven, in_two_parts(), :beacon)
  bridges = village_of(tab).bridges
  orchard = (Text("E"), pose_of(tab, :orchard).place(bridges[4].to.tip))
  keep = (Text("H"), pose_of(tab, :keep).place(bridges[7].from.tip))
  pines = (Text("I"), pose_of(tab, :pines).place(bridges[8].to.tip))
  expect marked(tab) == [:beacon, :stones, :chapel] and bands(tab) == [orchard, keep, pines]
  for _ in 0..2 {
    tab.press("g")
    expect marked(tab) == [] and bands(tab) == [orchard, keep] and bar(tab) == "Beacon"
  }
}

test "a bridge between two members has no band, even if it doesn't fit" {
  set_time_limit(120s)
  tab = grouped(:larkrise, larkrise_with(chapel: Pose(-280, -2130, 329)), :chapel)
  expect not fitting(tab).contains("D") and marked(tab) == islands(tab) and bands(tab) == []
}

test "however a group is moved, the view takes in its members once it's put down" {
  set_time_limit(180s)
  tab = grouped(:larkrise, moored_larkrise, :pond)
  tab.resize(1280, 520)
  tab.click("Show all")
  wait(2s)
  if each(false, true) { tab.click("Zoom in") }
  match each("drag", "keys", "buttons", "wheel") {
    "drag" => carry(tab, :mill, shifted(middle_of(tab, :mill), 0, -700))
    "keys" => for _ in 0..12 { tab.press("shift+e") }
    "buttons" => for _ in 0..18 { tab.click("Spin right") }
    else => {
      tab.scroll_by(target_of(:mill), 0.0, 300.0)
      steady = view_box(tab)
      for _ in 0..11 { tab.scroll_by(target_of(:mill), 0.0, 300.0) }
      expect view_box(tab) == steady
    }
  }

  wait(2s)
  expect poses(tab) != moored_larkrise and is_all_in_view(tab)
}

test "a view that the player chose stays as it is while all the members are in sight" {
  set_time_limit(120s)
  tab = grouped(:high_haven, in_two_parts(), :beacon)
  tab.click("Zoom out")
  chosen = view_box(tab)
  carry(tab, :beacon, Point { x: -4000, y: 900 })
  tab.press("shift+e")
  wait(2s)
  expect poses(tab) != in_two_parts() and view_box(tab) == chosen
}

test "two tabs take turns with a group, and one's move ends the other's drag" {
  set_time_limit(120s)
  first = grouped(:larkrise, moored_larkrise, :pond)
  second = open_tab("/")
  second.set_frame_rate(2)
  second.press_in(target_of(:pond), "g")
  for tab in [first, second, first, second, first] { tab.press("shift+e") }

  grab(first, :pond)
  point_at(first, Point { x: 300, y: -300 })
  second.press("shift+e")
  drop(first)
  expect poses(first) == poses(second) and first.is_disabled("Undo")
  expect are_close(poses(first), quarter_turned) and first.is_visible("Larkrise is moored!")
}
