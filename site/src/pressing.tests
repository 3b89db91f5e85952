// What a press acts on. Places are in pixels from the window's corner.
import json
import test_tabs { BoundingBox, BrowserTab, css, wait }
import ./helpers/layouts { squeezed_high_haven }
import ./helpers/looking {
  center, chosen_way, index_of, islands, knobs, moved_from, pinned, pose_of, poses, selected,
  selector_of, sky, target_of, view_box, village_of,
}
import ./helpers/opening { mouse_screen, open, phone, resume, sideways_phone, touch_screen }
import ./rules/chapters { Chapter }
import ./rules/geometry { Point }
import ./rules/logbook { Logbook }
import ./rules/umpire { is_inland, shores_of }
import ./rules/vector { Vector }
import ./rules/village { Landmark }

with test_tabs

type Pointer = finger | mouse

fn pixel(x: Int, y: Int) -> Vector { Vector { x: F64(x), y: F64(y) } }

fn Pointer.press(self, tab: BrowserTab, at: Vector) {
  match self {
    :finger => tab.finger_down(css("body"), at.x, at.y)
    :mouse => {
      tab.point_at(css("body"), at.x, at.y)
      tab.pointer_down()
    }
  }
}

fn Pointer.lift(self, tab: BrowserTab) {
  match self {
    :finger => tab.finger_up()
    :mouse => tab.pointer_up()
  }
}

// Taps each place in quick succession, and then pauses.
fn Pointer.tap(self, tab: BrowserTab, places: [Vector]) {
  for at in places {
    @press(tab, at)
    @lift(tab)
  }

  wait(600ms)
}

fn Pointer.drag(self, tab: BrowserTab, from: Vector, to: Vector) {
  @press(tab, from)
  match self {
    :finger => tab.finger_move(css("body"), to.x, to.y)
    :mouse => tab.point_at(css("body"), to.x, to.y)
  }

  @lift(tab)
}

// Orchard's ring passes over the middle of Mill.
fn with_orchard_selected(pointer: Pointer) -> BrowserTab {
  tab = open(:high_haven, screen: touch_screen(390, 664))
  pointer.tap(tab, [pixel(191, 181)])
  expect selected(tab) == :orchard
  tab
}

test "under another island's ring, a tap selects Mill, and a double tap pins only Mill" {
  set_time_limit(120s)
  pointer = each(Pointer.all)
  taps = each(1, 2)
  tab = with_orchard_selected(pointer)
  pointer.tap(tab, List.filled(taps, pixel(132, 203)))
  expect selected(tab) == :mill and pinned(tab) == if taps == 2 { [:mill] } else { [] }
}

test "under another island's ring, a drag carries Mill" {
  set_time_limit(120s)
  pointer = each(Pointer.all)
  tab = with_orchard_selected(pointer)
  (orchard, mill) = (pose_of(tab, :orchard), pose_of(tab, :mill))
  pointer.drag(tab, pixel(132, 203), pixel(172, 213))
  expect pose_of(tab, :orchard) == orchard and orchard.degrees == 28
  expect pose_of(tab, :mill).x > mill.x + 500 and pose_of(tab, :mill).degrees == mill.degrees
}

test "a knob spins its island, even beside another" {
  set_time_limit(120s)
  pointer = each(Pointer.all)
  tab = with_orchard_selected(pointer)
  before = poses(tab)
  pointer.drag(tab, pixel(142, 155), pixel(175, 128))
  expect moved_from(tab, before) == [:orchard]
  expect poses(tab).map(pose => pose.middle()) == before.map(pose => pose.middle())
}

test "a double tap on the ring pins nothing" {
  set_time_limit(120s)
  pointer = each(Pointer.all)
  tab = with_orchard_selected(pointer)
  pointer.tap(tab, List.filled(2, each(pixel(191, 125), pixel(142, 155))))
  expect selected(tab) == :orchard and pinned(tab) == []
}

// Its islands are so close that rings and letters lie over their neighbors.
const crowd = squeezed_high_haven(60)

// The crowd as it's drawn, with an island selected. The shores are in the sky's units.
type Chart {
  islands: List<Landmark>,
  shores: List<List<Point>>,
  knobs: List<Vector>,
  origin: Vector,
  scale: F64,
}

fn Chart.new(tab: BrowserTab) -> Chart {
  (seen, box) = (view_box(tab), tab.bounding_box(sky()))
  scale = box.width / seen.width
  Chart {
    islands: islands(tab),
    shores: shores_of(village_of(tab), crowd),
    knobs: knobs(tab),
    origin: Vector { x: box.x - seen.x * scale, y: box.y - seen.y * scale },
    scale,
  }
}

fn Chart.middle(self) -> Vector { (@knobs[0] + @knobs[1]) * 0.5 }

fn Chart.round_ring(self, count: Int) -> List<Vector> {
  around(@middle(), @knobs[0] - @middle(), count)
}

fn around(middle: Vector, arm: Vector, count: Int) -> List<Vector> {
  List.filled_by(count, i => middle + arm.turned((360.0 * F64(i) / F64(count)).to_radians()))
}

type Aim = ring | grass(Landmark) | unsure

// What the README says that a press is for. It's unsure on a rim or a shore, on two islands at
// once, and away from both the ring and the grass.
fn Chart.aim(self, at: Vector) -> Aim {
  if @knobs.any(knob => (at - knob).length() < 14.0) { return :ring }
  if @knobs.any(knob => (at - knob).length() < 18.0) { return :unsure }

  // These corners allow for an island's bobbing.
  spot = (at - @origin) / @scale
  corners = [(-40, -40), (-40, 40), (40, -40), (40, 40)].map(((dx, dy)) => Point {
    x: spot.x.to_int_clamped() + dx,
    y: spot.y.to_int_clamped() + dy,
  })

  inland = @shores.map(shore => corners.count(corner => is_inland(shore, corner)))
  if inland.sum() == 4 and inland.find(4) is some(island) { return :grass(@islands[island]) }
  off_ring = (at - @middle()).length() - (@knobs[0] - @middle()).length()
  if inland.sum() == 0 and off_ring.abs() < 8.0 { :ring } else { :unsure }
}

fn select(tab: BrowserTab, island: Landmark) {
  if selected(tab) == island { return }
  tab.focus("How to play")
  tab.focus(target_of(island))
}

test "whatever is drawn over it, a press on grass goes to that island, unless it's on a knob" {
  set_time_limit(180s)
  (pointer, screen, ringed) = each([
    (Pointer.finger, touch_screen(360, 640), Landmark.barn),
    (Pointer.mouse, mouse_screen(900, 500), Landmark.beacon),
  ])
  tab = resume(:high_haven, crowd, screen: screen)
  select(tab, ringed)
  chart = Chart(tab)
  var aims = Set<Aim>()
  for at in chart.round_ring(18) + tab.bounding_boxes(css(".post circle")).map(center) {
    aim = chart.aim(at)
    if aim == :unsure { continue }
    aims.add(aim)
    pointer.tap(tab, [at])
    expect selected(tab) == if aim is :grass(island) { island } else { ringed }
    select(tab, ringed)
  }

  expect aims.has(:ring) and aims.size > 5
}

test "away from any grass, a press on an island's crag or on one of its letters goes to it" {
  tab = open(:larkrise)
  pointer = each(Pointer.all)

  // Bridge A runs from Pond to Mill.
  letter = center(tab.bounding_boxes(css(".post circle"))[1])
  crag = center(tab.bounding_boxes(css(".crag"))[index_of(tab, :keep)]) + pixel(0, 70)
  for (at, island) in [(letter, Landmark.mill), (crag, Landmark.keep)] {
    expect not tab.bounding_box(css("{selector_of(island)} .meadow"))
      .overlaps(BoundingBox { x: at.x, y: at.y, width: 1.0, height: 1.0 })
    pointer.tap(tab, [at])
    expect selected(tab) == island
  }
}

test "a double tap pins an island just when both taps were on it" {
  set_time_limit(180s)
  tab = resume(:high_haven, crowd, screen: touch_screen(360, 640))
  select(tab, :barn)
  chart = Chart(tab)

  // Each two places are within a finger's width, and there's a pair of each kind in each quarter.
  var pairs = Map<(Int, Bool, Bool), (Vector, Vector)>()
  for i, first in chart.round_ring(40) + around(chart.middle(), pixel(45, 0), 40) {
    for second in around(first, pixel(20, 0), 12) {
      (was, aim) = (chart.aim(first), chart.aim(second))
      if was == :unsure or aim == :unsure or (was != :ring and aim == :ring) { continue }
      pairs[(i % 40 / 10, was == :ring, was == aim)] = (first, second)
    }
  }

  var kinds = Set<(Bool, Bool)>()
  for (first, second) in pairs.values() {
    select(tab, :barn)
    Pointer.finger.press(tab, first)
    Pointer.finger.lift(tab)

    // The first tap may have moved the ring.
    (was, aim) = (chart.aim(first), Chart(tab).aim(second))
    Pointer.finger.tap(tab, [second])
    pins = pinned(tab)
    if aim != :unsure {
      kinds.add((was == :ring, was == aim))
      expect pins == if was == aim and aim is :grass(island) { [island] } else { [] }
    }

    if pins != [] { tab.click("Unpin") }
  }

  expect kinds.size == 4
}

fn zoomed_in(chapter: Chapter) -> BrowserTab {
  tab = open(chapter, screen: phone)
  tab.tap("Zoom in")
  wait(600ms)
  tab
}

test "a tap on an island where Pin then appears only selects it, and the next tap pins it" {
  set_time_limit(120s)
  tab = zoomed_in(:anvil_head)
  Pointer.finger.tap(tab, [pixel(195, 526)])
  expect selected(tab) == :orchard and pinned(tab) == [] and tab.is_disabled("Undo")
  tab.tap("Pin")
  expect pinned(tab) == [:orchard]
}

test "a tap on an island where Alone then appears leaves Tow chosen" {
  set_time_limit(120s)
  tab = zoomed_in(:high_haven)
  Pointer.finger.tap(tab, [pixel(162, 550)])
  expect selected(tab) == :pond and chosen_way(tab) == "Tow"
}

test "no button of the bar takes a tap, or the focus, from the island that brought it up" {
  set_time_limit(180s)
  tab = open(:first_light, screen: each(phone, sideways_phone))
  select(tab, :keep)
  for button in tab.bounding_boxes(css(".toolbar button")).map(center) {
    tab.press("escape")

    // The sky is panned until Keep is where the button will be.
    island = center(tab.bounding_box(target_of(:keep)))
    beside = pixel(0, -70)
    Pointer.mouse.drag(tab, island + beside, button + beside)
    Pointer.finger.tap(tab, [button])
    expect selected(tab) == :keep and chosen_way(tab) == "Tow" and tab.is_disabled("Undo")
    expect tab.count(css("button:focus")) == 0
  }
}

test "nor does a button that a win brings up under a finger" {
  set_time_limit(120s)
  tab = open(:first_light, screen: sideways_phone)
  for _ in 0..2 { tab.press("h") }
  wait(1s)
  button = center(tab.bounding_box(each("On to Larkrise", "Another this size")))
  tab.press("ctrl+z")
  Pointer.finger.press(tab, button)
  tab.press("ctrl+shift+z")
  Pointer.finger.lift(tab)
  expect tab.is_visible("First Light is moored!")
}

test "after a press on something else, a button still works by a key or a screen reader" {
  set_time_limit(120s)
  tab = zoomed_in(:anvil_head)
  each(Pointer.all).tap(tab, [pixel(195, 526)])
  tab.press_in("Alone", "enter")
  tab.press_in("Pin", "space")
  expect chosen_way(tab) == "Alone" and pinned(tab) == [:orchard]
  tab.fire_event("Unpin", "click")
  expect pinned(tab) == []
}

// So is a drag with the right button, which test/right-button-and-control.mjs tries.
test "a drag with Control and an arrow with Alt are left to the browser" {
  tab = open(:larkrise)
  (framed, before) = (view_box(tab), poses(tab))
  mill = center(tab.bounding_box(target_of(:mill)))
  tab.key_down("ctrl")
  Pointer.mouse.drag(tab, mill, mill + pixel(100, 0))
  tab.key_up("ctrl")
  Pointer.mouse.tap(tab, [mill])
  tab.press("alt+down")
  wait(1s)
  expect selected(tab) == :mill and poses(tab) == before and view_box(tab) == framed
  expect tab.is_disabled("Undo")
  expect json.decode<Logbook>(tab.stored(:local, "logbook") else "\{}").games.is_empty()
}

test "a pinned island has no ring, so a drag from where its knob was pans the sky" {
  tab = open(:larkrise)
  (framed, before, knob) = (view_box(tab), poses(tab), pixel(743, 262))
  Pointer.mouse.tap(tab, [center(tab.bounding_box(target_of(:mill)))])
  expect knobs(tab).any(it => (it - knob).length() < 1.0)
  tab.press("p")
  expect tab.count(css(".ring")) == 0

  Pointer.mouse.drag(tab, knob, knob + pixel(0, 100))
  expect view_box(tab).y < framed.y and view_box(tab).width == framed.width
  expect poses(tab) == before and selected(tab) == :mill and tab.count(css(".toast")) == 0
}
