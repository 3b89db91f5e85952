// What a press acts on. Places are in pixels from the window's corner.
import test_tabs { BrowserTab, css, wait }
import ./player { open_on, pinned_name, poses_of, selected_name }
import ./rules/chapters { Chapter }
import ./rules/pose { Pose }
import ./rules/vector { Vector }

with test_tabs

type Pointer = finger | mouse

fn pixel(x: Int, y: Int) -> Vector { Vector { x: F64(x), y: F64(y) } }

fn Pointer.press(self, tab: BrowserTab, at: Vector) {
  match self {
    :finger => tab.finger_down(css("body"), at.x, at.y)
    :mouse => {
      tab.point_at(css("body"), at.x, at.y)
      tab.pointer_down()
    }
  }
}

fn Pointer.lift(self, tab: BrowserTab) {
  match self {
    :finger => tab.finger_up()
    :mouse => tab.pointer_up()
  }
}

// Taps each place in quick succession, and then pauses.
fn Pointer.tap(self, tab: BrowserTab, places: [Vector]) {
  for at in places {
    @press(tab, at)
    @lift(tab)
  }

  wait(600ms)
}

fn Pointer.drag(self, tab: BrowserTab, from: Vector, to: Vector) {
  @press(tab, from)
  match self {
    :finger => tab.finger_move(css("body"), to.x, to.y)
    :mouse => tab.point_at(css("body"), to.x, to.y)
  }

  @lift(tab)
}

const orchard = 4
const mill = 7

fn poses(tab: BrowserTab) -> List<Pose> {
  poses_of(tab, Chapter.high_haven.voyage().puzzle().village)
}

// Orchard's ring passes over the middle of Mill.
fn with_orchard_selected(pointer: Pointer) -> BrowserTab {
  tab = open_on(390, 664, :high_haven)
  pointer.tap(tab, [pixel(191, 181)])
  expect selected_name(tab) == "Orchard"
  tab
}

test "under another island's ring, a tap selects Mill, and a double tap pins only Mill" {
  set_time_limit(120s)
  pointer = each(Pointer.all)
  (taps, pinned) = each([(1, ""), (2, "Mill")])
  tab = with_orchard_selected(pointer)
  pointer.tap(tab, List.filled(taps, pixel(132, 203)))
  expect selected_name(tab) == "Mill" and pinned_name(tab) == pinned
}

test "under another island's ring, a drag carries Mill" {
  set_time_limit(120s)
  pointer = each(Pointer.all)
  tab = with_orchard_selected(pointer)
  before = poses(tab)
  pointer.drag(tab, pixel(132, 203), pixel(172, 213))
  after = poses(tab)
  expect after[orchard] == before[orchard] and after[orchard].degrees == 28
  expect after[mill].x > before[mill].x + 500 and after[mill].degrees == before[mill].degrees
}

test "a knob spins its island, even beside another" {
  set_time_limit(120s)
  pointer = each(Pointer.all)
  tab = with_orchard_selected(pointer)
  before = poses(tab)
  pointer.drag(tab, pixel(142, 155), pixel(175, 128))
  for i, pose in poses(tab) {
    expect pose.middle() == before[i].middle() and (pose == before[i]) == (i != orchard)
  }
}

test "a double tap on the ring pins nothing" {
  set_time_limit(120s)
  pointer = each(Pointer.all)
  tab = with_orchard_selected(pointer)
  pointer.tap(tab, List.filled(2, each(pixel(191, 125), pixel(142, 155))))
  expect selected_name(tab) == "Orchard" and pinned_name(tab) == ""
}
