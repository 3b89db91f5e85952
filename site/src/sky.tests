// Dragging and spinning one island, and how the islands are drawn meanwhile.
import test_tabs { css, open_tab, wait }
import ./helpers/layouts { first_light_with, with_island_at }
import ./helpers/looking {
  is_near, middle_of, moved_from, pose_of, poses, selector_of, sky, target_of, view_box,
}
import ./helpers/opening { open, resume }
import ./helpers/player { carry, drop, grab, point_at, shifted, spin, tap }
import ./rules/pose { Pose }

with test_tabs

test "an island follows the pointer from where it was gripped, and the others stay" {
  tab = open_tab("/")
  (before, start) = (poses(tab), pose_of(tab, :pines))
  grip = shifted(start.middle(), 120, -60)
  point_at(tab, grip)
  tab.pointer_down()
  point_at(tab, shifted(grip, -150, 200))
  drop(tab)

  after = poses(tab)
  expect is_near(middle_of(tab, :pines), shifted(start.middle(), -150, 200))
  expect pose_of(tab, :pines).degrees == start.degrees and moved_from(tab, before) == [:pines]

  point_at(tab, grip)
  expect poses(tab) == after
}

test "the ring and the wheel spin an island where it is" {
  tab = open_tab("/")
  before = pose_of(tab, :keep)
  tap(tab, :keep)
  spin(tab, 130)
  spun = pose_of(tab, :keep)
  expect spun.middle() == before.middle()
  expect 129 <= (spun.degrees - before.degrees).floor_mod(360) <= 131

  tab.scroll_by(target_of(:keep), 0.0, -100.0)
  expect pose_of(tab, :keep).degrees == (spun.degrees - 5).floor_mod(360)
}

test "a touch that's interrupted, or joined by a second finger, puts its island back" {
  tab = open_tab("/")
  start = middle_of(tab, :pines)
  tab.finger_down(sky(), F64(start.x), F64(start.y))
  tab.finger_move(sky(), F64(start.x), F64(start.y + 300))
  expect is_near(middle_of(tab, :pines), shifted(start, 0, 300))
  if each(true, false) {
    tab.cancel_touch()
  } else {
    other = middle_of(tab, :pond)
    tab.finger_down(sky(), F64(other.x), F64(other.y), finger: 2)
    tab.finger_move(sky(), F64(other.x + 200), F64(other.y), finger: 2)
    tab.finger_up(finger: 2)
    tab.finger_up()
    expect middle_of(tab, :pond) == other
  }

  expect middle_of(tab, :pines) == start
  carry(tab, :pines, shifted(start, 200, 0))
  expect is_near(middle_of(tab, :pines), shifted(start, 200, 0))
}

test "islands are marked while they overlap" {
  tab = open_tab("/")
  start = middle_of(tab, :pines)
  grab(tab, :pines)
  point_at(tab, middle_of(tab, :keep))
  expect tab.count(css(".island .is-overlapping")) == 2
    and tab.count(css("{selector_of(:pond)} .is-overlapping")) == 0
  point_at(tab, start)
  expect tab.count(css(".island .is-overlapping")) == 0
}

test "an island that's dropped on another is the one that's picked up again" {
  tab = open_tab("/")
  (start, under) = (middle_of(tab, :pines), middle_of(tab, :keep))
  carry(tab, :pines, under)
  carry(tab, :pines, start)
  expect is_near(middle_of(tab, :pines), start) and middle_of(tab, :keep) == under
}

test "only an island that nothing holds bobs in the wind" {
  tab = resume(:first_light, first_light_with(pond: Pose(950, -42), keep: Pose(0, 1500)))
  expect tab.texts(css(".is-drifting .name")) == ["Keep"]
  tap(tab, :keep)
  expect tab.count(css(".is-drifting")) == 0
}

test "a drag is given up if the window loses the focus, since its end may never be heard" {
  tab = open_tab("/")
  start = middle_of(tab, :pines)
  grab(tab, :pines)
  point_at(tab, shifted(start, 300, 0))
  tab.hide()
  tab.show()
  point_at(tab, shifted(start, 500, 0))
  expect middle_of(tab, :pines) == start
}

// With Control the wheel zooms instead, which test/right-button-and-control.mjs tries.
test "one turn of the wheel spins an island by 15 degrees at most, and leaves the view alone" {
  tab = open(:larkrise)
  (framed, before) = (view_box(tab), poses(tab))
  tab.scroll_by(target_of(:mill), 0.0, 1000.0)
  wait(1s)
  spun = with_island_at(:larkrise, before, :mill, Pose(408, -703, 15))
  expect poses(tab) == spun and view_box(tab) == framed
}
