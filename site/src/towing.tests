// Towing, which spares the bridges between other islands.
import test_tabs { BrowserTab, open_tab, wait }
import ./helpers/looking { drawn_state, index_of, is_near, middle_of, poses, village_of }
import ./helpers/opening { open }
import ./helpers/player { carry, drop, grab, pin, place, point_at, shifted, tap }
import ./rules/chapters { Chapter }
import ./rules/geometry { Point }
import ./rules/pose { Pose }
import ./rules/umpire { is_in_range }
import ./rules/village { Landmark }

with test_tabs

fn moored_by_hints(chapter: Chapter, hints: Int) -> BrowserTab {
  tab = open(chapter)
  for _ in 0..hints { tab.click("Hint") }
  wait(2s)
  expect tab.is_visible("{chapter.title} is moored!")
  tab
}

fn expect_others_in_range(tab: BrowserTab, island: Landmark) {
  (village, drawn, held) = (village_of(tab), poses(tab), index_of(tab, island))
  expect village.bridges.filter(it => not it.touches(held) and not is_in_range(it, drawn)) == []
}

test "a long drag in High Haven, with or without a pin, leaves the other bridges in range" {
  set_time_limit(120s)
  (held, from, to, moves, is_pinning) = each([
    (Landmark.orchard, Point { x: 333, y: 1621 }, Point { x: -1311, y: -718 }, 5, false),
    (Landmark.barn, Point { x: -975, y: 1553 }, Point { x: -2575, y: -347 }, 8, true),
  ])
  tab = moored_by_hints(:high_haven, 9)
  if is_pinning { pin(tab, :pines) }
  pines_before = middle_of(tab, :pines)
  expect middle_of(tab, held) == from

  point_at(tab, from)
  tab.pointer_down()
  for i in 1..=moves {
    point_at(tab, shifted(from, (to.x - from.x) * i / moves, (to.y - from.y) * i / moves))
  }

  drop(tab)
  expect is_near(middle_of(tab, held), to)
    and (middle_of(tab, :pines) == pines_before) == is_pinning
  expect_others_in_range(tab, held)
}

test "as keys spin Pines half way round, the bridge from Pond to Keep stays in range" {
  set_time_limit(120s)
  tab = moored_by_hints(:first_light, 2)
  tap(tab, :pines)
  for _ in 0..12 {
    tab.press("shift+e")
    expect_others_in_range(tab, :pines)
  }
}

test "a bridge that fits tows a free island, but strains and snaps against a pinned one" {
  tab = open_tab("/")
  place(tab, :pines, Pose(-900, -540))
  place(tab, :pond, Pose(255, -600))
  expect drawn_state(tab, 2) == "fits"

  carry(tab, :pond, Point { x: 800, y: -600 })
  towed = middle_of(tab, :pines)
  expect drawn_state(tab, 2) == "fits" and towed.x > -500

  pin(tab, :pines)
  grab(tab, :pond)
  for (x, state) in [(860, "straining"), (1100, "snapped"), (700, "fits"), (500, "drooping")] {
    point_at(tab, Point { x, y: -600 })
    expect drawn_state(tab, 2) == state and middle_of(tab, :pines) == towed
  }
}
