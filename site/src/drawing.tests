// These read back the drawings that a player aims by. In First Light, bridge C needs 3 to 5 paces,
// and its posts are at (396, -176) on Pines and (-330, -134) on Pond.
import test_tabs { BrowserTab, css, wait }
import ./helpers/layouts { first_light_with }
import ./helpers/looking { numbers_in, village_of }
import ./helpers/opening { open, resume }
import ./helpers/player { pin, tap }
import ./rules/geometry { Point, distance }
import ./rules/pose { Pose }
import ./rules/village { Landmark }

with test_tabs

fn with_gap(gap: Int) -> BrowserTab {
  resume(:first_light, first_light_with(pond: Pose(726 + gap, -42), keep: Pose(0, 1800)))
}

// Where the posts that fly this letter are drawn.
fn posts(tab: BrowserTab, letter: Str) -> List<Point> {
  var found = List<Point>()
  for i, flown in tab.texts(css(".post")) {
    if flown != letter { continue }
    at = numbers_in(tab, ".posts > :nth-child({i + 1}) .post", "transform")
    found.push(Point { x: at[0], y: at[1] })
  }

  found
}

test "a bridge runs between its own posts with all its planks, and sags more as they near" {
  (gap, least_sag, most_sag) = each([(550, 0, 0), (480, 1, 10), (300, 11, 25), (299, 90, 100)])
  tab = with_gap(gap)
  ends: List<Point> = [Point { x: 396, y: -176 }, Point { x: 396 + gap, y: -176 }]
  expect posts(tab, "C") == ends

  curve = numbers_in(tab, "#bridge-2 .planks", "d")
  expect [Point { x: curve[0], y: curve[1] }, Point { x: curve[4], y: curve[5] }] == ends
  expect least_sag <= (curve[3] + 176) / 2 <= most_sag
  expect numbers_in(tab, "#bridge-2 .planks", "pathLength") == [15]
}

test "a band goes round the far post, from the bridge's least gap to its greatest" {
  tab = with_gap(700)
  expect tab.count(css(".band")) == 0
  (island, far_post) = each([(Landmark.pines, 1096), (Landmark.pond, 396)])
  tap(tab, island)
  band =
    ["cx", "cy", "r", "stroke-width"].map(name => numbers_in(tab, ".band:last-of-type", name)[0])
  expect tab.count(css(".band")) == 2 and band == [far_post, -176, 400, 200]
}

test "a gauge's needle is in the green just when the gap is in range" {
  (gap, percent) = each([(250, "25%"), (400, "50%"), (550, "75%")])
  tab = with_gap(gap)
  expect tab.attribute(css(".entry:last-child .needle"), "style") == "left: {percent};"
}

test "the gloom lifts as bridges fit" {
  (gap, opacity) = each([(700, "1"), (400, "0.67")])
  expect with_gap(gap).attribute(css(".gloom"), "style") == "opacity: {opacity};"
}

test "in a large village, every bridge that's listed as fitting is drawn within its range" {
  tab = open(:anvil_head)
  for _ in 0..5 { tab.click("Hint") }
  wait(1s)

  states = tab.texts(css(".state"))
  bridges = village_of(tab).bridges
  expect tab.texts(css("aside h2")) == ["{states.count(it => it == "fits")} of 15 bridges fit"]
  expect 0 < states.count(it => it == "fits") < 15
  for i, letter in tab.texts(css(".letter")) {
    if states[i] != "fits" { continue }
    ends = posts(tab, letter)
    shortest = bridges[i].length - bridges[i].slack
    expect shortest * 100 <= distance(ends[0], ends[1]) <= bridges[i].length * 100
  }
}

test "a snapped bridge hangs from both of its posts, and a pin is stuck in its own island" {
  tab = with_gap(700)
  starts = [5, 6].map(n => numbers_in(tab, ".scenery > :nth-child({n}) .loose-end .planks", "d"))
  expect starts[0][..2] == [396, -176] and starts[1][..2] == [1096, -176]
  pin(tab, :keep)
  expect numbers_in(tab, ".pin", "transform") == [150, 1810]
}
