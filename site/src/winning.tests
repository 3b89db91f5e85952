// When a win counts, and the crowd that it brings out.
import test_tabs { BrowserTab, css, open_tab, wait }
import ./helpers/layouts { first_light_but_keep, keep_home }
import ./helpers/looking { numbers_in, target_of }
import ./helpers/opening { desktop, resume, tab_on }
import ./helpers/player { carry, drop, grab, pin, place, point_at }
import ./rules/chapters { Chapter }
import ./rules/geometry { Point, distance }
import ./rules/pose { Pose }

with test_tabs

fn heading(tab: BrowserTab) -> Text { tab.texts(css("aside h2")).join("") }

fn walker_spots(tab: BrowserTab) -> List<Point> {
  List.filled_by(tab.count(css(".walker")), i => {
    at = numbers_in(tab, ".walker:nth-child({i + 1})", "transform")
    Point { x: at[0], y: at[1] }
  })
}

test "the first village can be won by hand, in a layout that isn't the one it was made from" {
  tab = open_tab("/")
  carry(tab, :keep, Point { x: 900, y: -900 })
  place(tab, :pines, Pose(-500, -500, 95))
  pin(tab, :pines)
  place(tab, :pond, Pose(-470, 690, 85))
  pin(tab, :pond)
  place(tab, :keep, Pose(560, 20, 90))
  expect heading(tab) == "First Light is moored!"

  tab.click("On to Larkrise")
  expect heading(tab) == "0 of 5 bridges fit" and tab.count(css(".walker")) == 0
  tab.reload()
  tab.click(css("#village"))
  expect tab.texts(css(".destination:has(.badge) strong")) == ["First Light"]
  expect tab.texts(css(".badge")) == ["★ No hints"]
}

test "a win counts when the island is put down, and not as it's carried past" {
  tab = resume(:first_light, first_light_but_keep)
  grab(tab, :keep)
  point_at(tab, keep_home)
  expect heading(tab) == "3 of 3 bridges fit" and tab.is_visible("That's it. Let go!")
  point_at(tab, Point { x: 486, y: -1600 })
  drop(tab)
  tab.click(css("#village"))
  expect heading(tab) == "1 of 3 bridges fit" and tab.count(css(".badge")) == 0
}

test "the village fills with people, who go home if it comes unmoored" {
  tab = resume(:first_light, first_light_but_keep)
  carry(tab, :keep, keep_home)
  early = tab.count(css(".walker"))
  wait(5s)
  expect 0 < early < 15 and tab.count(css(".walker")) == 15
  tab.click("Undo")
  expect tab.count(css(".walker")) == 0 and heading(tab) == "1 of 3 bridges fit"
}

test "a walker crosses on the bridge, from one post to the other" {
  tab = resume(:first_light, first_light_but_keep)
  carry(tab, :keep, keep_home)
  ends = numbers_in(tab, "#bridge-0 .planks", "d")
  (from, to) = (Point { x: ends[0], y: ends[1] }, Point { x: ends[4], y: ends[5] })

  var trail = List<Point>()
  for _ in 0..20 {
    at = numbers_in(tab, ".walker:first-child", "transform")
    trail.push(Point { x: at[0], y: at[1] })
    wait(400ms)
  }

  on = trail.find_where(at => distance(at, from) < 25)
    else panic("the walker missed the first post")
  off = trail.find_where(at => distance(at, to) < 25)
    else panic("the walker missed the second post")
  expect on < off
  expect trail[on + 1..off].all(
    at => distance(from, at) + distance(at, to) < distance(from, to) + 15
  )
}

test "the last village offers another of its size, and nothing further" {
  tab = resume(:high_haven, Chapter.high_haven.voyage().puzzle().solution)
  expect tab.texts(css("aside button")) == ["Another this size"]
  tab.click("Another this size")
  expect heading(tab) == "0 of 18 bridges fit"
}

test "a moored village that's pulled apart and put back in one drag waits for the drop again" {
  tab = resume(:first_light, first_light_but_keep)
  pin(tab, :pines)
  carry(tab, :keep, keep_home)
  grab(tab, :keep)
  expect heading(tab) == "First Light is moored!"
  point_at(tab, Point { x: 900, y: -1300 })
  point_at(tab, keep_home)
  expect heading(tab) == "3 of 3 bridges fit"
  drop(tab)
  expect heading(tab) == "First Light is moored!"
}

test "a win brings the whole village into view, with people on every bridge" {
  tab = resume(:first_light, first_light_but_keep)
  carry(tab, :keep, Point { x: 486, y: -1400 })
  tab.click("Zoom out")
  small = tab.bounding_box(target_of(:pines)).width
  carry(tab, :keep, keep_home)
  expect tab.bounding_box(target_of(:pines)).width > 1.5 * small

  wait(4s)
  spots = walker_spots(tab)
  expect spots.size == 15
  for bridge in 0..3 {
    curve = numbers_in(tab, "#bridge-{bridge} .planks", "d")
    middle = Point { x: curve[2], y: curve[3] }
    expect spots.any(at => distance(at, middle) < 150)
  }
}

test "Undo brings back a village that was moored by nudges, and then spoiled by the wheel" {
  set_time_limit(120s)
  tab = resume(:first_light, first_light_but_keep)
  tab.focus(target_of(:keep))
  for _ in 0..7 { tab.press("shift+down") }
  wait(1s)
  expect heading(tab) == "First Light is moored!"
  for _ in 0..8 { tab.scroll_by(target_of(:keep), 0.0, -300.0) }
  expect heading(tab) != "First Light is moored!"
  tab.click("Undo")
  expect heading(tab) == "First Light is moored!"
}

test "however a win comes or goes, the page says to let go only while an island is held" {
  set_time_limit(120s)
  tab = resume(:first_light, first_light_but_keep)
  tab.set_frame_rate(20)
  always(
    () => not tab.has_text(css("aside"), "Let go!") or tab.count(css(".is-holding")) == 1,
    () => {
      match each(0..3) {
        0 => carry(tab, :keep, keep_home)
        1 => for _ in 0..7 { tab.press_in(target_of(:keep), "shift+down") }
        else => tab.click("Hint")
      }

      wait(1s)
      expect heading(tab) == "First Light is moored!"
      for label in ["Undo", "Redo", "Start over", "Scatter them"] { tab.click(label) }
      wait(1s)
    },
  )
}

test "with reduced motion, a hint wins at once, and the whole crowd is out and stands still" {
  tab = tab_on(desktop)
  tab.set_reduced_motion(true)
  tab.visit("/?village=first_light")
  for _ in 0..2 { tab.click("Hint") }
  spots = walker_spots(tab)
  expect heading(tab) == "First Light is moored!" and spots.size == 15
  wait(3s)
  expect walker_spots(tab) == spots
}
