// The list of bridges, and what it says can still swing.
import test_tabs { BrowserTab, css, open_tab }
import ./helpers/layouts { first_light_with, first_light_with_keep_adrift, tangled_larkrise }
import ./helpers/looking { middle_of, numbers_in, selector_of, target_of }
import ./helpers/opening { open, resume, touch_screen }
import ./helpers/player { carry, pin, place, tap }
import ./rules/pose { Pose }
import ./rules/village { Landmark }

with test_tabs

test "the list names each bridge's islands and its range, and nothing fits at first" {
  tab = open_tab("/")
  expect tab.texts(css("aside h2")) == ["0 of 3 bridges fit"]
  expect tab.texts(css(".letter")) == ["A", "B", "C"]
  expect tab.texts(css(".ends")) == ["Pines to Keep", "Pond to Keep", "Pines to Pond"]
  expect tab.texts(css(".state")) == ["too far", "too far", "too far"]
  ranges = tab.texts(css(".figures")).map(text => Text(text.cut_last(' ').1 else ""))
  expect ranges == ["3–5", "4–6", "3–5"]
}

test "each gap in the list is the length of the line that's drawn between its posts" {
  tab = open_tab("/")
  for i, figures in tab.texts(css(".figures")) {
    ends = numbers_in(tab, "#bridge-{i} .thread", "d")
    drawn = F64(ends[2] - ends[0]).hypot(F64(ends[3] - ends[1])) / 100.0
    listed = figures.cut(' ').0.to_float() else panic("the figures begin with the gap")
    expect drawn <= listed < drawn + 0.1
  }
}

test "a bridge that's brought within its slack is counted" {
  tab = open_tab("/")
  place(tab, :pines, Pose(-900, -540))
  place(tab, :pond, Pose(255, -600))
  expect tab.texts(css("aside h2")) == ["1 of 3 bridges fit"] and tab.count(css(".is-lit")) == 1
  expect tab.texts(css(".state"))[2] == "fits"
}

test "the selected island's bridges stand out" {
  tab = open_tab("/")
  tap(tab, :keep)
  expect tab.texts(css("li.is-selected .letter")) == ["A", "B"]
}

test "islands that overlap are named" {
  tab = open_tab("/")
  carry(tab, :pines, middle_of(tab, :keep))
  expect tab.texts(css(".advice")) == ["Pines and Keep overlap. Pull them apart."]
}

test "once most bridges fit, the page shows what can still swing, and pins change that" {
  // Keep hangs from Pines by A, and Pond by C, but B doesn't reach between them.
  tab = resume(:first_light, first_light_with(pond: Pose(1155, 180)))
  expect tab.texts(css(".advice"))
    == ["Pond can swing freely on bridge C. Keep can swing freely on bridge A."]
  expect tab.texts(css(".sway-tag")) == ["swings on C", "swings on A"]

  // C's post on Pines.
  expect numbers_in(tab, ".arc:nth-child(2)", "transform")[..2] == [396, -176]

  pin(tab, :keep)
  expect tab.texts(css(".advice")) == ["Pines and Pond can swing freely on bridge A."]
  shores =
    [Landmark.pines, :pond].map(it => tab.attribute(css("{selector_of(it)} .shore"), "points"))
  expect [1, 2].map(n => tab.attribute(css(".halo polygon:nth-of-type({n})"), "points")) == shores
  expect numbers_in(tab, ".arc", "transform")[..2] == [253, -784]  // This is A's post on Keep.

  pin(tab, :pond)
  expect tab.has_text(css(".advice"), "Nothing can swing freely now.")
    and tab.count(css(".halo")) == 0
}

test "nothing is said about swinging while most bridges don't fit" {
  tab = resume(:first_light, first_light_with_keep_adrift)
  expect tab.texts(css("aside h2")) == ["1 of 3 bridges fit"]
  expect tab.count(css(".halo")) == 0 and tab.count(css(".sway-tag")) == 0
}

test "a bridge that doesn't fit says what's wrong, in the list and in the sky" {
  (pond, listed, tag) = each([
    (Pose(950, -42), "droops", "droops"),
    (Pose(1280, -42), "strains", "strains"),
    (Pose(540, -310, 180), "crosses Pond", "crosses rock"),
  ])
  tab = resume(:first_light, first_light_with(pond: pond, keep: Pose(-2500, 0)))
  expect tab.texts(css(".state"))[2] == listed and tab.texts(css(".pill")) == [tag]
}

fn expect_states_shown_whole(tab: BrowserTab) {
  expect not tab.overflows_horizontally(css("html, aside, .entry, .state"))
  (rows, figures) = (tab.bounding_boxes(css(".entry")), tab.bounding_boxes(css(".figures")))
  for i, state in tab.bounding_boxes(css(".state")) {
    expect rows[i].y <= state.y and state.y + state.height <= figures[i].y
  }
}

test "a row shows the names of both islands that its bridge crosses" {
  set_time_limit(120s)
  tab = resume(:larkrise, tangled_larkrise)
  for (width, height) in [(1366, 800), (360, 740)] {
    tab.resize(width, height)
    expect tab.texts(css(".state"))[2] == "crosses Pond and Mill"
    expect_states_shown_whole(tab)
  }
}

test "rows grow to name any number of islands, and the sky stays where it is" {
  set_time_limit(120s)
  scattered = open_tab("/?village=high_haven", browser: "other")
  heaped = resume(:high_haven, List.filled(10, Pose(0, 0)))
  expect heaped.texts(css(".state")).any(text => text.split(',').list().size == 9)
  for (width, height) in [(1366, 800), (360, 740), (740, 360)] {
    for tab in [scattered, heaped] { tab.resize(width, height) }
    expect_states_shown_whole(heaped)
    expect heaped.bounding_box(css("#sky")) == scattered.bounding_box(css("#sky"))
  }
}

test "on a phone held sideways, Larkrise's first row can be read whole" {
  set_time_limit(120s)
  tab = open(:larkrise, screen: touch_screen(640, 360))
  row = ".entry:first-child :is(.ends, .state, .figures)"
  expect tab.texts(css(row)) == ["Pond to Mill", "too far", "9.5 paces, needs 4–6"]
  expect not tab.overflows_horizontally(css(row))
}

// Nothing in any row is cut short, off the screen or on anything else.
fn expect_rows_whole(tab: BrowserTab) {
  expect not tab.overflows_horizontally(css("html, aside, aside ul, .entry, .entry > :not(.gauge)"))
  expect tab.bounding_boxes(css(".gauge")).all(gauge => gauge.width >= 60.0)
  (rows, parts) = (tab.bounding_boxes(css(".entry")), tab.bounding_boxes(css(".entry > *")))
  expect rows.size == 18 and parts.size == 5 * 18
  for i, part in parts {
    row = rows[i / 5]
    expect row.x <= part.x and part.x + part.width <= row.x + row.width
    expect row.y <= part.y and part.y + part.height <= row.y + row.height
    expect not parts[..i].any(other => other.overlaps(part))
  }
}

test "from 568 pixels wide held sideways, and 360 upright, every row is whole, with a gauge" {
  set_time_limit(180s)
  smallest = touch_screen(568, 320)

  // A heap has the longest states, and the corners of the sky have the longest figures.
  corners = List.filled_by(10, i => Pose(i % 2 * 24000 - 12000, i / 2 % 2 * 24000 - 12000))
  tab = match each([none, some(corners), some(List.filled(10, Pose(0, 0)))]) {
    some(layout) => resume(:high_haven, layout, screen: smallest)
    none => open(:high_haven, screen: smallest)
  }

  expect tab.texts(css(".ends"))[2] == "Barn to Orchard"

  sideways = [(568, 320), (667, 331), (740, 360), (764, 360), (780, 360), (844, 390), (1366, 800)]
  for (width, height) in sideways[..] + [(360, 740), (761, 1024), (768, 1024)] {
    tab.resize(width, height)
    sky = tab.bounding_box(css("#sky"))
    expect_rows_whole(tab)
    tab.focus(target_of(:orchard))
    expect_rows_whole(tab)
    expect tab.bounding_box(css("#sky")) == sky
    tab.press_in("How to play", "escape")
  }
}
