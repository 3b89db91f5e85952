// What the page says about the bridges and the islands.
import ./geometry { distance, distance_squared, square, squared_gap }
import ./pose { pace }
import ./survey { Span, Survey, is_right_tension, is_within_slack }
import ./swing { Cluster }
import ./village { Bridge, Village }

pub table Condition | word: Str {
  fits              | "fits"
  drooping          | "droops"
  straining         | "strains"
  snapped           | "too far"
  blocked           | "crosses rock"
}

// A snapped bridge hangs from its posts, so it can't be said to cross anything.
pub fn condition(span: Span) -> Condition {
  claim (result == :fits) == span.is_usable()

  match span.tension {
    :snapped => :snapped
    _ if not span.blockers.is_empty() => :blocked
    :drooping => :drooping
    :straining => :straining
    :taut => :fits
  }
}

// Both posts of a bridge fly this letter.
pub fn letter(bridge: Int) -> Text { "{Char(u8('A') + u8(bridge))}" }

pub fn range_text(bridge: Bridge) -> Text { "{bridge.length - bridge.slack}–{bridge.length}" }

// The gap in paces, to one decimal place.
pub fn gap_text(span: Span) -> Text {
  claim result.cut('.') is (paces, some(tenth))
    and paces.to_int() == gap_tenths(span) / 10
    and tenth.to_int() == gap_tenths(span) % 10

  tenths = gap_tenths(span)
  "{tenths / 10}.{tenths % 10}"
}

// It's rounded down, unless the bridge is too short, so that the figure is within the bridge's
// range just when the gap is.
fn gap_tenths(span: Span) -> Int {
  spec gap = squared_gap(span.from, span.to)
  claim result >= 0
  claim if span.tension is :drooping | :taut {
    square(10 * result) <= gap < square(10 * result + 10)
  } else {
    result > 0 and square(10 * result - 10) < gap <= square(10 * result)
  }

  tenth = pace / 10
  match span.tension {
    :drooping | :taut => distance(span.from, span.to) / tenth
    :straining | :snapped => (distance_squared(span.from, span.to) - 1).isqrt() / tenth + 1
  }
}

// The figure is in the bridge's range just when the gap is. `survey` claims what this requires, of
// every span that it returns.
pub proof fn gap_reads_true(bridge: Bridge, span: Span, tenths: Int) {
  require is_right_tension(bridge, span.from, span.to, span.tension) and tenths == gap_tenths(span)
  claim (10 * (bridge.length - bridge.slack) <= tenths <= 10 * bridge.length)
    == is_within_slack(bridge, span.from, span.to)
}

// Where a gap falls on its gauge, from 0 to 100. The bridge's range is the middle third.
pub fn gauge_percent(bridge: Bridge, span: Span) -> Int {
  claim 0 <= result <= 100
  claim (3 * result < 100) == (span.tension == :drooping)
  claim (100 < 3 * result < 200) == (span.tension == :taut)

  width = bridge.greatest_gap() - bridge.least_gap()
  start = bridge.least_gap() - width
  percent = 100 * (distance(span.from, span.to) - start) / (3 * width)

  // Rounding mustn't take the needle over either end of the range.
  match span.tension {
    :drooping => percent.clamp(0, 33)
    :taut => percent.clamp(34, 66)
    :straining | :snapped => percent.clamp(67, 100)
  }
}

// As in "Mill, Pond and Keep".
pub fn names_text(village: Village, islands: [Int]) -> Text {
  listed(islands.map(island => Text(village.name_of(island))))
}

// As in "Beacon and 2 more". The island is one of the members, unless there are none.
pub fn group_text(village: Village, island: Int, members: [Int]) -> Text {
  name = village.name_of(island)
  if members.size > 1 { "{name} and {members.size - 1} more" } else { name }
}

fn listed(names: [Text]) -> Text {
  last = names.last() else return ""
  if names.size == 1 { last } else { "{names[..names.size - 1].join(", ")} and {last}" }
}

// A bridge's state, and the culprits if it's blocked.
pub fn condition_text(village: Village, span: Span) -> Text {
  state = condition(span)
  if state == :blocked { "crosses {names_text(village, span.blockers)}" } else { state.word }
}

pub fn progress_text(found: Survey) -> Text {
  "{found.usable_count()} of {found.spans.size} bridges fit"
}

pub fn swing_text(village: Village, cluster: Cluster) -> Text {
  names = names_text(village, cluster.islands)
  if cluster.tether is some(tether) {
    return "{names} can swing freely on bridge {letter(tether)}."
  }

  if cluster.islands.size == 1 { "{names} is adrift." } else { "{names} are adrift." }
}

// The bridges that fitted before a change, and don't after it.
pub fn lost_bridges(before: Survey, after: Survey) -> List<Int> {
  require before.spans.size == after.spans.size
  claim every i: Int {
    result.has(i)
      == (0 <= i < before.spans.size
        and before.spans[i].is_usable()
        and not after.spans[i].is_usable())
  }

  var lost = List<Int>()
  for i, span in before.spans {
    if span.is_usable() and not after.spans[i].is_usable() { lost.push(i) }
  }

  lost
}

pub fn let_go_text(bridges: [Int]) -> Text {
  noun = if bridges.size == 1 { "bridge" } else { "bridges" }
  "The wind had to let go of {noun} {listed(bridges.map(letter))}."
}
