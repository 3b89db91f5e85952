// What the page says about one bridge.
import ./geometry { distance, distance_squared }
import ./pose { pace }
import ./survey { Span }
import ./village { Bridge }

pub table Condition | word: Str {
  fits              | "fits"
  drooping          | "droops"
  straining         | "strains"
  snapped           | "snapped"
  blocked           | "crosses rock"
}

// A snapped bridge hangs from its posts, so it can't be said to cross anything.
pub fn condition(span: Span) -> Condition {
  claim (result == :fits) == span.is_usable()

  match span.tension {
    :snapped => :snapped
    _ if not span.blockers.is_empty() => :blocked
    :drooping => :drooping
    :straining => :straining
    :taut => :fits
  }
}

// Both posts of a bridge fly this letter.
pub fn letter(bridge: Int) -> Text { "{Char(u8('A') + u8(bridge))}" }

pub fn range_text(bridge: Bridge) -> Text { "{bridge.length - bridge.slack}–{bridge.length}" }

// The gap in paces, to one decimal place. It's rounded down, unless the bridge is too short, so
// that the figure is within the bridge's range just when the gap is.
pub fn gap_text(span: Span) -> Text {
  tenth = pace / 10
  tenths = match span.tension {
    :drooping | :taut => distance(span.from, span.to) / tenth
    :straining | :snapped => (distance_squared(span.from, span.to) - 1).isqrt() / tenth + 1
  }

  "{tenths / 10}.{tenths % 10}"
}
