// Keeps labels from covering each other.
import ./geometry { Point, distance_squared }

pub data Label { middle: Point, half_width: Int, half_height: Int }

// Straight up or down comes first, since that's the shortest way past a word.
const directions = [(0, 1), (0, -1), (1, 0), (-1, 0), (1, 1), (-1, 1), (1, -1), (-1, -1)]

spec fn share_room(a: Label, b: Label) -> Bool {
  a.middle.x - a.half_width < b.middle.x + b.half_width
    and b.middle.x - b.half_width < a.middle.x + a.half_width
    and a.middle.y - a.half_height < b.middle.y + b.half_height
    and b.middle.y - b.half_height < a.middle.y + a.half_height
}

// Each label stays where it is if those before it have left room, and else steps aside.
pub fn spread(wanted: [Label]) -> List<Label> {
  claim result.size == wanted.size
  claim every i, label in result { label == Label { ..wanted[i], middle: label.middle } }
  claim every i, label in result {
    every earlier in 0..i { not share_room(label, result[earlier]) }
  }

  var placed = List<Label>()
  for label in wanted { placed.push(label.clear_of(placed)) }
  placed
}

fn Label.clear_of(self, others: [Label]) -> Label {
  claim result == Label { ..self, middle: result.middle }
  claim every other in others { not share_room(result, other) }

  if not others.any(other => @covers(other)) { return self }
  ways_out = directions.map(((right, down)) => @slid_clear(others, right, down))
  ways_out.min_by(it => distance_squared(@middle, it.middle)) else panic("there are eight")
}

// It only goes one way, so it passes each of the others once at most.
fn Label.slid_clear(self, others: [Label], right: Int, down: Int) -> Label {
  claim result == Label { ..self, middle: result.middle }
  claim every other in others { not share_room(result, other) }

  var label = self
  while others.first_where(other => label.covers(other)) is some(other) {
    at = label.middle
    across = @half_width + other.half_width + right * (other.middle.x - at.x)
    along = @half_height + other.half_height + down * (other.middle.y - at.y)
    step = if down == 0 { across } else if right == 0 { along } else { min(across, along) }
    label.middle = Point { x: at.x + right * step, y: at.y + down * step }
  }

  label
}

fn Label.covers(self, other: Label) -> Bool {
  (@middle.x - other.middle.x).abs() < @half_width + other.half_width
    and (@middle.y - other.middle.y).abs() < @half_height + other.half_height
}
