// Moves a group of islands as one. `members` says of each island whether it's in the group.
import ./geometry { Point }
import ./harm { culprits, stays_whole }
import ./links { Link, reached, usable_links }
import ./marks { only }
import ./pose { Coordinate, Pose, sky_edge }
import ./seating { seat }
import ./survey { Survey, survey }
import ./vector { Vector }
import ./village { Village }

// A member is nearer than this to where an exact move would put it, which is 0.05 paces.
const leeway = 5

// The island, and all that usable bridges join to it without passing a pin. If it's pinned itself,
// there are none.
pub fn gather(village: Village, found: Survey, pins: [Bool], island: Int) -> List<Bool> {
  require 0 <= island < pins.size == village.islands.size
    and found.spans.size == village.bridges.size
  claim result.size == pins.size and result[island] == not pins[island]
  claim every i, is_member in result { not (is_member and (pins[i] or pins[island])) }

  // Nobody is left behind.
  claim every i, bridge in village.bridges {
    if found.spans[i].is_usable() and not pins[bridge.from.island] and not pins[bridge.to.island] {
      result[bridge.from.island] == result[bridge.to.island]
    }
  }

  if pins[island] { return List.filled(pins.size, false) }
  links = usable_links(village, found).filter(link => not pins[link.from] and not pins[link.to])
  joined = reached(links, only(island, pins.size))
  prove every i, bridge in village.bridges {
    if found.spans[i].is_usable() and not pins[bridge.from.island] and not pins[bridge.to.island] {
      links.has(Link { bridge: i, from: bridge.from.island, to: bridge.to.island })
    }
  }

  List.filled_by(pins.size, i => joined[i] and not pins[i])
}

// Where a member is, measured from the middle of the island that leads, and how it's turned.
data Station { offset: Point, degrees: Int }

// Every shape that a group has been rounded to, in the moves that one island has made with it in a
// row. A spin aims by the first and keeps near to them all, so that errors don't add up.
pub type Formation { shapes: List<List<Station?>> = [] }

pub fn Formation.new() -> Formation { Formation {} }

// `leader` is the island that's held, which the others spin about.
pub data Group { leader: Int, members: List<Bool> }

// Which way to look for another angle, when the group can't be spun to the one that's asked for.
pub table Skip     | degrees: Int {
  clockwise        | 1
  counterclockwise | -1
}

// These take the turn that's asked for, which is negative if it's counterclockwise.
pub fn Skip.beyond(turn: Int) -> Skip {
  if turn < 0 { :counterclockwise } else { :clockwise }
}

pub fn Skip.short_of(turn: Int) -> Skip {
  if turn < 0 { :clockwise } else { :counterclockwise }
}

// Spins and slides the group, to bring its leader as near to `goal` as it can go. `found` is the
// verdict on `poses`.
pub fn Formation.lead_to(
  edit self,
  village: Village,
  poses: [Pose],
  found: Survey,
  group: Group,
  goal: Pose,
  skip: Skip,
) -> List<Pose> {
  require poses.size == group.members.size == village.islands.size
  proved require found == survey(village, poses)
  claim result.size == poses.size
  claim every i, pose in result { group.members[i] or pose == poses[i] }
  claim stays_whole(village, group.members, found, survey(village, result))

  from = poses[group.leader]
  turn = (goal.degrees - from.degrees).floor_mod(360)
  spun = @spin(village, poses, found, group, turn, skip) else copy poses
  slid = slide(spun, group.members, goal.x - from.x, goal.y - from.y)

  // The rest only proposes, and this is where the rules are kept.
  moved = List.filled_by(poses.size, i => if group.members[i] { slid[i] } else { poses[i] })
  is_whole = culprits(village, group.members, found, survey(village, moved)) is none
  if is_whole { moved } else { copy poses }
}

fn Formation.spin(
  edit self,
  village: Village,
  poses: [Pose],
  found: Survey,
  group: Group,
  wanted: Int,
  skip: Skip,
) -> List<Pose>? {
  if wanted == 0 { return none }
  if not @shapes.has(group.shape(poses)) { @shapes = [group.shape(poses)] }

  var turn = wanted
  while 0 < turn < 360 {
    var choices = List<List<Pose>>()
    for i, pose in poses {
      degrees = (pose.degrees + turn) % 360
      choices.push(
        if not group.members[i] {
          [pose]
        } else if i == group.leader {
          [Pose { ..pose, degrees }]
        } else {
          try @places(i, poses[group.leader].middle(), degrees)
        }
      )
    }

    if seat(village, group.members, poses, found, choices) is some(spun) {
      if not @shapes.has(group.shape(spun)) { @shapes.push(group.shape(spun)) }
      return spun
    }

    turn += skip.degrees
  }

  none
}

fn Group.shape(self, poses: [Pose]) -> List<Station?> {
  pivot = poses[@leader]
  List.filled_by(poses.size, i => {
    offset = Point { x: poses[i].x - pivot.x, y: poses[i].y - pivot.y }
    if @members[i] { Station { offset, degrees: poses[i].degrees } } else { none }
  })
}

// Where a member could be once it's turned to `degrees`, with the truest place first. Returns none
// if that one is outside the sky.
fn Formation.places(self, member: Int, pivot: Point, degrees: Int) -> List<Pose>? {
  exact = @shapes.filter_map(shape => shape[member]).map(station => {
    radians = F64(degrees - station.degrees).to_radians()
    Vector.from(pivot) + Vector.from(station.offset).turned(radians)
  })

  x = try Coordinate.of(exact[0].x.round().to_int_clamped())
  y = try Coordinate.of(exact[0].y.round().to_int_clamped())
  var near = List<Pose>()
  for across in max(x - leeway, -sky_edge)..=min(x + leeway, sky_edge) {
    for down in max(y - leeway, -sky_edge)..=min(y + leeway, sky_edge) {
      place = Pose(across, down, degrees)
      if exact.all(spot => miss(place, spot) < F64(leeway) - 0.001) { near.push(place) }
    }
  }

  near.sorted_by(place => miss(place, exact[0]))
}

fn miss(place: Pose, spot: Vector) -> F64 { (Vector.from(place.middle()) - spot).length() }

// Shifts every member alike, as far each way as the edge of the sky lets all of them go.
fn slide(poses: [Pose], members: [Bool], dx: Int, dy: Int) -> List<Pose> {
  var across = dx, down = dy
  for i, pose in poses {
    if not members[i] { continue }
    across = across.clamp(-sky_edge - pose.x, sky_edge - pose.x)
    down = down.clamp(-sky_edge - pose.y, sky_edge - pose.y)
  }

  List.filled_by(poses.size, i => {
    pose = poses[i]
    if members[i] { Pose { ..pose, x: pose.x + across, y: pose.y + down } } else { pose }
  })
}
