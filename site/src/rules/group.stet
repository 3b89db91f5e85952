// Moves a group of islands as one. `members` says of each island whether it's in the group.
import ./pose { Pose, sky_edge }
import ./survey { Survey }
import ./swing { only, reached, usable_links }
import ./village { Village }

// The island, and all that usable bridges join to it without passing a pin. If it's pinned itself,
// there are none.
pub fn gather(village: Village, found: Survey, pins: [Bool], island: Int) -> List<Bool> {
  links = usable_links(village, found).filter(link => not pins[link.from] and not pins[link.to])
  joined = reached(links, only(island, pins.size))
  List.filled_by(pins.size, i => joined[i] and not pins[i])
}

// Shifts every member alike, as far each way as the edge of the sky lets all of them go.
pub fn slide(poses: [Pose], members: [Bool], dx: Int, dy: Int) -> List<Pose> {
  var across = dx, down = dy
  for i, pose in poses {
    if not members[i] { continue }
    across = across.clamp(-sky_edge - pose.x, sky_edge - pose.x)
    down = down.clamp(-sky_edge - pose.y, sky_edge - pose.y)
  }

  List.filled_by(poses.size, i => {
    pose = poses[i]
    if members[i] { Pose { ..pose, x: pose.x + across, y: pose.y + down } } else { pose }
  })
}
