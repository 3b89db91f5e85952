// Marks a cluster of islands that can still swing.
import ../rules/geometry { Point, bearing, distance }
import ../rules/pose { Pose }
import ../rules/reading { letter }
import ../rules/survey { Survey }
import ../rules/swing { Cluster }
import ../rules/village { Village }
import ./bridge { Tag }
import ./shapes { lowered, points_text }

// The arrows reach this far to each side of the middle of the island that swings.
const arrow_reach = 700

// One glow runs round all of the cluster's islands, and along the bridges between them.
pub view Halo(cluster: Cluster, village: Village, found: Survey) {
  <g class="halo">
    for island in cluster.islands { <polygon points={points_text(found.rocks[island].shore)}/> }
    for i, bridge in village.bridges key i {
      span = found.spans[i]
      if span.is_usable()
          and cluster.islands.has(bridge.from.island)
          and cluster.islands.has(bridge.to.island) {
        <polyline points={points_text([span.from, span.to])}/>
      }
    }
  </g>
  if cluster.tether is some(tether) {
    (bridge, span) = (village.bridges[tether], found.spans[tether])
    if cluster.islands.has(bridge.from.island) {
      <Arc pivot={span.to} through={found.rocks[bridge.from.island].middle}/>
    } else {
      <Arc pivot={span.from} through={found.rocks[bridge.to.island].middle}/>
    }
  }
}

// The way that an island would go, around the post at the other end of its bridge.
view Arc(pivot: Point, through: Point) {
  live radius = max(distance(pivot, through), arrow_reach)
  live spread = arrow_reach * 57 / @radius
  live end = Pose(0, 0, @spread).place(Point { x: @radius })

  <g class="arc" transform="translate({pivot.x} {pivot.y}) rotate({bearing(pivot, through)})">
    <path d="M {@end.x} {-@end.y} A {@radius} {@radius} 0 0 1 {@end.x} {@end.y}"/>
    for side in [1, -1] {
      <path
        class="arrow"
        transform="scale(1 {side}) rotate({@spread})"
        d="M {@radius - 50} -50 l 50 60 l 50 -60"
      />
    }
  </g>
}

// It hangs under the cluster's lowest island.
pub fn sway_tag(cluster: Cluster, found: Survey) -> Tag? {
  middles = cluster.islands.map(island => found.rocks[island].middle)
  lowest = try middles.max_by(middle => middle.y)
  words = if cluster.tether is some(tether) { "swings on {letter(tether)}" } else { "adrift" }
  Tag { at: lowered(lowest, 540), words }
}
