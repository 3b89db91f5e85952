// Finds the clusters of islands that can still swing freely. A cluster can if it has no pin, and
// one usable bridge at most ties it to the rest, since it could then go right round on that bridge.
// The brief calls this a group, but the code keeps that word for the islands that move as one.
import ./links { Link, reached }
import ./marks { marked, only }
import ./survey { Survey }
import ./village { Village }

// `tether` is the one bridge that the cluster hangs by. Without one, the cluster is adrift.
pub data Cluster { islands: List<Int>, tether: Int? }

// Until most of the bridges fit nearly everything swings, so it wouldn't help to say so.
pub fn do_most_fit(found: Survey) -> Bool {
  claim result
    == (found.spans.count(it => it.is_usable()) > found.spans.count(it => not it.is_usable()))

  2 * found.usable_count() > found.spans.size
}

// The islands whose bridges have all snapped.
pub fn untied(village: Village, found: Survey) -> List<Int> {
  var is_untied = List.filled(village.islands.size, true)
  for i, bridge in village.bridges {
    if found.spans[i].tension == :snapped { continue }
    is_untied[bridge.from.island] = false
    is_untied[bridge.to.island] = false
  }

  marked(is_untied)
}

// `pins` says of each island whether it's pinned.
pub fn swinging_clusters(links: [Link], pins: [Bool]) -> List<Cluster> {
  held = if pins.has(true) { held_by(links, pins) } else { main_body(links, pins.size) }
  loose_links = links.filter(link => not held[link.from] and not held[link.to])

  var clusters = List<Cluster>()
  for island in 0..pins.size {
    if held[island] or clusters.any(cluster => cluster.islands.has(island)) { continue }
    members = reached(loose_links, only(island, pins.size))
    tether = links.first_where(link => members[link.from] != members[link.to])
    clusters.push(Cluster { islands: marked(members), tether: tether?.bridge })
  }

  clusters
}

// With no pins, the others are said to swing about the largest cluster that holds itself together.
fn main_body(links: [Link], island_count: Size) -> List<Bool> {
  bodies = List.filled_by(island_count, island => held_by(links, only(island, island_count)))
  bodies.max_by(body => (marked(body).size, marked(reached(links, body)).size)) else []
}

// The islands that stay tied to an anchor, whichever one bridge is taken away.
fn held_by(links: [Link], anchors: [Bool]) -> List<Bool> {
  var held = reached(links, anchors)
  for cut in links {
    still_tied = reached(links.filter(link => link.bridge != cut.bridge), anchors)
    for i in 0..held.size { held[i] = held[i] and still_tied[i] }
  }

  held
}
