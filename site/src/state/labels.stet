// Where the letters, names and tags are drawn. They don't shrink with the islands, so in a small
// sky some have to step aside.
import ../art/bridge { bridge_tag, letter_label, letter_radius }
import ../art/island { bob_depth, name_label }
import ../art/sway { sway_tag }
import ../rules/geometry { Point, distance }
import ../rules/rigging { jetty_length }
import ../rules/spacing { Label, spread }
import ./camera
import ./game

// Below this scale, letters and words stop shrinking with the islands.
const smallest_legible_scale = 0.17

pub type Subject =
  | letter(bridge: Int, end: Int)
  | name(island: Int)
  | tag(bridge: Int)
  | sway(island: Int)

pub live enlargement = max(1.0, smallest_legible_scale / camera.scale)

// Letters come first, and so move least, since the player aims by them.
live wanted = {
  var labels = Map<Subject, Label>()
  for i, span in game.found.spans {
    for end, tip in [span.from, span.to] { labels[:letter(i, end)] = letter_label(tip) }
  }

  for i, island in game.village.islands { labels[:name(i)] = name_label(island, game.poses[i]) }
  for i, bridge in game.village.bridges {
    if bridge_tag(bridge, game.found.spans[i]) is some(tag) { labels[:tag(i)] = tag.label() }
  }

  for cluster in game.swinging {
    if sway_tag(cluster, game.found) is some(tag) {
      labels[:sway(cluster.islands[0])] = tag.label()
    }
  }

  labels
}

// Each label has room to bob with its island.
live shifts = {
  placed = spread(@wanted.values().map(label => Label {
    ..label,
    half_width: enlarged(label.half_width),
    half_height: enlarged(label.half_height) + bob_depth / 2,
  }))

  var found = Map<Subject, Point>()
  for subject, label in @wanted {
    at = placed[found.size].middle
    found[subject] = Point { x: at.x - label.middle.x, y: at.y - label.middle.y }
  }

  found
}

fn enlarged(length: Int) -> Int { (F64(length) * @enlargement).ceil().to_int_clamped() }

// How far a label is drawn from where it belongs.
pub fn shift_of(subject: Subject) -> Point { @shifts.get(subject) else Point {} }

// How far from an island's middle its letters go, even those that have stepped aside. It's never
// less than for a post on the farthest headland.
pub fn letters_reach(island: Int) -> Int {
  pose = game.poses[island]
  var farthest = game.village.islands[island].reach() + jetty_length
  for i, bridge in game.village.bridges {
    for end, post in [bridge.from, bridge.to] {
      if post.island != island { continue }
      (tip, shift) = (pose.place(post.tip), shift_of(:letter(i, end)))
      drawn = Point { x: tip.x + shift.x, y: tip.y + shift.y }
      farthest = max(farthest, distance(pose.middle(), drawn))
    }
  }

  farthest + enlarged(letter_radius)
}
