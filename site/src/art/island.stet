// An island is seen from above and a little to the south. Its grass is exactly the rock that the
// rules judge, and the crag that hangs under it is scenery.
import ../rules/geometry { Point, distance }
import ../rules/pose { Pose }
import ../rules/rock { Rock }
import ../rules/spacing { Label }
import ../rules/village { Island, Post }
import ./landmarks { Building, Cottage, Tree }
import ./shapes { lowered, moved_to, points_text, toward }

// An island that's adrift bobs down this far, and back. sky.css gets it as --bob-depth.
pub const bob_depth = 20

// `light` is from 0 for a face that's turned away from the sun to 100 for one that's full in it.
data Facet { corners: List<Point>, light: Int, is_soil: Bool = false }

pub view Crag(rock: Rock) {
  <g class="crag">
    for i, facet in facets(rock) key i {
      <polygon
        class.soil={facet.is_soil}
        points={points_text(facet.corners)}
        style.--light="{facet.light}%"
      />
    }
  </g>
}

// The faces of the crag, with the lowest first so that the others are painted over them. It's a
// band of soil, a band of stone, and a ring of fangs around a longer one.
fn facets(rock: Rock) -> List<Facet> {
  count = rock.shore.size
  lip = rock.shore.map(point => lowered(point, 55))
  waist = List.filled_by(count, i => under(rock, i, 74 + i * 7 % 19, 170 + i * 37 % 70))

  var root = List<Facet>(), fangs = List<Facet>(), stone = List<Facet>(), soil = List<Facet>()
  for i in 0..count {
    j = (i + 1) % count
    light = sunlight(rock.shore[i], rock.shore[j])
    root.push(Facet { corners: [waist[i], lowered(rock.middle, 630), waist[j]], light: light / 3 })

    // Each two faces meet in one fang.
    fang = under(rock, i / 2 * 2 + 1, 60, 330 + i / 2 * 53 % 110)
    fangs.push(Facet { corners: [waist[i], fang, waist[j]], light: light / 2 + i % 2 * 22 })

    stone.push(Facet { corners: [lip[i], waist[i], waist[j]], light: light * 7 / 10 })
    stone.push(Facet { corners: [lip[i], waist[j], lip[j]], light })
    corners: List<Point> = [rock.shore[i], lip[i], lip[j], rock.shore[j]]
    soil.push(Facet { corners, light, is_soil: true })
  }

  (root + fangs + stone + soil).filter(faces_viewer)
}

// A point of the crag, `percent` of the way out to one of the shore's corners.
fn under(rock: Rock, corner: Int, percent: Int, depth: Int) -> Point {
  lowered(toward(rock.middle, rock.shore[corner % rock.shore.size], percent), depth)
}

// The sun is in the west, and a shore that faces west runs northward.
fn sunlight(from: Point, to: Point) -> Int { 50 + 50 * (from.y - to.y) / distance(from, to) }

fn faces_viewer(facet: Facet) -> Bool {
  (a, b, c) = (facet.corners[0], facet.corners[1], facet.corners[2])
  (b.x - a.x) * (c.y - a.y) > (b.y - a.y) * (c.x - a.x)
}

// A lane leads from the green in the middle to each jetty.
pub view Grass(rock: Rock, pose: Pose, posts: [Post]) {
  live ends = posts.map(post => pose.place(toward(Point {}, post.foot, 92)))

  <polygon class="shore" points={points_text(rock.shore)}/>
  <polygon class="meadow" points={points_text(rock.shore.map(it => toward(rock.middle, it, 86)))}/>
  <path class="lanes" d={@ends.map(end => "M {pose.x} {pose.y} L {end.x} {end.y}").join(" ")}/>
}

type Fixture = landmark | cottage | tree
data Plot { key id: Int, fixture: Fixture, at: Point }

// Whatever stands on an island goes round with it, but stays upright.
pub view Settlement(island: Island, pose: Pose, posts: [Post]) {
  live placed = plots(island, posts).map(plot => Plot { ..plot, at: pose.place(plot.at) })

  for plot in @placed.sorted_by(plot => plot.at.y) {
    <g transform={moved_to(plot.at)}>
      match plot.fixture {
        :landmark => <Building landmark={island.landmark}/>
        :cottage => <Cottage/>
        :tree => <Tree/>
      }
    </g>
  }
}

// The font is the device's own, so this allows for a broad one.
pub fn name_label(island: Island, pose: Pose) -> Label {
  half_width = 12 + 22 * island.landmark.title.size
  Label { middle: lowered(pose.middle(), 66), half_width, half_height: 50 }
}

pub view Name(island: Island, pose: Pose, shift: Point) {
  <g transform="{moved_to(name_label(island, pose).middle)} {moved_to(shift)}">
    <text class="name legible">{island.landmark.title}</text>
  </g>
}

// Cottages and trees take turns round the shore, wherever they're clear of the lanes and each
// other.
fn plots(island: Island, posts: [Post]) -> List<Plot> {
  var taken: List<Plot> = [Plot { id: 0, fixture: :landmark, at: Point {} }]
  for corner in island.shore {
    at = toward(Point {}, corner, 72)
    if posts.any(post => distance(post.foot, at) < 170)
        or taken.any(it => distance(it.at, at) < 215) {
      continue
    }

    taken.push(Plot {
      id: taken.size,
      fixture: if taken.size % 2 == 1 { :cottage } else { :tree },
      at,
    })
  }

  taken
}
