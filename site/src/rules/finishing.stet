// Looks for a place where one island would win the game, with the others left as they are.
//
// It cuts the whole sky, and every way of facing, into smaller and smaller patches. A patch is only
// given up if the pose in its middle is wrong by more than any move within it could mend.
import ./geometry { Point }
import ./layout { with_one_moved }
import ./outline { Outline }
import ./pose { Pose, sky_edge }
import ./rock { Rock }
import ./survey { Survey, survey }
import ./vector { Vector }
import ./village { Island, Village }

// In a patch this narrow, no place is more than 7 from the middle each way, which is under a tenth
// of a pace. So if one of them wins with that much room to spare, the middle wins too.
const finest_width = 14

// Rounding to the grid can shift a point by less than this, between one pose and another.
const rounding = 2.0

// `found` is the survey of these poses.
pub fn winning_place(village: Village, poses: [Pose], found: Survey, island: Int) -> Pose? {
  claim if result is some(to) { survey(village, with_one_moved(poses, island, to)).is_won() }

  if not is_sound_without(village, found, island) { return none }

  berth = Berth(village, found, island)
  var patches: List<Patch> = [everywhere]
  while patches.pop() is some(patch) {
    if berth.is_wrong_by(patch.middle(), patch.leeway(berth.arm)) { continue }
    if patch.halves(berth.arm) is some(halves) {
      // The likelier half goes on top, so that the bridges end up well within their slack.
      patches.extend(halves.sorted_by(half => -berth.misfit(half.middle())))
    } else if not berth.is_wrong_by(patch.middle(), 0.0) {
      to = patch.middle()
      if survey(village, with_one_moved(poses, island, to)).is_won() { return to }
    }
  }

  none
}

// Whether all would be well if the island and its bridges weren't there.
fn is_sound_without(village: Village, found: Survey, island: Int) -> Bool {
  for i, span in found.spans {
    if village.bridges[i].touches(island) { continue }
    if span.tension != :taut or span.blockers.any(it => it != island) { return false }
  }

  others = found.overlapping.filter(it => it != island)
  others.all(i => others.all(j => i == j or not found.rocks[i].overlaps(found.rocks[j])))
}

// The whole numbers from `low` to `high`, both included.
type Extent { low: Int, high: Int }

fn Extent.width(self) -> Int { @high - @low }
fn Extent.middle(self) -> Int { @low + @width() / 2 }
fn Extent.radius(self) -> F64 { F64(@high - @middle()) }

fn Extent.halves(self) -> List<Extent> {
  [Extent { low: @low, high: @middle() }, Extent { low: @middle() + 1, high: @high }]
}

type Patch { x: Extent, y: Extent, degrees: Extent }

const whole_sky = Extent { low: -sky_edge, high: sky_edge }
const everywhere = Patch { x: whole_sky, y: whole_sky, degrees: Extent { low: 0, high: 359 } }

fn Patch.middle(self) -> Pose { Pose(@x.middle(), @y.middle(), @degrees.middle()) }

// How far a point of the island can get from where the middle pose has it, if it's within `arm` of
// the island's own middle.
fn Patch.leeway(self, arm: F64) -> F64 { @x.radius().hypot(@y.radius()) + @sweep(arm) + rounding }
fn Patch.sweep(self, arm: F64) -> F64 { arm * @degrees.radius().to_radians() }

// Cuts the patch where it has most leeway. Returns none once it's narrow, and faces just one way.
fn Patch.halves(self, arm: F64) -> List<Patch>? {
  is_narrow = max(@x.width(), @y.width()) <= finest_width
  if @degrees.width() > 0 and (is_narrow or @sweep(arm) > max(@x.radius(), @y.radius())) {
    return @degrees.halves().map(degrees => Patch { ..self, degrees })
  }

  if is_narrow { return none }
  if @x.width() >= @y.width() { return @x.halves().map(x => Patch { ..self, x }) }
  @y.halves().map(y => Patch { ..self, y })
}

// One of the island's bridges, from the `tip` of its own post to a post that stays where it is.
type OwnBridge { tip: Point, anchor: Vector, least: F64, greatest: F64 }

// What the island has to fit among. All of it is within `arm` of its middle, even its posts.
type Berth {
  island: Island,
  arm: F64,
  own_bridges: List<OwnBridge> = [],
  other_bridges: List<(Vector, Vector)> = [],
  other_islands: List<Outline> = [],
}

fn Berth.new(village: Village, found: Survey, island: Int) -> Berth {
  points = village.islands[island].shore + village.posts_on(island).map(post => post.tip)
  arm = points.map(point => Vector.from(point).length()).max() else 0.0
  var berth = Berth { island: village.islands[island], arm }
  for i, rock in found.rocks {
    if i != island { berth.other_islands.push(Outline(rock)) }
  }

  for i, bridge in village.bridges {
    (from, to) = (Vector.from(found.spans[i].from), Vector.from(found.spans[i].to))
    (least, greatest) = (F64(bridge.least_gap()), F64(bridge.greatest_gap()))
    if bridge.from.island == island {
      berth.own_bridges.push(OwnBridge { tip: bridge.from.tip, anchor: to, least, greatest })
    } else if bridge.to.island == island {
      berth.own_bridges.push(OwnBridge { tip: bridge.to.tip, anchor: from, least, greatest })
    } else {
      berth.other_bridges.push((from, to))
    }
  }

  berth
}

// How far the worst of the island's gaps is out of its range. It's negative if all are within.
fn Berth.misfit(self, pose: Pose) -> F64 {
  misses = @own_bridges.map(bridge => {
    gap = (Vector.from(pose.place(bridge.tip)) - bridge.anchor).length()
    max(bridge.least - gap, gap - bridge.greatest)
  })

  misses.max() else 0.0
}

// True only if the island couldn't win from here without some part of it moving more than `leeway`.
fn Berth.is_wrong_by(self, pose: Pose, leeway: F64) -> Bool {
  if @misfit(pose) > leeway { return true }

  own = Outline(Rock(@island, pose))
  for bridge in @own_bridges {
    (tip, anchor) = (Vector.from(pose.place(bridge.tip)), bridge.anchor)

    // A bridge and its own island both move, so they can part twice as fast. Its far end stays put.
    if own.is_crossed(tip, anchor, (2.0 * leeway, 2.0 * leeway)) { return true }
    if @other_islands.any(other => other.is_crossed(tip, anchor, (leeway, 0.0))) { return true }
  }

  @other_bridges.any(((from, to)) => own.is_crossed(from, to, (leeway, leeway)))
    or @other_islands.any(other => own.is_dented(other, leeway) or other.is_dented(own, leeway))
}
