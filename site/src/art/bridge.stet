// The rope bridges and their posts.
import ../rules/geometry { Point, distance }
import ../rules/pose { Pose }
import ../rules/reading { condition, letter }
import ../rules/spacing { Label }
import ../rules/survey { Span }
import ../rules/village { Bridge, Post }
import ./shapes { Curve, lowered, moved_to, toward }

const planks_to_a_pace = 3
const half_width = 40

// This takes in the rim.
pub const letter_radius = 52

// Steps of the golden angle keep the colors of neighboring letters far apart.
pub fn hue(bridge: Int) -> Int { (25 + bridge * 137) % 360 }

// The line that a bridge's deck hangs in. One that fits stays close to the straight line that the
// rules judge, and one that droops starts well below it, so that the two can't be confused.
pub fn deck(bridge: Bridge, span: Span) -> Curve {
  gap = distance(span.from, span.to)
  sag = match span.tension {
    :straining | :snapped => 0
    :taut => (bridge.greatest_gap() - gap) / (4 * bridge.slack)
    :drooping => 90 + (bridge.least_gap() - gap) / 2
  }

  // A sag wouldn't show on a bridge that runs north and south, so that one is blown aside.
  aside = sag * (span.to.y - span.from.y).abs() / (gap + 1)
  middle = toward(span.from, span.to, 50)
  Curve {
    from: span.from,
    bend: Point { x: middle.x + aside * 3 / 2, y: middle.y + 2 * sag },
    to: span.to,
  }
}

pub view RopeBridge(index: Int, bridge: Bridge, span: Span) {
  <g id="bridge-{index}" class="bridge is-{condition(span).name}" style.--hue={hue(index)}>
    if span.tension == :snapped {
      <path class="thread" d="M {span.from.x} {span.from.y} L {span.to.x} {span.to.y}"/>
    } else {
      <Walkway curve={deck(bridge, span)} plank_count={bridge.length * planks_to_a_pace}/>
    }
  </g>
}

view Walkway(curve: Curve, plank_count: Int) {
  <path class="plank-edges" d={curve.path()} pathLength={plank_count}/>
  <path class="planks" d={curve.path()} pathLength={plank_count}/>
  <path class="ropes" d="{curve.beside(half_width).path()} {curve.beside(-half_width).path()}"/>
}

// What's left of a snapped bridge at one of its posts.
pub view LooseEnd(post: Post, pose: Pose) {
  live tip = pose.place(post.tip)
  live seaward = toward(pose.place(post.foot), @tip, 260)

  <g class="loose-end">
    <Walkway
      curve={Curve { from: @tip, bend: @seaward, to: lowered(@seaward, 150) }}
      plank_count={6}
    />
  </g>
}

pub view Jetty(post: Post, pose: Pose) {
  live tip = pose.place(post.tip)
  live root = toward(@tip, pose.place(post.foot), 150)

  <path class="jetty" d="M {@root.x} {@root.y} L {@tip.x} {@tip.y}"/>
}

pub fn letter_label(tip: Point) -> Label {
  Label { middle: tip, half_width: letter_radius, half_height: letter_radius }
}

pub view Letter(index: Int, tip: Point, shift: Point) {
  <g class="post" transform={moved_to(tip)} style.--hue={hue(index)}>
    <g transform={moved_to(shift)}>
      <g class="legible">
        <circle r="46"/>
        <text>{letter(index)}</text>
      </g>
    </g>
  </g>
}

// Leads from where a label belongs to where it has had to go.
pub view Leader(from: Point, shift: Point) {
  if shift != Point {} {
    <path class="leader" d="M {from.x} {from.y} l {shift.x} {shift.y}"/>
  }
}

pub data Tag { at: Point, words: Text }

// Says in a word what's wrong with a bridge, so that it doesn't rest on color alone.
pub fn bridge_tag(bridge: Bridge, span: Span) -> Tag? {
  state = condition(span)
  if state is :snapped | :fits { return none }
  Tag { at: deck(bridge, span).at(50), words: state.word }
}

fn Tag.width(self) -> Int { 56 + 29 * @words.size }

pub fn Tag.label(self) -> Label {
  Label { middle: @at, half_width: @width() / 2 + 6, half_height: 48 }
}

pub view Pill(tag: Tag, shift: Point, ...g) {
  <g class="pill" transform="{moved_to(tag.at)} {moved_to(shift)}" ...>
    <g class="legible">
      <rect x={-tag.width() / 2} y="-42" width={tag.width()} height="84" rx="42"/>
      <text>{tag.words}</text>
    </g>
  </g>
}
