// What's drawn around the selected island, to work it by.
import ../rules/geometry { Point, distance }
import ../rules/pose { Pose }
import ../rules/rock { Rock }
import ../rules/village { Bridge }
import ./bridge { hue }
import ./shapes { moved_to, points_text, toward }

// How far a knob stands out to each side of the ring, with its rim.
pub const knob_pixels = 16.0

// The knobs are this many degrees round the ring, from the way that the island faces.
const knob_bearings = [0, 180]

// Dragging a knob spins the island, and so does the rest of the ring where it's not over grass.
pub data Ring { island: Int, pose: Pose, radius: Int }

// `scale` is how many pixels there are to one of the sky's units.
pub fn Ring.has_knob_at(self, point: Point, scale: F64) -> Bool {
  knob_bearings.any(bearing => {
    knob = @pose.place(Pose(0, 0, bearing).place(Point { x: @radius }))
    F64(distance(knob, point)) * scale <= knob_pixels
  })
}

pub view RingAndKnobs(ring: Ring, ...g) {
  <g class="ring" transform="{moved_to(ring.pose.middle())} rotate({ring.pose.degrees})" ...>
    <circle class="grip" r={ring.radius}/>
    <circle class="track" r={ring.radius}/>
    for bearing in knob_bearings {
      <g transform="rotate({bearing}) translate({ring.radius})">
        <g class="knob">
          <circle r="15"/>
          <path d="M -1 -9 q 4 9 0 18 M -4 -4 l 3 -5 l 6 3 M -4 4 l 3 5 l 6 -3"/>
        </g>
      </g>
    }
  </g>
}

// The band that a post has to be in, for its bridge to reach the other post at `center`.
pub view Band(index: Int, bridge: Bridge, center: Point) {
  <circle
    class="band"
    cx={center.x}
    cy={center.y}
    r={(bridge.least_gap() + bridge.greatest_gap()) / 2}
    stroke-width={bridge.greatest_gap() - bridge.least_gap()}
    style.--hue={hue(index)}
  />
}

// A dashed line round the shore marks a member of the group, so that it doesn't rest on color.
pub view Lasso(rock: Rock, ...g) {
  live points = points_text(rock.shore.map(point => toward(rock.middle, point, 116)))

  <g class="lasso" ...>
    <polygon points={@points}/>
    <polygon class="dashes" points={@points}/>
  </g>
}

// It's stuck in beside the island's name.
pub view Pin(at: Point) {
  <g class="pin" transform="translate({at.x + 150} {at.y + 10})">
    <g class="legible">
      <ellipse class="pin-shadow" rx="30" ry="12"/>
      <g class="pin-body">
        <path d="M 0 0 L 48 -150"/>
        <circle cx="58" cy="-182" r="58"/>
        <circle class="glint" cx="38" cy="-202" r="16"/>
      </g>
    </g>
  </g>
}
