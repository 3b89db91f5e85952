// The villagers, who come out to cross the bridges once the village is moored.
import ../rules/geometry { Point, distance }
import ../rules/survey { Survey }
import ../rules/village { Village }
import ./bridge { deck }
import ./shapes { moved_to, toward }

const walkers_per_bridge = 5

// Where the crowd stands still for someone who has asked for less motion, in milliseconds.
const still_moment = 20_000

// A walker sets out `delay` milliseconds after the village is moored, and then goes to and fro.
// `speed` is in hundredths of a pace a second.
data Walker { key id: Int, route: List<Point>, delay: Int, speed: Int }

pub view Crowd(village: Village, found: Survey) {
  var elapsed = 0
  live walkers = everyone(village, found)

  task keep_time {
    if Window.matches_media("(prefers-reduced-motion: reduce)") {
      @elapsed = still_moment
      return
    }

    began = await Window.next_frame()
    loop {
      @elapsed = (await Window.next_frame() - began).to_int_clamped()
    }
  }

  <g class="crowd" role="img" aria-label="Villagers crossing the bridges">
    for walker in @walkers {
      if @elapsed >= walker.delay {
        <g class="walker" transform={moved_to(walker.position(@elapsed))}>
          <Villager id={walker.id}/>
        </g>
      }
    }
  </g>
}

fn everyone(village: Village, found: Survey) -> List<Walker> {
  var walkers = List<Walker>()
  for i in 0..village.bridges.size {
    there = route(village, found, i)
    for turn in 0..walkers_per_bridge {
      id = walkers.size
      walkers.push(Walker {
        id,
        route: if turn % 2 == 0 { there } else { there.reversed() },
        delay: turn * 900 + i * 370 % 700,
        speed: 95 + id * 29 % 70,
      })
    }
  }

  walkers
}

// Down one island's lane, over the bridge and up the other's.
fn route(village: Village, found: Survey, index: Int) -> List<Point> {
  (bridge, span) = (village.bridges[index], found.spans[index])
  curve = deck(bridge, span)
  start = toward(found.rocks[bridge.from.island].middle, span.from, 35)
  end = toward(found.rocks[bridge.to.island].middle, span.to, 35)
  [start] + List.filled_by(6, step => curve.at(step * 20)) + [end]
}

fn Walker.position(self, elapsed: Int) -> Point {
  legs = List.filled_by(@route.size - 1, i => distance(@route[i], @route[i + 1]))
  length = legs.sum()
  walked = (elapsed - @delay) * @speed / 1000 % (2 * length)
  var ahead = min(walked, 2 * length - walked)
  for i, leg in legs {
    if ahead < leg { return toward(@route[i], @route[i + 1], ahead, out_of: leg) }
    ahead -= leg
  }

  @route[@route.size - 1]
}

view Villager(id: Int) {
  <g
    class="villager skin-{id % 4}"
    class.is-child={id % 5 == 2}
    style.--hue={id * 67 % 360}
    style.animation-delay="{-id * 70}ms"
  >
    <path class="legs" d="M -9 6 v -24 M 9 6 v -24"/>
    <path class="coat" d="M -23 -14 l 7 -42 q 16 -14 32 0 l 7 42 z"/>
    <circle class="face" cy="-76" r="18"/>
    if id % 3 == 0 { <path class="hat" d="M -30 -82 l 30 -24 l 30 24 z"/> }
    if id % 5 == 2 {
      <path class="string" d="M 20 -40 l 22 -100"/>
      <circle class="balloon" cx="46" cy="-168" r="32"/>
    }
  </g>
}
