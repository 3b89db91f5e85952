// The sky, and everything that floats in it.
import page
import ./art/bridge { Jetty, LooseEnd, RopeBridge, Tag }
import ./art/island { Crag, Grass, Settlement }
import ./state/camera
import ./state/game

// Below this scale, letters and words stop shrinking with the islands.
const smallest_legible_scale = 0.17

pub view Sky() {
  task follow_size {
    await page.watch_rect("#sky", found => {
      if found is some(rect) { camera.resize(rect.width, rect.height) }
    })
  }

  <svg
    id="sky"
    viewBox={camera.view_box}
    role="group"
    aria-label="The sky"
    style.--pixel="{1.0 / camera.scale}px"
    style.--legible={max(1.0, smallest_legible_scale / camera.scale)}
  >
    for i, rock in game.found.rocks key i { <Crag rock={rock}/> }
    <LooseEnds/>
    for i, rock in game.found.rocks key i {
      <g
        id="island-{i}"
        class="island turf-{game.village.islands[i].landmark.name}"
        class.is-overlapping={game.found.overlapping.has(i)}
      >
        <Grass rock={rock} pose={game.layout.poses[i]} posts={game.village.posts_on(i)}/>
      </g>
    }
    <Bridges/>
    for i, island in game.village.islands key i {
      <Settlement island={island} pose={game.layout.poses[i]} posts={game.village.posts_on(i)}/>
    }
    <Posts/>
    <Tags/>
  </svg>
}

view LooseEnds() {
  for i, bridge in game.village.bridges key i {
    if game.found.spans[i].tension == :snapped {
      <LooseEnd post={bridge.from} pose={game.layout.poses[bridge.from.island]}/>
      <LooseEnd post={bridge.to} pose={game.layout.poses[bridge.to.island]}/>
    }
  }
}

view Bridges() {
  for i, bridge in game.village.bridges key i {
    <RopeBridge index={i} bridge={bridge} span={game.found.spans[i]}/>
  }
}

view Posts() {
  for i, bridge in game.village.bridges key i {
    <Jetty index={i} post={bridge.from} pose={game.layout.poses[bridge.from.island]}/>
    <Jetty index={i} post={bridge.to} pose={game.layout.poses[bridge.to.island]}/>
  }
}

view Tags() {
  for i, bridge in game.village.bridges key i { <Tag bridge={bridge} span={game.found.spans[i]}/> }
}
