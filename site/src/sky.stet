// The sky, and everything that floats in it.
import page
import ./art/island { Crag, Grass }
import ./state/camera
import ./state/game

pub view Sky() {
  task follow_size {
    await page.watch_rect("#sky", found => {
      if found is some(rect) { camera.resize(rect.width, rect.height) }
    })
  }

  <svg id="sky" viewBox={camera.view_box} role="group" aria-label="The sky">
    for i, rock in game.found.rocks key i { <Crag rock={rock}/> }
    for i, rock in game.found.rocks key i {
      <g id="island-{i}" class="island turf-{game.village.islands[i].landmark.name}">
        <Grass rock={rock}/>
      </g>
    }
  </svg>
}
