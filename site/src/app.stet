import extra/zoomable/buttons
import ./art/weather { Weather }
import ./sky { Sky }
import ./state/camera
import ./state/game

view Page() {
  <main>
    <div class="stage">
      <Weather calm={100 * game.found.usable_count() / game.found.spans.size}/>
      <Sky/>
      <buttons.Buttons
        can_zoom_in={camera.can_zoom_in}
        can_zoom_out={true}
        on.zoom={camera.zoom(value)}
      />
    </div>
  </main>
}
