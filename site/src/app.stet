import ./art/weather { Weather }
import ./sky { Sky }
import ./state/game

view Page() {
  <main>
    <div class="stage">
      <Weather calm={100 * game.found.usable_count() / game.found.spans.size}/>
      <Sky/>
    </div>
  </main>
}
