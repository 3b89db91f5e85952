// The bar along the top.
import icons { Icon }
import ./atlas { Atlas }
import ./help { Help }
import ./state/chimes
import ./state/deeds
import ./state/game
import ./tool { Tool }

pub view Masthead() {
  var is_choosing = false
  var is_reading_help = false

  <header>
    <img src="/icon.svg" alt="" width="30" height="30"/>
    <h1>"Moor the Floating Islands"</h1>
    <button id="village" aria-haspopup="dialog" on.click={@is_choosing = true}>
      <Icon class="map" name={icons.map}/>
      <span>{game.voyage.title()}</span>
    </button>
    <div class="tools">
      <button
        class="hint"
        aria-label="Hint"
        disabled={game.is_moored}
        data-tip="A fair wind blows one island into place"
        on.click={deeds.take_hint()}
      >
        <Icon name={icons.wind}/>
        <span>"Hint"</span>
      </button>
      <Tool label="Undo" icon={icons.undo_2} disabled={not game.can_undo} on.click={deeds.undo()}/>
      <Tool label="Redo" icon={icons.redo_2} disabled={not game.can_redo} on.click={deeds.redo()}/>
      <Tool label="Start over" icon={icons.cloud_lightning} on.click={deeds.start_over()}/>
      <Tool
        label={if chimes.is_muted { "Turn sound on" } else { "Turn sound off" }}
        icon={if chimes.is_muted { icons.volume_x } else { icons.volume_2 }}
        on.click={chimes.toggle_mute()}
      />
      <Tool
        label="How to play"
        icon={icons.circle_question_mark}
        on.click={@is_reading_help = true}
      />
    </div>
  </header>
  if @is_choosing { <Atlas on.close={@is_choosing = false}/> }
  if @is_reading_help { <Help on.close={@is_reading_help = false}/> }
}
