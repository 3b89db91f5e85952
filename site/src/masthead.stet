// The bar along the top.
import icons { Icon }
import ./atlas { Atlas }
import ./state/game
import ./state/travel
import ./tool { Tool }

pub view Masthead() {
  var is_choosing = false

  <header>
    <img src="/icon.svg" alt="" width="30" height="30"/>
    <h1>"Moor the Floating Islands"</h1>
    <button id="village" aria-haspopup="dialog" on.click={@is_choosing = true}>
      <Icon name={icons.map}/>
      <span>{game.voyage.title()}</span>
    </button>
    <div class="tools">
      <button
        class="hint"
        disabled={game.is_moored}
        data-tip="A fair wind blows one island into place"
        on.click={travel.take_hint()}
      >
        <Icon name={icons.wind}/>
        <span>"Hint"</span>
      </button>
      <Tool label="Undo" icon={icons.undo_2} disabled={not game.can_undo} on.click={game.undo()}/>
      <Tool label="Redo" icon={icons.redo_2} disabled={not game.can_redo} on.click={game.redo()}/>
      <Tool label="Start over" icon={icons.tornado} on.click={travel.start_over()}/>
    </div>
  </header>
  if @is_choosing { <Atlas on.close={@is_choosing = false}/> }
}
