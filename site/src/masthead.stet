// The bar along the top.
import icons { Icon }
import ./atlas { Atlas }
import ./state/game

pub view Masthead() {
  var is_choosing = false

  <header>
    <img src="/icon.svg" alt="" width="30" height="30"/>
    <h1>"Moor the Floating Islands"</h1>
    <button id="village" aria-haspopup="dialog" on.click={@is_choosing = true}>
      <Icon name={icons.map}/>
      <span>{game.voyage.title()}</span>
    </button>
  </header>
  if @is_choosing { <Atlas on.close={@is_choosing = false}/> }
}
