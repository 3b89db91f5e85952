import extra/zoomable/buttons
import widgets/dialog
import widgets/toasts
import widgets/tooltips
import ./art/weather { Weather }
import ./help { Coach, LetGo }
import ./ledger { Ledger }
import ./masthead { Masthead }
import ./rules/hint
import ./rules/play { Play }
import ./sky { Sky }
import ./state/camera
import ./state/game
import ./state/keys
import ./state/speaker { Speaker, WebAudio }
import ./state/strays
import ./toolbar { Toolbar }

with Speaker = WebAudio {}

// No handler can get a hint without its going on the game's record.
claim never uses hint.hint except [Play.take_hint]

view Page() {
  <main
    on.mount={strays.turn_away()}
    on.keydown={keys.press(event)}
    on.focusin={keys.follow_focus()}
    on.focusout={keys.follow_focus()}
  >
    <Masthead/>
    <Stage/>
    <Ledger/>
    <dialog.ConfirmDialog/>
    <toasts.ToastList/>
    <tooltips.Tooltips/>
  </main>
}

view Stage() {
  <div class="stage">
    <Weather calm={100 * game.found.usable_count() / game.found.spans.size}/>
    <Sky/>
    <Coach/>
    <div class="foot">
      <LetGo/>
      <Toolbar/>
      <buttons.Buttons
        can_zoom_in={camera.can_zoom_in}
        can_zoom_out={true}
        on.zoom={camera.zoom(value)}
      />
    </div>
  </div>
}
