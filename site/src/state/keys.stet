// The keyboard.
import widgets/shortcuts { Command }
import ../rules/pose { pace }
import ./deeds
import ./game

pub type Deed = spin(Int) | next_way | pin | back_out | hint | undo | redo

pub const commands: List<Command<Deed>> = [
  Command { id: :spin(-3), label: "Spin left", keys: "q" },
  Command { id: :spin(3), label: "Spin right", keys: "e" },
  Command { id: :spin(-15), label: "Spin left further", keys: "shift+q" },
  Command { id: :spin(15), label: "Spin right further", keys: "shift+e" },
  Command { id: :next_way, label: "Next way to move", keys: "g" },
  Command { id: :pin, label: "Pin or unpin", keys: "p" },
  Command { id: :back_out, label: "Let go, or give up a drag", keys: "escape" },
  Command { id: :hint, label: "Hint", keys: "h" },
  Command { id: :undo, label: "Undo", keys: "mod+z" },
  Command { id: :redo, label: "Redo", keys: "mod+shift+z" },
]

var listener = shortcuts.Listener()

// The island that has the document's focus, which it keeps while the player is in another window.
var focused: Int? = none

// An island is selected when the focus moves to it. A browser also reports the focus when its tab
// or window is come back to, and by then a hint or the wheel may have selected another.
pub fn follow_focus() {
  now = Window.find(".island", "id").find_where(((_, has_focus)) => has_focus)
  if now is not none and now != @focused { game.select(now) }
  @focused = now
}

pub fn press(event: KeyEvent) {
  if arrow(event) is some((right, down)) and game.selected is not none {
    event.prevent_default()
    step = if event.shift { pace } else { pace / 5 }
    deeds.nudge_by_key(dx: right * step, dy: down * step)
  } else if @listener.press(event, commands) is some(deed) {
    perform(deed)
  }
}

// For a part of the page that the arrows should scroll, even though an island is selected.
pub fn leave_arrows(event: KeyEvent) {
  if arrow(event) is not none { event.stop_propagation() }
}

// With Alt or Command, an arrow belongs to the browser.
fn arrow(event: KeyEvent) -> (Int, Int)? {
  if event.alt or event.ctrl or event.meta { return none }
  match event.key {
    "ArrowLeft" => (-1, 0)
    "ArrowRight" => (1, 0)
    "ArrowUp" => (0, -1)
    "ArrowDown" => (0, 1)
    else => none
  }
}

fn perform(deed: Deed) {
  match deed {
    :spin(degrees) => deeds.nudge_by_key(degrees: degrees)
    :next_way => game.choose(game.way.next())
    :pin => deeds.pin_by_key()
    :back_out => if game.held is none { game.select(none) } else { game.put_back() }
    :hint => deeds.take_hint()
    :undo => deeds.undo()
    :redo => deeds.redo()
  }
}
