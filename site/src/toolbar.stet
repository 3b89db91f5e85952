// The buttons for the selected island, at the foot of the sky.
import icons { Icon }
import ./rules/move { Way }
import ./rules/reading { group_text, names_text }
import ./state/deeds
import ./state/game
import ./tool { Tool }

const degrees_a_press = 10

pub view Toolbar() {
  island = game.selected else return
  is_pinned = game.layout.pins[island]

  <div class="toolbar" role="group" aria-label="The selected island">
    <strong>{group_text(game.village, island, game.members)}</strong>
    <span class="sr-only" role="status">
      if game.members.is_empty() {
        "{game.way.title} is chosen."
      } else {
        "Group moves {names_text(game.village, game.members)}."
      }
    </span>
    <Tool
      label="Spin left"
      icon={icons.rotate_ccw}
      disabled={is_pinned}
      on.click={deeds.spin_by_button(-degrees_a_press)}
    />
    <Tool
      label="Spin right"
      icon={icons.rotate_cw}
      disabled={is_pinned}
      on.click={deeds.spin_by_button(degrees_a_press)}
    />
    <div class="ways" role="group" aria-label="Way to move">
      for way in Way.all {
        <button aria-pressed={game.way == way} on.click={game.choose(way)}>{way.title}</button>
      }
    </div>
    <button class="pin-button" on.click={deeds.pin_by_button()}>
      if is_pinned {
        <Icon name={icons.pin_off}/>
        "Unpin"
      } else {
        <Icon name={icons.pin}/>
        "Pin"
      }
    </button>
  </div>
}
