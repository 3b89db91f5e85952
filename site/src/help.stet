// How to play, and what's said over the sky: a newcomer's coaching, and what a hint has cost.
import widgets/shortcuts
import ./rules/reading { let_go_text }
import ./sheet { Sheet }
import ./state/game
import ./state/keys

pub view Help(on.close) {
  <Sheet title="How to play" on.close={on.close()}>
    <p>
      "A storm has scattered the village, but its bridges survived. Each belongs between the two "
      "posts that have its letter. Any layout wins if every bridge fits and no islands overlap."
    </p>
    <div class="topics">
      <section>
        <h3>"Bridges"</h3>
        <ul>
          <li>
            "One that needs 4–6 paces " <b>"fits"</b> " any gap in that range, if no island lies "
            "across it. Its own islands count too."
          </li>
          <li>"Only the grass counts as rock. A bridge may cross the crag under an island."</li>
          <li>
            "With less it "
            <b>"droops"</b>
            ", and with more it "
            <b>"strains"</b>
            " and then snaps. Bring it back, and it's as good as new."
          </li>
          <li>
            "The colored " <b>"bands"</b> " show where the selected island's posts have to go."
          </li>
        </ul>
        <h3>"Islands"</h3>
        <ul>
          <li>
            <b>"Drag"</b> " one to move it. " <b>"Spin"</b> " it by its ring, or with the wheel."
          </li>
          <li>"Double-click one to " <b>"pin"</b> " it still."</li>
          <li>
            "Once most bridges fit, groups that can "
            <b>"swing freely"</b>
            " glow. They have no pin, "
            "and hang by one bridge or none."
          </li>
        </ul>
        <h3>"Ways to move"</h3>
        <ul>
          <li><b>"Tow"</b> " lets bridges that fit pull other islands along."</li>
          <li>
            <b>"Group"</b>
            " slides and spins the island as one with all that fitting bridges join to it. Its "
            "members have a dashed outline, and it stops at pins."
          </li>
          <li><b>"Alone"</b> " moves no other island."</li>
        </ul>
      </section>
      <section>
        <h3>"Keys"</h3>
        <p>"Tab picks an island and the arrows move it, a whole pace with Shift."</p>
        <shortcuts.Sheet commands={keys.commands}/>
      </section>
    </div>
  </Sheet>
}

pub view Coach() {
  if not game.is_coached { return }

  <p class="coach">
    if game.selected is none {
      "A storm has scattered the village. Drag an island to begin."
    } else {
      "Drag the ring to spin it. Aim each post at its colored band."
    }
  </p>
}

// The status is always there, since screen readers may not announce one that has only just come.
pub view LetGo() {
  <div class="word" role="status">
    if not game.bridges_let_go.is_empty() {
      <p class="let-go">{let_go_text(game.bridges_let_go)}</p>
    }
  </div>
}
