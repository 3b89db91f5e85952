// The panel beside the sky, which says how each bridge stands.
import ./art/bridge { hue }
import ./rules/move { Way }
import ./rules/reading {
  condition, condition_text, gap_text, gauge_percent, letter, names_text, progress_text, range_text,
  swing_text,
}
import ./rules/survey { Span }
import ./rules/village { Bridge }
import ./state/deeds
import ./state/game
import ./state/keys

pub view Ledger() {
  <aside aria-label="Progress">
    <div class="summary" role="status">
      <h2>
        if game.is_moored {
          "{game.voyage.title()} is moored!"
        } else {
          {progress_text(game.found)}
        }
      </h2>
      <div class="pips" aria-hidden="true">
        for i in 0..game.found.spans.size {
          <span class.is-lit={i < game.found.usable_count()}></span>
        }
      </div>
      <Advice/>
    </div>
    <ul aria-label="Bridges" tabindex="0" on.keydown={keys.leave_arrows(event)}>
      for i, bridge in game.village.bridges key i {
        <Entry index={i} bridge={bridge} span={game.found.spans[i]}/>
      }
    </ul>
  </aside>
}

view Advice() {
  if game.is_moored {
    <Onward/>
  } else if game.found.is_won() {
    <p class="advice">
      if game.held is not none { "That's it. Let go!" }
    </p>
  } else if not game.found.overlapping.is_empty() {
    <p class="advice danger">
      "{names_text(game.village, game.found.overlapping)} overlap. Pull them apart."
    </p>
  } else if not game.swinging.is_empty() {
    <p class="advice">{game.swinging.map(it => swing_text(game.village, it)).join(" ")}</p>
  } else if game.is_nearly_moored {
    <p class="advice">"Nothing can swing freely now. Ease the last bridges into place."</p>
  } else if game.found.usable_count() == 0 {
    <p class="advice">
      "Drag and spin the islands until posts with the same letter face each other, a bridge's length apart."
    </p>
  } else {
    <p class="advice">"{way_advice(game.way)} Pin an island to hold it still."</p>
  }
}

table way_advice(way: Way) -> Str {
  :tow   => "A bridge that fits will tow its islands along."
  :group => "Islands that fitting bridges join will move as one."
  :alone => "Only the selected island will move."
}

view Onward() {
  <p class="verdict">
    "Every bridge fits, and the whole village is out walking."
    if not game.is_aided { " You did it without a hint." }
  </p>
  <div class="row">
    if game.voyage.chapter.next() is some(next) {
      <button class="primary" on.click={deeds.go_to(next.voyage())}>"On to {next.title}"</button>
    }
    <button on.click={deeds.go_to_another(game.voyage.chapter)}>"Another this size"</button>
  </div>
}

view Entry(index: Int, bridge: Bridge, span: Span) {
  <li
    class="entry is-{condition(span).name}"
    class.is-selected={game.selected is some(island) and bridge.touches(island)}
    style.--hue={hue(index)}
  >
    <span class="letter">{letter(index)}</span>
    <span class="ends">
      "{game.village.name_of(bridge.from.island)} to {game.village.name_of(bridge.to.island)}"
    </span>
    <span class="state">{condition_text(game.village, span)}</span>
    <span class="gauge" aria-hidden="true">
      <span class="needle" style.left="{gauge_percent(bridge, span)}%"></span>
    </span>
    <span class="figures">"{gap_text(span)} paces, needs {range_text(bridge)}"</span>
  </li>
}
