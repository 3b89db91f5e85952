// The dialog in which to choose a village.
import icons { Icon }
import ./rules/chapters { Chapter }
import ./sheet { Sheet }
import ./state/deeds
import ./state/game
import ./state/saves

pub view Atlas(on.close) {
  <Sheet title="Villages" on.close={on.close()}>
    <ol>
      for chapter in Chapter.all {
        <li><Destination chapter={chapter} on.leave={on.close()}/></li>
      }
    </ol>
    <p class="muted">
      "The dice make up a new village of the same size. Its address will take a friend to it."
    </p>
    <MadeUp on.leave={on.close()}/>
  </Sheet>
}

// The made-up villages that have a saved game, with the latest first.
view MadeUp(on.leave) {
  voyages = saves.logbook.games.reversed().map(it => it.voyage).filter(it => not it.is_original())

  if voyages.is_empty() { return }

  <h3>"Made-up villages that you've played"</h3>
  <div class="row">
    for i, voyage in voyages key i {
      <button
        aria-label={voyage.title()}
        on.click={
          deeds.go_to(voyage)
          on.leave()
        }
      >
        {voyage.title()}
      </button>
    }
  </div>
}

view Destination(chapter: Chapter, on.leave) {
  live honor = saves.logbook.honor_of(chapter)

  <button
    class="plain destination is-{@honor.name}"
    aria-label={chapter.title}
    aria-current={if game.voyage.chapter == chapter { "true" } else { "false" }}
    on.click={
      deeds.go_to(chapter.voyage())
      on.leave()
    }
  >
    <span class="ordinal">{chapter.number()}</span>
    <span>
      <strong>{chapter.title}</strong>
      <small>"{chapter.islands} islands, {chapter.bridges} bridges"</small>
    </span>
    match @honor {
      :unfinished => {}
      :moored => <span class="badge success">"Moored"</span>
      :unaided => <span class="badge warning">"★ No hints"</span>
    }
  </button>
  <button
    class="ghost icon"
    aria-label="Another like {chapter.title}"
    on.click={
      deeds.go_to_another(chapter)
      on.leave()
    }
  >
    <Icon name={icons.dices}/>
  </button>
}
