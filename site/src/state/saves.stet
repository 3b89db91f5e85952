// The logbook, as it's kept in the browser.
import storage
import ../rules/logbook { Logbook, Verdicts }
import ../rules/play { Play }
import ./deeds
import ./game

live slot = storage.slot("logbook", Logbook(), on.outside_change: deeds.catch_up())

pub live logbook = @slot.value

var verdicts = Verdicts()

pub fn record(play: Play) {
  known = @verdicts
  @slot.change(it => it.record(play, verdicts: known))
}

// If the first move here will push a game out, this finds which while the player is still looking.
task judge_ahead {
  run while not @logbook.has_room_for(game.voyage)

  for saved in copy @logbook.games {
    await sleep(10ms)
    @verdicts.learn(saved)
    if @verdicts.is_won(saved) { break }
  }
}

// A tab that's frozen, or kept for the Back button, doesn't hear what the others save.
task read_on_waking {
  loop {
    await Window.wait_for(["visibilitychange", "pageshow"])
    @slot.read_again()
  }
}
