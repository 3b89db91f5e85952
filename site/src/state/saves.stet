// The logbook, as it's kept in the browser.
import storage
import ../rules/logbook { Logbook, SavedGame }

live slot = storage.slot("logbook", Logbook {})

pub live logbook = @slot.value

pub fn keep(game: SavedGame) { @slot.change(it => it.keep(game)) }
