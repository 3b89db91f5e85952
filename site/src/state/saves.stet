// The logbook, as it's kept in the browser.
import storage
import ../rules/chapters { Chapter }
import ../rules/logbook { Honor, Logbook, SavedGame }

live slot = storage.slot("logbook", Logbook {})

pub live logbook = @slot.value

pub fn keep(game: SavedGame) { @slot.change(it => it.keep(game)) }

pub fn honor(chapter: Chapter, earned: Honor) { @slot.change(it => it.award(chapter, earned)) }
