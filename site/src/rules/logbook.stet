// What the browser keeps between visits.
import json { Json }
import ./chapters { Chapter, Voyage }
import ./layout { Layout }

// Only this many games are kept, so that the logbook stays small.
const most_games = 40

// `is_aided` is true once a hint has been asked for, even if it was then undone.
pub data SavedGame { voyage: Voyage, layout: Layout, is_aided: Bool = false }
pub SavedGame is Json

// How well a chapter has gone so far, from worst to best.
pub type Honor = unfinished | moored | unaided
pub Honor is Json

// The game that was played last is at the end.
pub data Logbook { games: List<SavedGame> = [], honors: Map<Chapter, Honor> = Map() }
pub Logbook is Json

// A saved game may have been edited by hand, so one with the wrong number of islands is ignored.
pub fn Logbook.game_for(self, voyage: Voyage) -> SavedGame? {
  @games.last_where(it => it.voyage == voyage and it.layout.poses.size == voyage.chapter.islands)
}

pub fn Logbook.keep(edit self, game: SavedGame) {
  @games.retain(other => other.voyage != game.voyage)
  @games.push(game)
  if @games.size > most_games { @games.remove_range(0, @games.size - most_games) }
}

pub fn Logbook.honor_of(self, chapter: Chapter) -> Honor { @honors.get(chapter) else :unfinished }

pub fn Logbook.award(edit self, chapter: Chapter, honor: Honor) {
  claim Int(@honor_of(chapter)) >= Int(honor)
  claim every other: Chapter { Int(@honor_of(other)) >= Int(old @honor_of(other)) }

  if Int(honor) > Int(@honor_of(chapter)) { @honors[chapter] = honor }
}
