// What the browser keeps between visits.
import json { Json }
import ./chapters { Chapter, Voyage }
import ./layout { Layout }
import ./play { Play }
import ./storm { Shape }
import ./survey { survey }

// Only this many games are kept, so that the logbook stays small.
const most_games = 40

// The README promises 40 games, which is the one that's being played and 39 others. Only the claims
// use these, so that a slip in `most_games` can't change them too.
const promised_games = 40
const promised_others = promised_games - 1

// `is_aided` is true once a hint has been asked for, even if it was then undone.
pub data SavedGame { voyage: Voyage, layout: Layout, is_aided: Bool = false }
pub SavedGame is Json

// Only the claims use this, so that a slip in the code can't change them too.
fn has_winning_layout(game: SavedGame) -> Bool {
  game.layout.poses.size == game.voyage.chapter.islands
    and survey(game.voyage.puzzle().village, game.layout.poses).is_won()
}

// Judging a game means making its village, and forty at once would be a pause. So it can be done
// beforehand. These are never saved, and can only change how long an answer takes.
pub type Verdicts { known: Map<SavedGame, Bool> = Map() }
  claim every game, is_won in @known { is_won == has_winning_layout(game) }

pub fn Verdicts.new() -> Verdicts { Verdicts {} }

pub fn Verdicts.learn(edit self, game: SavedGame) { @known[game] = @is_won(game) }

pub fn Verdicts.is_won(self, game: SavedGame) -> Bool {
  claim result == has_winning_layout(game)

  if @known.get(game) is some(is_won) { return is_won }
  village = game.voyage.puzzle().village
  game.layout.poses.size == village.islands.size and survey(village, game.layout.poses).is_won()
}

// What's left when `count` games have gone. Each time it's the longest unplayed one whose layout
// wins, or else the longest unplayed of all.
spec fn thinned(games: [SavedGame], count: Int) -> [SavedGame] {
  if count <= 0 or games.is_empty() { return games }
  gone = games.find_where(has_winning_layout) else 0
  thinned(games[..gone] + games[gone + 1..], count - 1)
}

// How well a chapter has gone so far, from worst to best.
pub type Honor = unfinished | moored | unaided
pub Honor is Json

// The game that was played last is at the end. Other files can only change this by `record`, so
// nothing is awarded or forgotten in any other way.
pub type Logbook {
  pub readonly games: List<SavedGame> = [],
  pub readonly honors: Map<Chapter, Honor> = Map(),
}
  claim every method except [record, award] { identical(@honors, old @honors) }

pub Logbook is Json

pub fn Logbook.new() -> Logbook {
  claim result.games.is_empty() and result.honors.is_empty()

  Logbook {}
}

// A saved game may have been edited by hand, so one with the wrong number of islands is ignored.
pub fn Logbook.game_for(self, voyage: Voyage) -> SavedGame? {
  claim if result is some(game) { game.voyage == voyage and @games.has(game) }
  claim every game in @games {
    if game.voyage == voyage and game.layout.poses.size == voyage.chapter.islands {
      result is not none
    }
  }

  @games.last_where(it => it.voyage == voyage and it.layout.poses.size == voyage.chapter.islands)
}

pub fn Logbook.has_room_for(self, voyage: Voyage) -> Bool {
  @games.count(other => other.voyage != voyage) < most_games
}

// Saves the game as it stands, with any award that it has earned. A village only gets a place once
// it has been played in.
pub fn Logbook.record(edit self, play: Play, verdicts: Verdicts = Verdicts()) {
  spec has_won = play.held() is none and survey(play.puzzle.village, play.layout.poses).is_won()
  spec own = play.voyage.chapter
  claim if has_won {
    @honor_of(own)
      == if play.is_aided and old @honor_of(own) != :unaided { :moored } else { :unaided }
  }

  // No award comes without a win at that size, no star with a hint, and none is ever lowered.
  claim every chapter: Chapter {
    if @honor_of(chapter) != old @honor_of(chapter) {
      chapter == own
        and has_won
        and (@honor_of(chapter) != :unaided or not play.is_aided)
        and Int(@honor_of(chapter)) > Int(old @honor_of(chapter))
    }
  }

  spec is_only_seen = not play.is_aided and any shape: Shape {
    play.layout == storm.scatter(play.puzzle.village, play.voyage.seed, shape)
  }

  spec others = old @games.filter(other => other.voyage != play.voyage)

  // The game that's being played stays, and so do the others, in order, unless there's no room.
  claim if is_only_seen and old @game_for(play.voyage) is none {
    @games == old @games
  } else {
    @game_for(play.voyage) is some(game)
      and game.layout == play.layout
      and game.is_aided == play.is_aided
      and @games.size == min(others.size + 1, promised_games)
      and @games[..@games.size - 1] == thinned(others, others.size - promised_others)
  }

  // An unfinished game is never dropped while another village's finished game could go instead.
  claim every game in others {
    if not has_winning_layout(game) and not @games.has(game) {
      every kept in @games { kept.voyage == play.voyage or not has_winning_layout(kept) }
    }
  }

  // Looking at a village, which leaves it as the storm did, never costs the player another game.
  claim if is_only_seen and old @games.size <= promised_games {
    every game in others { @games.has(game) }
  }

  if @game_for(play.voyage) is none and play.is_untouched() { return }
  saved = SavedGame { voyage: play.voyage, layout: play.layout, is_aided: play.is_aided }
  @keep(saved, verdicts: verdicts)
  if play.held() is none and play.is_moored() {
    @award(play.voyage.chapter, if play.is_aided { :moored } else { :unaided })
  }
}

fn Logbook.keep(edit self, game: SavedGame, verdicts: Verdicts = Verdicts()) {
  spec others = old @games.filter(other => other.voyage != game.voyage)
  claim @games == thinned(others, others.size - promised_others) + [game]
  claim @games.size == min(others.size + 1, promised_games)
  claim others.size >= promised_games or @games == others + [game]
  claim every other in others {
    if not has_winning_layout(other) and not @games.has(other) {
      every kept in @games { kept == game or not has_winning_layout(kept) }
    }
  }

  @games.retain(other => other.voyage != game.voyage)
  while @games.size >= most_games {
    invariant min(others.size, promised_others) <= @games.size <= others.size
    invariant thinned(@games, @games.size - promised_others)
      == thinned(others, others.size - promised_others)
    invariant others.size >= promised_games or @games == others
    invariant every other in others {
      has_winning_layout(other) or @games.has(other) or not @games.any(has_winning_layout)
    }

    _ = @games.remove(@games.find_where(other => verdicts.is_won(other)) else 0)
  }

  @games.push(game)
}

pub fn Logbook.honor_of(self, chapter: Chapter) -> Honor { @honors.get(chapter) else :unfinished }

fn Logbook.award(edit self, chapter: Chapter, honor: Honor) {
  claim Int(@honor_of(chapter)) >= Int(honor)
  claim every other: Chapter { Int(@honor_of(other)) >= Int(old @honor_of(other)) }

  if Int(honor) > Int(@honor_of(chapter)) { @honors[chapter] = honor }
}
