import ./pose { Pose }

fn game_at(seed: Int, x: Int) -> SavedGame {
  SavedGame {
    voyage: Voyage { chapter: :first_light, seed },
    layout: Layout(List.filled(3, Pose(x, 0))),
  }
}

test "each village has one saved game, and the longest unplayed is the first to go" {
  var logbook = Logbook {}
  for seed in 0..most_games { logbook.keep(game_at(seed, 0)) }
  logbook.keep(game_at(0, 7))
  expect logbook.games.size == most_games
  expect logbook.has_room_for(game_at(0, 0).voyage)
  expect not logbook.has_room_for(game_at(99, 0).voyage)
  logbook.keep(game_at(99, 0))
  expect logbook.game_for(game_at(0, 0).voyage) == game_at(0, 7)
  expect logbook.game_for(game_at(1, 0).voyage) is none
  expect logbook.game_for(game_at(2, 0).voyage) == game_at(2, 0)
}

fn won_game(seed: Int) -> SavedGame {
  voyage = Voyage { chapter: :first_light, seed }
  SavedGame { voyage, layout: Layout(voyage.puzzle().solution) }
}

test "finished games go first, from the longest unplayed, but never the one that's being played" {
  games = List.filled_by(40, seed => if seed is 7 | 20 { won_game(seed) } else { game_at(seed, 0) })
  var logbook = Logbook { games }, verdicts = Verdicts()
  for game in games[..each(0, 10, 40)] { verdicts.learn(game) }
  for (played, gone) in [
    (won_game(50), 7), (game_at(51, 0), 20), (game_at(52, 0), 50), (won_game(53), 0),
  ] {
    expected = logbook.games.filter(it => it.voyage.seed != gone) + [played]
    logbook.keep(played, verdicts: verdicts)
    expect logbook.games == expected
  }
}

test "a logbook that's overfull, and has a damaged game, is still brought down to 40" {
  damaged = SavedGame { ..game_at(1, 0), voyage: Chapter.larkrise.voyage() }
  unfinished = List.filled_by(39, seed => game_at(seed, 0))
  var logbook = Logbook { games: [damaged] + unfinished + [won_game(50), won_game(51)] }
  logbook.keep(won_game(52))
  expect logbook.games == unfinished + [won_game(52)]
}

test "a saved game with the wrong number of islands isn't offered" {
  voyage = Voyage { chapter: :larkrise, seed: 1 }
  expect Logbook { games: [SavedGame { ..game_at(1, 0), voyage }] }.game_for(voyage) is none
}

test "a later win with hints doesn't take away a win without" {
  var logbook = Logbook {}
  for honor in [Honor.moored, :unaided, :moored] { logbook.award(:larkrise, honor) }
  expect logbook.honor_of(:larkrise) == :unaided and logbook.honor_of(:windlass) == :unfinished
}
