import ./pose { Pose }

fn game_at(seed: Int, x: Int) -> SavedGame {
  SavedGame {
    voyage: Voyage { chapter: :first_light, seed },
    layout: Layout(List.filled(3, Pose(x, 0))),
  }
}

test "each village has one saved game, and the longest unplayed is the first to go" {
  var logbook = Logbook {}
  for seed in 0..most_games { logbook.keep(game_at(seed, 0)) }
  logbook.keep(game_at(0, 7))
  expect logbook.games.size == most_games
  logbook.keep(game_at(99, 0))
  expect logbook.game_for(game_at(0, 0).voyage) == game_at(0, 7)
  expect logbook.game_for(game_at(1, 0).voyage) is none
  expect logbook.game_for(game_at(2, 0).voyage) == game_at(2, 0)
}

test "a saved game with the wrong number of islands isn't offered" {
  voyage = Voyage { chapter: :larkrise, seed: 1 }
  expect Logbook { games: [SavedGame { ..game_at(1, 0), voyage }] }.game_for(voyage) is none
}

test "a later win with hints doesn't take away a win without" {
  var logbook = Logbook {}
  for honor in [Honor.moored, :unaided, :moored] { logbook.award(:larkrise, honor) }
  expect logbook.honor_of(:larkrise) == :unaided and logbook.honor_of(:windlass) == :unfinished
}
