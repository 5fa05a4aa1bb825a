import ./helpers { away, common, enter, fouls, home, live_game, major, penalty }

test "each athlete's fouls are counted by kind, and outlast their time and the period" {
  var game = live_game()
  for kind in [common, major, common] { _ = game.report(penalty(away(6), kind)) }
  expect game.report(penalty(away(3))) fails :not_in_lineup(3)
  _ = game.report(:inbound(:home))
  _ = enter(edit game, 480_000, :next_period)

  expect fouls(game, away(6)) == [2, 1, 0]
  expect fouls(game, each(home(6), away(3))) == [0, 0, 0]
}

test "a foul that's struck no longer counts" {
  var game = live_game()
  _ = game.report(penalty(home(1)))
  _ = game.correct([:strike(4)])
  expect fouls(game, home(1)) == [0, 0, 0]
}
