import ../rugby { Game, explain_refusal }
import ../src/events { Excess }
import ../src/rules { Athlete, LineupRules, Player, Rules }
import ./helpers { circuit, lineup, ready_game, roster }

test "a lineup at the cap is accepted, and one half a point over is refused" {
  var game = ready_game()
  expect game.report(lineup(:home, [1, 3, 6, 7])) fails :over_cap(Excess { total: 17, cap: 16 })
  expect game.board().home.lineup == [1, 2, 6, 7]
}

test "two swaps that only fit the cap together are accepted, for that team alone" {
  var game = ready_game()
  _ = game.report(lineup(:away, [7, 5, 3, 1]))
  expect game.board().away.lineup == [1, 3, 5, 7]
  expect game.board().home.lineup == [1, 2, 6, 7]
}

test "an allowance raises the cap only while its athlete is in the lineup" {
  var game = ready_game()
  _ = game.report(lineup(:home, [1, 5, 7, 8]))
  expect game.report(lineup(:home, [1, 6, 7, 8])) fails :over_cap(Excess { total: 18, cap: 17 })
  expect game.report(lineup(:home, [1, 4, 5, 7])) fails :over_cap(Excess { total: 17, cap: 16 })
}

test "a lineup has to be the right number of different athletes from the roster" {
  var game = ready_game()
  expect game.report(lineup(:home, [1, 2])) fails :wrong_lineup_size
  expect game.report(lineup(:home, [1, 2, 3, 4, 5])) fails :wrong_lineup_size
  expect game.report(lineup(:home, [1, 2, 3, 2])) fails :named_twice(2)
  expect game.report(lineup(:home, [1, 2, 3, -9])) fails :not_on_roster(-9)
  _ = game.report(lineup(:home, [1, 2, 3]))
}

test "a refusal is worded in whole and half points" {
  expect explain_refusal(:over_cap(Excess { total: 17, cap: 16 }))
    == "the lineup has 8.5 points, and its cap is 8.0"
}

test "a game isn't set up with a shared number, or a size that no lineup can have" {
  twins = roster + [Athlete { number: 3, half_points: 1 }]
  expect Game(circuit, roster, twins) fails :shared_number(Player { team: :away, number: 3 })
  expect Game(circuit, twins, roster) fails :shared_number(Player { team: :home, number: 3 })

  limits = LineupRules { ..circuit.lineup, min_players: each(0, 5) }
  expect Game(Rules { ..circuit, lineup: limits }, roster, roster) fails :impossible_lineup_size
}
