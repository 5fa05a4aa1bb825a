import ../rugby { Game }
import ../src/logbook { Clash }
import ../src/rules { PenaltyRule, Rules }
import ./helpers {
  amend, away, circuit, common, enter, fouls, home, insert, left, lineup, live_game, major, penalty,
  sample_game,
}

test "each athlete's fouls are counted by kind, and outlast their time and the period" {
  var game = live_game()
  for kind in [common, major, common] { _ = game.report(penalty(away(6), kind)) }
  expect game.report(penalty(away(3))) fails :not_in_lineup(3)
  _ = game.report(:inbound(:home))
  _ = enter(edit game, 480_000, :next_period)

  expect fouls(game, away(6)) == [2, 1, 0]
  expect fouls(game, each(home(6), away(3))) == [0, 0, 0]
}

test "a foul that's struck no longer counts" {
  var game = live_game()
  _ = game.report(penalty(home(1)))
  _ = game.correct([:strike(4)])
  expect fouls(game, home(1)) == [0, 0, 0]
}

// The circuit's only kind of penalty ends on a goal, and that many of them disqualify.
fn strict_game(disqualifies_at: u8) -> Game {
  rule = PenaltyRule { ..circuit.penalties[common], disqualifies_at }
  live_game(Rules { ..circuit, penalties: [rule] })
}

// Which of four fouls have an update that lists the player.
fn disqualifying_fouls(disqualifies_at: u8) -> List<Int> {
  var game = strict_game(disqualifies_at), listed = List<Int>()
  for count in 1..=4 {
    if game.report(penalty(away(6))).disqualified == [away(6)] { listed.push(count) }
  }

  listed
}

test disqualifying_fouls {
  0 => []
  1 => [1]
  3 => [3]
}

test "other kinds of foul, and other players', don't count toward a disqualification" {
  var game = sample_game()
  for foul in [penalty(away(7)), penalty(home(7), major), penalty(away(6), major)] {
    _ = game.report(foul)
  }

  expect game.report(penalty(away(7), major)).disqualified == []
}

test "play waits until a disqualified player is out of the lineup, and they can't come back" {
  var game = strict_game(1)
  update = game.report(penalty(away(7)))
  expect update.disqualified == [away(7)] and update.confined == [away(7)]
  expect game.board().away.disqualified == [7] and game.board().home.disqualified == []

  expect game.report(:goal(:home)).released == [away(7)]
  expect game.report(:inbound(each(:home, :away))) fails :disqualified_in_lineup(away(7))
  expect game.report(lineup(:away, [1, 2, 5, 7])) fails :disqualified(7)
  _ = game.report(lineup(:away, [1, 2, 5, 6]))
  expect game.report(lineup(:away, [1, 2, 5, 7])) fails :disqualified(7)
  expect game.report(:inbound(:home)).phase == :live
}

test "each disqualification lowers that team's smallest lineup, down to one player" {
  var game = strict_game(1)
  for lost, number in [7, 6, 2] {
    _ = game.report(penalty(away(number)))
    _ = game.report(:goal(:home))
    if lost == 0 {
      expect game.report(lineup(:away, [1])) fails :wrong_lineup_size
    }
  }

  expect game.report(lineup(:away, [])) fails :wrong_lineup_size
  expect game.report(lineup(:home, [1, 2])) fails :wrong_lineup_size
  _ = game.report(lineup(:away, [1]))
}

test "a foul that's amended to another kind reinstates the player" {
  var game = sample_game()
  _ = enter(edit game, 20_000, penalty(away(7), major))
  _ = enter(edit game, 25_000, :inbound(:home))
  _ = enter(edit game, 35_000, penalty(away(7), major))
  _ = game.advance(36_000)

  update = game.correct([amend(6, 35_000, penalty(away(7), common))])
  expect update.reinstated == [away(7)] and update.disqualified == [] and update.released == []
  expect fouls(game, away(7)) == [1, 1] and left(game, :penalty(away(7))) == 230_000
  expect enter(edit game, 40_000, :inbound(:home)).phase == :live
}

test "a correction can't leave a disqualified player in live play" {
  var game = sample_game()
  _ = enter(edit game, 20_000, penalty(away(7), major))
  _ = enter(edit game, 25_000, :inbound(:home))

  clash = Clash { id: 5, at: 25_000, refusal: :disqualified_in_lineup(away(7)) }
  expect game.correct([insert(21_000, penalty(away(7), major))]) fails :clash(clash)
  update = game.correct([insert(21_000, penalty(away(7), major)), :strike(5)])
  expect update.disqualified == [away(7)] and update.phase == :stopped
}
