import ../rugby { Game }
import ../src/logbook { Clash }
import ../src/rules { PenaltyRule, Rules, Team }
import ./helpers {
  amend, away, circuit, common, enter, fouls, home, insert, left, lineup, live_game, major, penalty,
  roster, sample_game, timeout,
}

test "each athlete's fouls are counted by kind, and outlast their time and the period" {
  var game = live_game()
  for kind in [common, major, common] { _ = game.report(penalty(away(6), kind)) }
  expect game.report(penalty(away(3))) fails :not_in_lineup(3)
  _ = game.report(:inbound(:home))
  _ = enter(edit game, 480_000, :next_period)

  expect fouls(game, away(6)) == [2, 1, 0]
  expect fouls(game, each(home(6), away(3))) == [0, 0, 0]
}

test "a foul that's struck no longer counts" {
  var game = live_game()
  _ = game.report(penalty(home(1)))
  _ = game.correct([:strike(4)])
  expect fouls(game, home(1)) == [0, 0, 0]
}

// The circuit's only kind of penalty ends on a goal, and that many of them disqualify.
fn strict_game(disqualifies_at: u8) -> Game {
  rule = PenaltyRule { ..circuit.penalties[common], disqualifies_at }
  live_game(Rules { ..circuit, penalties: [rule] })
}

// Which of four fouls have an update that lists the player.
fn disqualifying_fouls(disqualifies_at: u8) -> List<Int> {
  var game = strict_game(disqualifies_at), listed = List<Int>()
  for count in 1..=4 {
    if game.report(penalty(away(6))).disqualified == [away(6)] { listed.push(count) }
  }

  listed
}

test disqualifying_fouls {
  0 => []
  1 => [1]
  3 => [3]
}

test "other kinds of foul, and other players', don't count toward a disqualification" {
  var game = sample_game()
  for foul in [penalty(away(7)), penalty(home(7), major), penalty(away(6), major)] {
    _ = game.report(foul)
  }

  expect game.report(penalty(away(7), major)).disqualified == []
}

test "play waits until a disqualified player is out of the lineup, and they can't come back" {
  var game = strict_game(1)
  update = game.report(penalty(away(7)))
  expect update.disqualified == [away(7)] and update.confined == [away(7)]
  expect game.board().away.disqualified == [7] and game.board().home.disqualified == []

  expect game.report(:goal(:home)).released == [away(7)]
  expect game.report(:inbound(each(:home, :away))) fails :disqualified_in_lineup(away(7))
  expect game.report(lineup(:away, [1, 2, 5, 7])) fails :disqualified(7)
  _ = game.report(lineup(:away, [1, 2, 5, 6]))
  expect game.report(lineup(:away, [1, 2, 5, 7])) fails :disqualified(7)
  expect game.report(:inbound(:home)).phase == :live
}

test "each disqualification lowers that team's smallest lineup, down to one player" {
  var game = strict_game(1)
  for lost, number in [7, 6, 2] {
    _ = game.report(penalty(away(number)))
    _ = game.report(:goal(:home))
    if lost == 0 {
      expect game.report(lineup(:away, [1])) fails :wrong_lineup_size
    }
  }

  expect game.report(lineup(:away, [])) fails :wrong_lineup_size
  expect game.report(lineup(:home, [1, 2])) fails :wrong_lineup_size
  _ = game.report(lineup(:away, [1]))
}

test "a foul that's amended to another kind reinstates the player" {
  var game = sample_game()
  _ = enter(edit game, 20_000, penalty(away(7), major))
  _ = enter(edit game, 25_000, :inbound(:home))
  _ = enter(edit game, 35_000, penalty(away(7), major))
  _ = game.advance(36_000)

  update = game.correct([amend(6, 35_000, penalty(away(7), common))])
  expect update.reinstated == [away(7)] and update.disqualified == [] and update.released == []
  expect fouls(game, away(7)) == [1, 1] and left(game, :penalty(away(7))) == 230_000
  expect enter(edit game, 40_000, :inbound(:home)).phase == :live
}

test "a correction can't leave a disqualified player in live play" {
  var game = sample_game()
  _ = enter(edit game, 20_000, penalty(away(7), major))
  _ = enter(edit game, 25_000, :inbound(:home))

  clash = Clash { id: 5, at: 25_000, refusal: :disqualified_in_lineup(away(7)) }
  expect game.correct([insert(21_000, penalty(away(7), major))]) fails :clash(clash)
  update = game.correct([insert(21_000, penalty(away(7), major)), :strike(5)])
  expect update.disqualified == [away(7)] and update.phase == :stopped
}

test "an ejection stops play, and holds it up only if the athlete is in the lineup" {
  var game = sample_game()
  update = enter(edit game, 20_000, :ejection(away(3)))
  expect update.disqualified == [away(3)] and update.confined == [] and update.phase == :stopped
  expect left(game, :game) == 470_000 and left(game, :shot) == 30_000
  expect fouls(game, away(3)) == [0, 0]
  expect enter(edit game, 21_000, :ejection(away(3))) fails :already_disqualified(3)
  _ = enter(edit game, 22_000, :inbound(:home))

  _ = enter(edit game, 30_000, :ejection(away(7)))
  expect enter(edit game, 31_000, :inbound(:home)) fails :disqualified_in_lineup(away(7))
  expect enter(edit game, 32_000, lineup(:away, [1])) fails :wrong_lineup_size
  _ = enter(edit game, 33_000, lineup(:away, [1, 2]))
  expect enter(edit game, 35_000, :inbound(:home)).phase == :live
}

test "an ejection is taken from before the first lineup until the game is over" {
  var game = Game(Rules { ..circuit, periods: 2, overtime_ms: 0 }, roster, roster)
  _ = game.report(:ejection(home(8)))
  for team in Team.all { _ = game.report(lineup(team, [1, 2, 3])) }
  _ = game.report(timeout(:home))
  expect game.report(:ejection(home(7))).phase == :timeout
  _ = game.report(:inbound(:home))
  expect game.report(:ejection(home(9))) fails :not_on_roster(9)
  expect enter(edit game, 480_000, :ejection(home(6))).phase == :interval

  _ = game.report(:next_period)
  _ = game.report(:inbound(:home))
  expect enter(edit game, 960_000, :ejection(home(5))) fails :game_is_over
  expect game.board().home.disqualified == [6, 7, 8]
}

test "an inbound's refusal names the first to be disqualified of those still in a lineup" {
  var game = live_game()
  for player in [away(7), home(1)] { _ = game.report(:ejection(player)) }
  expect game.report(:inbound(:home)) fails :disqualified_in_lineup(away(7))
  _ = game.report(lineup(:away, [1, 2, 6]))
  expect game.report(:inbound(:home)) fails :disqualified_in_lineup(home(1))
}

test "an ejection that's moved to another athlete reinstates the first" {
  var game = live_game()
  _ = game.report(:ejection(away(3)))
  update = game.correct([amend(4, 0, :ejection(home(3)))])
  expect update.reinstated == [away(3)] and update.disqualified == [home(3)]
}

test "a player who's disqualified twice over is only lost once" {
  var game = strict_game(1)
  _ = game.report(:ejection(away(7)))
  expect game.report(penalty(away(7))).disqualified == []
  _ = game.report(:goal(:home))
  expect game.report(lineup(:away, [1])) fails :wrong_lineup_size

  expect game.correct([:strike(4)]).reinstated == []
}
