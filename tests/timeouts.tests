import ../rugby { Game }
import ../src/rules { Rules, TimeoutRule }
import ./helpers { circuit, enter, horns, left, lineup, live_game, ready_game, roster, timeout }

test "a timeout stops play, allows substitutions, and ends with a horn" {
  var game = live_game()
  expect enter(edit game, 10_000, timeout(:away, 1)).phase == :timeout
  expect game.report(timeout(:home)) fails :timeout_is_running
  _ = game.report(lineup(:home, [1, 2, 3, 4]))

  expect horns(game.advance(69_999)) == [] and left(game, :timeout) == 1
  expect horns(game.advance(80_000)) == [(:timeout, 70_000)]
  expect game.board().phase == :stopped and left(game, :game) == 470_000
  expect game.board().away.timeouts_left == [4, 1] and game.board().home.timeouts_left == [4, 2]
}

test "an inbound ends a timeout without its horn" {
  var game = live_game()
  _ = game.report(timeout(:home))
  _ = enter(edit game, 20_000, :inbound(:home))
  expect left(game, :timeout) == 0 and horns(game.advance(50_000)) == []
}

test "a team can't take more timeouts than it has, or a kind that the rules lack" {
  var game = ready_game()
  for at in [0, 60_000] { _ = enter(edit game, at, timeout(:home, 1)) }
  expect enter(edit game, 120_000, timeout(:home, 1)) fails :no_timeouts_left

  kind = each(-1, 2)
  expect game.report(timeout(:home, kind)) fails :unknown_kind(kind)
}

test "overtime brings more timeouts, but none is taken in an interval" {
  var game = live_game(Rules { ..circuit, periods: 1 })
  expect enter(edit game, 480_000, timeout(:home)) fails :period_is_over
  _ = game.report(:next_period)
  expect game.board().home.timeouts_left == [5, 2]
}

fn shot_clock_after_timeout(at: Int, is_attacker: Bool) -> Int? {
  var game = live_game()
  _ = enter(edit game, at, timeout(if is_attacker { :home } else { :away }))
  left(game, :shot)
}

test shot_clock_after_timeout {
  20_000, true  => some(20_000)
  35_000, true  => some(15_000)
  35_000, false => some(5000)
  40_000, true  => some(0)
}

test "a timeout needs a length, and can't give more than a full shot clock" {
  instant = TimeoutRule { length_ms: 0, per_game: 1 }
  expect Game(Rules { ..circuit, timeouts: [instant] }, roster, roster) fails :zero_length

  generous = Rules { ..circuit, shot_floor_ms: 40_001 }
  expect Game(generous, roster, roster) fails :floor_over_shot_clock
}
