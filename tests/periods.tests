import ../rugby { Game }
import ../src/rules { Rules }
import ./helpers { circuit, enter, horns, left, lineup, live_game, roster }

const one_period = Rules { ..circuit, periods: 1 }

test "the interval is timed from the period's horn, and the next period waits to be set up" {
  var game = live_game()
  expect game.report(:next_period) fails :period_is_not_over
  expect horns(game.advance(700_000)) == [(:shot, 40_000), (:period, 480_000), (:interval, 600_000)]
  expect game.report(each(:inbound(:home), :possession(:home))) fails :period_is_over
  _ = game.report(lineup(:home, [1, 2, 3, 4]))

  expect game.report(:next_period).phase == :stopped
  expect game.board().period == 2 and left(game, :game) == 480_000 and left(game, :shot) == 40_000
}

test "halftime is longer, and an interval that's cut short has no horn" {
  var game = live_game(), intervals = List<Int?>()
  for period in 1..=4 {
    _ = game.advance(period * 480_000)
    intervals.push(left(game, :interval))
    _ = game.report(:next_period)
    _ = game.report(:inbound(:away))
  }

  expect intervals == [120_000, 300_000, 120_000, 120_000]
  expect horns(game.advance(4 * 480_000 + 130_000)) == [(:shot, 4 * 480_000 + 40_000)]
}

test "a level game goes to overtime until one of them ends with a team ahead" {
  var game = live_game(one_period)
  _ = enter(edit game, 480_000, :next_period)
  expect left(game, :game) == 180_000
  _ = game.report(:inbound(:home))
  _ = enter(edit game, 660_000, :next_period)
  _ = game.report(:goal(:away))
  _ = game.report(:inbound(:home))

  expect game.advance(840_000).phase == :over and game.board().period == 3
  expect game.report(
    each(:next_period, :inbound(:home), lineup(:home, [1, 2, 3]))
  ) fails :game_is_over
}

test "a draw stands where there's no overtime" {
  var game = live_game(Rules { ..one_period, overtime_ms: 0 })
  expect game.advance(480_000).phase == :over
}

test "a goal that's entered just after the last horn decides the game, or levels it" {
  var game = live_game(one_period)
  expect enter(edit game, 481_000, :goal(:home)).phase == :over
  expect horns(game.advance(700_000)) == []
  expect game.report(:goal(:away)).phase == :interval and left(game, :interval) == 120_000
}

test "a late goal or whistle doesn't restart the interval" {
  var game = live_game()
  _ = enter(edit game, 481_000, each(:goal(:home), :whistle))
  expect left(game, :interval) == 119_000
}

test "an interval that isn't timed has no horn" {
  var game = live_game(Rules { ..circuit, interval_ms: 0 })
  expect horns(game.advance(999_000)) == [(:shot, 40_000), (:period, 480_000)]
}

test "a game needs a period" {
  expect Game(Rules { ..circuit, periods: 0 }, roster, roster) fails :no_periods
}
