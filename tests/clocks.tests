import ../rugby { Game, TimeWentBack }
import ../src/board { Reading }
import ../src/rules { Rules }
import ./helpers { circuit, enter, horns, left, lineup, live_game, ready_game, roster }

test "the clocks run from an inbound to a whistle, and each change is returned once" {
  var game = ready_game()
  expect enter(edit game, 5000, :inbound(:home)).clocks == [
    Reading { clock: :game, left_ms: 480_000, is_running: true },
    Reading { clock: :shot, left_ms: 40_000, is_running: true },
  ]

  expect enter(edit game, 12_500, :whistle).clocks == [
    Reading { clock: :game, left_ms: 472_500, is_running: false },
    Reading { clock: :shot, left_ms: 32_500, is_running: false },
  ]

  expect game.advance(99_000).clocks == []
  expect game.report(:whistle).clocks == []
}

test "the shot clock carries on for the same team, and is reset for the other" {
  var game = live_game()
  _ = enter(edit game, 10_000, :whistle)
  _ = enter(edit game, 20_000, :inbound(:home))
  expect left(game, :shot) == 30_000
  _ = enter(edit game, 25_000, :whistle)
  _ = enter(edit game, 30_000, :inbound(:away))
  expect left(game, :shot) == 40_000
  _ = enter(edit game, 35_000, :possession(:home))
  expect left(game, :shot) == 40_000 and game.board().phase == :live
}

test "the shot horn sounds once, and the game clock runs until the whistle" {
  var game = live_game()
  expect horns(game.advance(39_999)) == []
  expect horns(game.advance(40_000)) == [(:shot, 40_000)]
  expect horns(game.advance(41_000)) == []
  expect left(game, :game) == 439_000

  _ = game.report(:whistle)
  _ = game.report(:inbound(:home))
  expect left(game, :shot) == 40_000
}

test "a goal counts whether or not its whistle was entered first" {
  var game = live_game()
  _ = game.advance(9000)
  if each(true, false) { _ = game.report(:whistle) }
  expect game.report(:goal(:home)).phase == :stopped

  board = game.board()
  expect (board.home.score, board.away.score) == (1, 0) and board.possession is none
  expect left(game, :game) == 471_000 and left(game, :shot) == 40_000
}

test "a late tick returns each horn with the time that it was due" {
  var game = live_game()
  expect horns(game.advance(500_000)) == [(:shot, 40_000), (:period, 480_000)]
  expect game.report(:inbound(:home)) fails :period_is_over
}

test "only the period's horn sounds if both clocks run out together" {
  var game = live_game()
  _ = enter(edit game, 440_000, :possession(:away))
  expect horns(game.advance(480_000)) == [(:period, 480_000)]
}

test "play needs both lineups, and a live ball allows no inbound or substitution" {
  var game = Game(circuit, roster, roster)
  expect game.report(:inbound(:home)) fails :no_lineup(:home)
  _ = game.report(lineup(:home, [1, 2, 3, 4]))
  expect game.report(:inbound(:home)) fails :no_lineup(:away)

  game = live_game()
  expect game.report(:inbound(:away)) fails :ball_is_live
  expect game.report(lineup(:home, [1, 2, 3, 4])) fails :ball_is_live
}

test "time can't go back, but may go as far forward as it likes" {
  var game = ready_game()
  expect game.advance(-1) fails TimeWentBack { now: 0 }
  _ = enter(edit game, Int.max_value() - 5, :inbound(:home))
  expect game.advance(7) fails TimeWentBack { .. }
  expect horns(game.advance(Int.max_value())) == [] and left(game, :game) == 479_995
}

test "a clock with no length is refused" {
  rules = each(Rules { ..circuit, period_ms: 0 }, Rules { ..circuit, shot_clock_ms: 0 })
  expect Game(rules, roster, roster) fails :zero_length
}
