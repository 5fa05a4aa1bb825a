import ../rugby { explain_conflict }
import ../src/board { Reading }
import ../src/events { Excess }
import ../src/logbook { Clash }
import ./helpers { amend, away, enter, home, insert, left, lineup, live_game, penalty }

test "a goal for the wrong team is moved, and so is the release" {
  var game = live_game()
  for player in [home(1), away(2)] { _ = game.report(penalty(player)) }
  _ = game.report(:inbound(:away))
  expect enter(edit game, 10_000, :goal(:home)).released == [away(2)]

  update = game.correct([amend(7, 10_000, :goal(:away))])
  expect update.released == [home(1)] and update.confined == [away(2)]
  expect update.clocks == [Reading { clock: :penalty(away(2)), left_ms: 50_000, is_running: false }]
  expect (game.board().home.score, game.board().away.score) == (0, 1)
}

test "moving a late whistle gives time back to every clock" {
  var game = live_game()
  _ = game.report(penalty(away(2)))
  _ = game.report(:inbound(:home))
  _ = enter(edit game, 13_000, :whistle)

  _ = game.correct([amend(6, 10_000, :whistle)])
  expect left(game, :game) == 470_000 and left(game, :shot) == 30_000
  expect left(game, :penalty(away(2))) == 50_000
}

test "a correction that a later entry contradicts is refused, unless both are mended" {
  var game = live_game()
  _ = enter(edit game, 5000, :whistle)
  _ = enter(edit game, 6000, :inbound(:home))
  board = game.board()

  expect game.correct([:strike(4)]) fails :clash(Clash { id: 5, at: 6000, refusal: :ball_is_live })
  expect game.board() == board and game.entries().size == 5

  _ = game.correct([:strike(4), :strike(5)])
  expect left(game, :game) == 474_000
}

test "a wrong goal can't be mended alone once the player that it released has been replaced" {
  var game = live_game()
  _ = game.report(penalty(away(7)))
  _ = enter(edit game, 1000, :goal(:home))
  _ = game.report(lineup(:away, [1, 2, 5, 6]))

  refusal = Clash { id: 6, at: 1000, refusal: :in_penalty_box(7) }
  expect game.correct([amend(5, 1000, :goal(:away))]) fails :clash(refusal)
}

test "a correction can't put a lineup over the cap" {
  var game = live_game()
  refusal = Clash { id: 1, at: 0, refusal: :over_cap(Excess { total: 17, cap: 16 }) }
  expect game.correct([amend(1, 0, lineup(:home, [1, 3, 6, 7]))]) fails :clash(refusal)
  expect explain_conflict(:clash(refusal))
    == "entry 1 at 0 ms would be refused: the lineup has 8.5 points, and its cap is 8.0"
}

test "one period's play is never counted in another" {
  var game = live_game()
  _ = enter(edit game, 600_000, :next_period)
  expect game.correct([insert(479_000, :whistle)]) fails :clash(Clash {
    id: 4,
    at: 600_000,
    refusal: :period_is_not_over,
  })
}

test "entries are kept in order of time and then id, and an id isn't used again" {
  var game = live_game()
  _ = enter(edit game, 5000, :whistle)
  _ = enter(edit game, 9000, :whistle)
  _ = game.correct([:strike(5), insert(5000, :goal(:home)), insert(4000, :possession(:away))])
  _ = game.correct([amend(4, 5000, penalty(home(1)))])
  _ = game.report(:whistle)
  expect game.entries().map(entry => entry.id) == [1, 2, 3, 7, 4, 6, 8]
}

test "an edit needs an entry that exists and a time that has come" {
  var game = live_game()
  _ = game.advance(1000)
  expect game.correct([each(:strike(4), amend(4, 0, :whistle))]) fails :no_such_entry(4)
  expect game.correct([:strike(3), :strike(3)]) fails :no_such_entry(3)

  at = each(-1, 1001)
  expect game.correct([each(insert(at, :whistle), amend(3, at, :whistle))]) fails :bad_time(at)
  expect game.correct([]).clocks == []
}
