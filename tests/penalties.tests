import ../rugby { Game }
import ../src/events { Excess }
import ../src/rules { PenaltyRule, Player, ReleaseRule, Rules }
import ./helpers {
  away, circuit, common, enter, home, left, lineup, live_game, major, penalty, roster, short,
  timeout,
}

test "penalty time runs only while the game clock runs" {
  var game = live_game()
  update = enter(edit game, 10_000, penalty(away(6)))
  expect update.confined == [away(6)] and update.phase == :stopped

  _ = enter(edit game, 100_000, :inbound(:home))
  _ = enter(edit game, 120_000, timeout(:home))
  _ = enter(edit game, 200_000, :inbound(:home))
  expect left(game, :penalty(away(6))) == 40_000
  expect game.advance(239_999).released == []
  expect game.advance(240_000).released == [away(6)] and left(game, :penalty(away(6))) is none
  expect game.advance(250_000).released == []
}

test "a penalty carries over an interval, however late the tick" {
  var game = live_game()
  _ = enter(edit game, 470_000, penalty(home(1)))
  _ = game.report(:inbound(:away))
  expect game.advance(900_000).released == []
  _ = game.report(:next_period)
  expect left(game, :penalty(home(1))) == 50_000
}

// Home's 1 is in the box too, and home scores.
fn released_by_goal(rule: ReleaseRule, first_kind: Int, second_kind: Int) -> List<Player> {
  var game = live_game(Rules { ..circuit, goal_releases: rule })
  for foul in [
    penalty(home(1), short),
    penalty(away(7), first_kind),
    penalty(away(2), second_kind),
  ] {
    _ = game.report(foul)
  }

  game.report(:goal(:home)).released
}

test released_by_goal {
  :first_penalized, common, short  => [away(7)]
  :first_penalized, major, common  => [away(2)]
  :first_penalized, major, major   => []
  :least_time_left, common, short  => [away(2)]
  :least_time_left, common, common => [away(7)]
  :nobody, common, common          => []
}

test "a second penalty waits for the first, and a goal ends only one" {
  var game = live_game()
  _ = game.report(penalty(away(6)))
  expect game.report(penalty(away(6))).confined == []
  _ = game.report(:inbound(:home))

  expect enter(edit game, 10_000, :goal(:home)).released == []
  expect left(game, :penalty(away(6))) == 60_000
  expect game.report(:goal(:home)).released == [away(6)]
}

test "the least time left is that of the penalty being served" {
  var game = live_game(Rules { ..circuit, goal_releases: :least_time_left })
  for _ in 0..2 { _ = game.report(penalty(away(6))) }
  _ = game.report(:inbound(:home))
  _ = enter(edit game, 50_000, penalty(away(2), short))

  expect game.report(:goal(:home)).released == []
  expect left(game, :penalty(away(6))) == 60_000 and left(game, :penalty(away(2))) == 30_000
}

test "a goal can't end a penalty that's waiting behind a major" {
  var game = live_game()
  for kind in [major, common] { _ = game.report(penalty(away(6), kind)) }
  _ = game.report(:goal(:home))
  expect left(game, :penalty(away(6))) == 240_000

  _ = game.report(:inbound(:away))
  expect game.advance(180_000).released == []
  expect game.report(:goal(:home)).released == [away(6)]
}

test "a player in the box can't just be left out, and still counts toward the cap" {
  var game = live_game()
  _ = game.report(penalty(away(7)))
  expect game.report(lineup(:away, [1, 2, 5, 6])) fails :in_penalty_box(7)
  expect game.report(lineup(:away, [1, 3, 6, 7])) fails :over_cap(Excess { total: 17, cap: 16 })
  _ = game.report(lineup(:away, [1, 3, 5, 7]))
  _ = game.report(lineup(:home, [1, 2, 5, 6]))
}

fn shot_clock_after_foul(player: Player, kind: Int) -> Int? {
  var game = live_game()
  _ = enter(edit game, 10_000, penalty(player, kind))
  left(game, :shot)
}

test shot_clock_after_foul {
  away(1), common => some(40_000)
  away(1), short  => some(30_000)
  home(1), common => some(30_000)
}

test "a penalty needs a player in the lineup and a kind in the rules" {
  var game = live_game()
  expect game.report(penalty(home(3))) fails :not_in_lineup(3)
  kind = each(-1, 3)
  expect game.report(penalty(home(1), kind)) fails :unknown_kind(kind)
  expect game.board().phase == :live

  instant = PenaltyRule { length_ms: 0, ends_on_goal: true }
  expect Game(Rules { ..circuit, penalties: [instant] }, roster, roster) fails :zero_length
}
