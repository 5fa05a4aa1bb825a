import ../rugby { Game }
import ../src/board { Reading }
import ../src/events { Excess }
import ../src/logbook { Clash }
import ../src/rules { Player, Rules, Team }
import ./helpers {
  amend, away, circuit, classify, enter, half_over, home, horns, insert, left, lineup, live_game,
  penalty, roster, sample_circuit, sample_game, side_of, timeout,
}

// The half points of each athlete on the board who differs from the roster that the game began
// with.
fn changed(game: Game) -> List<(Player, u8)> {
  board = game.board()
  Team.all.flat_map(team => {
    side_of(board, team).roster
      .filter(athlete => not roster.has(athlete))
      .map(athlete => (Player { team, number: athlete.number }, athlete.half_points))
  })
}

test "a substitution is judged by the new points, for that team alone" {
  var game = sample_game()
  _ = enter(edit game, 20_000, :whistle)
  _ = enter(edit game, 21_000, classify(away(5), 6))
  expect enter(edit game, 22_000, lineup(:away, [1, 3, 5, 7])) fails :over_cap(half_over)
  _ = enter(edit game, 23_000, lineup(:home, [1, 3, 5, 7]))
  expect changed(game) == [(away(5), 6)]
}

test "play goes on when an athlete on court is reclassified" {
  var game = sample_game()
  expect enter(edit game, 20_000, classify(away(7), 6)).clocks == []
  expect game.advance(25_000).clocks == [
    Reading { clock: :game, left_ms: 465_000, is_running: true },
    Reading { clock: :shot, left_ms: 25_000, is_running: true },
  ]

  _ = enter(edit game, 30_000, :whistle)
  _ = enter(edit game, 31_000, lineup(:away, [1, 3, 6, 7]))
}

test "the latest classification is the one that counts" {
  var game = sample_game()
  _ = enter(edit game, 20_000, :whistle)
  _ = enter(edit game, 21_000, lineup(:away, [1, 2, 3, 7]))
  _ = enter(edit game, 22_000, classify(away(3), 5))
  expect enter(edit game, 23_000, lineup(:away, [1, 3, 4, 7])) fails :over_cap(half_over)
  _ = enter(edit game, 24_000, classify(away(3), 3))
  _ = enter(edit game, 25_000, lineup(:away, [1, 3, 4, 7]))
  expect changed(game) == []
}

test "a reclassification that a lineup relies on can be amended, but not struck" {
  var game = sample_game()
  _ = enter(edit game, 20_000, :whistle)
  _ = enter(edit game, 21_000, classify(away(5), 4))
  _ = enter(edit game, 22_000, lineup(:away, [2, 3, 5, 7]))

  _ = game.advance(23_000)
  clash = Clash { id: 6, at: 22_000, refusal: :over_cap(half_over) }
  expect game.correct([:strike(5)]) fails :clash(clash)
  _ = game.correct([amend(5, 21_000, classify(away(5), 3))])
  expect changed(game) == [(away(5), 3)]
}

test "a reclassified athlete keeps their allowance" {
  var game = sample_game()
  _ = enter(edit game, 20_000, :whistle)
  _ = enter(edit game, 21_000, classify(away(8), 5))
  _ = enter(edit game, 22_000, lineup(:away, [1, 4, 7, 8]))
  excess = Excess { total: 18, cap: 17 }
  expect enter(edit game, 23_000, lineup(:away, [1, 5, 7, 8])) fails :over_cap(excess)
}

test "a number that isn't on the roster can't be reclassified" {
  var game = sample_game()
  expect enter(edit game, 20_000, classify(away(9), 4)) fails :not_on_roster(9)
  expect changed(game) == []
}

test "any points that a roster could give are taken, even before the first lineup" {
  var game = Game(sample_circuit, roster, roster)
  half_points: u8 = each(0, 5, 255)
  _ = game.report(classify(home(5), half_points))
  expect game.board().home.roster[4].half_points == half_points and game.entries().size == 1
}

test "an athlete in the box or disqualified is reclassified, and a timeout runs on" {
  var game = sample_game()
  _ = enter(edit game, 20_000, each(penalty(away(6)), :ejection(away(6))))
  _ = game.report(timeout(:home))

  var board = game.board()
  board.away.roster[5].half_points = 2
  _ = game.report(classify(away(6), 2))
  expect game.board() == board and horns(game.advance(60_000)) == [(:timeout, 50_000)]
}

test "a reclassification is taken in an interval, but not once the game is over" {
  var game = live_game(Rules { ..circuit, periods: 1 })
  expect enter(edit game, 480_000, classify(away(5), 6)).phase is :interval
  _ = game.report(:goal(:home))
  expect game.report(classify(away(5), 5)) fails :game_is_over
}

test "a reclassification that would put the lineup over the cap waits for one that fits" {
  var game = sample_game()
  raise = classify(away(6), 7)
  expect enter(edit game, 20_000, raise) fails :would_exceed_cap(half_over)
  expect changed(game) == [] and game.board().phase is :live

  _ = enter(edit game, 21_000, :whistle)
  _ = enter(edit game, 22_000, lineup(:away, [1, 3, 5, 6]))
  _ = enter(edit game, 23_000, raise)
  expect changed(game) == [(away(6), 7)]

  // Nor can a correction leave the first lineup over the cap.
  clash = Clash { id: 6, at: 23_000, refusal: :would_exceed_cap(half_over) }
  expect game.correct([:strike(5)]) fails :clash(clash)
  expect game.correct([insert(15_000, raise)]) fails :clash(Clash { id: 7, .. })
}

test "an inserted reclassification leaves earlier lineups standing, and judges later ones" {
  var game = sample_game()
  _ = enter(edit game, 20_000, :whistle)
  _ = enter(edit game, 21_000, lineup(:away, [1, 3, 5, 7]))
  _ = enter(edit game, 22_000, lineup(:away, [1, 2, 6, 7]))

  raise = classify(away(5), 6)
  clash = Clash { id: 5, at: 21_000, refusal: :over_cap(half_over) }
  expect game.correct([insert(20_000, raise)]) fails :clash(clash)
  _ = game.correct([insert(22_000, raise)])
  expect changed(game) == [(away(5), 6)]
  _ = game.correct([:strike(7)])
  expect changed(game) == []
}

// Away 5 is standing in for 6, in a lineup that's counted as exactly 8.0.
fn game_with_a_stand_in() -> Game {
  var game = sample_game()
  _ = enter(edit game, 20_000, penalty(away(6)))
  _ = enter(edit game, 21_000, lineup(:away, [1, 2, 7, 5], [(5, 6)]))
  game
}

// The number and the half points that the first away stand-in is counted with.
fn counted_with(game: Game) -> (Int, u8) {
  athlete = game.board().away.stand_ins[0].counted_as
  (athlete.number, athlete.half_points)
}

test "a stand-in is compared with the replaced player's present points" {
  var game = game_with_a_stand_in()
  _ = enter(edit game, 22_000, classify(away(6), 4))
  expect counted_with(game) == (5, 5) and left(game, :penalty(away(5))) == 60_000
  _ = enter(edit game, 23_000, lineup(:away, [1, 3, 5, 7]))
}

test "a stand-in's own points count once they're as high, and the other team's never do" {
  var game = game_with_a_stand_in()
  for event in [classify(home(6), 1), classify(away(5), 1)] { _ = game.report(event) }
  expect counted_with(game) == (6, 6)
  _ = game.report(classify(away(5), 6))
  expect counted_with(game) == (5, 6)
}

test "a stand-in is compared with everyone they've replaced, whoever was highest before" {
  var game = game_with_a_stand_in()
  _ = game.report(lineup(:away, [1, 2, 7, 3], [(3, 5)]))
  _ = game.report(classify(away(6), 2))
  expect counted_with(game) == (5, 5)

  // A tie goes to the latest to have served.
  _ = game.report(classify(away(6), 5))
  expect counted_with(game) == (5, 5)
  _ = game.report(classify(away(6), 6))
  expect counted_with(game) == (6, 6)
}

test "a replaced player can't take the lineup over the cap through their stand-in" {
  var game = game_with_a_stand_in()
  board = game.board()
  raise = classify(away(6), 7)
  expect game.report(raise) fails :would_exceed_cap(half_over)
  expect game.board() == board

  expect game.report(:goal(:home)).released == [away(5)]
  _ = game.report(raise)
  expect changed(game) == [(away(6), 7)]
}
