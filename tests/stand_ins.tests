import ../rugby { Game }
import ../src/events { Excess, Refusal, StandIn }
import ../src/logbook { Clash }
import ../src/rules { Rules }
import ./helpers {
  amend, away, circuit, common, enter, fouls, half_over, home, left, lineup, live_game, major,
  penalty, sample_game, short,
}

test "a stand-in keeps the replaced player's place in the order for a goal" {
  var game = sample_game()
  _ = enter(edit game, 20_000, penalty(away(6)))
  _ = enter(edit game, 25_000, :inbound(:home))
  _ = enter(edit game, 30_000, penalty(away(7)))
  _ = enter(edit game, 31_000, lineup(:away, [1, 2, 7, 5], [(5, 6)]))
  _ = enter(edit game, 35_000, :inbound(:home))
  expect enter(edit game, 40_000, :goal(:home)).released == [away(5)]
  expect left(game, :penalty(away(7))) == 55_000
}

test "a stand-in serves each penalty as its kind says, and the other team's are left alone" {
  var game = live_game(Rules { ..circuit, goal_releases: each(:first_penalized, :least_time_left) })
  for kind in [short, major, common] { _ = game.report(penalty(away(6), kind)) }
  _ = game.report(penalty(home(6)))

  // Number 2 comes from the court.
  expect game.report(lineup(:away, [1, 2, 7], [(2, 6)])).confined == [away(2)]
  expect left(game, :penalty(away(2))) == 270_000 and left(game, :penalty(home(6))) == 60_000
  for _ in 0..2 {
    _ = game.report(:goal(:home))
    expect left(game, :penalty(away(2))) == 240_000
  }
}

test "a disqualified player's time is served by a stand-in" {
  var game = sample_game()
  _ = enter(edit game, 20_000, penalty(away(7), major))
  _ = enter(edit game, 25_000, :inbound(:home))
  expect enter(edit game, 35_000, penalty(away(7), major)).disqualified == [away(7)]
  expect left(game, :penalty(away(7))) == 350_000

  expect enter(edit game, 40_000, :inbound(:home)) fails :disqualified_in_lineup(away(7))
  expect enter(edit game, 41_000, lineup(:away, [1, 2, 6, 7])) fails :disqualified(7)
  expect enter(edit game, 42_000, lineup(:away, [1, 2, 5, 6])) fails :in_penalty_box(7)
  expect enter(edit game, 43_000, lineup(:away, [1, 2, 6, 5], [(5, 7)])).confined == [away(5)]
  expect left(game, :penalty(away(5))) == 350_000
  expect fouls(game, away(7)) == [0, 2] and fouls(game, away(5)) == [0, 0]

  _ = enter(edit game, 45_000, :inbound(:home))
  expect game.advance(394_999).released == [] and game.advance(395_000).released == [away(5)]
  _ = enter(edit game, 400_000, :whistle)
  expect enter(edit game, 401_000, lineup(:away, [1, 2, 5, 7])) fails :disqualified(7)
}

fn game_with_6_and_7_in_the_box() -> Game {
  var game = sample_game()
  _ = enter(edit game, 20_000, penalty(away(6)))
  _ = enter(edit game, 21_000, penalty(away(7)))
  game
}

fn refusal_of(numbers: [Int], stand_ins: [(Int, Int)]) -> Refusal? {
  var game = game_with_6_and_7_in_the_box()
  before = copy game
  _ = game.report(lineup(:away, numbers, stand_ins)) catch refusal {
    expect game.board() == before.board() and game.entries() == before.entries()
    return refusal
  }

  none
}

test refusal_of {
  [1, 6, 7, 2], [(2, 3)]         => some(:not_in_penalty_box(3))
  [1, 6, 7, 2], [(2, 6)]         => some(:stays_in_lineup(6))
  [1, 2, 6, 7], [(6, 6)]         => some(:stays_in_lineup(6))
  [1, 2, 3, 7], [(7, 6)]         => some(:stand_in_has_time(7))
  [1, 2, 3, 7], [(4, 6)]         => some(:stand_in_not_in_lineup(4))
  [1, 2, 3, 7], [(2, 6), (3, 6)] => some(:two_stand_ins(6))
  [1, 2, 3, 4], [(3, 6), (3, 7)] => some(:stands_in_twice(3))
  [1, 2, 3, 4], [(3, 6)]         => some(:in_penalty_box(7))
  [1, 2, 9, 7], [(9, 6)]         => some(:not_on_roster(9))
  [1, 5, 7], [(5, 6)]            => some(:wrong_lineup_size)
  [1, 2, 5, 7], [(5, 6)]         => none
}

test "a wrong goal is mended by naming the substitute as a stand-in in the same correction" {
  var game = sample_game()
  _ = enter(edit game, 20_000, penalty(away(6)))
  _ = enter(edit game, 25_000, :inbound(:home))
  _ = enter(edit game, 35_000, :goal(:home))
  _ = enter(edit game, 40_000, :inbound(:away))
  _ = enter(edit game, 45_000, :whistle)
  _ = enter(edit game, 46_000, lineup(:away, [1, 2, 5, 7]))

  _ = game.advance(50_000)
  goal = amend(6, 35_000, :goal(:away))
  expect game.correct([goal]) fails :clash(Clash { id: 9, at: 46_000, refusal: :in_penalty_box(6) })

  _ = game.advance(51_000)
  update = game.correct([goal, amend(9, 46_000, lineup(:away, [1, 2, 7, 5], [(5, 6)]))])
  expect update.confined == [away(5)] and left(game, :penalty(away(5))) == 45_000
  expect (game.board().home.score, game.board().away.score) == (0, 1)
}

fn away_stand_ins(game: Game) -> List<(Int, List<Int>)> {
  game.board().away.stand_ins.map(cover => (cover.number, copy cover.replaced))
}

test "a replaced player waits until the stand-in leaves the box, and no longer" {
  var game = live_game()
  _ = game.report(penalty(away(6)))
  _ = game.report(lineup(:away, [1, 2, 5, 7], [(5, 6)]))
  expect game.report(lineup(:away, [1, 2, 6, 7], [(6, 5)])) fails :waits_for_stand_in(_)
  expect game.report(lineup(:away, [1, 2, 5, 7], [(5, 6)])) fails :not_in_penalty_box(6)
  _ = game.report(lineup(:home, [1, 2, 5, 6]))

  // The time that 5 took over has been served, but not their own.
  _ = game.report(penalty(away(5), short))
  _ = game.report(:inbound(:home))
  _ = enter(edit game, 60_000, :whistle)
  expect game.report(lineup(:away, [1, 2, 5, 6])) fails :waits_for_stand_in(_)
  expect away_stand_ins(game) == [(5, [6])] and fouls(game, away(5)) == [0, 0, 1]

  // Going straight back to the box doesn't make 5 a stand-in again.
  _ = game.report(:inbound(:home))
  _ = enter(edit game, each(89_999, 90_000), :goal(:home))
  _ = game.report(penalty(away(5)))
  expect away_stand_ins(game) == []
  _ = game.report(lineup(:away, [1, 2, 5, 6]))
}

test "two players are replaced at once, and then one of their stand-ins" {
  var game = game_with_6_and_7_in_the_box()
  update = enter(edit game, 25_000, lineup(:away, [1, 2, 3, 4], [(3, 6), (4, 7)]))
  expect update.released == [away(6), away(7)] and update.confined == [away(3), away(4)]
  expect left(game, :penalty(away(each(3, 4)))) == 60_000

  _ = enter(edit game, 26_000, lineup(:away, [1, 2, 4, 5], [(5, 3)]))
  expect away_stand_ins(game) == [(4, [7]), (5, [6, 3])]
  expect game.board().away.stand_ins.map(cover => cover.counted_as.half_points) == [7, 6]

  replaces = each(3, 6)
  wait = StandIn { number: 5, replaces }
  expect enter(edit game, 27_000, lineup(:away, [1, replaces, 4, 5])) fails :waits_for_stand_in(
    wait
  )
}

test "striking a stand-in's substitution puts the replaced player back in the box" {
  var game = game_with_6_and_7_in_the_box()
  _ = game.report(lineup(:away, [1, 2, 5, 7], [(5, 6)]))
  update = game.correct([:strike(6)])
  expect update.released == [away(5)] and update.confined == [away(6)]
  expect away_stand_ins(game) == []
}

test "a stand-in is counted with the replaced player's points until they leave the box" {
  var game = sample_game()
  _ = enter(edit game, 20_000, penalty(away(6)))
  _ = enter(edit game, 25_000, :inbound(:home))
  _ = enter(edit game, 35_000, :whistle)
  update = enter(edit game, 36_000, lineup(:away, [1, 2, 7, 5], [(5, 6)]))
  expect update.released == [away(6)] and update.confined == [away(5)]
  expect left(game, :penalty(away(5))) == 50_000

  expect enter(edit game, 37_000, lineup(:away, [1, 3, 5, 7])) fails :over_cap(half_over)
  expect enter(edit game, 38_000, lineup(:away, [1, 2, 5, 6])) fails :waits_for_stand_in(_)
  _ = enter(edit game, 40_000, :inbound(:home))
  expect enter(edit game, 50_000, :goal(:home)).released == [away(5)]
  _ = enter(edit game, 51_000, lineup(:away, [1, 3, 5, 7]))
  _ = enter(edit game, 52_000, lineup(:away, [1, 2, 6, 7]))
  expect fouls(game, away(6)) == [1, 0] and fouls(game, away(5)) == [0, 0]
}

test "a stand-in's allowance doesn't make room" {
  var game = sample_game()
  _ = enter(edit game, 20_000, :whistle)
  _ = enter(edit game, 21_000, lineup(:away, [1, 4, 5, 6]))
  _ = enter(edit game, 22_000, penalty(away(4)))
  expect enter(edit game, 23_000, lineup(:away, [2, 5, 6, 8], [(8, 4)])) fails :over_cap(half_over)
  _ = enter(edit game, 24_000, lineup(:away, [1, 5, 6, 8], [(8, 4)]))
}

// The first athlete is penalized, and each of the others stands in for the one before. Returns the
// number of the one that the last is counted as.
fn last_is_counted_as(chain: [Int]) -> Int {
  var game = live_game()
  _ = game.report(:whistle)
  _ = game.report(lineup(:away, [1, 2, chain[0]]))
  _ = game.report(penalty(away(chain[0])))
  for at in 1..chain.size {
    _ = game.report(lineup(:away, [1, 2, chain[at]], [(chain[at], chain[at - 1])]))
  }

  game.board().away.stand_ins[0].counted_as.number
}

// Numbers 3 and 8 use as much of the cap as each other.
test last_is_counted_as {
  [4, 7]    => 7
  [3, 8]    => 8
  [8, 3]    => 3
  [7, 4, 5] => 7
  [4, 6, 5] => 6
}

test "after a tie, the next stand-in is compared with what the last was counted as" {
  var game = live_game()
  _ = game.report(:whistle)
  _ = game.report(lineup(:away, [3, 4, 5]))
  _ = game.report(penalty(away(3)))
  _ = game.report(lineup(:away, [8, 4, 5], [(8, 3)]))

  // Number 1 has 8's 2.0 points, and the allowance with them.
  excess = Excess { total: 19, cap: 17 }
  expect game.report(lineup(:away, [1, 2, 6, 7], [(1, 8)])) fails :over_cap(excess)
}
