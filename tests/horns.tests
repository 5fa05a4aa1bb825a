import ../rugby { Game }
import ../src/rules { Team }
import ./helpers {
  amend, away, classify, enter, horns, insert, left, lineup, live_game, penalty, ready_game,
  sample_circuit, sample_game, silenced, timeout,
}

test "a horn that a correction moves into the future stays silent, however it was moved" {
  var game = live_game()
  expect horns(game.advance(41_000)) == [(:shot, 40_000)]

  update = match each(0..3) {
    0 => game.correct([amend(3, 2000, :inbound(:home))])
    1 => game.correct([:strike(3), insert(2000, :inbound(:home))])
    else => game.correct([insert(9000, :whistle), insert(11_000, :inbound(:home))])
  }

  expect horns(update) == [] and left(game, :shot) == 1000
  later = game.advance(43_000)
  expect horns(later) == [] and silenced(later) == [(:shot, 42_000)]

  _ = game.report(:possession(:away))
  expect horns(game.advance(83_000)) == [(:shot, 83_000)]
}

test "after a false horn, the team that really had the ball still gets its own" {
  var game = live_game()
  expect horns(game.advance(41_000)) == [(:shot, 40_000)]

  _ = match each(0..3) {
    0 => game.correct([insert(35_000, :possession(:away))])
    1 => game.correct([insert(30_000, :goal(:home)), insert(35_000, :inbound(:away))])
    else => game.correct([insert(20_000, :possession(:away)), insert(35_000, :possession(:home))])
  }

  expect horns(game.advance(80_000)) == [(:shot, 75_000)]
}

test "an inbound that's given to the right team gets a horn of its own" {
  var game = live_game()
  _ = enter(edit game, 30_000, :whistle)
  _ = enter(edit game, 35_000, :inbound(:home))
  expect horns(game.advance(46_000)) == [(:shot, 45_000)]
  _ = game.correct([amend(5, 35_000, :inbound(:away))])
  expect horns(game.advance(80_000)) == [(:shot, 75_000)]
}

test "a missed timeout gets its horn, though the one before it was thought to have run out" {
  var game = live_game()
  _ = game.report(timeout(:home, 1))
  expect horns(game.advance(61_000)) == [(:timeout, 60_000)]
  _ = game.correct([insert(20_000, :inbound(:home)), insert(40_000, timeout(:away))])
  expect horns(game.advance(80_000)) == [(:timeout, 70_000)]
}

test "a missed possession that has already run out is shown" {
  var game = live_game()
  _ = game.advance(75_000)
  expect silenced(game.correct([insert(30_000, :possession(:away))])) == [(:shot, 70_000)]
}

test "a missed period gets its horn, though the one before it had a late one" {
  var game = ready_game()
  _ = enter(edit game, 300_000, :inbound(:home))
  expect horns(game.advance(781_000)).has((:period, 780_000))
  _ = game.correct([
    amend(3, 0, :inbound(:home)),
    insert(600_000, :next_period),
    insert(610_000, :inbound(:away)),
  ])

  expect horns(game.advance(1_100_000)) == [(:period, 1_090_000)]
}

test "a possession that's only moved, or given to the other team, keeps its old horn" {
  var game = live_game()
  _ = enter(edit game, 10_000, :possession(:away))
  expect horns(game.advance(51_000)) == [(:shot, 50_000)]

  _ = match each(0..4) {
    0 => game.correct([amend(4, 12_000, :possession(:away))])
    1 => game.correct([amend(4, 12_000, :possession(:home)), amend(3, 0, :inbound(:away))])
    2 => game.correct([insert(12_000, :possession(:away))])
    else => {
      _ = game.correct([insert(12_000, :possession(:home))])
      game.correct([:strike(4), amend(5, 12_000, :possession(:away))])
    }
  }

  update = game.advance(60_000)
  expect horns(update) == [] and silenced(update) == [(:shot, 52_000)]
}

test "replaying past horns neither sounds them nor mentions them" {
  var game = live_game()
  _ = game.advance(700_000)
  update = game.correct([amend(3, each(0, 2000), :inbound(:away))])
  expect horns(update) == [] and silenced(update) == []
  expect horns(game.advance(999_000)) == []
}

test "neither the period's horn nor the interval's is repeated" {
  var game = live_game()
  _ = game.advance(481_000)
  expect game.correct([amend(3, 2000, :inbound(:home))]).phase == :live

  update = game.advance(603_000)
  expect silenced(update) == [(:period, 482_000)] and horns(update) == [(:interval, 602_000)]
  _ = game.correct([amend(3, 4000, :inbound(:home))])
  expect silenced(game.advance(604_000)) == [(:interval, 604_000)]
}

test "a timeout that's made longer after its horn ends silently" {
  var game = live_game()
  _ = game.report(timeout(:home, 0))
  expect horns(game.advance(35_000)) == [(:timeout, 30_000)]
  expect game.correct([amend(4, 0, timeout(:home, 1))]).phase == :timeout
  expect silenced(game.advance(60_000)) == [(:timeout, 60_000)]
}

test "time that's put back and then played ends with a new horn" {
  var game = live_game()
  _ = game.advance(485_000)
  expect game.correct([insert(477_000, :whistle)]).phase == :stopped
  _ = enter(edit game, 500_000, :inbound(:home))
  expect horns(game.advance(503_000)) == [(:period, 503_000)]
}

test "an overdue horn is shown and not sounded, and isn't lost if that's corrected in turn" {
  var game = live_game()
  _ = enter(edit game, 39_000, :whistle)
  _ = game.advance(45_000)
  update = game.correct([:strike(4)])
  expect horns(update) == [] and silenced(update) == [(:shot, 40_000)]

  _ = game.correct([amend(3, 10_000, :inbound(:home))])
  expect horns(game.advance(50_000)) == [(:shot, 50_000)]
}

test "a timeout that's struck didn't run out" {
  var game = live_game()
  _ = game.report(timeout(:home))
  _ = enter(edit game, 35_000, timeout(:away))
  expect silenced(game.correct([:strike(5)])) == []
}

test "an overdue horn isn't shown again by a correction that has nothing to do with it" {
  var game = live_game()
  _ = enter(edit game, 1000, :whistle)
  _ = game.advance(35_000)
  expect silenced(game.correct([amend(4, 20_000, timeout(:home))])) == []
  expect silenced(game.correct([amend(4, 1000, timeout(:home))])) == [(:timeout, 31_000)]

  _ = game.report(timeout(:away))
  expect silenced(game.correct([:strike(5)])) == []
}

test "an overdue horn is shown even if its clock has been reset since" {
  var game = live_game()
  _ = enter(edit game, 30_000, :possession(:away))
  _ = enter(edit game, 45_000, :goal(:home))
  expect silenced(game.correct([:strike(4)])) == [(:shot, 40_000)]
}

test "an overdue horn is shown even if a later possession has had a horn of its own" {
  var game = live_game()
  _ = enter(edit game, 30_000, :possession(:away))
  _ = enter(edit game, 45_000, :goal(:home))
  _ = enter(edit game, 50_000, :inbound(:away))
  expect horns(game.advance(95_000)) == [(:shot, 90_000)]

  // Without the turnover, home's shot clock ran out five seconds before its goal.
  expect silenced(game.correct([:strike(4)])) == [(:shot, 40_000)]
}

test "an interval that's moved to begin at the very time of its old horn is a new one" {
  var game = live_game()
  _ = game.advance(600_000)
  delay = each(119_999, 120_000)
  _ = game.correct([amend(3, delay, :inbound(:home))])
  expect horns(game.advance(720_000)) == if delay == 120_000 { [(:interval, 720_000)] } else { [] }
}

// A foul gave home a full shot clock, which entry 5 started at 30 s. Its horn has just sounded.
fn game_with_horn_after_foul() -> Game {
  var game = sample_game()
  _ = enter(edit game, 20_000, penalty(away(6)))
  _ = enter(edit game, 30_000, :inbound(:home))
  expect horns(game.advance(71_000)) == [(:shot, 70_000)]
  game
}

test "the next possession gets its horn though the inbound after a foul is moved" {
  var game = game_with_horn_after_foul()
  _ = game.correct([insert(65_000, :possession(:away))])
  _ = game.advance(72_000)
  _ = game.correct([amend(5, 31_000, :inbound(:home))])
  expect horns(game.advance(110_000)) == [(:shot, 105_000)]
}

test "the next possession gets its horn if the inbound is moved, but not if it's entered anew" {
  var game = sample_game()
  expect horns(game.advance(51_000)) == [(:shot, 50_000)]
  _ = game.correct([insert(45_000, :possession(:away))])
  _ = game.advance(52_000)

  var anew = copy game
  _ = anew.correct([:strike(3), insert(11_000, :inbound(:home))])
  update = anew.advance(90_000)
  expect horns(update) == [] and silenced(update) == [(:shot, 85_000)]

  _ = game.correct([amend(3, 11_000, :inbound(:home))])
  expect horns(game.advance(90_000)) == [(:shot, 85_000)]
}

test "the inbound after a foul keeps its old horn when it's moved, whoever it's given to" {
  var game = game_with_horn_after_foul()
  _ = game.correct([amend(5, 33_000, :inbound(each(Team.all)))])
  update = game.advance(80_000)
  expect horns(update) == [] and silenced(update) == [(:shot, 73_000)]
}

test "a period's horn isn't repeated once an earlier period has been filled in" {
  var game = ready_game(sample_circuit)
  _ = enter(edit game, 1_000_000, :inbound(:home))
  expect horns(game.advance(1_481_000)).has((:period, 1_480_000))
  _ = game.correct([insert(10_000, :inbound(:home)), insert(900_000, :next_period)])
  _ = game.advance(1_482_000)

  _ = match each(0..2) {
    0 => game.correct([amend(3, 1_005_000, :inbound(:home))])
    else => game.correct([insert(1_200_000, :whistle), insert(1_205_000, :inbound(:home))])
  }

  update = game.advance(1_490_000)
  expect horns(update) == [] and silenced(update) == [(:period, 1_485_000)]
}

// Entry 3 reclassifies someone on the bench at 10 s, and home inbounds at the same time.
fn game_with_class_at_inbound() -> Game {
  var game = ready_game(sample_circuit)
  _ = enter(edit game, 10_000, classify(away(5), 6))
  _ = game.report(:inbound(:home))
  expect horns(game.advance(51_000)) == [(:shot, 50_000)]
  game
}

test "mending a bench player's points doesn't lose the next possession's horn" {
  var game = game_with_class_at_inbound()
  _ = game.correct([insert(45_000, :possession(:away))])
  _ = game.advance(52_000)
  _ = game.correct([amend(3, 10_000, classify(away(5), 4))])
  expect horns(game.advance(90_000)) == [(:shot, 85_000)]
}

test "striking a bench player's points doesn't hide an overdue horn" {
  var game = game_with_class_at_inbound()
  _ = game.advance(70_000)
  _ = game.correct([:strike(3)])
  _ = game.advance(71_000)
  expect silenced(game.correct([insert(25_000, :possession(:away))])) == [(:shot, 65_000)]
}

test "mending a starting lineup doesn't lose the next possession's horn" {
  var game = live_game(sample_circuit)
  expect horns(game.advance(41_000)) == [(:shot, 40_000)]
  _ = game.correct([insert(35_000, :possession(:away))])
  _ = game.advance(42_000)
  _ = game.correct([amend(2, 0, lineup(:away, [1, 3, 5, 7]))])
  expect horns(game.advance(80_000)) == [(:shot, 75_000)]
}

test "mending a substitution in a timeout doesn't lose the next timeout's horn" {
  var game = sample_game()
  _ = enter(edit game, 20_000, timeout(:home, 1))
  _ = game.report(lineup(:home, [1, 3, 5, 7]))
  expect horns(game.advance(81_000)) == [(:timeout, 80_000)]
  _ = game.correct([insert(40_000, :inbound(:home)), insert(70_000, timeout(:away))])
  _ = game.advance(82_000)
  _ = game.correct([amend(5, 20_000, lineup(:home, [1, 4, 5, 6]))])
  expect horns(game.advance(110_000)) == [(:timeout, 100_000)]
}

test "a horn goes back to the timeout that raised the shot clock, and to no other at that time" {
  var game = live_game()
  _ = enter(edit game, 30_000, timeout(:home))
  for event in [:inbound(:home), timeout(:home), :inbound(:home)] { _ = game.report(event) }
  expect horns(game.advance(46_000)) == [(:shot, 45_000)]

  id = each(4, 6)
  _ = game.correct([insert(44_000, :possession(:away)), amend(id, 30_000, timeout(:home, 1))])
  expect horns(game.advance(90_000)) == if id == 4 { [] } else { [(:shot, 84_000)] }
}
