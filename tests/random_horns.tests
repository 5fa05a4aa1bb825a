// Checks in random games that corrections neither lose a horn nor repeat one. These tests don't use
// the model, or the library's idea of an old horn.
import random
import ../rugby { Game }
import ../src/board { Board }
import ../src/clocks { Horn }
import ../src/events { Event }
import ../src/logbook { Edit }
import ../src/rules { Rules, Team }
import ./generators { random_edit, random_event, random_mend, random_rules }
import ./helpers { enter, horns, insert, left, ready_game }

// The horns of any possession, timeout or period that an event brought to an end.
fn ended_by(event: Event, before: Board, after: Board) -> List<Horn> {
  var ended = List<Horn>()
  if after.possession != before.possession { ended.push(:shot) }
  if event is :timeout(_) { ended.push(:timeout) }
  if after.period != before.period { ended.extend([Horn.period, Horn.interval]) }
  ended
}

// Some play that a table has missed: the edits that insert it, the horns of whatever it brought to
// an end, and the time of its last event.
data Stretch { missed: List<Edit> = [], ended: Set<Horn> = Set(), later: Int }

// Enters a few events, all after `now`.
fn play_stretch(edit rng: random.Rng, edit truth: Game, now: Int) -> Stretch {
  var stretch = Stretch { later: now }
  for _ in 0..rng.below(6) {
    stretch.later += 1 + rng.below(2)
    event = random_event(edit rng)
    before = truth.board()
    _ = enter(edit truth, stretch.later, event) catch _ { continue }
    stretch.missed.push(insert(stretch.later, event))
    stretch.ended.extend(ended_by(event, before, truth.board()))
  }

  stretch
}

// One table enters everything, and another misses a stretch of play, sounds some false horns, and
// then inserts what it missed.
test "a table that catches up sounds each horn that it hasn't already" (seed: Int) {
  var rng = random.new(seed)
  var attentive = ready_game(random_rules(edit rng)), now = 0
  for _ in 0..100 {
    now += rng.below(3)
    _ = enter(edit attentive, now, random_event(edit rng)) catch _ { continue }

    var truth = copy attentive, distracted = copy attentive
    Stretch { missed, ended, later } = play_stretch(edit rng, edit truth, now)
    heard = distracted.advance(later).horns.filter(early => not ended.has(early.horn))
    _ = distracted.correct(missed)
    expect distracted.advance(later + 99).horns == truth.advance(later + 99).horns.filter(due => {
      not heard.any(early => early.horn == due.horn and early.at > due.started_at)
    })
  }
}

// The table has also got something wrong before the stretch that it misses.
test "whatever began in missed play gets its horn, though earlier entries are mended" (seed: Int) {
  var rng = random.new(seed)
  var game = ready_game(Rules { ..random_rules(edit rng), periods: 99 }), now = 0
  for _ in 0..100 {
    now += rng.below(3)
    _ = enter(edit game, now, random_event(edit rng)) catch _ { continue }

    mend = random_mend(edit rng, game.entries(), now)
    var truth = copy game, distracted = copy game
    _ = truth.correct([mend]) catch _ { continue }
    Stretch { missed, ended, later } = play_stretch(edit rng, edit truth, now)

    noticed = later + rng.below(4)
    _ = truth.advance(noticed)
    _ = distracted.advance(noticed)
    _ = distracted.correct([mend] + missed)
    expect distracted.advance(later + 99).horns.filter(due => ended.has(due.horn))
      == truth.advance(later + 99).horns.filter(due => ended.has(due.horn))
  }
}

// A missed turnover that leaves the shot clock as it was doesn't make its horn a new one.
test "time that's put back repeats no shot horn, whatever turnover is inserted" (seed: Int) {
  var rng = random.new(seed)
  var game = ready_game(Rules { ..random_rules(edit rng), period_ms: 999 })
  for now in 1..300 {
    _ = game.advance(now)
    if game.board().phase is :live and left(game, :shot) == 1 {
      turnover = insert(now - rng.below(min(now, 12)), :possession(Team.all[rng.below(2)]))
      check_put_back(game, now, turnover)
    }

    if rng.below(2) == 0 {
      _ = game.report(random_event(edit rng)) catch _ { continue }
    }
  }
}

// The shot clock has 1 ms left at `now`.
fn check_put_back(game: Game, now: Int, turnover: Edit) {
  var early = copy game, late = copy game
  _ = early.correct([turnover])
  if left(early, :shot) != 1 { return }

  team = early.board().possession else panic("a live ball is someone's")
  expect horns(late.advance(now + 1)) == [(:shot, now + 1)]
  _ = late.correct([turnover, insert(now - 1, :whistle), insert(now, :inbound(team))]) catch _ {
    return
  }

  expect late.advance(now + 2).horns == []
}

// The scoreboard was started late. Whatever number the period turns out to have, a correction has
// to leave the hall with the same horns to hear.
test "filling in earlier periods neither repeats a horn nor loses one" (seed: Int) {
  var rng = random.new(seed)
  var game = ready_game(Rules { ..random_rules(edit rng), periods: 99 }), now = 200
  var earlier = List<Edit>()
  for period in 0..=rng.below(3) {
    earlier.extend([insert(50 * period, :inbound(:home)), insert(50 * period + 45, :next_period)])
  }

  for _ in 0..60 {
    _ = enter(edit game, now, random_event(edit rng)) catch _ { continue }
    now += rng.below(6)
    _ = game.advance(now)

    // The first two entries are the lineups, which the earlier periods need.
    change = random_edit(edit rng, game.entries()[2..], now, random_event(edit rng))
    var unfilled = copy game, filled = copy game
    _ = unfilled.correct([change]) catch _ { continue }
    _ = filled.correct(earlier)
    _ = filled.correct([change])
    expect horns(filled.advance(now + 99)) == horns(unfilled.advance(now + 99))
  }
}
