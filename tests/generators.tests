// Draws the rules, events and edits of random games. Their clocks are a few milliseconds long, so
// that ties are common.
import random
import ../src/events { Event }
import ../src/logbook { Edit, Entry }
import ../src/rules { PenaltyRule, Player, ReleaseRule, Rules, Team, TimeoutRule }
import ./helpers { amend, circuit, classify, insert, lineup, penalty, timeout }
import ./model { Model }

pub fn random_rules(edit rng: random.Rng) -> Rules {
  Rules {
    ..circuit,
    periods: u8(1 + rng.below(4)),
    period_ms: u32(10 + rng.below(30)),
    overtime_ms: u32(rng.below(3) * 6),
    interval_ms: u32(rng.below(4)),
    halftime_ms: u32(rng.below(7)),
    shot_clock_ms: u32(3 + rng.below(4)),
    shot_floor_ms: u32(rng.below(4)),
    timeouts: [
      TimeoutRule { length_ms: 2, per_game: 3, per_overtime: 1 },
      TimeoutRule { length_ms: 5, per_game: 2 },
    ],
    penalties: [
      PenaltyRule { length_ms: 7, ends_on_goal: true, resets_shot_clock: true },
      PenaltyRule { length_ms: 6, ends_on_goal: false },
      PenaltyRule { length_ms: 3, ends_on_goal: true },
    ],
    goal_releases: ReleaseRule.all[rng.below(3)],
  }
}

pub fn random_event(edit rng: random.Rng) -> Event {
  team = Team.all[rng.below(2)]
  match rng.below(20) {
    0..=5 => :inbound(team)
    6 => :possession(team)
    7 => :whistle
    8..=9 => :goal(team)
    10..=14 => penalty(Player { team, number: 1 + rng.below(4) }, rng.below(4))
    15 => timeout(team, rng.below(3))
    16..=17 => lineup(team, List.filled_by(2 + rng.below(4), _ => 1 + rng.below(9)))
    else => :next_period
  }
}

// Mostly what a table would enter next, since wild lineups would seldom let play go on once someone
// is disqualified.
fn rough_event(edit rng: random.Rng, model: Model) -> Event {
  team = Team.all[rng.below(2)]
  playing = model.sides[Int(team)].lineup
  match rng.below(30) {
    0..=11 => random_event(edit rng)
    12..=14 => penalty(Player { team, number: rng.choice(playing) else 1 }, rng.below(3))
    15..=20 => :inbound(team)
    21 => :ejection(Player { team, number: 1 + rng.below(9) })
    else => likely_lineup(edit rng, model, team)
  }
}

// Mostly points near the roster's, so that ties and lineups at the cap are common.
fn random_reclassification(edit rng: random.Rng) -> Event {
  player = Player { team: Team.all[rng.below(2)], number: 1 + rng.below(9) }
  classify(player, u8(rng.below(if rng.below(20) == 0 { 256 } else { 9 })))
}

// Takes out the disqualified and a few others, brings some athletes on, and names stand-ins, who
// are sometimes the wrong ones.
fn likely_lineup(edit rng: random.Rng, model: Model, team: Team) -> Event {
  var numbers = model.sides[Int(team)].lineup.filter(number => {
    not model.disqualified.has(Player { team, number }) and rng.below(4) > 0
  })

  for _ in numbers.size..4 { numbers.push_unique(1 + rng.below(8)) }
  var pairs = List<(Int, Int)>()
  for player, _ in model.box {
    if player.team == team and not numbers.has(player.number) {
      pairs.push((rng.choice(numbers) else panic("a lineup was just filled"), player.number))
    }
  }

  if rng.below(10) == 0 { pairs.push((1 + rng.below(9), 1 + rng.below(9))) }
  lineup(team, numbers, pairs)
}

// A rough game has ejections and stand-ins, and the third kind has reclassifications as well.
pub type Style = plain | rough | reclassified

pub fn draw_event(edit rng: random.Rng, model: Model, style: Style) -> Event {
  if style is :reclassified and rng.below(3) == 0 { return random_reclassification(edit rng) }
  if style is :plain { random_event(edit rng) } else { rough_event(edit rng, model) }
}

// Most edits are to recent entries, where they meet the clocks that are still running.
pub fn random_edit(edit rng: random.Rng, entries: [Entry], now: Int, event: Event) -> Edit {
  reach = if rng.below(4) == 0 { entries.size } else { min(entries.size, 3) }
  if reach == 0 { return :strike(1) }

  entry = entries[entries.size - 1 - rng.below(reach)]
  at = entry.at + rng.below(7) - 3
  match rng.below(5) {
    0 => :strike(entry.id)
    1 => amend(entry.id, entry.at, event)
    2..=3 => amend(entry.id, at, entry.event)
    else => insert(now - rng.below(6), event)
  }
}

// Moves one of the last few entries. Unless it's an inbound, a possession or a timeout, it may be
// struck or changed instead.
pub fn random_mend(edit rng: random.Rng, entries: [Entry], now: Int) -> Edit {
  entry = rng.choice(entries.last_items(3)) else panic("a game begins with its lineups")
  match rng.below(if entry.event is :inbound(_) | :possession(_) | :timeout(_) { 1 } else { 3 }) {
    0 => amend(entry.id, min(entry.at + rng.below(5) - 2, now), entry.event)
    1 => amend(entry.id, entry.at, random_event(edit rng))
    else => :strike(entry.id)
  }
}
