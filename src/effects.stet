// The terms in which `Game.report` claims what an event does. Most compare the game `before` it
// with the game `after`. They're in the order of those claims, whose comments say what each is for.
import ./board { Update }
import ./clocks { Horn, Origin }
import ./events { Classification, Event, Foul }
import ./play { Play }
import ./rules { Player, Team, is_listed }
import ./squad { has_passed_waits }

// **Lineups**

pub spec fn sets_lineups(event: Event, before: Play, after: Play) -> Bool {
  every team: Team {
    if event is :substitution(lineup) and lineup.team == team {
      after.squad(team).playing() == before.squad(team).named(lineup.numbers)
    } else {
      after.squad(team).lineup == before.squad(team).lineup
    }
  }
}

// **Classification**

// The game is over, the athlete isn't on the roster, or it would raise someone who's being counted.
pub spec fn is_fair_refusal(change: Classification, before: Play) -> Bool {
  squad = before.squad(change.player.team)
  before.clocks.phase is :over
    or not is_listed(change.player.number, squad.roster)
    or squad.is_raised_by(change)
}

pub spec fn leaves_play_alone(before: Play, after: Play) -> Bool {
  identical(after.clocks, before.clocks)
    and after.box.penalties == before.box.penalties
    and identical(after.discipline, before.discipline)
}

// **Stand-ins**

pub spec fn keeps_goal_order(before: Play, after: Play) -> Bool {
  rule = after.rules.goal_releases
  every at in 0..after.box.penalties.size {
    every team: Team {
      after.box.names(at, team, rule) == before.box.names(at, team, rule)
    }
  }
}

pub spec fn updates_waits(event: Event, before: Play, after: Play) -> Bool {
  every team: Team {
    if event is :substitution(lineup) and lineup.team == team {
      has_passed_waits(after.squad(team).stand_ins, before.squad(team).stand_ins, lineup)
    } else {
      after.has_kept_waits(before, team)
    }
  }
}

// **Penalty time**

pub spec fn adds_time(event: Event, before: Play, after: Play) -> Bool {
  every player: Player {
    added = after.box.time_left(player) - before.box.time_left(player)
    if event is :penalty(foul) and foul.player == player {
      after.rules.penalties.get(foul.kind) is some(rule) and added == rule.length_ms
    } else {
      added == 0
    }
  }
}

pub spec fn queues_penalty(event: Event, before: Play, after: Play) -> Bool {
  (given, held) = (before.box.penalties, after.box.penalties)
  :penalty(foul) = event else return held == given
  held.last() is some(last)
    and held == given + [last]
    and last.player == foul.player
    and after.rules.penalties.get(foul.kind) == last.rule
    and last.left == after.box.time_left(foul.player)
}

// **Goals**

pub spec fn frees_one_opponent_at_most(scorer: Team, update: Update) -> Bool {
  every player in update.released {
    player.team != scorer and every other in update.released { other == player }
  }
}

// **Disqualification**

pub spec fn counts_fouls(event: Event, before: Play, after: Play) -> Bool {
  if event is :penalty(foul) { return after.discipline.has_counted(before.discipline, foul) }
  every foul: Foul {
    after.discipline.count(foul) == before.discipline.count(foul)
  }
}

pub spec fn bars_by_the_rules(event: Event, before: Play, after: Play) -> Bool {
  every player: Player {
    after.discipline.bars(player)
      == (before.discipline.bars(player) or disqualifies(event, player, before))
  }
}

spec fn disqualifies(event: Event, player: Player, before: Play) -> Bool {
  match event {
    :ejection(ejected) => ejected == player
    :penalty(foul) => foul.player == player
      and before.rules.penalties.get(foul.kind) is some(rule)
      and rule.disqualifies_at != 0
      and before.discipline.count(foul) + 1 >= rule.disqualifies_at
    else => false
  }
}

// **Old horns**

pub spec fn starts_clocks(event: Event, before: Play, after: Play) -> Bool {
  every horn: Horn {
    if after.clocks.is_running(horn) {
      if before.is_restarted_by(event, horn) {
        after.clocks.started_at(horn) == before.clocks.now
      } else {
        after.clocks.carries_on(before.clocks, horn)
      }
    }
  }
}

pub spec fn begins_spells(event: Event, before: Play, after: Play) -> Bool {
  every horn: Horn {
    has_begun = match horn {
      :shot => after.possession != before.possession
      :timeout => event is :timeout(_)
      :period | :interval => event is :next_period
    }

    after.clocks.spell(horn).began_at
      == if has_begun { before.clocks.now } else { before.clocks.spell(horn).began_at }
  }
}

// `id` is that of the event's entry. An origin that isn't needed yet may be dated from the event
// too.
pub spec fn marks_origins(event: Event, id: Int, before: Play, after: Play) -> Bool {
  every horn: Horn {
    (origin, now) = (after.clocks.origin(horn), before.clocks.now)
    if after.has_as_origin(before, event, horn) {
      origin == Origin { id, at: now }
    } else {
      origin == before.clocks.origin(horn) or (not after.needs_origin(horn) and origin.at == now)
    }
  }
}
