// Who is in the penalty box, and for how much longer.

part proofs/box

import ./clocks { Millis }
import ./events { Lineup, Refusal, StandIn }
import ./rules { PenaltyRule, Player, ReleaseRule, Team }

// A player's penalties are served one after another. So `left` is the game time until this one
// ends, including any wait for their earlier ones, and it has begun once `left` is within its
// length.
pub data Penalty { player: Player, rule: PenaltyRule, left: Millis }

pub type PenaltyBox {
  // The penalties that haven't ended, in the order that they were given.
  pub readonly penalties: List<Penalty> = [],
}
  claim every penalty in @penalties { penalty.left > 0 }

pub fn PenaltyBox.new() -> PenaltyBox { PenaltyBox {} }

pub fn PenaltyBox.holds(self, player: Player) -> Bool {
  claim result == (@time_left(player) > 0)

  @penalties.any(penalty => penalty.player == player)
}

pub fn PenaltyBox.players(self) -> List<Player> {
  claim every player: Player { result.has(player) == @holds(player) }

  var players = List<Player>()
  for penalty in @penalties { players.push_unique(penalty.player) }
  players
}

// The game time until the player's last penalty ends, or 0 if they have none.
pub fn PenaltyBox.time_left(self, player: Player) -> Millis {
  claim every penalty in @penalties {
    if penalty.player == player { penalty.left <= result }
  }

  claim result == 0
    or any penalty in @penalties { penalty.player == player and penalty.left == result }

  var longest: Millis = 0
  for penalty in @penalties {
    if penalty.player == player { longest = max(longest, penalty.left) }
  }

  longest
}

pub fn PenaltyBox.add(edit self, player: Player, rule: PenaltyRule) {
  proved require rule.length_ms > 0
  claim every other: Player {
    @time_left(other)
      == (old self).time_left(other) + if other == player { Int(rule.length_ms) } else { 0 }
  }

  left =
    @time_left(player).checked_add(rule.length_ms) else panic("a player has billions of penalties")
  @penalties.push(Penalty { player, rule, left })
}

// Each player in the box stays in the lineup or has one stand-in. That's a member of it who has no
// time to serve, and who stands in for nobody else.
pub spec fn PenaltyBox.can_hand_over(self, lineup: Lineup) -> Bool {
  @has_fit_stand_ins(lineup) and every penalty in @penalties {
    if penalty.player.team == lineup.team {
      lineup.numbers.has(penalty.player.number)
        or any stand_in in lineup.stand_ins { stand_in.replaces == penalty.player.number }
    }
  }
}

spec fn PenaltyBox.has_fit_stand_ins(self, lineup: Lineup) -> Bool {
  every at, stand_in in lineup.stand_ins {
    @holds(Player { team: lineup.team, number: stand_in.replaces })
      and not lineup.numbers.has(stand_in.replaces)
      and lineup.numbers.has(stand_in.number)
      and not @holds(Player { team: lineup.team, number: stand_in.number })
      and every earlier in 0..at {
        lineup.stand_ins[earlier].number != stand_in.number
          and lineup.stand_ins[earlier].replaces != stand_in.replaces
      }
  }
}

// The penalties are those from `before`, each with its time, its kind and its place, but served by
// any stand-in that the lineup names.
pub spec fn PenaltyBox.follows_handover(self, before: PenaltyBox, lineup: Lineup) -> Bool {
  @penalties.size == before.penalties.size and every at, penalty in before.penalties {
    @penalties[at] == Penalty { ..penalty, player: lineup.server_for(penalty.player) }
  }
}

// Each stand-in had no time, and has all of the replaced player's. Nobody else's has changed.
pub spec fn PenaltyBox.has_passed_time(self, before: PenaltyBox, lineup: Lineup) -> Bool {
  every player: Player {
    (server, had) = (lineup.server_for(player), before.time_left(player))
    if server != player {
      @time_left(player) == 0 and @time_left(server) == had
    } else if lineup.is_stand_in(player) {
      had == 0
    } else {
      @time_left(player) == had
    }
  }
}

// The box once each of the lineup's stand-ins has taken over. Only the names change, so each
// penalty keeps its time, its kind and its place.
pub fn PenaltyBox.handed_over(self, lineup: Lineup) -> PenaltyBox fails Refusal {
  claim succeeds == @can_hand_over(lineup)
  claim if succeeds {
    result.follows_handover(self, lineup) and result.has_passed_time(self, lineup)
  }

  @check_stand_ins(lineup)

  // A penalized player's points still count, so a team can't swap them for room under the cap.
  for penalty in @penalties {
    server = lineup.server_for(penalty.player)
    if server.team == lineup.team and not lineup.numbers.has(server.number) {
      fail :in_penalty_box(server.number)
    }
  }

  penalties = @penalties.map(penalty => {
    Penalty { ..penalty, player: lineup.server_for(penalty.player) }
  })

  prove every at, penalty in @penalties {
    penalties[at].player == lineup.server_for(penalty.player)
  }

  prove every player: Player {
    if @holds(player) {
      any penalty in penalties { penalty.player == lineup.server_for(player) }
    }
  }

  PenaltyBox { penalties }
}

fn PenaltyBox.check_stand_ins(self, lineup: Lineup) fails Refusal {
  claim succeeds == @has_fit_stand_ins(lineup)

  Lineup { team, numbers, stand_ins } = lineup
  for at, stand_in in stand_ins {
    StandIn { number, replaces } = stand_in
    if not @holds(Player { team, number: replaces }) { fail :not_in_penalty_box(replaces) }
    if numbers.has(replaces) { fail :stays_in_lineup(replaces) }
    if stand_ins[..at].any(other => other.replaces == replaces) { fail :two_stand_ins(replaces) }
    if not numbers.has(number) { fail :stand_in_not_in_lineup(number) }
    if @holds(Player { team, number }) { fail :stand_in_has_time(number) }
    if stand_ins[..at].any(other => other.number == number) { fail :stands_in_twice(number) }
  }
}

// Counts game time toward every penalty.
pub fn PenaltyBox.serve(edit self, played: Millis) {
  claim every player: Player {
    @time_left(player) == max((old self).time_left(player) - played, 0)
  }

  claim @penalties == served(old @penalties, played)
  claim @penalties.size < old @penalties.size
    or every penalty in old @penalties { penalty.left > played }

  @penalties = @penalties.filter_map(penalty => penalty.shortened(played))
}

pub spec fn served(penalties: [Penalty], played: Millis) -> [Penalty] {
  penalties.filter_map(penalty => penalty.shortened(played))
}

// Whether the rule picks the penalty at `at` to end, when `team` concedes a goal.
pub spec fn PenaltyBox.names(self, at: Int, team: Team, rule: ReleaseRule) -> Bool {
  rule is not :nobody and @is_eligible(at, team) and every other in 0..@penalties.size {
    if @is_eligible(other, team) {
      if rule is :least_time_left and @penalties[at].left != @penalties[other].left {
        @penalties[at].left < @penalties[other].left
      } else {
        at <= other
      }
    }
  }
}

spec fn PenaltyBox.is_eligible(self, at: Int, team: Team) -> Bool {
  penalty = @penalties.get(at) else return false
  penalty.player.team == team
    and penalty.rule.ends_on_goal
    and penalty.left <= penalty.rule.length_ms
}

// The named player is let off the rest of that penalty, and nobody else is let off anything.
pub spec fn PenaltyBox.follows_goal(
  self,
  before: PenaltyBox,
  team: Team,
  rule: ReleaseRule,
) -> Bool {
  (every at, penalty in before.penalties {
    if before.names(at, team, rule) {
      @time_left(penalty.player) == before.time_left(penalty.player) - penalty.left
    }
  })
    and every player: Player {
      @time_left(player) == before.time_left(player) or any at, penalty in before.penalties {
        before.names(at, team, rule) and penalty.player == player
      }
    }
}

// The penalties that outlast a goal keep their order and their kinds, which the next goal goes by.
pub spec fn PenaltyBox.keeps_the_rest(
  self,
  before: PenaltyBox,
  team: Team,
  rule: ReleaseRule,
) -> Bool {
  ended = before.ended_by_goal(team, rule) else return @penalties == before.penalties
  @penalties == before.penalties.filter_map(penalty => {
    if penalty.player == ended.player { penalty.shortened(ended.left) } else { penalty }
  })
}

// Ends the one penalty that the rule names, if any, when `team` concedes a goal. If that player has
// another, it begins now.
pub fn PenaltyBox.concede_goal(edit self, team: Team, rule: ReleaseRule) {
  claim @follows_goal(old self, team, rule) and @keeps_the_rest(old self, team, rule)

  ended = @ended_by_goal(team, rule) else return
  @penalties = @penalties.filter_map(penalty => {
    if penalty.player == ended.player { penalty.shortened(ended.left) } else { penalty }
  })
}

fn PenaltyBox.ended_by_goal(self, team: Team, rule: ReleaseRule) -> Penalty? {
  claim every at, penalty in @penalties {
    if @names(at, team, rule) { result == penalty }
  }

  claim if result is some(ended) {
    any at, penalty in @penalties { @names(at, team, rule) and penalty == ended }
  }

  candidates = @penalties.filter(penalty => penalty.can_end_by_goal_against(team))
  match rule {
    :nobody => none
    :first_penalized => candidates.first()
    :least_time_left => candidates.min_by(penalty => penalty.left)
  }
}

fn Penalty.can_end_by_goal_against(self, team: Team) -> Bool {
  @player.team == team and @rule.ends_on_goal and @left <= @rule.length_ms
}

// Returns none if that ends it.
fn Penalty.shortened(self, time: Millis) -> Penalty? {
  claim (result is none) == (@left <= time)
  claim if result is some(rest) {
    rest.player == @player and rest.rule == @rule and rest.left == @left - time
  }

  if @left > time { Penalty { ..self, left: @left - time } } else { none }
}
