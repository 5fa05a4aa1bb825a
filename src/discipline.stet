// What each athlete has been called for, over the whole game.
import ./events { Foul }
import ./rules { PenaltyRule, Player, Team }

pub type Discipline {
  // How often each has been committed. A list of them would make every tick slower as it grew.
  counts: Map<Foul, Int> = Map(),
  // In the order that it happened.
  pub readonly disqualified: List<Player> = [],
}
  // Nobody counts twice toward a smaller lineup.
  claim every at, player in @disqualified { not @disqualified[..at].has(player) }

// `foul` has been counted, and no other.
pub spec fn Discipline.has_counted(self, before: Discipline, foul: Foul) -> Bool {
  every other: Foul {
    @count(other) == before.count(other) + if foul == other { 1 } else { 0 }
  }
}

pub fn Discipline.new() -> Discipline { Discipline {} }

// How many fouls of that kind the player has committed.
pub fn Discipline.count(self, foul: Foul) -> Int { @counts.get(foul) else 0 }

pub fn Discipline.bars(self, player: Player) -> Bool {
  claim result == any barred in @disqualified { barred == player }

  @disqualified.has(player)
}

pub fn Discipline.players_lost(self, team: Team) -> Size {
  claim result + @disqualified.count(player => player.team != team) == @disqualified.size

  @disqualified.count(player => player.team == team)
}

// `rule` is the one for the foul's kind.
pub fn Discipline.record(edit self, foul: Foul, rule: PenaltyRule) {
  claim @has_counted(old self, foul)
  claim every player: Player {
    @bars(player)
      == ((old self).bars(player)
        or (player == foul.player and 0 < rule.disqualifies_at <= @count(foul)))
  }

  @counts.get_or_insert(foul, 0) += 1
  if 0 < rule.disqualifies_at <= @count(foul) { @disqualify(foul.player) }
}

pub fn Discipline.disqualify(edit self, player: Player) {
  claim identical(@counts, old @counts)
  claim every other: Player { @bars(other) == (other == player or (old self).bars(other)) }

  @disqualified.push_unique(player)
}
