// What each athlete has been called for, over the whole game.
import ./events { Foul }
import ./rules { PenaltyRule, Player, Team }

pub type Discipline {
  // How often each has been committed. A list of them would make every tick slower as it grew.
  counts: Map<Foul, Int> = Map(),
  // In the order that it happened.
  pub readonly disqualified: List<Player> = [],
}

pub fn Discipline.new() -> Discipline { Discipline {} }

// How many fouls of that kind the player has committed.
pub fn Discipline.count(self, foul: Foul) -> Int { @counts.get(foul) else 0 }

pub fn Discipline.bars(self, player: Player) -> Bool { @disqualified.has(player) }

pub fn Discipline.players_lost(self, team: Team) -> Size {
  @disqualified.count(player => player.team == team)
}

// `rule` is the one for the foul's kind.
pub fn Discipline.record(edit self, foul: Foul, rule: PenaltyRule) {
  @counts.increment(foul)
  if 0 < rule.disqualifies_at <= @count(foul) { @disqualify(foul.player) }
}

pub fn Discipline.disqualify(edit self, player: Player) { @disqualified.push_unique(player) }
