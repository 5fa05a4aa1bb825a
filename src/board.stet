// What the library tells the scoreboard.
import ./clocks { Expiry, Millis, Phase }
import ./discipline { Discipline }
import ./events { Foul }
import ./penalty_box { PenaltyBox }
import ./play { Play }
import ./rules { Athlete, Player, Team }
import ./squad { Squad }

pub type ClockName =
  | game
  | shot
  | timeout
  | interval
  // There's one for each player in the box, which shows the time of all their penalties.
  | penalty(Player)

pub data Reading { clock: ClockName, left_ms: Millis, is_running: Bool }

// How many fouls an athlete has committed, of each kind in the rules.
pub data Fouls { number: Int, by_kind: List<Int> }

// A stand-in who is in the box.
pub data Cover {
  number: Int,
  // Everyone who is waiting for them to leave it, in the order that they were replaced.
  replaced: List<Int>,
  // Whose points and allowance they're counted with until then, which may be their own.
  counted_as: Athlete,
}

pub data TeamBoard {
  score: Int,
  // Shirt numbers in roster order, including any players in the penalty box.
  lineup: List<Int>,
  // How many are left of each kind in the rules.
  timeouts_left: List<Int>,
  // Every athlete's, in roster order.
  fouls: List<Fouls>,
  // Shirt numbers in roster order.
  disqualified: List<Int>,
  // In roster order.
  stand_ins: List<Cover>,
  // Every athlete with their present points, in the order that the game was given them.
  roster: List<Athlete>,
}

// Everything that a display might show.
pub data Board {
  // This counts from 1, and overtime carries on the count.
  period: Int,
  phase: Phase,
  // The team that the shot clock is counting for.
  possession: Team?,
  clocks: List<Reading>,
  home: TeamBoard,
  away: TeamBoard,
}

// What the table has to do after a call.
pub data Update {
  phase: Phase,
  // Each clock that has started, stopped or changed its time.
  clocks: List<Reading>,
  // The horns to sound now, earliest first.
  horns: List<Expiry> = [],
  // Clocks that ran out and get no horn, because it has sounded already or because a correction
  // has put that moment in the past. Show these to the table.
  silenced: List<Expiry> = [],
  // The players to let out of the penalty box. Their clocks are gone.
  released: List<Player>,
  // The players to send to it.
  confined: List<Player>,
  // The players who have just been disqualified.
  disqualified: List<Player>,
  // The players who no longer are, because of a correction.
  reinstated: List<Player>,
}

// The update releases just the players whose time has gone, and confines just those who have some
// and had none.
pub spec fn Update.moves_players(self, before: PenaltyBox, after: PenaltyBox) -> Bool {
  every player: Player {
    (had, has) = (before.time_left(player), after.time_left(player))
    @released.has(player) == (had > 0 and has == 0)
      and @confined.has(player) == (had == 0 and has > 0)
  }
}

// It lists just those who are disqualified and weren't, and just those who were and aren't.
pub spec fn Update.judges_players(self, before: Discipline, after: Discipline) -> Bool {
  every player: Player {
    @disqualified.has(player) == (after.bars(player) and not before.bars(player))
      and @reinstated.has(player) == (before.bars(player) and not after.bars(player))
  }
}

pub fn Board.of(play: Play) -> Board {
  Board {
    period: play.period,
    phase: play.clocks.phase,
    possession: play.possession,
    clocks: readings(play),
    home: team_board(play, :home),
    away: team_board(play, :away),
  }
}

// An update is the difference between two states, so it can't disagree with the board.
pub fn Update.between(before: Play, after: Play) -> Update {
  claim result.moves_players(before.box, after.box)
  claim result.judges_players(before.discipline, after.discipline)

  shown = readings(before)
  Update {
    phase: after.clocks.phase,
    clocks: readings(after).filter(clock => not shown.has(clock)),
    released: before.box.players().filter(player => not after.box.holds(player)),
    confined: after.box.players().filter(player => not before.box.holds(player)),
    disqualified: after.discipline.disqualified.filter(
      player => not before.discipline.bars(player)
    ),
    reinstated: before.discipline.disqualified.filter(player => not after.discipline.bars(player)),
  }
}

fn team_board(play: Play, team: Team) -> TeamBoard {
  squad = play.squad(team)
  timeouts_left = List.filled_by(play.rules.timeouts.size, kind => play.timeouts_left(team, kind))
  players = squad.roster.map(athlete => Player { team, number: athlete.number })
  TeamBoard {
    score: squad.score,
    lineup: squad.numbers(),
    timeouts_left,
    fouls: players.map(player => fouls_of(play, player)),
    disqualified: players
      .filter(player => play.discipline.bars(player))
      .map(player => player.number),
    stand_ins: squad.lineup.filter_map(at => cover_by(squad, squad.roster[at])),
    roster: squad.roster,
  }
}

fn cover_by(squad: Squad, athlete: Athlete) -> Cover? {
  number = athlete.number
  waits = squad.stand_ins.filter(stand_in => stand_in.number == number)
  if waits.is_empty() { return none }

  Cover {
    number,
    replaced: waits.map(stand_in => stand_in.replaces),
    counted_as: squad.counted_as(athlete),
  }
}

fn fouls_of(play: Play, player: Player) -> Fouls {
  kinds = play.rules.penalties.size
  by_kind = List.filled_by(kinds, kind => play.discipline.count(Foul { player, kind }))
  Fouls { number: player.number, by_kind }
}

fn readings(play: Play) -> List<Reading> {
  clocks = play.clocks
  is_live = clocks.phase is :live
  var shown: List<Reading> = [
    reading(:game, clocks.game_left, is_live),
    reading(:shot, clocks.shot_left, is_live),
    reading(:timeout, clocks.left_until(:timeout), true),
    reading(:interval, clocks.left_until(:interval), true),
  ]

  for player in play.box.players() {
    shown.push(reading(:penalty(player), play.box.time_left(player), is_live))
  }

  shown
}

fn reading(clock: ClockName, left_ms: Millis, may_run: Bool) -> Reading {
  Reading { clock, left_ms, is_running: may_run and left_ms > 0 }
}
