// The state of a game at one moment, and what each event does to it.
import ./events { Event, Lineup, Refusal }
import ./rules { Athlete, BadSetup, Rules, Team, check_roster }
import ./squad { Squad }

pub type Play { pub readonly rules: Rules, pub readonly home: Squad, pub readonly away: Squad }

pub fn Play.new(rules: Rules, home: [Athlete], away: [Athlete]) -> Play fails BadSetup {
  rules.check()
  check_roster(:home, home)
  check_roster(:away, away)
  Play { rules, home: Squad(home), away: Squad(away) }
}

pub fn Play.squad(self, team: Team) -> read Squad {
  if team is :home { @home } else { @away }
}

pub fn Play.apply(edit self, event: Event) fails Refusal {
  match event {
    :substitution(lineup) => @substitute(lineup)
  }
}

fn Play.substitute(edit self, lineup: Lineup) fails Refusal {
  edit squad = if lineup.team is :home { @home } else { @away }
  squad.field(lineup.numbers, @rules.lineup)
}
