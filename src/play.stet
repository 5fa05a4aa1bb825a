// The state of a game at one moment, and what time and each event do to it.
import ./clocks { Clocks, Expiry, Millis }
import ./events { Event, Lineup, Refusal }
import ./rules { Athlete, BadSetup, Rules, Team, check_roster }
import ./squad { Squad }

pub type Play {
  pub readonly rules: Rules,
  pub readonly home: Squad,
  pub readonly away: Squad,
  pub readonly clocks: Clocks,
  // The team that the shot clock is counting for.
  pub readonly possession: Team? = none,
}

pub fn Play.new(rules: Rules, home: [Athlete], away: [Athlete]) -> Play fails BadSetup {
  rules.check()
  check_roster(:home, home)
  check_roster(:away, away)
  clocks = Clocks(rules.period_ms, rules.shot_clock_ms)
  Play { rules, home: Squad(home), away: Squad(away), clocks }
}

pub fn Play.squad(self, team: Team) -> edit Squad {
  if team is :home { @home } else { @away }
}

// Lets time pass, and returns the clocks that ran out, earliest first.
pub fn Play.advance(edit self, now: Millis) -> List<Expiry> {
  require now >= @clocks.now

  var expiries = List<Expiry>()
  if @clocks.phase is :live { expiries = @clocks.run_play(now) }
  @clocks.wait(now)
  expiries
}

// Each event is checked before it changes anything.
pub fn Play.apply(edit self, event: Event) fails Refusal {
  match event {
    :inbound(team) => @inbound(team)
    :possession(team) => @reset_shot_clock(team)
    :whistle => @stop_play()
    :goal(team) => @score_goal(team)
    :substitution(lineup) => @substitute(lineup)
  }
}

fn Play.inbound(edit self, team: Team) fails Refusal {
  if @clocks.phase is :live { fail :ball_is_live }
  if @clocks.game_left == 0 { fail :period_is_over }
  if @home.lineup.is_empty() { fail :no_lineup(:home) }
  if @away.lineup.is_empty() { fail :no_lineup(:away) }

  if @possession != team or @clocks.shot_left == 0 { @reset_shot_clock(team) }
  @clocks.enter(:live)
}

fn Play.reset_shot_clock(edit self, team: Team?) {
  @possession = team
  @clocks.set_shot(@rules.shot_clock_ms)
}

fn Play.stop_play(edit self) {
  if @clocks.phase is :live { @clocks.enter(:stopped) }
}

fn Play.score_goal(edit self, team: Team) {
  @stop_play()
  @squad(team).add_goal()
  @reset_shot_clock(none)
}

fn Play.substitute(edit self, lineup: Lineup) fails Refusal {
  if @clocks.phase is :live { fail :ball_is_live }

  limits = @rules.lineup
  @squad(lineup.team).field(lineup.numbers, limits)
}
