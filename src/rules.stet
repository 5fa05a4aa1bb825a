// What the scoreboard program supplies before a game: the circuit's rules and the rosters.

pub type Team = home | away

pub fn Team.opponent(self) -> Team {
  claim result != self

  if self is :home { :away } else { :home }
}

// An athlete, by team and shirt number.
pub data Player { team: Team, number: Int }

// Points are counted in halves, so an athlete who is classified 2.5 has 5 `half_points`.
pub data Athlete {
  number: Int,
  half_points: u8,
  // The half points that this athlete adds to the cap while in the lineup, as many circuits allow
  // for women or older athletes.
  allowance: u8 = 0,
}

// How many half points of the cap the athlete uses up.
pub fn Athlete.cap_use(self) -> Int {
  claim result + @allowance == @half_points

  Int(@half_points) - Int(@allowance)
}

pub data LineupRules {
  // The most half points that a lineup may total, before allowances. A cap of 8.0 is 16.
  cap: u16,
  // This is lowered by one for each of a team's disqualified athletes, but never below one.
  min_players: u8,
  max_players: u8,
}

// The limits for a team that has had `lost` athletes disqualified.
pub fn LineupRules.after_losing(self, lost: Size) -> LineupRules {
  claim result.cap == @cap and result.max_players == @max_players
  claim every size: Int {
    (size >= result.min_players) == (size >= 1 and size + lost >= @min_players)
  }

  LineupRules { ..self, min_players: u8(max(Int(@min_players) - lost, 1)) }
}

pub data TimeoutRule {
  length_ms: u32,
  per_game: u8,
  // How many more each team gets at the start of each overtime.
  per_overtime: u8 = 0,
}

pub data PenaltyRule {
  length_ms: u32,
  // If this is false, the penalty is served in full whatever is scored.
  ends_on_goal: Bool,
  // Whether the other team gets a full shot clock, if it has the ball.
  resets_shot_clock: Bool = false,
  // How many of this kind disqualify a player over the whole game, or 0 if no number does.
  disqualifies_at: u8 = 0,
}

// Whose penalty a goal ends. The choice is among the penalties that the conceding team is serving
// and that say `ends_on_goal`.
pub type ReleaseRule =
  | nobody
  | first_penalized
  // A tie goes to the penalty that was given first.
  | least_time_left

pub data Rules {
  lineup: LineupRules,
  periods: u8,
  period_ms: u32,
  // The length of each extra period while the score is level, or 0 if a draw stands.
  overtime_ms: u32,
  // The time between periods, or 0 if it isn't timed.
  interval_ms: u32,
  // The same, in the middle of an even number of periods.
  halftime_ms: u32,
  shot_clock_ms: u32,
  // A team that takes a timeout with less than this on its shot clock has it raised to this.
  shot_floor_ms: u32,
  // The kinds of timeout. An event names one by its position here.
  timeouts: List<TimeoutRule>,
  // The kinds of penalty, which are named in the same way.
  penalties: List<PenaltyRule>,
  goal_releases: ReleaseRule,
}

// Why a game can't be set up.
pub type BadSetup =
  | impossible_lineup_size
  | no_periods
  | zero_length
  | floor_over_shot_clock
  | shared_number(Player)

BadSetup is Shown {
  fn text(self) -> Text {
    match self {
      :impossible_lineup_size => "min_players has to be from 1 to max_players"
      :no_periods => "a game needs at least one period"
      :zero_length => "a period, a timeout, a penalty or the shot clock has no length"
      :floor_over_shot_clock => "shot_floor_ms is more than shot_clock_ms"
      :shared_number(player) => "two {player.team.name} athletes have the number {player.number}"
    }
  }
}

pub spec fn Rules.can_be_played(self) -> Bool {
  1 <= @lineup.min_players <= @lineup.max_players
    and @periods > 0
    and @period_ms > 0
    and @shot_clock_ms > 0
    and @shot_floor_ms <= @shot_clock_ms
    and (every rule in @timeouts { rule.length_ms > 0 })
    and every rule in @penalties { rule.length_ms > 0 }
}

pub fn Rules.check(self) fails BadSetup {
  if not 1 <= @lineup.min_players <= @lineup.max_players { fail :impossible_lineup_size }
  if @periods == 0 { fail :no_periods }
  if @period_ms == 0 or @shot_clock_ms == 0 { fail :zero_length }
  if @timeouts.any(rule => rule.length_ms == 0) { fail :zero_length }
  if @penalties.any(rule => rule.length_ms == 0) { fail :zero_length }
  if @shot_floor_ms > @shot_clock_ms { fail :floor_over_shot_clock }
}

// Periods are counted from 1, and overtime carries on the count.
pub fn Rules.length_of(self, period: Int) -> u32 {
  if period <= @periods { @period_ms } else { @overtime_ms }
}

pub fn Rules.interval_after(self, period: Int) -> u32 {
  if @periods % 2 == 0 and period == @periods / 2 { @halftime_ms } else { @interval_ms }
}

pub fn Rules.ends_after(self, period: Int, is_level: Bool) -> Bool {
  period >= @periods and (not is_level or @overtime_ms == 0)
}

pub fn check_roster(team: Team, roster: [Athlete]) fails BadSetup {
  if find_repeat(roster.map(athlete => athlete.number)) is some(number) {
    fail :shared_number(Player { team, number })
  }
}

pub spec fn are_distinct(numbers: [Int]) -> Bool {
  every later in 0..numbers.size {
    every earlier in 0..later { numbers[earlier] != numbers[later] }
  }
}

// A number stands for just one of the athletes.
pub spec fn have_own_numbers(athletes: [Athlete]) -> Bool {
  every one in athletes {
    every other in athletes { one.number != other.number or one == other }
  }
}

pub spec fn is_listed(number: Int, roster: [Athlete]) -> Bool {
  any athlete in roster { athlete.number == number }
}

// The athlete who has this shirt number.
pub fn wearer(number: Int, roster: [Athlete]) -> Athlete? {
  claim (result is not none) == is_listed(number, roster)
  claim if result is some(athlete) { athlete.number == number and roster.has(athlete) }

  roster.first_where(athlete => athlete.number == number)
}

pub fn find_repeat(numbers: [Int]) -> Int? {
  claim (result is none) == are_distinct(numbers)

  for at, number in numbers {
    if numbers[..at].has(number) { return number }
  }

  none
}
