// What the scoreboard program supplies before a game: the circuit's rules and the rosters.

pub type Team = home | away

// Points are counted in halves, so an athlete who is classified 2.5 has 5 `half_points`.
pub data Athlete {
  number: Int,
  half_points: u8,
  // The half points that this athlete adds to the cap while in the lineup, as many circuits allow
  // for women or older athletes.
  allowance: u8 = 0,
}

pub data LineupRules {
  // The most half points that a lineup may total, before allowances. A cap of 8.0 is 16.
  cap: u16,
  min_players: u8,
  max_players: u8,
}

pub data Rules { lineup: LineupRules, period_ms: u32, shot_clock_ms: u32 }

// Why a game can't be set up.
pub type BadSetup = impossible_lineup_size | zero_length | shared_number(Player)

// An athlete, by team and shirt number.
pub data Player { team: Team, number: Int }

BadSetup is Shown {
  fn text(self) -> Text {
    match self {
      :impossible_lineup_size => "min_players has to be from 1 to max_players"
      :zero_length => "a period or the shot clock has no length"
      :shared_number(player) => "two {player.team.name} athletes have the number {player.number}"
    }
  }
}

pub fn Rules.check(self) fails BadSetup {
  if not 1 <= @lineup.min_players <= @lineup.max_players { fail :impossible_lineup_size }
  if @period_ms == 0 or @shot_clock_ms == 0 { fail :zero_length }
}

pub fn check_roster(team: Team, roster: [Athlete]) fails BadSetup {
  if find_repeat(roster.map(athlete => athlete.number)) is some(number) {
    fail :shared_number(Player { team, number })
  }
}

pub fn find_repeat(numbers: [Int]) -> Int? {
  for at, number in numbers {
    if numbers[..at].has(number) { return number }
  }

  none
}
