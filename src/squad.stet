// One team's side of the score sheet.
import ./events { Classification, Excess, Refusal }
import ./penalty_box { PenaltyBox }
import ./rules { Athlete, LineupRules, Team, are_distinct, find_repeat, have_own_numbers }

pub type Squad {
  // Each athlete has their present points, here and in the lineup.
  pub readonly roster: List<Athlete>,
  // This is empty until the starting lineup is reported.
  pub readonly lineup: List<Athlete> = [],
  pub readonly score: Int = 0,
  // The kind of each timeout that the team has taken.
  timeouts_taken: List<Int> = [],
}
  claim every athlete in @lineup { @roster.has(athlete) }
  claim have_own_numbers(@roster)

pub spec fn is_within_cap(lineup: [Athlete], cap: Int) -> Bool {
  lineup.sum(athlete => Int(athlete.half_points))
    <= cap + lineup.sum(athlete => Int(athlete.allowance))
}

pub spec fn Squad.named(self, numbers: [Int]) -> [Athlete] {
  @roster.filter(athlete => numbers.has(athlete.number))
}

// Whether that's a lineup at all, whatever its points.
pub spec fn Squad.can_field(self, numbers: [Int], limits: LineupRules) -> Bool {
  limits.min_players <= numbers.size <= limits.max_players
    and are_distinct(numbers)
    and every number in numbers {
      any athlete in @roster { athlete.number == number }
    }
}

pub fn Squad.new(roster: [Athlete]) -> Squad {
  proved require have_own_numbers(roster)

  Squad { roster }
}

pub fn Squad.numbers(self) -> List<Int> { @lineup.map(athlete => athlete.number) }

pub fn Squad.check_listed(self, number: Int) fails Refusal {
  if not @roster.any(athlete => athlete.number == number) { fail :not_on_roster(number) }
}

// Replaces the whole lineup, so that swaps which only fit the cap together are judged together.
// `box` says what the team's stand-ins are counted as.
pub fn Squad.field(edit self, numbers: [Int], limits: LineupRules, box: PenaltyBox, team: Team)
    fails Refusal {
  claim succeeds
    == ((old self).can_field(numbers, limits)
      and box.cap_used_by(team, (old self).named(numbers)) <= limits.cap)
  claim if succeeds { is_within_cap(@lineup, limits.cap) }
  claim if succeeds {
    @lineup == (old self).named(numbers) and @roster == old @roster
  }

  claim if fails { identical(self, old self) }

  if not limits.min_players <= numbers.size <= limits.max_players { fail :wrong_lineup_size }
  if find_repeat(numbers) is some(number) { fail :named_twice(number) }
  for number in numbers { @check_listed(number) }

  lineup = @roster.filter(athlete => numbers.has(athlete.number))
  if find_excess(lineup, limits, box, team) is some(excess) { fail :over_cap(excess) }
  @lineup = lineup
}

// `change` is for one of this team's athletes. `box` says what its stand-ins are then counted as.
pub fn Squad.reclassify(edit self, change: Classification, limits: LineupRules, box: PenaltyBox)
    fails Refusal {
  spec after = change.applied_to_each(change.player.team, old @lineup)
  claim succeeds
    == ((any athlete in old @roster { athlete.number == change.player.number })
      and box.cap_used_by(change.player.team, after) <= limits.cap)
  claim if succeeds { is_within_cap(@lineup, limits.cap) }
  claim if succeeds {
    @lineup == after and @roster == change.applied_to_each(change.player.team, old @roster)
  }

  claim if fails { identical(self, old self) }

  team = change.player.team
  @check_listed(change.player.number)

  lineup = @lineup.map(athlete => change.applied_to(team, athlete))
  if find_excess(lineup, limits, box, team) is some(excess) { fail :would_exceed_cap(excess) }
  @roster = @roster.map(athlete => change.applied_to(team, athlete))
  @lineup = lineup
}

fn find_excess(lineup: [Athlete], limits: LineupRules, box: PenaltyBox, team: Team) -> Excess? {
  claim (result is none) == (box.cap_used_by(team, lineup) <= limits.cap)
  claim if result is none { is_within_cap(lineup, limits.cap) }

  counted = lineup.map(athlete => box.counted_as(team, athlete))
  total = counted.sum(athlete => Int(athlete.half_points))
  cap = Int(limits.cap) + counted.sum(athlete => Int(athlete.allowance))
  if total > cap { Excess { total, cap } } else { none }
}

pub fn Squad.add_goal(edit self) { @score += 1 }

pub fn Squad.timeouts_used(self, kind: Int) -> Size {
  @timeouts_taken.count(taken => taken == kind)
}

pub fn Squad.use_timeout(edit self, kind: Int) { @timeouts_taken.push(kind) }
