// The lemmas by which Play's methods keep their claims as the box changes.
part of penalty_box

pub proof fn serves_in_steps(penalties: [Penalty], first: Millis, total: Millis) {
  require first <= total
  claim served(served(penalties, first), total - first) == served(penalties, total)
}

pub proof fn waits_in_steps(replaced: [Replaced], halfway: [Penalty], more: Millis) {
  claim still_waiting(still_waiting(replaced, halfway), served(halfway, more))
    == still_waiting(replaced, served(halfway, more))
}

pub proof fn PenaltyBox.stands_still(self) {
  claim served(@penalties, 0) == @penalties and still_waiting(@replaced, @penalties) == @replaced
}

// A stand-in who leaves the box never takes a lineup over the cap.
pub proof fn PenaltyBox.frees_cap(self, before: PenaltyBox, team: Team, athletes: [Athlete]) {
  require @replaced == still_waiting(before.replaced, @penalties)
  claim @cap_used_by(team, athletes) <= before.cap_used_by(team, athletes)
}

// Comparing each stand-in with everyone they've replaced is the same as comparing them with what
// the last one was counted as.
proof fn PenaltyBox.counts_in_turn(
  self,
  before: PenaltyBox,
  lineup: Lineup,
  outgoing: [Athlete],
  athlete: Athlete,
) {
  require have_own_numbers(outgoing) and before.is_within(lineup.team, outgoing)
  require before.can_hand_over(lineup) and @has_passed_waits(before, lineup, outgoing)
  require lineup.numbers.has(athlete.number)
  claim @counted_as(lineup.team, athlete).cap_use()
    == before.cap_use_after(lineup, outgoing, athlete)
}

// So it is for each member of the new lineup, and for their total.
pub proof fn PenaltyBox.counts_lineup_in_turn(
  self,
  before: PenaltyBox,
  lineup: Lineup,
  outgoing: [Athlete],
  incoming: [Athlete],
) {
  require have_own_numbers(outgoing) and before.is_within(lineup.team, outgoing)
  require before.can_hand_over(lineup) and @has_passed_waits(before, lineup, outgoing)
  require every athlete in incoming { lineup.numbers.has(athlete.number) }
  claim every athlete in incoming {
    @counted_as(lineup.team, athlete).cap_use() == before.cap_use_after(lineup, outgoing, athlete)
  } by {
    @counts_in_turn(before, lineup, outgoing, athlete)
  }

  claim @cap_used_by(lineup.team, incoming)
    == incoming.sum(athlete => before.cap_use_after(lineup, outgoing, athlete))
}

pub proof fn PenaltyBox.counts_opponents_alike(
  self,
  before: PenaltyBox,
  lineup: Lineup,
  outgoing: [Athlete],
  opponents: [Athlete],
) {
  require @has_passed_waits(before, lineup, outgoing)

  spec team = lineup.team.opponent()
  claim @cap_used_by(team, opponents) == before.cap_used_by(team, opponents)
}
