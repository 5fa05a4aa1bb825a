// The lemmas by which a squad keeps its claims as stand-ins come and go.
part of squad

pub proof fn waits_in_steps(stand_ins: [StandIn], team: Team, halfway: [Penalty], more: Millis) {
  spec later = served(halfway, more)
  claim still_serving(still_serving(stand_ins, team, halfway), team, later)
    == still_serving(stand_ins, team, later)

  if stand_ins.is_empty() { return }
  waits_in_steps(stand_ins[..stand_ins.size - 1], team, halfway, more)
}

// Comparing each stand-in with everyone they've replaced is the same as comparing them with what
// the last one was counted as.
proof fn Squad.counts_in_turn(self, lineup: Lineup, stand_ins: [StandIn], athlete: Athlete) {
  require @can_take_stand_ins(lineup) and has_passed_waits(stand_ins, @stand_ins, lineup)
  require lineup.numbers.has(athlete.number)
  claim counted_as(athlete, stand_ins, @roster).cap_use() == @cap_use_after(lineup, athlete)
}

// So it is for each member of the new lineup, and for their total.
proof fn Squad.counts_lineup_in_turn(self, lineup: Lineup, stand_ins: [StandIn]) {
  require @can_take_stand_ins(lineup) and has_passed_waits(stand_ins, @stand_ins, lineup)
  claim every athlete in @named(lineup.numbers) {
    counted_as(athlete, stand_ins, @roster).cap_use() == @cap_use_after(lineup, athlete)
  } by {
    @counts_in_turn(lineup, stand_ins, athlete)
  }

  claim cap_used_by(@named(lineup.numbers), stand_ins, @roster) == @cap_used_after(lineup)
}
