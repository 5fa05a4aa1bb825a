// One team's side of the score sheet.

part proofs/stand_ins

import ./cap { cap_used_by, counted_as, find_excess, is_within_cap }
import ./clocks { Millis }
import ./events { Classification, Lineup, Refusal, StandIn }
import ./penalty_box { Penalty, PenaltyBox, served }
import ./rules {
  Athlete, LineupRules, Player, Team, are_distinct, find_repeat, have_own_numbers, is_listed,
  wearer,
}

pub type Squad {
  // Each athlete's present points are kept here alone. Everything else only says who they are.
  pub readonly roster: List<Athlete>,
  // Positions in the roster, lowest first, so that counting the cap needs no search for each
  // player. This is empty until the starting lineup is reported.
  pub readonly lineup: List<Size> = [],
  // There's one for each athlete who's waiting for a teammate to leave the box, in the order that
  // they were replaced. It names the newest stand-in.
  pub readonly stand_ins: List<StandIn> = [],
  pub readonly score: Int = 0,
  // The kind of each timeout that the team has taken.
  timeouts_taken: List<Int> = [],
}
  claim have_own_numbers(@roster)
  claim every at in @lineup { at < @roster.size }
  // **Stand-ins.** Whoever is waiting for one is on the roster, and out of the lineup.
  claim every stand_in in @stand_ins {
    is_listed(stand_in.replaces, @roster)
      and every at in @lineup { @roster[at].number != stand_in.replaces }
  }

pub spec fn Squad.named(self, numbers: [Int]) -> [Athlete] {
  @roster.filter(athlete => numbers.has(athlete.number))
}

// The athletes in the lineup, including any who are in the box.
pub spec fn Squad.playing(self) -> [Athlete] { @lineup.map(at => @roster[at]) }

pub spec fn Squad.cap_used(self) -> Int { cap_used_by(@playing(), @stand_ins, @roster) }

pub fn Squad.new(roster: [Athlete]) -> Squad {
  proved require have_own_numbers(roster)

  Squad { roster }
}

pub fn Squad.numbers(self) -> List<Int> { @lineup.map(at => @roster[at].number) }

pub fn Squad.is_playing(self, number: Int) -> Bool {
  claim result == any athlete in @playing() { athlete.number == number }

  @lineup.any(at => @roster[at].number == number)
}

pub fn Squad.check_listed(self, number: Int) fails Refusal {
  if wearer(number, @roster) is none { fail :not_on_roster(number) }
}

pub fn Squad.counted_as(self, athlete: Athlete) -> Athlete {
  counted_as(athlete, @stand_ins, @roster)
}

pub spec fn Squad.keeps_out(self, number: Int) -> Bool {
  any stand_in in @stand_ins { stand_in.replaces == number }
}

// The stand-in that the athlete is waiting for, if any.
pub fn Squad.awaited_by(self, number: Int) -> StandIn? {
  claim (result is not none) == @keeps_out(number)

  @stand_ins.first_where(stand_in => stand_in.replaces == number)
}

// Whether that's a lineup at all, whatever its points.
pub spec fn Squad.can_field(self, numbers: [Int], limits: LineupRules) -> Bool {
  limits.min_players <= numbers.size <= limits.max_players
    and are_distinct(numbers)
    and every number in numbers { is_listed(number, @roster) }
}

// How much of the cap a member of `lineup` is to use. A new stand-in is compared with what the
// player that they replace was counted as.
pub spec fn Squad.cap_use_after(self, lineup: Lineup, athlete: Athlete) -> Int {
  last = @playing().first_where(out => lineup.names(athlete.number, replaces: out.number))
    else return @counted_as(athlete).cap_use()
  max(athlete.cap_use(), @counted_as(last).cap_use())
}

pub spec fn Squad.cap_used_after(self, lineup: Lineup) -> Int {
  @named(lineup.numbers).sum(athlete => @cap_use_after(lineup, athlete))
}

// Whoever was waiting `before` now waits for the newest stand-in, as does each player who has just
// been replaced, and nobody else.
pub spec fn has_passed_waits(stand_ins: [StandIn], before: [StandIn], lineup: Lineup) -> Bool {
  (every earlier in before { stand_ins.has(passed_on(earlier, lineup)) })
    and (every named in lineup.stand_ins { stand_ins.has(named) })
    and every stand_in in stand_ins {
      lineup.stand_ins.has(stand_in)
        or any earlier in before { stand_in == passed_on(earlier, lineup) }
    }
}

spec fn passed_on(earlier: StandIn, lineup: Lineup) -> StandIn {
  server = lineup.server_for(Player { team: lineup.team, number: earlier.number })
  StandIn { number: server.number, replaces: earlier.replaces }
}

// Each of the lineup's stand-ins is a new one, and takes over from a different player, who leaves
// the present lineup. Nobody who's waiting comes back.
pub spec fn Squad.can_take_stand_ins(self, lineup: Lineup) -> Bool {
  (every named in lineup.stand_ins {
    @is_playing(named.replaces)
      and not lineup.numbers.has(named.replaces)
      and (every earlier in @stand_ins { earlier.number != named.number })
      and every other in lineup.stand_ins {
        (other.number == named.number) == (other.replaces == named.replaces)
      }
  }) and every earlier in @stand_ins { not lineup.numbers.has(earlier.replaces) }
}

// Replaces the whole lineup, so that swaps which only fit the cap together are judged together.
pub fn Squad.field(edit self, lineup: Lineup, limits: LineupRules) fails Refusal {
  proved require @can_take_stand_ins(lineup)
  claim succeeds
    == ((old self).can_field(lineup.numbers, limits)
      and (old self).cap_used_after(lineup) <= limits.cap)
  claim if fails { identical(self, old self) }
  claim @roster == old @roster
  claim if succeeds {
    is_within_cap(@playing(), limits.cap) and @cap_used() <= limits.cap
  }

  claim if succeeds {
    @playing() == (old self).named(lineup.numbers)
      and has_passed_waits(@stand_ins, old @stand_ins, lineup)
  }

  claim if succeeds {
    every number: Int { @is_playing(number) == lineup.numbers.has(number) }
  }

  // Whoever now serves a player's time uses at least as much of the cap as that player did.
  claim if succeeds {
    every out in (old self).playing() {
      server = lineup.server_for(Player { team: lineup.team, number: out.number })
      every athlete in @playing() {
        if athlete.number == server.number {
          @counted_as(athlete).cap_use() >= (old self).counted_as(out).cap_use()
        }
      }
    }
  }

  numbers = lineup.numbers
  if not limits.min_players <= numbers.size <= limits.max_players { fail :wrong_lineup_size }
  if find_repeat(numbers) is some(number) { fail :named_twice(number) }
  for number in numbers { @check_listed(number) }

  positions = positions_of(numbers, @roster)
  playing = positions.map(at => @roster[at])
  passed = @stand_ins.map(earlier => {
    server = lineup.server_for(Player { team: lineup.team, number: earlier.number })
    StandIn { ..earlier, number: server.number }
  })

  stand_ins = passed + lineup.stand_ins
  proof @counts_lineup_in_turn(lineup, stand_ins)
  if find_excess(playing, stand_ins, @roster, limits.cap) is some(excess) { fail :over_cap(excess) }
  @lineup = positions
  @stand_ins = stand_ins
}

fn positions_of(numbers: [Int], roster: [Athlete]) -> List<Size> {
  claim every at in result { at < roster.size }
  claim result.map(at => roster[at]) == roster.filter(athlete => numbers.has(athlete.number))

  var positions = List<Size>()
  for at, athlete in roster {
    if numbers.has(athlete.number) { positions.push(at) }
  }

  positions
}

// The athlete is on the roster, and the lineup would still be within the cap.
pub spec fn Squad.can_reclassify(self, change: Classification, cap: Int) -> Bool {
  (playing, roster) = (change.applied_to_each(@playing()), change.applied_to_each(@roster))
  is_listed(change.player.number, @roster) and cap_used_by(playing, @stand_ins, roster) <= cap
}

// Whether `change` gives more points to someone who's in the lineup or waiting for a stand-in.
pub spec fn Squad.is_raised_by(self, change: Classification) -> Bool {
  number = change.player.number
  (@is_playing(number) or @keeps_out(number)) and any athlete in @roster {
    athlete.number == number and athlete.half_points < change.half_points
  }
}

// `change` is for one of this team's athletes.
pub fn Squad.reclassify(edit self, change: Classification, cap: u16) fails Refusal {
  proved require @cap_used() <= cap
  claim succeeds == (old self).can_reclassify(change, cap)
  claim succeeds or not is_listed(change.player.number, @roster) or @is_raised_by(change)
  claim if fails { identical(self, old self) }
  claim @lineup == old @lineup and @stand_ins == old @stand_ins
  claim if succeeds { @roster == change.applied_to_each(old @roster) }
  claim if succeeds { is_within_cap(@playing(), cap) and @cap_used() <= cap }

  @check_listed(change.player.number)

  roster = @roster.map(athlete => change.applied_to(athlete))
  playing = @lineup.map(at => roster[at])
  if find_excess(playing, @stand_ins, roster, cap) is some(excess) {
    fail :would_exceed_cap(excess)
  }

  @roster = roster
}

// The team's stand-ins who have one of the penalties.
pub spec fn still_serving(stand_ins: [StandIn], team: Team, penalties: [Penalty]) -> [StandIn] {
  stand_ins.filter(stand_in => {
    penalties.any(penalty => penalty.player == Player { team, number: stand_in.number })
  })
}

// Nobody waits any longer for a stand-in who has left the box. `team` is this one.
pub fn Squad.end_waits(edit self, team: Team, box: PenaltyBox) {
  claim @stand_ins == still_serving(old @stand_ins, team, box.penalties)
  claim identical(self, Squad { ..old self, stand_ins: @stand_ins })
  claim @cap_used() <= (old self).cap_used()

  @stand_ins.retain(stand_in => box.holds(Player { team, number: stand_in.number }))
}

pub fn Squad.add_goal(edit self) { @score += 1 }

pub fn Squad.timeouts_used(self, kind: Int) -> Size {
  @timeouts_taken.count(taken => taken == kind)
}

pub fn Squad.use_timeout(edit self, kind: Int) { @timeouts_taken.push(kind) }
