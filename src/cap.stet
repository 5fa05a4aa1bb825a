// How a lineup's points are counted against the cap.
import ./events { Excess, StandIn }
import ./rules { Athlete, wearer }

pub spec fn is_within_cap(lineup: [Athlete], cap: Int) -> Bool {
  lineup.sum(athlete => Int(athlete.half_points))
    <= cap + lineup.sum(athlete => Int(athlete.allowance))
}

// How many half points of the cap a lineup uses, with each stand-in counted as the rules say.
pub spec fn cap_used_by(lineup: [Athlete], stand_ins: [StandIn], roster: [Athlete]) -> Int {
  lineup.sum(athlete => counted_as(athlete, stand_ins, roster).cap_use())
}

// Whose points and allowance an athlete is counted with. For a stand-in, that's whoever uses the
// most of the cap among them and those they've replaced, and the latest of those on a tie. The
// team's `roster` has everyone's present points.
pub fn counted_as(athlete: Athlete, stand_ins: [StandIn], roster: [Athlete]) -> Athlete {
  claim result.cap_use() >= athlete.cap_use()
  claim every stand_in in stand_ins {
    if stand_in.number == athlete.number and wearer(stand_in.replaces, roster) is some(replaced) {
      result.cap_use() >= replaced.cap_use()
    }
  }

  claim result == athlete
    or (result.cap_use() > athlete.cap_use() and any stand_in in stand_ins {
      stand_in.number == athlete.number and wearer(stand_in.replaces, roster) == result
    })

  var counted = athlete
  for stand_in in reverse stand_ins {
    if stand_in.number == athlete.number and wearer(stand_in.replaces, roster) is some(replaced) {
      if replaced.cap_use() > counted.cap_use() { counted = replaced }
    }
  }

  counted
}

pub fn find_excess(
  lineup: [Athlete],
  stand_ins: [StandIn],
  roster: [Athlete],
  cap: u16,
) -> Excess? {
  claim (result is none) == (cap_used_by(lineup, stand_ins, roster) <= cap)
  claim if result is none { is_within_cap(lineup, cap) }

  var total = 0, allowed = Int(cap)
  for done, athlete in lineup {
    invariant total - allowed == cap_used_by(lineup[..done], stand_ins, roster) - cap

    counted = counted_as(athlete, stand_ins, roster)
    total += counted.half_points
    allowed += counted.allowance
  }

  if total > allowed { Excess { total, cap: allowed } } else { none }
}
