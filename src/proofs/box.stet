// The lemmas by which time that's served in steps is shown to come to the same.
part of penalty_box

pub proof fn serves_in_steps(penalties: [Penalty], first: Millis, total: Millis) {
  require first <= total
  claim served(served(penalties, first), total - first) == served(penalties, total)
}

pub proof fn PenaltyBox.stands_still(self) { claim served(@penalties, 0) == @penalties }
