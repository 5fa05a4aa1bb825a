// What the table reports, and why a report may be refused.
import ./rules { Team }

// Everyone who is to be in a team's lineup, including any who are in the penalty box.
pub data Lineup { team: Team, numbers: List<Int> }

pub type Event =
  // A team's starting lineup, or its whole lineup after any number of swaps.
  | substitution(Lineup)

// Both numbers are in half points, and `cap` includes the lineup's allowances.
pub data Excess { total: Int, cap: Int }

pub type Refusal = over_cap(Excess) | wrong_lineup_size | not_on_roster(Int) | named_twice(Int)

Refusal is Shown {
  fn text(self) -> Text {
    match self {
      :over_cap(excess) =>
        "the lineup has {points(excess.total)} points, and its cap is {points(excess.cap)}"
      :wrong_lineup_size => "the lineup has too many or too few players"
      :not_on_roster(number) => "number {number} isn't on the roster"
      :named_twice(number) => "number {number} is named twice"
    }
  }
}

fn points(half_points: Int) -> Text { "{half_points / 2}.{half_points % 2 * 5}" }
