// Who is in the penalty box, and for how much longer.
import ./clocks { Millis }
import ./rules { PenaltyRule, Player, ReleaseRule, Team }

// A player's penalties are served one after another. So `left` is the game time until this one
// ends, including any wait for their earlier ones, and it has begun once `left` is within its
// length.
pub data Penalty { player: Player, rule: PenaltyRule, left: Millis }

// The penalties that haven't ended, in the order that they were given.
pub type PenaltyBox { pub readonly penalties: List<Penalty> = [] }

pub fn PenaltyBox.new() -> PenaltyBox { PenaltyBox {} }

pub fn PenaltyBox.holds(self, player: Player) -> Bool {
  @penalties.any(penalty => penalty.player == player)
}

pub fn PenaltyBox.players(self) -> List<Player> {
  var players = List<Player>()
  for penalty in @penalties { players.push_unique(penalty.player) }
  players
}

// The game time until the player's last penalty ends, or 0 if they have none.
pub fn PenaltyBox.time_left(self, player: Player) -> Millis {
  var longest: Millis = 0
  for penalty in @penalties {
    if penalty.player == player { longest = max(longest, penalty.left) }
  }

  longest
}

pub fn PenaltyBox.add(edit self, player: Player, rule: PenaltyRule) {
  @penalties.push(Penalty { player, rule, left: @time_left(player) + Int(rule.length_ms) })
}

// Counts game time toward every penalty.
pub fn PenaltyBox.serve(edit self, played: Millis) {
  @penalties = @penalties.filter_map(penalty => penalty.shortened(played))
}

// Ends the one penalty that the rule names, if any, when `team` concedes a goal. If that player has
// another, it begins now.
pub fn PenaltyBox.concede_goal(edit self, team: Team, rule: ReleaseRule) {
  ended = @ended_by_goal(team, rule) else return
  @penalties = @penalties.filter_map(penalty => {
    if penalty.player == ended.player { penalty.shortened(ended.left) } else { penalty }
  })
}

fn PenaltyBox.ended_by_goal(self, team: Team, rule: ReleaseRule) -> Penalty? {
  candidates = @penalties.filter(penalty => penalty.can_end_by_goal_against(team))
  match rule {
    :nobody => none
    :first_penalized => candidates.first()
    :least_time_left => candidates.min_by(penalty => penalty.left)
  }
}

fn Penalty.can_end_by_goal_against(self, team: Team) -> Bool {
  @player.team == team and @rule.ends_on_goal and @left <= @rule.length_ms
}

// Returns none if that ends it.
fn Penalty.shortened(self, time: Millis) -> Penalty? {
  if @left > time { Penalty { ..self, left: @left - time } } else { none }
}
