// What the table reports, and why a report may be refused.
import ./rules { Athlete, Player, Team }

// The player with this number serves the penalty time of the one that they replace.
pub data StandIn { number: Int, replaces: Int }

pub data Lineup {
  team: Team,
  // Everyone who is to be in the lineup, including stand-ins and any others in the penalty box.
  numbers: List<Int>,
  // One for each player in the box whom `numbers` leaves out.
  stand_ins: List<StandIn> = [],
}

pub spec fn Lineup.names(self, number: Int, replaces: Int) -> Bool {
  any stand_in in @stand_ins { stand_in.number == number and stand_in.replaces == replaces }
}

pub spec fn Lineup.is_stand_in(self, player: Player) -> Bool {
  player.team == @team and any stand_in in @stand_ins { stand_in.number == player.number }
}

// Who is to serve the player's time once this lineup is in: their stand-in, or else they are.
pub fn Lineup.server_for(self, player: Player) -> Player {
  claim result.team == player.team
  claim if player.team == @team and @stand_ins.any(named => named.replaces == player.number) {
    @names(result.number, replaces: player.number)
  } else {
    result == player
  }

  if player.team != @team { return player }

  stand_in = @stand_ins.first_where(named => named.replaces == player.number) else return player
  Player { team: @team, number: stand_in.number }
}

// `kind` is a position in the rules' `timeouts`.
pub data Timeout { team: Team, kind: Int }

// `kind` is a position in the rules' `penalties`.
pub data Foul { player: Player, kind: Int }

// An athlete's new points, in halves as on a roster.
pub data Classification { player: Player, half_points: u8 }

// What an athlete of the player's team becomes. Only the player's points change.
pub fn Classification.applied_to(self, athlete: Athlete) -> Athlete {
  claim result.number == athlete.number and result.allowance == athlete.allowance
  claim result.half_points
    == if athlete.number == @player.number { @half_points } else { athlete.half_points }

  if athlete.number != @player.number { return athlete }
  Athlete { ..athlete, half_points: @half_points }
}

pub spec fn Classification.applied_to_each(self, athletes: [Athlete]) -> [Athlete] {
  athletes.map(athlete => @applied_to(athlete))
}

pub type Event =
  // The team has put the ball in play, so the clocks start.
  | inbound(Team)
  // The team has won the ball, or been given it anew, and gets a full shot clock.
  | possession(Team)
  // Stops the clocks, if the ball is live.
  | whistle
  // The team has scored. This stops the clocks too.
  | goal(Team)
  // Stops play and sends a player to the box, or adds to the time of one who is there.
  | penalty(Foul)
  // Stops play and starts the timeout's clock. An inbound ends it early.
  | timeout(Timeout)
  // A team's starting lineup, or its whole lineup after any number of swaps.
  | substitution(Lineup)
  // Ends the interval, and sets the clocks for the next period.
  | next_period
  // Stops play and disqualifies an athlete, who may be on the bench. It adds no time or foul.
  | ejection(Player)
  // Gives any athlete on the roster new points, from this entry on. It doesn't stop play.
  | reclassification(Classification)

// Both numbers are in half points, and `cap` includes the lineup's allowances.
pub data Excess { total: Int, cap: Int }

pub type Refusal =
  | over_cap(Excess)
  | wrong_lineup_size
  | not_on_roster(Int)
  | named_twice(Int)
  // The lineup leaves out this player, who has a penalty to serve and no stand-in.
  | in_penalty_box(Int)
  | not_in_lineup(Int)
  | no_lineup(Team)
  | ball_is_live
  | period_is_over
  | period_is_not_over
  | game_is_over
  | unknown_kind(Int)
  | no_timeouts_left
  | timeout_is_running
  // The lineup includes this player.
  | disqualified(Int)
  // The ball can't be put in play until a substitution takes this player out.
  | disqualified_in_lineup(Player)
  | already_disqualified(Int)
  // Each of these three has the number of the player who was to be replaced.
  | not_in_penalty_box(Int)
  | stays_in_lineup(Int)
  | two_stand_ins(Int)
  // Each of these three has the stand-in's.
  | stand_in_not_in_lineup(Int)
  | stand_in_has_time(Int)
  | stands_in_twice(Int)
  // The lineup includes the player whom this stand-in, who is still in the box, has replaced.
  | waits_for_stand_in(StandIn)
  // The reclassification would take the team's present lineup over the cap.
  | would_exceed_cap(Excess)

Refusal is Shown {
  fn text(self) -> Text {
    match self {
      :over_cap(excess) =>
        "the lineup has {points(excess.total)} points, and its cap is {points(excess.cap)}"
      :wrong_lineup_size => "the lineup has too many or too few players"
      :not_on_roster(number) => "number {number} isn't on the roster"
      :named_twice(number) => "number {number} is named twice"
      :in_penalty_box(number) =>
        "number {number} is in the penalty box, and can't be replaced without a stand-in"
      :not_in_lineup(number) => "number {number} isn't in the lineup"
      :no_lineup(team) => "the {team.name} team has no lineup yet"
      :ball_is_live => "the ball is live"
      :period_is_over => "the period is over"
      :period_is_not_over => "the period isn't over"
      :game_is_over => "the game is over"
      :unknown_kind(kind) => "the rules have no kind {kind}"
      :no_timeouts_left => "the team has no timeouts of that kind left"
      :timeout_is_running => "a timeout is running already"
      :disqualified(number) => "number {number} is disqualified, so leave them out of the lineup"
      :disqualified_in_lineup(player) =>
        "{player.team.name} number {player.number} is disqualified, so enter a lineup without them"
      :already_disqualified(number) =>
        "number {number} is disqualified already, so check the team and the number"
      :not_in_penalty_box(number) =>
        "number {number} isn't in the penalty box, so name no stand-in for them"
      :stays_in_lineup(number) =>
        "number {number} is still in the lineup, so leave them out or name no stand-in"
      :two_stand_ins(number) => "number {number} has two stand-ins, so name just one"
      :stand_in_not_in_lineup(number) => "number {number} is a stand-in, so put them in the lineup"
      :stand_in_has_time(number) => "number {number} has time to serve, so name another stand-in"
      :stands_in_twice(number) => "number {number} stands in for two players, so name one for each"
      :waits_for_stand_in(stand_in) =>
        "number {stand_in.replaces} has to stay out until number {stand_in.number} leaves the box"
      :would_exceed_cap(excess) =>
        "the lineup would have {points(excess.total)} points against a cap of {points(excess.cap)}"
          + ", so change it first"
    }
  }
}

fn points(half_points: Int) -> Text { "{half_points / 2}.{half_points % 2 * 5}" }
