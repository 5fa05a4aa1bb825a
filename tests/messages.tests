// The words that the table reads. Those for a lineup over the cap and a clash are tested with them.
import ../rugby { explain_conflict, explain_refusal, explain_setup }
import ../src/events { Excess, StandIn }
import ./helpers { away }

test explain_setup {
  :impossible_lineup_size => "min_players has to be from 1 to max_players"
  :no_periods             => "a game needs at least one period"
  :zero_length            => "a period, a timeout, a penalty or the shot clock has no length"
  :floor_over_shot_clock  => "shot_floor_ms is more than shot_clock_ms"
  :shared_number(away(3)) => "two away athletes have the number 3"
}

test explain_refusal {
  :wrong_lineup_size               => "the lineup has too many or too few players"
  :not_on_roster(9)                => "number 9 isn't on the roster"
  :named_twice(2)                  => "number 2 is named twice"
  :in_penalty_box(7)               => "number 7 is in the penalty box, and can't be replaced without a stand-in"
  :not_in_lineup(3)                => "number 3 isn't in the lineup"
  :no_lineup(:away)                => "the away team has no lineup yet"
  :ball_is_live                    => "the ball is live"
  :period_is_over                  => "the period is over"
  :period_is_not_over              => "the period isn't over"
  :game_is_over                    => "the game is over"
  :unknown_kind(-1)                => "the rules have no kind -1"
  :no_timeouts_left                => "the team has no timeouts of that kind left"
  :timeout_is_running              => "a timeout is running already"
  :disqualified(7)                 => "number 7 is disqualified, so leave them out of the lineup"
  :disqualified_in_lineup(away(7)) => "away number 7 is disqualified, so enter a lineup without them"
  :already_disqualified(3)         => "number 3 is disqualified already, so check the team and the number"
  :not_in_penalty_box(3)           => "number 3 isn't in the penalty box, so name no stand-in for them"
  :stays_in_lineup(6)              => "number 6 is still in the lineup, so leave them out or name no stand-in"
  :two_stand_ins(6)                => "number 6 has two stand-ins, so name just one"
  :stand_in_not_in_lineup(4)       => "number 4 is a stand-in, so put them in the lineup"
  :stand_in_has_time(7)            => "number 7 has time to serve, so name another stand-in"
  :stands_in_twice(3)              => "number 3 stands in for two players, so name one for each"
}

expect explain_refusal(:waits_for_stand_in(StandIn { number: 5, replaces: 6 }))
  == "number 6 has to stay out until number 5 leaves the box"

expect explain_refusal(:would_exceed_cap(Excess { total: 17, cap: 16 }))
  == "the lineup would have 8.5 points against a cap of 8.0, so change it first"

test explain_conflict {
  :no_such_entry(4) => "there's no entry 4"
  :bad_time(-1)     => "the time -1 ms is negative, or hasn't come yet"
}
