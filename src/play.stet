// The state of a game at one moment, and what time and each event do to it.
import ./cap { is_within_cap }
import ./clocks { Clocks, Expiry, Horn, Millis, Origin, Phase, is_in_turn }
import ./discipline { Discipline }
import ./events { Classification, Event, Foul, Lineup, Refusal, Timeout }
import ./penalty_box { PenaltyBox, served, serves_in_steps }
import ./rules { Athlete, BadSetup, Player, Rules, Team, check_roster, is_listed }
import ./squad { Squad, has_passed_waits, still_serving, waits_in_steps }

pub type Play {
  pub readonly rules: Rules,
  pub readonly home: Squad,
  pub readonly away: Squad,
  pub readonly clocks: Clocks,
  pub readonly box: PenaltyBox = PenaltyBox(),
  pub readonly discipline: Discipline = Discipline(),
  pub readonly period: Size = 1,
  // The team that the shot clock is counting for.
  pub readonly possession: Team? = none,
}
  // **Lineups.** None is over the cap. This holds in every game, whether it was reported or
  // replayed.
  claim every team: Team { is_within_cap(@squad(team).playing(), @rules.lineup.cap) }
  // So it does with each stand-in counted as the rules say.
  claim every team: Team { @squad(team).cap_used() <= @rules.lineup.cap }
  // **Disqualification.** The ball is never live while a disqualified player is in a lineup.
  claim if @clocks.phase is :live {
    every player in @discipline.disqualified { not @squad(player.team).is_playing(player.number) }
  }
  // Everyone in the box is in a lineup.
  claim every penalty in @box.penalties {
    @squad(penalty.player.team).is_playing(penalty.player.number)
  }
  // **Stand-ins.** Nobody waits for one who has left the box.
  claim every team: Team {
    every stand_in in @squad(team).stand_ins {
      @box.holds(Player { team, number: stand_in.number })
    }
  }
  claim every method { @rules == old @rules }
  // No penalty or period begins with its time already gone.
  claim @rules.period_ms > 0 and every rule in @rules.penalties { rule.length_ms > 0 }
  claim if @clocks.phase is not :interval | :over { @clocks.game_left > 0 }
  claim if @clocks.phase is :interval { @period < @rules.periods or @rules.overtime_ms > 0 }
  // The shot clock is never more than full.
  claim @clocks.shot_left <= @rules.shot_clock_ms and @rules.shot_floor_ms <= @rules.shot_clock_ms

pub spec fn Play.has_rosters_of(self, other: Play) -> Bool {
  every team: Team { @squad(team).roster == other.squad(team).roster }
}

// The rosters are those from `before`, but for the points that a reclassification gives.
pub spec fn Play.has_rosters_after(self, before: Play, event: Event) -> Bool {
  :reclassification(change) = event else return @has_rosters_of(before)
  every team: Team {
    roster = before.squad(team).roster
    @squad(team).roster
      == if team == change.player.team { change.applied_to_each(roster) } else { roster }
  }
}

// The team's athletes who were waiting `before` still are, if their stand-in is still in the box.
pub spec fn Play.has_kept_waits(self, before: Play, team: Team) -> Bool {
  @squad(team).stand_ins == still_serving(before.squad(team).stand_ins, team, @box.penalties)
}

pub fn Play.new(rules: Rules, home: [Athlete], away: [Athlete]) -> Play fails BadSetup {
  rules.check()
  check_roster(:home, home)
  check_roster(:away, away)
  clocks = Clocks(rules.period_ms, rules.shot_clock_ms)
  Play { rules, home: Squad(home), away: Squad(away), clocks }
}

pub fn Play.squad(self, team: Team) -> read Squad {
  if team is :home { @home } else { @away }
}

fn Play.is_in_lineup(self, player: Player) -> Bool { @squad(player.team).is_playing(player.number) }

pub fn Play.timeouts_left(self, team: Team, kind: Size) -> Int {
  require kind < @rules.timeouts.size

  rule = @rules.timeouts[kind]
  overtimes = max(@period - Int(@rules.periods), 0)
  granted = Size.of(i128(rule.per_game) + i128(rule.per_overtime) * overtimes)
    else panic("a game has trillions of overtimes")
  granted - @squad(team).timeouts_used(kind)
}

// Whether a clock will have run out by `now` as `expiry` says, if nothing is entered first.
pub spec fn Play.is_due(self, expiry: Expiry, now: Int) -> Bool {
  expiry.at <= now and @clocks.awaits(expiry, @interval_to_come() else 0)
}

// Lets time pass, and returns the clocks that ran out, earliest first.
pub fn Play.advance(edit self, now: Millis) -> List<Expiry> {
  require now >= @clocks.now
  claim every expiry: Expiry { result.has(expiry) == (old self).is_due(expiry, now) }
  claim is_in_turn(result)
  claim every expiry in result { expiry.started_at < expiry.at <= now }
  claim every expiry in result { not @clocks.is_running(expiry.horn) }
  claim every expiry in result { expiry.spell_began_at <= expiry.origin().at }
  claim @has_rosters_of(old self) and every team: Team { @has_kept_waits(old self, team) }

  // Time alone starts no clock but the interval's, at the end of the period.
  spec before = old @clocks
  claim every horn: Horn {
    if @clocks.is_running(horn) {
      if horn is :interval and before.phase is :live {
        @clocks.started_at(horn) == before.now + before.game_left
      } else {
        @clocks.carries_on(before, horn)
      }
    }
  }

  // Nor does it begin a spell, change a horn's origin or make it need one.
  claim every horn: Horn { @clocks.spell(horn) == before.spell(horn) }
  claim every horn: Horn {
    if @needs_origin(horn) { (old self).needs_origin(horn) }
  }

  var expiries = List<Expiry>()
  if @clocks.phase is :live {
    game_left = @clocks.game_left
    expiries = @clocks.run_play(now, @interval_to_come())
    penalties = @box.penalties.size
    @box.serve(game_left - @clocks.game_left)

    // Most ticks end no penalty, so they're spared the search.
    if @box.penalties.size < penalties {
      @home.end_waits(:home, @box)
      @away.end_waits(:away, @box)
    }
  }

  if @clocks.wait(now) is some(expiry) { expiries.push(expiry) }
  expiries
}

// What `advance` leaves and returns, for claims to name.
pub fn Play.advanced(self, now: Int) -> (Play, List<Expiry>)? {
  if now < @clocks.now { return none }

  var play = self
  expiries = play.advance(now)
  (play, expiries)
}

// **Late ticks.** It makes no difference whether time passes in one step or in two.
pub proof fn Play.advances_in_steps(self, early: Int, late: Int) {
  require @clocks.now <= early <= late
  claim @advanced(early) is some((halfway, first))
    and halfway.advanced(late) is some((stepped, second))
    and @advanced(late) is some((direct, all))
    and identical(stepped, direct)
    and first + second == all

  played = min(early - @clocks.now, @clocks.game_left)
  total = min(late - @clocks.now, @clocks.game_left)
  serves_in_steps(@box.penalties, played, total)
  waits_in_steps(@home.stand_ins, :home, served(@box.penalties, played), total - played)
  waits_in_steps(@away.stand_ins, :away, served(@box.penalties, played), total - played)
}

pub proof fn Play.stands_still(self) {
  claim @advanced(@clocks.now) is some((same, expiries))
    and identical(same, self)
    and expiries == []

  @box.stands_still()
}

// The interval after this period, or none if the game would end with the score as it is.
fn Play.interval_to_come(self) -> Millis? {
  if @rules.ends_after(@period, is_level: @home.score == @away.score) { return none }
  Int(@rules.interval_after(@period))
}

// Says why an event makes no sense in a phase, if it doesn't. A whistle or a goal is taken at any
// time, since one that came just before a horn is entered just after it.
table phase_refusal(event: Event, phase: Phase) -> Refusal? {
  :whistle or :goal(_)            | _         => none
  _                               | :over     => :game_is_over
  :next_period                    | :interval => none
  :next_period                    | _         => :period_is_not_over
  :inbound(_) or :possession(_)   | :interval => :period_is_over
  :inbound(_) or :substitution(_) | :live     => :ball_is_live
  :timeout(_)                     | :interval => :period_is_over
  :timeout(_)                     | :timeout  => :timeout_is_running
  _                               | _         => none
}

// Whether an event may start or set a clock that's then running.
pub spec fn can_start(event: Event, horn: Horn) -> Bool {
  match horn {
    :period => event is :inbound(_)
    :shot => event is :inbound(_) | :possession(_)
    :timeout => event is :timeout(_)
    // A goal can level a game that had ended.
    :interval => event is :goal(_)
  }
}

// Whether an event that's accepted begins a new run of a clock.
pub spec fn Play.is_restarted_by(self, event: Event, horn: Horn) -> Bool {
  can_start(event, horn) and (horn is not :interval or @clocks.phase is :over)
}

// Whether the event that led here from `before` is a horn's origin. A `possession` counts as giving
// the shot clock time even if that was still full.
pub spec fn Play.has_as_origin(self, before: Play, event: Event, horn: Horn) -> Bool {
  match horn {
    :shot => @clocks.shot_left > before.clocks.shot_left
      or event is :possession(_)
      or (event is :inbound(_) and @clocks.shot_left == @rules.shot_clock_ms)
    :timeout => event is :timeout(_)
    :period | :interval => event is :inbound(_) and @clocks.game_left == @rules.length_of(@period)
  }
}

// Whether a horn could come before any other entry becomes its origin. A clock that's full and
// stopped needs none, since the inbound that starts it will be the one.
pub spec fn Play.needs_origin(self, horn: Horn) -> Bool {
  match horn {
    :shot => @clocks.phase is :live or @clocks.shot_left != @rules.shot_clock_ms
    :timeout => @clocks.phase is :timeout
    :period | :interval => @clocks.phase is :live | :interval
      or @clocks.game_left == 0
      or @clocks.game_left != @rules.length_of(@period)
  }
}

// Each event is checked before it changes anything. `id` is its entry's, which may become a horn's
// origin.
pub fn Play.apply(edit self, event: Event, id: Int) fails Refusal {
  claim @clocks.now == old @clocks.now
  claim every horn: Horn {
    if succeeds and @clocks.is_running(horn) {
      if (old self).is_restarted_by(event, horn) {
        @clocks.started_at(horn) == @clocks.now
      } else {
        @clocks.carries_on(old @clocks, horn)
      }
    }
  }

  claim every horn: Horn {
    if succeeds and @needs_origin(horn) {
      if @has_as_origin(old self, event, horn) {
        @clocks.origin(horn) == Origin { id, at: @clocks.now }
      } else {
        (old self).needs_origin(horn) and @clocks.origin(horn) == (old @clocks).origin(horn)
      }
    }
  }

  claim event is :penalty(_) | :ejection(_) or identical(@discipline, old @discipline)
  claim if succeeds { @has_rosters_after(old self, event) }

  if phase_refusal(event, @clocks.phase) is some(refusal) { fail refusal }

  match event {
    :inbound(team) => @inbound(team, id)
    :possession(team) => @reset_shot_clock(team, id)
    :whistle => @stop_play()
    :goal(team) => @score_goal(team, id)
    :penalty(foul) => @penalize(foul, id)
    :timeout(timeout) => @take_timeout(timeout, id)
    :substitution(lineup) => @substitute(lineup)
    :next_period => @set_up_next_period(id)
    :ejection(player) => @eject(player)
    :reclassification(change) => @reclassify(change)
  }
}

// What `apply` leaves, or none if it refuses the event, for claims to name.
pub fn Play.applied(self, event: Event, id: Int) -> Play? {
  var play = self
  play.apply(event, id) catch _ { return none }
  play
}

// Why `apply` refuses the event, if it does, for claims to name.
pub fn Play.refusal_of(self, event: Event, id: Int) -> Refusal? {
  var play = copy self
  play.apply(event, id) catch refusal { return refusal }
  none
}

fn Play.inbound(edit self, team: Team, id: Int) fails Refusal {
  proved require @clocks.game_left > 0

  if @home.lineup.is_empty() { fail :no_lineup(:home) }
  if @away.lineup.is_empty() { fail :no_lineup(:away) }
  for player in @discipline.disqualified {
    if @is_in_lineup(player) { fail :disqualified_in_lineup(player) }
  }

  // An inbound is the origin for each clock that it starts from full.
  if @clocks.game_left == @rules.length_of(@period) { @clocks.mark_period_origin(id) }
  carries_on = @possession == team and 0 < @clocks.shot_left < @rules.shot_clock_ms
  if not carries_on { @reset_shot_clock(team, id) }
  @clocks.enter(:live)
}

fn Play.reset_shot_clock(edit self, team: Team?, id: Int) {
  full = @rules.shot_clock_ms
  if team == @possession { @clocks.set_shot(full, id) } else { @clocks.begin_possession(full, id) }
  @possession = team
}

fn Play.stop_play(edit self) {
  if @clocks.phase is :live { @clocks.enter(:stopped) }
}

fn Play.score_goal(edit self, team: Team, id: Int) {
  @stop_play()
  if team is :home { @home.add_goal() } else { @away.add_goal() }
  @box.concede_goal(team.opponent(), @rules.goal_releases)
  @home.end_waits(:home, @box)
  @away.end_waits(:away, @box)
  @reset_shot_clock(none, id)

  // A goal that's entered after the horn may decide the game, or level it.
  if @clocks.game_left == 0 { @clocks.end_period(@interval_to_come()) }
}

fn Play.penalize(edit self, foul: Foul, id: Int) fails Refusal {
  Foul { player, kind } = foul
  rule = @rules.penalties.get(kind) else fail :unknown_kind(kind)
  if not @is_in_lineup(player) { fail :not_in_lineup(player.number) }

  @stop_play()
  @box.add(player, rule)
  @discipline.record(foul, rule)
  if rule.resets_shot_clock and @possession == player.team.opponent() {
    @clocks.set_shot(@rules.shot_clock_ms, id)
  }
}

pub spec fn Play.can_eject(self, player: Player) -> Bool {
  @clocks.phase is not :over
    and not @discipline.bars(player)
    and is_listed(player.number, @squad(player.team).roster)
}

fn Play.eject(edit self, player: Player) fails Refusal {
  @squad(player.team).check_listed(player.number)
  if @discipline.bars(player) { fail :already_disqualified(player.number) }

  @stop_play()
  @discipline.disqualify(player)
}

fn Play.take_timeout(edit self, timeout: Timeout, id: Int) fails Refusal {
  proved require @clocks.game_left > 0

  Timeout { team, kind } = timeout
  if not 0 <= kind < @rules.timeouts.size { fail :unknown_kind(kind) }
  if @timeouts_left(team, kind) <= 0 { fail :no_timeouts_left }

  @clocks.begin_timeout(@rules.timeouts[kind].length_ms, id)
  if team is :home { @home.use_timeout(kind) } else { @away.use_timeout(kind) }

  // A timeout doesn't save a team whose shot clock has already run out.
  if @possession == team and 0 < @clocks.shot_left < @rules.shot_floor_ms {
    @clocks.set_shot(@rules.shot_floor_ms, id)
  }
}

pub spec fn Play.can_substitute(self, lineup: Lineup) -> Bool {
  Lineup { team, numbers, .. } = lineup
  squad = @squad(team)
  @clocks.phase is not :live | :over
    and @box.can_hand_over(lineup)
    and squad.can_field(numbers, @rules.lineup.after_losing(@discipline.players_lost(team)))
    and squad.cap_used_after(lineup) <= @rules.lineup.cap
    and every number in numbers {
      not @discipline.bars(Player { team, number }) and not squad.keeps_out(number)
    }
}

// Each of the team's places in the box uses at least as much of the cap as it did `before`, whoever
// is now in it. No two of them have become one.
pub spec fn Play.has_gained_no_room(self, before: Play, lineup: Lineup) -> Bool {
  (earlier, present) = (before.squad(lineup.team), @squad(lineup.team))
  every out in earlier.playing() {
    player = Player { team: lineup.team, number: out.number }
    server = lineup.server_for(player)
    if before.box.holds(player) {
      (any athlete in present.playing() {
        athlete.number == server.number
          and present.counted_as(athlete).cap_use() >= earlier.counted_as(out).cap_use()
      })
        and every other: Player {
          if before.box.holds(other) and lineup.server_for(other) == server { other == player }
        }
    }
  }
}

fn Play.substitute(edit self, lineup: Lineup) fails Refusal {
  proved require @clocks.phase is not :live | :over

  spec team = lineup.team
  spec before = (old self).squad(team)
  claim succeeds == (old self).can_substitute(lineup)
  claim if fails { identical(self, old self) }
  claim identical(@discipline, old @discipline) and @has_rosters_of(old self)
  claim identical(@squad(team.opponent()), (old self).squad(team.opponent()))
  claim if succeeds {
    @squad(team).playing() == before.named(lineup.numbers)
      and has_passed_waits(@squad(team).stand_ins, before.stand_ins, lineup)
      and @box.follows_handover(old @box, lineup)
      and @box.has_passed_time(old @box, lineup)
      and @has_gained_no_room(old self, lineup)
  }

  box = @box.handed_over(lineup)
  edit squad = if lineup.team is :home { @home } else { @away }
  for number in lineup.numbers {
    if @discipline.bars(Player { team: lineup.team, number }) { fail :disqualified(number) }
    if squad.awaited_by(number) is some(stand_in) { fail :waits_for_stand_in(stand_in) }
  }

  squad.field(lineup, @rules.lineup.after_losing(@discipline.players_lost(lineup.team)))
  prove every player: Player {
    if @box.holds(player) and player.team == team {
      any athlete in squad.playing() { athlete.number == lineup.server_for(player).number }
    }
  }

  @box = box
}

pub spec fn Play.can_reclassify(self, change: Classification) -> Bool {
  @clocks.phase is not :over
    and @squad(change.player.team).can_reclassify(change, @rules.lineup.cap)
}

fn Play.reclassify(edit self, change: Classification) fails Refusal {
  edit squad = if change.player.team is :home { @home } else { @away }
  squad.reclassify(change, @rules.lineup.cap)
}

fn Play.set_up_next_period(edit self, id: Int) {
  proved require @clocks.phase is :interval

  @period += 1
  @clocks.begin_period(@rules.length_of(@period))
  @reset_shot_clock(none, id)
}
