// The clocks of a game, which the phase of play starts and stops.

// A number of milliseconds. As a time, it's on the caller's own scale.
pub type Millis = Int where it >= 0

pub type Phase =
  // The ball is dead, and no clock runs.
  | stopped
  // The game and shot clocks run.
  | live
  | timeout
  // A period has ended, and the next hasn't been set up.
  | interval
  | over

pub type Horn = period | shot | timeout | interval

// The entry that a horn goes back to. The comment on `Expiry.set_at` says which one that is.
pub data Origin { id: Int, at: Millis }

// What a horn is for: a team's possession, a timeout, or a period with its interval.
pub data Spell { began_at: Millis, origin: Origin }

// A spell has the id 0, which is no entry's, until it's given an origin.
fn Spell.new(began_at: Millis) -> Spell {
  Spell { began_at, origin: Origin { id: 0, at: began_at } }
}

// A clock ran out at `at`, having last been started or set at `started_at`.
pub data Expiry {
  horn: Horn,
  started_at: Millis,
  at: Millis,
  // A spell is what a horn is for: a team's possession, a timeout, or a period with its interval.
  // The first period counts as beginning at 0.
  spell_began_at: Millis,
  // The time and the id of the horn's origin, which is the entry that it goes back to. For the shot
  // clock, that's the last to have given it time or started it from full. For a timeout, it's the
  // timeout. For a period and its interval, it's the last inbound to have started the period's
  // clock from full.
  set_at: Millis,
  set_by: Int,
}

// C callers read these as two fields of the expiry, so it can't simply hold an Origin.
pub fn Expiry.origin(self) -> Origin { Origin { id: @set_by, at: @set_at } }

// Whether both are of the same clock, and it was running for both at some moment.
pub fn Expiry.overlaps(self, other: Expiry) -> Bool {
  claim if @started_at < @at and other.started_at < other.at {
    result == (@horn == other.horn and max(@started_at, other.started_at) < min(@at, other.at))
  }

  @horn == other.horn and @started_at < other.at and other.started_at < @at
}

pub type Clocks {
  pub readonly now: Millis = 0,
  pub readonly phase: Phase = :stopped,
  pub readonly game_left: Millis,
  pub readonly shot_left: Millis,
  // What's left of the timeout or the interval, and 0 in any other phase.
  pub readonly pause_left: Millis = 0,
  phase_started_at: Millis = 0,
  // The latest spell of each kind.
  period: Spell = Spell(0),
  possession: Spell = Spell(0),
  timeout: Spell = Spell(0),
}
  claim @phase_started_at <= @now
  claim every spell in [@period, @possession, @timeout] {
    spell.began_at <= spell.origin.at <= @now
  }
  claim if @phase is not :timeout | :interval { @pause_left == 0 }

pub spec fn Clocks.is_running(self, horn: Horn) -> Bool {
  match horn {
    :period => @phase is :live and @game_left > 0
    :shot => @phase is :live and @shot_left > 0
    :timeout => @phase is :timeout and @pause_left > 0
    :interval => @phase is :interval and @pause_left > 0
  }
}

// When a clock that's running was last started or set.
pub spec fn Clocks.started_at(self, horn: Horn) -> Int {
  if horn is :shot { max(@phase_started_at, @possession.origin.at) } else { @phase_started_at }
}

// Whether a clock is still on the run that it was on `before`, and has lost no more or less than
// the time since then.
pub spec fn Clocks.carries_on(self, before: Clocks, horn: Horn) -> Bool {
  before.is_running(horn)
    and @started_at(horn) == before.started_at(horn)
    and @now + @left_until(horn) == before.now + before.left_until(horn)
}

// Whether a clock will run out as `expiry` says, if nothing is entered first. `interval` is the
// length of the one that follows this period, or 0.
pub spec fn Clocks.awaits(self, expiry: Expiry, interval: Int) -> Bool {
  Expiry { horn, started_at, at, spell_began_at, .. } = expiry
  if spell_began_at != @spell(horn).began_at or expiry.origin() != @origin(horn) { return false }
  if horn is :interval and @phase is :live {
    return interval > 0 and started_at == @now + @game_left and at == started_at + interval
  }

  @is_running(horn)
    and started_at == @started_at(horn)
    and at == @now + @left_until(horn)
    and (horn is not :shot or @shot_left < @game_left)
}

// Each clock runs out at most once, and they're listed earliest first.
pub spec fn is_in_turn(expiries: [Expiry]) -> Bool {
  every later, expiry in expiries {
    every earlier in 0..later {
      expiries[earlier].at < expiry.at and expiries[earlier].horn != expiry.horn
    }
  }
}

pub fn Clocks.new(period: Millis, shot: Millis) -> Clocks {
  Clocks { game_left: period, shot_left: shot }
}

pub fn Clocks.left_until(self, horn: Horn) -> Millis {
  match horn {
    :period => @game_left
    :shot => @shot_left
    :timeout => if @phase is :timeout { @pause_left } else { 0 }
    :interval => if @phase is :interval { @pause_left } else { 0 }
  }
}

pub fn Clocks.spell(self, horn: Horn) -> Spell {
  match horn {
    :period | :interval => @period
    :shot => @possession
    :timeout => @timeout
  }
}

pub fn Clocks.origin(self, horn: Horn) -> Origin { @spell(horn).origin }

fn Clocks.expiry(self, horn: Horn, started_at: Millis, at: Millis) -> Expiry {
  Spell { began_at, origin } = @spell(horn)
  Expiry { horn, started_at, at, spell_began_at: began_at, set_at: origin.at, set_by: origin.id }
}

pub fn Clocks.enter(edit self, phase: Phase, pause: Millis = 0) {
  proved require pause == 0 or phase is :timeout | :interval

  @phase = phase
  @pause_left = pause
  @phase_started_at = @now
}

pub fn Clocks.begin_period(edit self, length: Millis) {
  @game_left = length
  @period = Spell(@now)
  @enter(:stopped)
}

// Here and below, `id` is that of the entry being made, which becomes a horn's origin.
pub fn Clocks.mark_period_origin(edit self, id: Int) { @period.origin = Origin { id, at: @now } }

pub fn Clocks.begin_timeout(edit self, length: Millis, id: Int) {
  @enter(:timeout, length)
  @timeout = Spell { began_at: @now, origin: Origin { id, at: @now } }
}

pub fn Clocks.begin_possession(edit self, left: Millis, id: Int) {
  @possession = Spell(@now)
  @set_shot(left, id)
}

pub fn Clocks.set_shot(edit self, left: Millis, id: Int) {
  @shot_left = left
  @possession.origin = Origin { id, at: @now }
}

// Ends the game if there's no interval to come. An interval that has begun carries on.
pub fn Clocks.end_period(edit self, interval: Millis?) {
  if interval is some(length) {
    if @phase is not :interval { @enter(:interval, length) }
  } else {
    @enter(:over)
  }
}

// Runs live play up to `until`, or to the end of the period if that comes first.
pub fn Clocks.run_play(edit self, until: Millis, interval: Millis?) -> List<Expiry> {
  require @phase is :live, until >= @now
  proved require @game_left > 0
  claim every expiry: Expiry {
    result.has(expiry) == (expiry.at <= until and (old self).awaits(expiry, interval: 0))
  }

  played = min(until - @now, @game_left)
  var expiries = List<Expiry>()

  // If both clocks run out together, the period is over and there was no violation.
  if 0 < @shot_left <= played and @shot_left < @game_left {
    started_at = max(@phase_started_at, @possession.origin.at)
    expiries.push(@expiry(:shot, started_at, at: @now + @shot_left))
  }

  @now += played
  @game_left -= played
  @shot_left -= min(played, @shot_left)
  if @game_left == 0 {
    expiries.push(@expiry(:period, started_at: @phase_started_at, at: @now))
    @end_period(interval)
  }

  expiries
}

// Lets time pass while the ball is dead.
pub fn Clocks.wait(edit self, until: Millis) -> Expiry? {
  require until >= @now
  claim every expiry: Expiry {
    (result == expiry)
      == (old @phase is not :live and expiry.at <= until and (old self).awaits(expiry, interval: 0))
  }

  waited = min(until - @now, @pause_left)
  horn = if @phase is :timeout { Horn.timeout } else { Horn.interval }
  expiry = @expiry(horn, started_at: @phase_started_at, at: @now + waited)
  @pause_left -= waited
  @now = until
  if waited == 0 or @pause_left > 0 { return none }

  if @phase is :timeout { @phase = :stopped }
  expiry
}
