// The clocks of a game, which the phase of play starts and stops.

// A number of milliseconds. As a time, it's on the caller's own scale.
pub type Millis = Int where it >= 0

pub type Phase =
  // The ball is dead, and no clock runs.
  | stopped
  // The game and shot clocks run.
  | live
  | timeout
  // A period has ended, and the next hasn't been set up.
  | interval
  | over

pub type Horn = period | shot | timeout | interval

// A clock ran out at `at`, having last been started or set at `started_at`.
pub data Expiry {
  horn: Horn,
  started_at: Millis,
  at: Millis,
  // A spell is what a horn is for: a team's possession, a timeout, or a period with its interval.
  // The first period counts as beginning at 0.
  spell_began_at: Millis,
  // The time and the id of the entry that the horn goes back to. For the shot clock, that's the
  // last to have given it time or started it from full. For a timeout, it's the timeout. For a
  // period and its interval, it's the last inbound to have started the period's clock from full.
  set_at: Millis,
  set_by: Int,
}

// Whether both are of the same clock, and it was running for both at some moment.
pub fn Expiry.overlaps(self, other: Expiry) -> Bool {
  claim if @started_at < @at and other.started_at < other.at {
    result == (@horn == other.horn and max(@started_at, other.started_at) < min(@at, other.at))
  }

  @horn == other.horn and @started_at < other.at and other.started_at < @at
}

pub type Clocks {
  pub readonly now: Millis = 0,
  pub readonly phase: Phase = :stopped,
  pub readonly game_left: Millis,
  pub readonly shot_left: Millis,
  // What's left of the timeout or the interval, and 0 in any other phase.
  pub readonly pause_left: Millis = 0,
  phase_started_at: Millis = 0,
  shot_set_at: Millis = 0,
  possession_began_at: Millis = 0,
  period_began_at: Millis = 0,
  period_set_at: Millis = 0,
  // The id of the entry that each horn goes back to, or 0 until there is one.
  shot_set_by: Int = 0,
  period_set_by: Int = 0,
  timeout_set_by: Int = 0,
}
  claim @phase_started_at <= @now and @possession_began_at <= @shot_set_at <= @now
  claim @period_began_at <= @period_set_at <= @now
  claim if @phase is not :timeout | :interval { @pause_left == 0 }

pub spec fn Clocks.is_running(self, horn: Horn) -> Bool {
  match horn {
    :period => @phase is :live and @game_left > 0
    :shot => @phase is :live and @shot_left > 0
    :timeout => @phase is :timeout and @pause_left > 0
    :interval => @phase is :interval and @pause_left > 0
  }
}

// When a clock that's running was last started or set.
pub spec fn Clocks.started_at(self, horn: Horn) -> Int {
  if horn is :shot { max(@phase_started_at, @shot_set_at) } else { @phase_started_at }
}

// Whether a clock is still on the run that it was on `before`, and has lost no more or less than
// the time since then.
pub spec fn Clocks.carries_on(self, before: Clocks, horn: Horn) -> Bool {
  before.is_running(horn)
    and @started_at(horn) == before.started_at(horn)
    and @now + @left_until(horn) == before.now + before.left_until(horn)
}

// Whether a clock will run out as `expiry` says, if nothing is entered first. `interval` is the
// length of the one that follows this period, or 0.
pub spec fn Clocks.awaits(self, expiry: Expiry, interval: Int) -> Bool {
  Expiry { horn, started_at, at, spell_began_at, set_at, set_by } = expiry
  if spell_began_at != @spell_began_at(horn) { return false }
  if set_at != @set_at(horn) or set_by != @set_by(horn) { return false }
  if horn is :interval and @phase is :live {
    return interval > 0 and started_at == @now + @game_left and at == started_at + interval
  }

  @is_running(horn)
    and started_at == @started_at(horn)
    and at == @now + @left_until(horn)
    and (horn is not :shot or @shot_left < @game_left)
}

// Each clock runs out at most once, and they're listed earliest first.
pub spec fn is_in_turn(expiries: [Expiry]) -> Bool {
  every later, expiry in expiries {
    every earlier in 0..later {
      expiries[earlier].at < expiry.at and expiries[earlier].horn != expiry.horn
    }
  }
}

pub fn Clocks.new(period: Millis, shot: Millis) -> Clocks {
  Clocks { game_left: period, shot_left: shot }
}

pub fn Clocks.left_until(self, horn: Horn) -> Millis {
  match horn {
    :period => @game_left
    :shot => @shot_left
    :timeout => if @phase is :timeout { @pause_left } else { 0 }
    :interval => if @phase is :interval { @pause_left } else { 0 }
  }
}

pub fn Clocks.spell_began_at(self, horn: Horn) -> Millis {
  match horn {
    :period | :interval => @period_began_at
    :shot => @possession_began_at
    :timeout => @phase_started_at
  }
}

pub fn Clocks.set_at(self, horn: Horn) -> Millis {
  match horn {
    :period | :interval => @period_set_at
    :shot => @shot_set_at
    :timeout => @phase_started_at
  }
}

pub fn Clocks.set_by(self, horn: Horn) -> Int {
  match horn {
    :period | :interval => @period_set_by
    :shot => @shot_set_by
    :timeout => @timeout_set_by
  }
}

// Whether a horn still goes back to the entry that it did `before`.
pub spec fn Clocks.is_set_as(self, before: Clocks, horn: Horn) -> Bool {
  @set_by(horn) == before.set_by(horn) and @set_at(horn) == before.set_at(horn)
}

fn Clocks.expiry(self, horn: Horn, started_at: Millis, at: Millis) -> Expiry {
  spell_began_at = @spell_began_at(horn)
  Expiry { horn, started_at, at, spell_began_at, set_at: @set_at(horn), set_by: @set_by(horn) }
}

pub fn Clocks.enter(edit self, phase: Phase, pause: Millis = 0) {
  proved require pause == 0 or phase is :timeout | :interval

  @phase = phase
  @pause_left = pause
  @phase_started_at = @now
}

pub fn Clocks.set_up_period(edit self, length: Millis, id: Int) {
  @set_period(length, id)
  @period_began_at = @now
  @enter(:stopped)
}

pub fn Clocks.set_period(edit self, length: Millis, id: Int) {
  @game_left = length
  @period_set_at = @now
  @period_set_by = id
}

pub fn Clocks.begin_timeout(edit self, length: Millis, id: Int) {
  @enter(:timeout, length)
  @timeout_set_by = id
}

pub fn Clocks.begin_possession(edit self, left: Millis, id: Int) {
  @set_shot(left, id)
  @possession_began_at = @now
}

pub fn Clocks.set_shot(edit self, left: Millis, id: Int) {
  @shot_left = left
  @shot_set_at = @now
  @shot_set_by = id
}

// Ends the game if there's no interval to come. An interval that has begun carries on.
pub fn Clocks.end_period(edit self, interval: Millis?) {
  if interval is some(length) {
    if @phase is not :interval { @enter(:interval, length) }
  } else {
    @enter(:over)
  }
}

// Runs live play up to `until`, or to the end of the period if that comes first.
pub fn Clocks.run_play(edit self, until: Millis, interval: Millis?) -> List<Expiry> {
  require @phase is :live, until >= @now
  proved require @game_left > 0
  claim every expiry: Expiry {
    result.has(expiry) == (expiry.at <= until and (old self).awaits(expiry, interval: 0))
  }

  played = min(until - @now, @game_left)
  var expiries = List<Expiry>()

  // If both clocks run out together, the period is over and there was no violation.
  if 0 < @shot_left <= played and @shot_left < @game_left {
    started_at = max(@phase_started_at, @shot_set_at)
    expiries.push(@expiry(:shot, started_at, at: @now + @shot_left))
  }

  @now += played
  @game_left -= played
  @shot_left -= min(played, @shot_left)
  if @game_left == 0 {
    expiries.push(@expiry(:period, started_at: @phase_started_at, at: @now))
    @end_period(interval)
  }

  expiries
}

// Lets time pass while the ball is dead.
pub fn Clocks.wait(edit self, until: Millis) -> Expiry? {
  require until >= @now
  claim every expiry: Expiry {
    (result == expiry)
      == (old @phase is not :live and expiry.at <= until and (old self).awaits(expiry, interval: 0))
  }

  waited = min(until - @now, @pause_left)
  horn = if @phase is :timeout { Horn.timeout } else { Horn.interval }
  expiry = @expiry(horn, started_at: @phase_started_at, at: @now + waited)
  @pause_left -= waited
  @now = until
  if waited == 0 or @pause_left > 0 { return none }

  if @phase is :timeout { @phase = :stopped }
  expiry
}
