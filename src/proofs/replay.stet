// The lemmas by which Game's methods show that a game is the replay of its entries.
part of logbook

// A game that's ticked along stays the same as one that only moves from entry to entry.
pub proof fn Logbook.leads_past_tick(self, start: Play, play: Play, expiries: [Expiry], now: Int) {
  require @leads_to(start, play, expiries) and now >= play.clocks.now
  claim play.advanced(now) is some((later, more)) and @leads_to(start, later, expiries + more)

  entered = reported(start, @entries) else return
  entered.play.advances_in_steps(play.clocks.now, now)
}

// So it does when the book gains an entry that was applied to the game.
pub proof fn Logbook.leads_past_entry(
  self,
  before: Logbook,
  start: Play,
  play: Play,
  expiries: [Expiry],
  event: Event,
) {
  require before.leads_to(start, play, expiries)
  require @entries == before.entries + [Entry { id: @last_id, at: play.clocks.now, event }]
  claim if play.applied(event, @last_id) is some(after) { @leads_to(start, after, expiries) }

  after = play.applied(event, @last_id) else return
  after.stands_still()
}

spec fn History.has_starts_in(self, entries: [Entry]) -> Bool {
  every horn: Horn {
    if @play.clocks.is_running(horn) {
      has_start(entries, @expiries, horn, @play.clocks.started_at(horn))
    }
  }
}

proof fn History.waits_with_starts(self, entries: [Entry], now: Int) {
  require @has_starts_in(entries)
  claim if @until(now) is some(later) { later.has_starts_in(entries) }
}

proof fn reported_with_starts(start: Play, entries: [Entry]) {
  require start.clocks.phase is :stopped
  claim if reported(start, entries) is some(history) { history.has_starts_in(entries) }

  last = entries.last() else return
  earlier = entries[..entries.size - 1]
  reported_with_starts(start, earlier)
  history = reported(start, earlier) else return
  history.waits_with_starts(earlier, last.at)
}

// Each clock that runs out was started by something that's in the game as it now stands.
pub proof fn Logbook.explains_starts(self, start: Play, play: Play, expiries: [Expiry], now: Int) {
  require start.clocks.phase is :stopped and @leads_to(start, play, expiries)
  claim if play.advanced(now) is some((_, more)) {
    every expiry in more {
      has_start(@entries, expiries + more, expiry.horn, expiry.started_at)
    }
  }

  reported_with_starts(start, @entries)
  history = reported(start, @entries) else return
  history.waits_with_starts(@entries, play.clocks.now)
}

spec fn has_origins_in(play: Play, entries: [Entry]) -> Bool {
  every horn: Horn {
    if play.needs_origin(horn) { has_origin(entries, play.clocks.origin(horn)) }
  }
}

proof fn reported_with_origins(start: Play, entries: [Entry]) {
  require every horn: Horn { not start.needs_origin(horn) }
  claim if reported(start, entries) is some(history) { has_origins_in(history.play, entries) }

  if entries.is_empty() { return }
  reported_with_origins(start, entries[..entries.size - 1])
}

// Each clock that runs out has an origin that's in the game as it now stands.
pub proof fn Logbook.explains_origins(self, start: Play, play: Play, expiries: [Expiry], now: Int) {
  require every horn: Horn { not start.needs_origin(horn) }
  require @leads_to(start, play, expiries)
  claim if play.advanced(now) is some((_, more)) {
    every expiry in more { has_origin(@entries, expiry.origin()) }
  }

  reported_with_origins(start, @entries)
}

// **Classification.** Whichever entry comes after these is judged by each athlete's latest points.
pub proof fn reported_with_latest_points(start: Play, entries: [Entry]) {
  claim if reported(start, entries) is some(history) {
    has_latest_points(history.play, start, entries)
  }

  last = entries.last() else return
  earlier = entries[..entries.size - 1]
  reported_with_latest_points(start, earlier)
  history = reported(start, earlier) else return
  before = history.until(last.at) else return
  after = before.play.applied(last.event, last.id) else return
  keeps_latest_points(start, entries, before.play, after)
}

proof fn keeps_latest_points(start: Play, entries: [Entry], before: Play, after: Play) {
  require entries.last() is some(last) and after.has_rosters_after(before, last.event)
  require has_latest_points(before, start, entries[..entries.size - 1])
  claim has_latest_points(after, start, entries)
}

pub proof fn Logbook.explains_points(self, start: Play, play: Play, expiries: [Expiry]) {
  require @leads_to(start, play, expiries)
  claim has_latest_points(play, start, @entries)

  reported_with_latest_points(start, @entries)
}
