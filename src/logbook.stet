// The record of what was entered, from which a corrected game is worked out again.

part proofs/replay

import ./clocks { Expiry, Horn, Millis, Origin }
import ./events { Event, Refusal }
import ./play { Play, can_start }
import ./rules { Athlete, Player, Team }

// Ids count from 1 in the order that entries were made, and are never used again.
pub data Entry { id: Int, at: Int, event: Event }

pub data Missed { at: Int, event: Event }

pub type Edit =
  // Removes the entry with this id.
  | strike(Int)
  // Replaces the time and the event of the entry with the same id. Entries at the same time go in
  // order of id.
  | amend(Entry)
  // Adds an entry, after any others at the same time.
  | insert(Missed)

// The first entry that the corrected game would have refused. If it's one that was being inserted,
// `id` is the one that it would have had, which is still free.
pub data Clash { id: Int, at: Int, refusal: Refusal }

// Why a correction is refused.
pub type Conflict =
  | no_such_entry(Int)
  // This time is negative, or hasn't come yet.
  | bad_time(Int)
  | clash(Clash)

Conflict is Shown {
  fn text(self) -> Text {
    match self {
      :no_such_entry(id) => "there's no entry {id}"
      :bad_time(at) => "the time {at} ms is negative, or hasn't come yet"
      :clash(clash) => "entry {clash.id} at {clash.at} ms would be refused: {clash.refusal}"
    }
  }
}

pub type Logbook { pub readonly entries: List<Entry> = [], pub readonly last_id: Size = 0 }
  // Entries are in order of time, and those at the same time are in order of id.
  claim every later, entry in @entries {
    every earlier in @entries[..later] {
      earlier.at < entry.at or (earlier.at == entry.at and earlier.id < entry.id)
    }
  }
  claim @last_id >= 0 and have_own_ids(@entries, @last_id)

spec fn have_own_ids(entries: [Entry], last_id: Int) -> Bool {
  every later, entry in entries {
    1 <= entry.id <= last_id and every earlier in 0..later { entries[earlier].id != entry.id }
  }
}

// The id of the newest entry, once the edits have been made.
pub spec fn Logbook.last_id_after(self, edits: [Edit]) -> Int {
  @last_id + edits.count(change => change is :insert(_))
}

// Whether `entry` is in the book once the edits have been made. The last edit to its id decides.
pub spec fn Logbook.has_after(self, edits: [Edit], entry: Entry) -> Bool {
  last = edits.last() else return @entries.has(entry)
  match last {
    :strike(id) if id == entry.id => false
    :amend(amended) if amended.id == entry.id => entry == amended
    :insert(missed) if @last_id_after(edits) == entry.id =>
      entry.at == missed.at and entry.event == missed.event
    else => @has_after(edits[..edits.size - 1], entry)
  }
}

// Whether there's an entry with this id once the edits have been made.
pub spec fn Logbook.has_id_after(self, edits: [Edit], id: Int) -> Bool {
  (@entries.any(entry => entry.id == id) or @last_id < id <= @last_id_after(edits))
    and not edits.any(change => change is :strike(struck) and struck == id)
}

// Each edit names an entry that's still there, and a time that has come.
pub spec fn Logbook.can_make(self, edits: [Edit], now: Int) -> Bool {
  every done, change in edits {
    match change {
      :strike(id) => @has_id_after(edits[..done], id)
      :amend(entry) => @has_id_after(edits[..done], entry.id) and 0 <= entry.at <= now
      :insert(missed) => 0 <= missed.at <= now
    }
  }
}

// The book is `before` with just those edits made. The type's claims fix the order of its entries.
pub spec fn Logbook.follows_edits(self, before: Logbook, edits: [Edit]) -> Bool {
  @last_id == before.last_id_after(edits)
    and every entry: Entry { @entries.has(entry) == before.has_after(edits, entry) }
}

pub spec fn Logbook.ends_by(self, now: Int) -> Bool {
  every entry in @entries { 0 <= entry.at <= now }
}

pub fn Logbook.new() -> Logbook { Logbook {} }

// The search starts from the end, since the entry is nearly always a recent one.
pub fn Logbook.entry(self, id: Int) -> read Entry? { @entries.last_where(entry => entry.id == id) }

pub fn Logbook.record(edit self, now: Millis, event: Event) {
  proved require @ends_by(now)

  @last_id += 1
  @entries.push(Entry { id: @last_id, at: now, event })
}

pub fn Logbook.edited(self, edits: [Edit], now: Millis) -> Logbook fails Conflict {
  proved require @ends_by(now)
  claim succeeds == @can_make(edits, now)
  claim if succeeds { result.ends_by(now) and result.follows_edits(self, edits) }

  var entries = @entries, last_id = @last_id
  for done, change in edits {
    invariant last_id == @last_id_after(edits[..done]) and have_own_ids(entries, last_id)
    invariant @can_make(edits[..done], now)

    // The entries so far are those that the edits so far should leave.
    invariant every entry: Entry { entries.has(entry) == @has_after(edits[..done], entry) }
    invariant every id: Int {
      entries.any(entry => entry.id == id) == @has_id_after(edits[..done], id)
    }

    match change {
      :strike(id) => _ = entries.remove(position(entries, id))
      :amend(entry) => {
        check_time(entry.at, now)
        entries[position(entries, entry.id)] = entry
      }
      :insert(missed) => {
        check_time(missed.at, now)
        last_id += 1
        entries.push(Entry { id: last_id, at: missed.at, event: missed.event })
      }
    }
  }

  entries.sort_by(entry => (entry.at, entry.id))
  Logbook { entries, last_id }
}

// A game at some moment, with each clock that has run out so far.
pub spec data History { play: Play, expiries: [Expiry] }

pub spec fn History.until(self, now: Int) -> History? {
  (play, expiries) = try @play.advanced(now)
  History { play, expiries: @expiries + expiries }
}

// The game just after the last entry, had each been reported at its time. It's none if one of them
// would have been refused.
pub spec fn reported(start: Play, entries: [Entry]) -> History? {
  last = entries.last() else return History { play: start, expiries: [] }
  earlier = try reported(start, entries[..entries.size - 1])
  before = try earlier.until(last.at)
  History { play: try before.play.applied(last.event, last.id), expiries: before.expiries }
}

// Whether reporting the entries, and then waiting, leads to this game and these expiries.
pub spec fn Logbook.leads_to(self, start: Play, play: Play, expiries: [Expiry]) -> Bool {
  opaque
  reported(start, @entries) is some(entered)
    and entered.until(play.clocks.now) is some(history)
    and identical(history.play, play)
    and history.expiries == expiries
}

// Whether `clash` names the first entry that would have been refused, and the reason.
pub spec fn Logbook.first_refuses(self, start: Play, clash: Clash) -> Bool {
  any done, entry in @entries {
    entry.id == clash.id
      and entry.at == clash.at
      and reported(start, @entries[..done]) is some(earlier)
      and earlier.until(entry.at) is some(before)
      and before.play.refusal_of(entry.event, entry.id) == clash.refusal
      and reported(start, @entries[..done + 1]) is none
  }
}

// Whether something happened at `at` that starts this clock: an entry, or for an interval, the end
// of a period.
pub spec fn has_start(entries: [Entry], expiries: [Expiry], horn: Horn, at: Int) -> Bool {
  (any entry in entries { entry.at == at and can_start(entry.event, horn) })
    or (horn is :interval and any expiry in expiries { expiry.horn is :period and expiry.at == at })
}

pub spec fn has_origin(entries: [Entry], origin: Origin) -> Bool {
  any entry in entries { entry.id == origin.id and entry.at == origin.at }
}

// The athlete, with the points from the last of the entries to reclassify them, if any does.
spec fn as_last_classified(entries: [Entry], team: Team, athlete: Athlete) -> Athlete {
  claim result.number == athlete.number and result.allowance == athlete.allowance

  last = entries.last() else return athlete
  player = Player { team, number: athlete.number }
  if last.event is :reclassification(change) and change.player == player {
    return Athlete { ..athlete, half_points: change.half_points }
  }

  as_last_classified(entries[..entries.size - 1], team, athlete)
}

// Whether the rosters in `play` are those in `start`, with each athlete's latest points.
pub spec fn has_latest_points(play: Play, start: Play, entries: [Entry]) -> Bool {
  every team: Team {
    (first, present) = (start.squad(team).roster, play.squad(team).roster)
    present.size == first.size
      and every at, athlete in first { present[at] == as_last_classified(entries, team, athlete) }
  }
}

// Plays every entry from `start`, and then runs on to `now`. Also returns each clock that ran
// out on the way.
pub fn Logbook.replay(self, start: Play, now: Millis) -> (Play, List<Expiry>) fails Conflict {
  proved require start.clocks.now == 0 and @ends_by(now)
  claim if succeeds { result.0.rules == start.rules and result.0.clocks.now == now }
  claim if succeeds { @leads_to(start, result.0, result.1) }
  claim succeeds == (reported(start, @entries) is not none)
  claim if fails conflict { conflict is :clash(clash) and @first_refuses(start, clash) }

  var play = start, expiries = List<Expiry>()
  for done, entry in @entries {
    invariant reported(start, @entries[..done]) is some(history)
      and identical(history.play, play)
      and history.expiries == expiries

    expiries += play.advance(entry.at)
    play.apply(entry.event, entry.id) catch refusal {
      fail :clash(Clash { id: entry.id, at: entry.at, refusal })
    }
  }

  expiries += play.advance(now)
  (play, expiries)
}

fn position(entries: [Entry], id: Int) -> Size fails Conflict {
  entries.find_where(entry => entry.id == id) else fail :no_such_entry(id)
}

fn check_time(at: Int, now: Millis) fails Conflict {
  if not 0 <= at <= now { fail :bad_time(at) }
}
