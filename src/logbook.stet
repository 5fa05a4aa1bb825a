// The record of what was entered, from which a corrected game is worked out again.
import ./clocks { Expiry, Millis }
import ./events { Event, Refusal }
import ./play { Play }

// Ids count from 1 in the order that entries were made, and are never used again.
pub data Entry { id: Int, at: Int, event: Event }

pub data Missed { at: Int, event: Event }

pub type Edit =
  // Removes the entry with this id.
  | strike(Int)
  // Replaces the time and the event of the entry with the same id.
  | amend(Entry)
  // Adds an entry, after any others at the same time.
  | insert(Missed)

// The first entry that the corrected game would have refused.
pub data Clash { id: Int, at: Int, refusal: Refusal }

// Why a correction is refused.
pub type Conflict =
  | no_such_entry(Int)
  // This time is negative, or hasn't come yet.
  | bad_time(Int)
  | clash(Clash)

Conflict is Shown {
  fn text(self) -> Text {
    match self {
      :no_such_entry(id) => "there's no entry {id}"
      :bad_time(at) => "the time {at} ms is negative, or hasn't come yet"
      :clash(clash) => "entry {clash.id} at {clash.at} ms would be refused: {clash.refusal}"
    }
  }
}

// Entries at the same time are in order of id.
pub type Logbook { pub readonly entries: List<Entry> = [], last_id: Int = 0 }
  claim every later, entry in @entries {
    every earlier in 0..later { @entries[earlier].at <= entry.at }
  }

pub spec fn Logbook.ends_by(self, now: Int) -> Bool {
  every entry in @entries { 0 <= entry.at <= now }
}

pub fn Logbook.new() -> Logbook { Logbook {} }

pub fn Logbook.record(edit self, now: Millis, event: Event) {
  proved require @ends_by(now)

  @last_id += 1
  @entries.push(Entry { id: @last_id, at: now, event })
}

pub fn Logbook.edited(self, edits: [Edit], now: Millis) -> Logbook fails Conflict {
  proved require @ends_by(now)
  claim if succeeds { result.ends_by(now) }

  var entries = @entries, last_id = @last_id
  for change in edits {
    match change {
      :strike(id) => _ = entries.remove(position(entries, id))
      :amend(entry) => {
        check_time(entry.at, now)
        entries[position(entries, entry.id)] = entry
      }
      :insert(missed) => {
        check_time(missed.at, now)
        last_id += 1
        entries.push(Entry { id: last_id, at: missed.at, event: missed.event })
      }
    }
  }

  entries.sort_by(entry => (entry.at, entry.id))
  Logbook { entries, last_id }
}

// Plays every entry from `start`, and then runs on to `now`. Also returns each clock that ran
// out on the way.
pub fn Logbook.replay(self, start: Play, now: Millis) -> (Play, List<Expiry>) fails Conflict {
  proved require start.clocks.now == 0 and @ends_by(now)
  claim if succeeds { result.0.has_setup_of(start) and result.0.clocks.now == now }

  var play = start, expiries = List<Expiry>()
  for entry in @entries {
    expiries += play.advance(entry.at)
    play.apply(entry.event) catch refusal {
      fail :clash(Clash { id: entry.id, at: entry.at, refusal })
    }
  }

  expiries += play.advance(now)
  (play, expiries)
}

fn position(entries: [Entry], id: Int) -> Size fails Conflict {
  entries.find_where(entry => entry.id == id) else fail :no_such_entry(id)
}

fn check_time(at: Int, now: Millis) fails Conflict {
  if not 0 <= at <= now { fail :bad_time(at) }
}
