// Remembers the horns that have sounded. A correction can rewrite the game, but not what the hall
// has heard, so this is kept outside of what's replayed.

part proofs/horns

import ./clocks { Expiry, Horn, is_in_turn }
import ./events { Event }
import ./logbook { Logbook, has_origin }

// `event` is that of the horn's origin, as it was when the horn sounded.
pub data Heard { expiry: Expiry, event: Event? }

pub fn Heard.of(expiry: Expiry, logbook: Logbook) -> Heard {
  claim result.expiry == expiry
  claim every entry in logbook.entries {
    if entry.id == expiry.origin().id { result.event == entry.event }
  }

  Heard { expiry, event: logbook.entry(expiry.origin().id)?.event }
}

// Whether `other` is for a later spell: one that began after this horn's origin, both as that was
// then and as it is now. If not, it may be just the same spell, moved.
pub fn Heard.has_given_way(self, other: Expiry, logbook: Logbook) -> Bool {
  claim result
    == (@expiry.origin().at < other.spell_began_at and any entry in logbook.entries {
      entry.id == @expiry.origin().id and @event == entry.event and entry.at < other.spell_began_at
    })

  origin = @expiry.origin()
  entry = logbook.entry(origin.id) else return false
  @event == entry.event and max(origin.at, entry.at) < other.spell_began_at
}

// Every horn that has sounded, earliest first.
pub type Horns { pub readonly heard: List<Heard> = [] }

pub fn Horns.new() -> Horns { Horns {} }

pub spec fn Horns.has_sounded_since(self, horn: Horn, time: Int) -> Bool {
  any heard in @heard { heard.expiry.horn == horn and heard.expiry.at > time }
}

// A horn is old if it has sounded for some of the same run of its clock, and not for an earlier
// spell. An origin that's struck and inserted again has a new id, so no spell is then a later one.
pub fn Horns.is_old(self, expiry: Expiry, logbook: Logbook) -> Bool {
  @heard.any(heard => heard.expiry.overlaps(expiry) and not heard.has_given_way(expiry, logbook))
}

pub spec fn Horns.old_ones(self, expiries: [Expiry], logbook: Logbook) -> [Expiry] {
  expiries.filter(expiry => @is_old(expiry, logbook))
}

pub spec fn Horns.fresh_ones(self, expiries: [Expiry], logbook: Logbook) -> [Expiry] {
  expiries.filter(expiry => not @is_old(expiry, logbook))
}

// Just the horns in `sounded` have been added to those that were heard `before`.
pub spec fn Horns.follows(self, before: Horns, sounded: [Expiry], logbook: Logbook) -> Bool {
  @heard == before.heard + sounded.map(expiry => Heard.of(expiry, logbook))
}

// Returns the horns to sound, which are those that aren't old, and remembers them.
pub fn Horns.sound(edit self, expiries: [Expiry], logbook: Logbook) -> List<Expiry> {
  claim result == (old self).fresh_ones(expiries, logbook) and @follows(old self, result, logbook)
  claim every expiry in result {
    if expiry.started_at < expiry.at and expiry.spell_began_at <= expiry.origin().at {
      @is_old(expiry, logbook)
    }
  }

  fresh = expiries.filter(expiry => not @is_old(expiry, logbook))
  @heard += fresh.map(expiry => Heard.of(expiry, logbook))
  fresh
}
