// Remembers the horns that have sounded. A correction can rewrite the game, but not what the hall
// has heard, so this is kept outside of what's replayed.
import ./clocks { Expiry, Horn }
import ./logbook { Entry, Logbook }

// `set_by` has the entries from the moment that the horn's clock was set, as they were when it
// sounded.
pub data Heard { expiry: Expiry, set_by: List<Entry> }

pub fn Heard.of(expiry: Expiry, logbook: Logbook) -> Heard {
  claim result.expiry == expiry
  claim every entry: Entry {
    result.set_by.has(entry) == (logbook.entries.has(entry) and entry.at == expiry.set_at)
  }

  Heard { expiry, set_by: logbook.entries_at(expiry.set_at) }
}

// Whether the spell that `other` is in began after this horn's clock was set, both as the entries
// were then and as they are now. If not, that spell may be just the same one, moved.
pub fn Heard.has_given_way(self, other: Expiry, logbook: Logbook) -> Bool {
  claim result
    == (@expiry.set_at < other.spell_began_at and every was in @set_by {
      any entry in logbook.entries {
        entry.id == was.id and entry.event == was.event and entry.at < other.spell_began_at
      }
    })

  began_at = other.spell_began_at
  @expiry.set_at < began_at and @set_by.all(was => {
    logbook.entry(was.id) is some(entry) and entry.event == was.event and entry.at < began_at
  })
}

// Every horn that has sounded, earliest first.
pub type Horns { pub readonly heard: List<Heard> = [] }

pub fn Horns.new() -> Horns { Horns {} }

pub spec fn Horns.has_sounded_since(self, horn: Horn, time: Int) -> Bool {
  any heard in @heard { heard.expiry.horn == horn and heard.expiry.at > time }
}

// A horn is old if it has sounded for some of the same run of its clock, and not for an earlier
// spell. That's the same whether a mistake was amended, or struck and inserted again.
pub fn Horns.is_old(self, expiry: Expiry, logbook: Logbook) -> Bool {
  @heard.any(heard => heard.expiry.overlaps(expiry) and not heard.has_given_way(expiry, logbook))
}

pub spec fn Horns.old_ones(self, expiries: [Expiry], logbook: Logbook) -> [Expiry] {
  expiries.filter(expiry => @is_old(expiry, logbook))
}

pub spec fn Horns.fresh_ones(self, expiries: [Expiry], logbook: Logbook) -> [Expiry] {
  expiries.filter(expiry => not @is_old(expiry, logbook))
}

// Just the horns in `sounded` have been added to those that were heard `before`.
pub spec fn Horns.follows(self, before: Horns, sounded: [Expiry], logbook: Logbook) -> Bool {
  @heard == before.heard + sounded.map(expiry => Heard.of(expiry, logbook))
}

// Returns the horns to sound, which are those that aren't old, and remembers them.
pub fn Horns.sound(edit self, expiries: [Expiry], logbook: Logbook) -> List<Expiry> {
  claim result == (old self).fresh_ones(expiries, logbook) and @follows(old self, result, logbook)

  fresh = expiries.filter(expiry => not @is_old(expiry, logbook))
  @heard += fresh.map(expiry => Heard.of(expiry, logbook))
  fresh
}
