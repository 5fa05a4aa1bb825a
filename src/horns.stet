// Remembers the horns that have sounded. A correction can rewrite the game, but not what the hall
// has heard, so this is kept outside of what's replayed.
import ./clocks { Expiry, Horn }

// Every horn that has sounded, earliest first.
pub type Horns { pub readonly heard: List<Expiry> = [] }

pub fn Horns.new() -> Horns { Horns {} }

pub spec fn Horns.has_sounded_since(self, horn: Horn, time: Int) -> Bool {
  any heard in @heard { heard.horn == horn and heard.at > time }
}

// A horn is old if it has sounded for some of the same run of its clock. That goes by times and not
// by entries, so it's the same whether a mistake was amended, or struck and inserted again.
pub fn Horns.is_old(self, expiry: Expiry) -> Bool { @heard.any(heard => heard.overlaps(expiry)) }

pub spec fn Horns.old_ones(self, expiries: [Expiry]) -> [Expiry] {
  expiries.filter(expiry => @is_old(expiry))
}

pub spec fn Horns.fresh_ones(self, expiries: [Expiry]) -> [Expiry] {
  expiries.filter(expiry => not @is_old(expiry))
}

// Returns the horns to sound, which are those that aren't old, and remembers them.
pub fn Horns.sound(edit self, expiries: [Expiry]) -> List<Expiry> {
  claim result == (old self).fresh_ones(expiries) and @heard == old @heard + result

  fresh = expiries.filter(expiry => not @is_old(expiry))
  @heard += fresh
  fresh
}
