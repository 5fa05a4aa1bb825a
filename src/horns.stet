// Remembers the horns that have sounded. A correction can rewrite the game, but not what the hall
// has heard, so this is kept outside of what's replayed.
import ./clocks { Expiry, Horn, Millis, is_in_turn }

// When each horn was last due and sounded, or 0 if it never has.
pub type Horns { period: Millis = 0, shot: Millis = 0, timeout: Millis = 0, interval: Millis = 0 }

pub fn Horns.new() -> Horns { Horns {} }

pub fn Horns.last_sounded(self, horn: Horn) -> edit Millis {
  match horn {
    :period => @period
    :shot => @shot
    :timeout => @timeout
    :interval => @interval
  }
}

// Each time is that of the latest of those horns in `heard`.
pub spec fn Horns.remembers(self, heard: [Expiry]) -> Bool {
  (every expiry in heard { expiry.at <= @last_sounded(expiry.horn) }) and every horn: Horn {
    @last_sounded(horn) == 0
      or any expiry in heard { expiry.horn == horn and expiry.at == @last_sounded(horn) }
  }
}

// A horn is old if it has sounded since its clock was last started or set. That goes by times and
// not by entries, so it's the same whether a mistake was amended, or struck and inserted again.
pub fn Horns.is_old(self, expiry: Expiry) -> Bool { expiry.started_at < @last_sounded(expiry.horn) }

pub spec fn Horns.old_ones(self, expiries: [Expiry]) -> [Expiry] {
  expiries.filter(expiry => @is_old(expiry))
}

pub spec fn Horns.fresh_ones(self, expiries: [Expiry]) -> [Expiry] {
  expiries.filter(expiry => not @is_old(expiry))
}

// Each horn that wasn't old is remembered, and the others stay as they were.
pub spec fn Horns.follows(self, before: Horns, expiries: [Expiry]) -> Bool {
  sounded = before.fresh_ones(expiries)
  (every expiry in sounded { @last_sounded(expiry.horn) == expiry.at }) and every horn: Horn {
    @last_sounded(horn) == before.last_sounded(horn) or sounded.any(expiry => expiry.horn == horn)
  }
}

// Returns the horns to sound, which are those that aren't old, and remembers them.
pub fn Horns.sound(edit self, expiries: [Expiry]) -> List<Expiry> {
  proved require is_in_turn(expiries)
  claim result == (old self).fresh_ones(expiries) and @follows(old self, expiries)

  fresh = expiries.filter(expiry => not @is_old(expiry))
  for expiry in fresh {
    edit last = @last_sounded(expiry.horn)
    last = expiry.at
  }

  fresh
}
