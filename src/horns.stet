// Remembers the horns that have sounded. A correction can rewrite the game, but not what the hall
// has heard, so this is kept outside of what's replayed.
import ./clocks { Expiry, Horn, Millis, is_in_turn }

// When each horn was last due and sounded, or 0 if it never has.
pub type Horns { period: Millis = 0, shot: Millis = 0, timeout: Millis = 0, interval: Millis = 0 }

pub fn Horns.new() -> Horns { Horns {} }

pub fn Horns.last_sounded(self, horn: Horn) -> edit Millis {
  match horn {
    :period => @period
    :shot => @shot
    :timeout => @timeout
    :interval => @interval
  }
}

// A horn is old if it has sounded since its clock was last started or set. That goes by times and
// not by entries, so it's the same whether a mistake was amended, or struck and inserted again.
pub fn Horns.is_old(self, expiry: Expiry) -> Bool { expiry.started_at < @last_sounded(expiry.horn) }

// Returns the horns to sound, which are those that aren't old, and remembers them.
pub fn Horns.sound(edit self, expiries: [Expiry]) -> List<Expiry> {
  proved require is_in_turn(expiries)
  claim result == expiries.filter(expiry => not (old self).is_old(expiry))
  claim every expiry in result { @last_sounded(expiry.horn) == expiry.at }
  claim every horn: Horn {
    @last_sounded(horn) == (old self).last_sounded(horn)
      or result.any(expiry => expiry.horn == horn)
  }

  fresh = expiries.filter(expiry => not @is_old(expiry))
  for expiry in fresh {
    edit last = @last_sounded(expiry.horn)
    last = expiry.at
  }

  fresh
}
