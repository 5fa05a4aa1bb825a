// Remembers the horns that have sounded. A correction can rewrite the game, but not what the hall
// has heard, so this is kept outside of what's replayed.
import ./clocks { Expiry, Horn, Millis }

// When each horn was last due and sounded, or 0 if it never has.
pub type Horns { period: Millis = 0, shot: Millis = 0, timeout: Millis = 0, interval: Millis = 0 }

pub fn Horns.new() -> Horns { Horns {} }

pub fn Horns.last_sounded(self, horn: Horn) -> edit Millis {
  match horn {
    :period => @period
    :shot => @shot
    :timeout => @timeout
    :interval => @interval
  }
}

// A horn is old if it has sounded since its clock was last started or set. That goes by times and
// not by entries, so it's the same whether a mistake was amended, or struck and inserted again.
pub fn Horns.is_old(self, expiry: Expiry) -> Bool { expiry.started_at < @last_sounded(expiry.horn) }

// Sounds the horn unless it's old, and returns whether it did.
pub fn Horns.sound(edit self, expiry: Expiry) -> Bool {
  claim result == (expiry.started_at >= (old self).last_sounded(expiry.horn))
  claim every horn: Horn {
    @last_sounded(horn)
      == if result and horn == expiry.horn { expiry.at } else { (old self).last_sounded(horn) }
  }

  if @is_old(expiry) { return false }

  edit last = @last_sounded(expiry.horn)
  last = expiry.at
  true
}
