// The lemma by which `Game.advance` shows that it repeats no horn.
part of horns

// If the hall has heard the same horn since a fresh one's clock was started, that was for an
// earlier spell. A spell begins no later than its origin, so the two have different origins.
pub proof fn Horns.repeats_none(self, expiries: [Expiry], logbook: Logbook) {
  require is_in_turn(expiries)
  require every expiry in expiries {
    expiry.spell_began_at <= expiry.origin().at
      and has_origin(logbook.entries, expiry.origin())
      and every heard in @heard { heard.expiry.started_at < expiry.at }
  }

  claim is_in_turn(@fresh_ones(expiries, logbook))
  claim every expiry in @fresh_ones(expiries, logbook) {
    every heard in @heard {
      if heard.expiry.horn == expiry.horn and heard.expiry.at > expiry.started_at {
        heard.expiry.origin().at < expiry.spell_began_at
          and heard.expiry.origin().id != expiry.origin().id
      }
    }
  }
}
