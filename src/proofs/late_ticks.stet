// **Late ticks.** It makes no difference how often the scoreboard reports the time.
part of rugby

// What `advance` leaves and returns, for claims to name.
fn Game.advanced(self, now: Int) -> (Game, Update)? {
  var game = self
  update = game.advance(now) catch _ { return none }
  (game, update)
}

// Skipping the tick at `early` leaves the same game, and the one at `late` then returns what the
// two would have. So the same goes for any number of ticks in a row.
pub proof fn late_tick_loses_nothing(game: Game, early: Int, late: Int) {
  require game.play.clocks.now <= early <= late
  claim game.advanced(early) is some((halfway, first))
    and halfway.advanced(late) is some((stepped, second))
    and game.advanced(late) is some((direct, both))
    and identical(direct, stepped)
    and both.horns == first.horns + second.horns
    and both.silenced == first.silenced + second.silenced
    and every player: Player {
      both.released.has(player) == (first.released.has(player) or second.released.has(player))
    }

  game.play.advances_in_steps(early, late)
  (play, earlier) = game.play.advanced(early) else return
  (_, later) = play.advanced(late) else return
  (halfway, _) = game.advanced(early) else return
  sounds_in_steps(game.horns, halfway.horns, game.logbook, earlier, later)

  // Both ways remember the same horns, which is the slow part of showing that the games are equal.
  (stepped, _) = halfway.advanced(late) else return
  (direct, _) = game.advanced(late) else return
  prove direct.horns == stepped.horns
}

proof fn sounds_in_steps(
  start: Horns,
  halfway: Horns,
  book: Logbook,
  earlier: [Expiry],
  later: [Expiry],
) {
  require is_in_turn(earlier + later)
  require halfway.follows(start, start.fresh_ones(earlier, book), book)
  claim start.fresh_ones(earlier + later, book)
    == start.fresh_ones(earlier, book) + halfway.fresh_ones(later, book)
  claim start.old_ones(earlier + later, book)
    == start.old_ones(earlier, book) + halfway.old_ones(later, book)

  prove every expiry in later { halfway.is_old(expiry, book) == start.is_old(expiry, book) }
  prove halfway.fresh_ones(later, book) == start.fresh_ones(later, book)
  prove halfway.old_ones(later, book) == start.old_ones(later, book)
}
