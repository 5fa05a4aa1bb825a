# Notes

## Open questions
- **What is an "old" horn once a correction has put time back?** Taken to be a horn for a run of
  a clock during which that same horn has already sounded. If the clock just keeps running, it
  runs out silently, and the table is told so. If play is restarted, it gets a horn as usual, since
  the athletes would otherwise not hear the period end. So does a later possession, timeout or
  period, such as the one after a missed turnover. In doubt, the horn is withheld:
  - if the same team keeps the ball, even when a missed foul gives it a full shot clock
  - if the ball changed hands before the sounded clock was last given its time
  - if the entries that gave it that time have been corrected too, since that could be the same
    possession, moved

  The alternative is a horn for each full shot clock, which would sometimes sound twice in a row.
- **Should a correction sound a horn that it shows to be overdue?** Taken as no, because a late
  horn could stop good play. That goes for the period's horn too. The table is told that the clock
  ran out, even if it has been reset since. It isn't told if that's an old horn, which has sounded
  for some of the same run, or if the clock ran out at the same time before the correction.
- **Does a player who was released by mistake owe the time spent back on court?** Taken as no.
  The corrected game counts that time as served.
- **What if such a player has since been substituted out?** The correction is refused, because the
  corrected game would have refused that substitution. So a wrong goal can only be mended by also
  changing a substitution that really happened. The alternative is to let it stand, and have the
  substitute serve the rest.
- **Does `least_time_left` go by one penalty, or by all of a player's?** Taken as the one being
  served. So a player with 10 s left and another minute to come is chosen over one with 30 s,
  though the board shows 70 s, and that goal frees nobody.

## Rules that must always hold
1. No team ever has a lineup over the cap, counted exactly in half points, and a legal lineup is
   never refused for its points.
2. Penalty time runs only while the game clock runs, and by just as much.
3. A goal releases only the penalized player that the circuit's rules name.
4. A correction never sounds an old horn again.
5. After a correction, the game stands as if the right entries had been made in the first place.
6. Whatever is refused changes nothing.
7. No horn or release is lost or moved because the scoreboard reported the time late.

## Other rules
- A goal, a penalty or a timeout stops the clocks without a separate whistle. The shot horn doesn't
  stop the game clock, which waits for the referee.
- The shot clock is reset by a goal, a new period, a `possession`, and an inbound by the other team
  or after it has run out.
- A timeout doesn't raise a shot clock that has already run out.
- If the shot and game clocks run out together, only the period's horn sounds.
- A clock that runs out at the very time of an entry does so before that entry.
- A whistle or a goal is accepted at any time. A goal after the horn counts for the period that has
  just ended, so it can decide the game or bring on overtime.
- The next period waits for `next_period`, even after the interval's horn. That way, a correction
  can't move play from one period into another unnoticed.
- A timeout or an interval that's cut short has no horn.
- Play needs a lineup from each team. Substitutions are refused while the ball is live.
- A lineup may be short, down to the rules' `min_players`.
- A player in the box stays in the lineup, counts toward the cap and can't be replaced. Ejections
  aren't tracked, so if a substitute is to serve a penalty, enter the substitution first.
- Penalties carry over into the next period. Different players serve theirs at the same time.
- One player's penalties are served in turn. A goal can end only the one being served, and the
  player stays in the box for any others.
- Unused timeouts carry over into overtime. None can be taken during another, or in an interval.
- A correction that moves the start of a clock to the time of its old horn, or later, makes that a
  new run, which gets a horn.
