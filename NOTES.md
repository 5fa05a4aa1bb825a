# Notes

## Rules that must always hold
1. No team ever has a lineup over the cap, counted exactly in half points, and a legal lineup is
   never refused for its points.
2. A substitution is judged by each athlete's latest classification as of that entry. A
   reclassification changes no clock, penalty or foul, nor any other athlete's classification.
3. Naming a stand-in never changes a team's penalty time or which penalty a goal ends, and never
   leaves more room under the cap for the players on court.
4. Penalty time runs only while the game clock runs, and by just as much.
5. A goal releases only the penalized player that the circuit's rules name.
6. The ball is never live while a disqualified player is in a lineup, even after a correction.
7. After a correction, the game stands as if the right entries had been made in the first place.
8. A correction never sounds an old horn again, whatever number its period now has. A later
   possession, timeout or period gets its horn, whichever other entries have been corrected.
9. No horn or release is lost or moved because the scoreboard reported the time late.
10. Whatever is refused changes nothing, and nor does a line that the text scoreboard can't read.

## Other rules
### Play
- Play needs a lineup from each team, which may be short, down to the rules' `min_players`.
  Substitutions are refused while the ball is live.
- A goal, a penalty, an ejection or a timeout stops the clocks without a separate whistle. The shot
  horn doesn't stop the game clock, which waits for the referee.
- The shot clock is reset by a goal, a new period, a `possession`, and an inbound by the other team
  or after it has run out. A timeout doesn't raise one that has already run out.
- A clock that runs out at the very time of an entry does so before that entry.
- A whistle or a goal is accepted at any time. A goal after the horn counts for the period that has
  just ended, so it can decide the game or bring on overtime.
- The next period waits for `next_period`, even after the interval's horn. That way, a correction
  can't move play from one period into another unnoticed.
- A timeout or an interval that's cut short has no horn.
- Unused timeouts carry over into overtime. None can be taken during another, or in an interval.

### Penalties
- A player in the box counts toward the cap, and stays in the lineup unless a stand-in is named.
- Penalties carry over into the next period. Different players serve theirs at the same time.
- One player's penalties are served in turn. A goal can end only the one being served, and the
  player stays in the box for any others. `least_time_left` goes by that one too. So a player with
  10 s left and another minute to come is chosen over one with 30 s, and that goal frees nobody.

### Disqualification
- The penalty that disqualifies a player is served like any other.
- An athlete can be ejected from the bench, or before the first lineup. That doesn't end a timeout.
- A disqualified player stays in the lineup, and can still be given a penalty, until a substitution
  takes them out. Until then either team's inbound is refused, naming them. If there are several, it
  names the first to have been disqualified. No later substitution may include them.
- Each disqualified athlete lowers that team's smallest legal lineup by one, but never below one.
- There's no forfeit. If a team has nobody who can replace a disqualified player, or nobody who fits
  the cap, inbounds stay refused. Abandoning a game is up to the referee.

### Stand-ins
- A substitution may leave out any players who are in the box, disqualified or not, if it names one
  stand-in for each. A stand-in is in the new lineup, from the bench or the court, has no time to
  serve and stands in for just that player.
- Naming one for a player who isn't in the box, or who stays in the lineup, is refused. So a
  stand-in is named once, and later lineups list them like anyone else.
- Until the stand-in leaves the box, they're counted with the points and allowance of whichever of
  the two now uses more of the cap (points less allowance), or their own on a tie. A penalty of the
  stand-in's own prolongs that, and the replaced player's wait.
- A stand-in can be replaced in the same way. Everyone who was replaced then waits for the newest
  stand-in, who is compared with them all. A tie goes to the latest of them to have served.

### Reclassification
- A reclassification may give any points that a roster could, from 0 to 127.5, even those that the
  athlete has. They may be on the bench, on court, in the box or disqualified.
- Earlier substitutions aren't judged again.
- Raising a replaced player is refused if their stand-in would then take the lineup over the cap.

### Corrections
- A player who was released by mistake doesn't owe the time spent back on court, which the corrected
  game counts as served. If they've since been substituted out, the correction is refused unless it
  also amends that substitution, to name a stand-in.
- A correction never sounds a horn that it shows to be overdue, even the period's, because a late
  horn could stop good play. That clock is listed as `silenced` even if it has been reset since.

### Old horns
- A horn is **old** if the same horn has already sounded during the same run of its clock, unless
  it's now for a later spell. So if time is put back and the clock just keeps running, it runs out
  silently, even when a missed foul gives the same team a full shot clock. It gets its horn if play
  is restarted, or if a correction moves its start to the time of the old horn or later.
- A **spell** is a possession, a timeout, or a period with its interval. A possession begins when
  the ball changes hands, and a period at its `next_period`, or at 0 if it's the first. A spell is
  later than a horn exactly when it began after that horn's origin, both as that was timed when the
  horn sounded and as it is now, and the origin is still there with the same event.
- A horn's **origin** is the one entry that it goes back to. For the shot clock, it's the last to
  have given it time, or to have started it from full by an inbound. A `possession` gives it time
  even if it's still full. For a timeout, it's the timeout. For a period and its interval, it's the
  last inbound to have started that period's clock from full.

### The text scoreboard
- Points are digits, which `.0` or `.5` may follow. So `2.50`, `.5` and `+2` aren't read.
- Extra words are ignored after `board`. After any other command, they make it a bad line.
- `entries` shows seconds with three decimals and points with one, and a lineup's numbers in the
  order that they were entered.
