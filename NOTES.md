# Notes

## Open questions
None.

## Rules that must always hold
1. No team ever has a lineup over the cap, counted exactly in half points, and a legal lineup is
   never refused for its points.
2. Penalty time runs only while the game clock runs, and by just as much.
3. A goal releases only the penalized player that the circuit's rules name.
4. A correction never sounds an old horn again, whatever number its period now has.
5. After a correction, the game stands as if the right entries had been made in the first place.
6. Whatever is refused changes nothing.
7. No horn or release is lost or moved because the scoreboard reported the time late.
8. The ball is never live while a disqualified player is in a lineup, even after a correction.
9. Naming a stand-in never changes a team's penalty time, or which penalty a goal ends.
10. Naming a stand-in never leaves more room under the cap for the players on court.
11. A substitution is judged by each athlete's latest classification as of that entry.
12. A reclassification changes no clock, penalty or foul, nor any other athlete's classification.
13. A later possession, timeout or period gets its horn, whichever other entries have been
    corrected.
14. In the text scoreboard, a line that isn't a command changes nothing.

## Other rules
### Play
- A goal, a penalty, an ejection or a timeout stops the clocks without a separate whistle. The shot
  horn doesn't stop the game clock, which waits for the referee.
- The shot clock is reset by a goal, a new period, a `possession`, and an inbound by the other team
  or after it has run out.
- A timeout doesn't raise a shot clock that has already run out.
- If the shot and game clocks run out together, only the period's horn sounds.
- A clock that runs out at the very time of an entry does so before that entry.
- A whistle or a goal is accepted at any time. A goal after the horn counts for the period that has
  just ended, so it can decide the game or bring on overtime.
- The next period waits for `next_period`, even after the interval's horn. That way, a correction
  can't move play from one period into another unnoticed.
- A timeout or an interval that's cut short has no horn.
- Play needs a lineup from each team. Substitutions are refused while the ball is live.
- A lineup may be short, down to the rules' `min_players`.
- A player in the box counts toward the cap, and stays in the lineup unless a stand-in is named.
- Penalties carry over into the next period. Different players serve theirs at the same time.
- One player's penalties are served in turn. A goal can end only the one being served, and the
  player stays in the box for any others.
- `least_time_left` goes by the penalty being served. So a player with 10 s left and another minute
  to come is chosen over one with 30 s, though the board shows 70 s, and that goal frees nobody.
- Unused timeouts carry over into overtime. None can be taken during another, or in an interval.

### Disqualification
- Each kind of penalty says how many of that kind disqualify a player over the whole game, or 0 for
  never. That penalty's time is served as usual.
- An ejection disqualifies any athlete on the roster, even on the bench or before the first lineup.
  It's taken until the game is over. It adds no time or foul, leaves the shot clock's time alone and
  doesn't end a timeout. It's refused for someone who's already disqualified.
- A disqualified player stays in the lineup, and can still be given a penalty, until a substitution
  takes them out. Until then either team's inbound is refused, naming them. If there are several, it
  names the first to have been disqualified. No later substitution may include them.
- Each disqualified athlete lowers that team's smallest legal lineup by one, but never below one.
- There's no forfeit. If a team has nobody who can replace a disqualified player, or nobody who fits
  the cap, inbounds stay refused. Abandoning a game is up to the referee.

### Stand-ins
- A substitution may leave out any players who are in the box, disqualified or not, if it names one
  stand-in for each. A stand-in is in the new lineup, from the bench or the court, has no time to
  serve and stands in for just that player.
- Naming one for a player who isn't in the box, or who stays in the lineup, is refused. So a
  stand-in is named once, and later lineups list them like anyone else.
- The stand-in takes over all of that player's penalties, each with its time left, its kind and its
  place in the order for a goal. The fouls still count against the player who committed them.
- Until the stand-in leaves the box, the replaced player can't be in a lineup. For that long, the
  stand-in is counted with the points and allowance of whichever of the two uses more of the cap
  (points less allowance), or their own on a tie. A penalty of the stand-in's own prolongs both.
- A stand-in can be replaced in the same way. Everyone who was replaced then waits for the newest
  stand-in, who is compared with them all. A tie goes to the latest of them to have served.

### Reclassification
- A reclassification gives one athlete any points that a roster could, from 0 to 127.5, even those
  that they have. Their allowance stays. They may be on the bench, on court, in the box or
  disqualified.
- It's taken until the game is over, even before the first lineup or while the ball is live. It
  doesn't stop play or end a timeout.
- It applies from that entry on, and earlier substitutions aren't judged again. A stand-in is
  compared with those they replaced by everyone's present points.
- It's refused if the team's present lineup would then be over the cap (rule 1), and the table
  enters a lineup that fits first. That includes raising a replaced player, if their stand-in would
  then be counted as too much. A correction that leads to the same is refused too, and names the
  reclassification.
- The text scoreboard reads points as digits, which `.0` or `.5` may follow. So `2.50`, `.5` and
  `+2` aren't read.

### Corrections
- A player who was released by mistake doesn't owe the time spent back on court. The corrected game
  counts it as served.
- If that player has since been substituted out, the correction is refused unless it also amends
  that substitution, to name a stand-in.
- A correction never sounds a horn that it shows to be overdue, even the period's, because a late
  horn could stop good play. The table is told that the clock ran out, even if it has been reset
  since. It isn't told if that's an old horn, or if the clock ran out at the same time before the
  correction.
- A horn is "old" if that same horn has already sounded during the same run of its clock. So if time
  is put back and the clock just keeps running, it runs out silently, and the table is told so. If
  play is restarted, it gets a horn as usual. So does a later possession, timeout or period, such as
  the one after a missed turnover. The horn is withheld if the same team keeps the ball, even when a
  missed foul gives it a full shot clock.
- Each horn that sounds goes back to one entry. For the shot clock, it's the last to have given it
  time, or to have started it from full by an inbound. A `possession` gives it time even if it's
  still full. For a timeout, it's the timeout. For a period and its interval, it's the last inbound
  to have started that period's clock from full.
- A possession, timeout or period is a later one exactly when it began after the time that this
  entry had when the horn sounded, and the entry is still there, with the same event, at a time
  before it began. A possession begins when the ball changes hands, and a period at its
  `next_period`, or at 0 if it's the first.
- A correction that moves the start of a clock to the time of its old horn, or later, makes that a
  new run, which gets a horn.

### The text scoreboard
- Words after `board` are ignored, so that line is still a command. After any other command, they
  make it a bad line.
- `entries` shows seconds with three decimals and points with one, and a lineup's numbers in the
  order that they were entered.
