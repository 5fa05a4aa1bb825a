# Notes

## Open questions
- **What is an "old" horn once a correction has put time back?** Taken to be a horn for a run of
  a clock during which that same horn has already sounded. If the clock just keeps running, it
  runs out silently, and the table is told so. If play is restarted, it gets a horn as usual, since
  the athletes would otherwise not hear the period end. One cost: if a missed turnover is inserted
  before a shot horn that sounded, and play never stops, that possession also runs out silently.
- **Should a correction sound a horn that it shows to be overdue?** Taken as no, because a late
  horn could stop good play. The table is told that the clock ran out.
- **Does a player who was released by mistake owe the time spent back on court?** Taken as no.
  The corrected game counts that time as served.

## Rules that must always hold
1. No team ever has a lineup over the cap, counted exactly in half points, and a legal lineup is
   never refused for its points.
2. Penalty time runs only while the game clock runs, and by just as much.
3. A goal releases only the penalized player that the circuit's rules name.
4. A correction never sounds an old horn again.
5. After a correction, the game stands as if the right entries had been made in the first place.
6. Whatever is refused changes nothing.
7. No horn or release is lost or moved because the scoreboard reported the time late.
