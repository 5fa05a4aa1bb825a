# Reviews

## 2027-01-07, of a136fb7
One bug was found. The inputs below are for the text scoreboard, built as README.md says. Each
begins with `0 lineup home 1 2 6 7` and `0 lineup away 1 2 6 7`, which are entries 1 and 2.

### Bug: correcting a reclassification or a lineup can lose the next possession's horn
```
10 class away 5 3
10 inbound home
51 insert 45 possession away
52 amend 3 10 class away 5 2
90 board
```
Home's shot horn sounds at 50, because the table missed a turnover. It inserts that, and then mends
the points of a player on the bench.

- **Right answer:** `HORN shot, due at 85.0`, for away's possession. NOTES.md gives a horn to "a
  later possession… such as the one after a missed turnover". None of its exceptions applies: the
  ball changed hands after the sounded clock was set, and the inbound that gave that clock its time
  hasn't been corrected. A reclassification gives no clock any time (rule 12).
- **What it did:** `no horn for shot, due at 85.0`, so a real violation isn't sounded. The horn does
  sound without the `amend`, or if entry 3 is made and amended at 9.999 instead of 10.

The same happens in these, where the corrected entry also shares its time with the one that set the
clock:
- A starting lineup: `0 inbound home`, `41 insert 35 possession away`,
  `42 amend 2 0 lineup away 1 3 5 7`, `80 board`. The shot horn at 75 is withheld.
- A substitution in a timeout: `10 inbound home`, `20 timeout home 1`, `20 lineup home 1 3 5 7`,
  `81 insert 40 inbound home; insert 70 timeout away 0`, `82 amend 5 20 lineup home 1 4 5 6`,
  `110 board`. The second timeout's horn, at 100, is withheld.
- An overdue horn, of which the table gets no word at all: `10 class away 5 3`, `10 inbound home`,
  `70 strike 3`, `71 insert 25 possession away`. The last line should show
  `no horn for shot, due at 65.0`, as it does without the `strike`, but it shows nothing.

### For the owner to decide
These do as NOTES.md or the tests say, but could hurt a table.
1. **A reclassification that puts the present lineup over the cap is refused, and the old points
   stay in force.** This is the open question in NOTES.md, and the ticket has no such exception.
   After `10 inbound home`, `20 class away 7 4.0` is refused. After `30 whistle`,
   `31 lineup away 1 2 6 7` and `32 inbound away` are accepted, though the classifiers now make that
   lineup 8.5 points. Nothing reminds the table to enter the change again.
2. **A period can end with no horn.** `10 inbound home`,
   `491 insert 400 whistle; insert 430 inbound home`, `530 board`. The false horn at 490 counts as
   the period's. Play runs on for 30 s, and the table only gets `no horn for period, due at 520.0`.
3. **A missed foul costs the new shot clock its horn.** `10 inbound home`,
   `51 insert 40 penalty away 6 0; insert 45 inbound home`, `90 board` gives
   `no horn for shot, due at 85.0`.
4. **A player who was released by mistake may never serve the rest.** `10 inbound home`,
   `20 penalty away 6 0`, `25 inbound home`, `30 goal home`, `35 inbound away`,
   `95 amend 6 30 whistle`. Away 6 sat for 5 s of 60, and the correction says nothing about it.
5. **A stray goal reopens a finished game,** however late. With home ahead 1–0, `goal away` 75
   minutes after the last horn was accepted, and began the interval before overtime. It can be
   struck.
6. **In the text scoreboard, a mistyped time can't be taken back,** even on a line that isn't a
   command. After `10 inbound home`, `2000 whistel` sounds three horns and ends the period, and
   `21 whistle` is then refused as too early. The scoreboard also never lists the ids that `strike`
   and `amend` need, so the table has to count the accepted entries.

### What else was tried, and held
- A separate model, written for this review, against the scoreboard on 60 random circuits and
  rosters: 300,000 entries and corrections, with many ties, short lineups, allowances, chains of
  stand-ins, ejections, reclassifications and overtime. The boards, releases, which entries were
  refused and when each clock ran out all agreed. It didn't judge which horns are old after a
  correction, which was tried by hand.
- From C, with checks for leaks and bad memory use: README.md's example, four games on four threads,
  times since 1970, an empty roster, rules with no timeouts or penalties, a correction with no
  edits, and moving or striking all 1,002 entries of a game in one call.
- Odd lines in the scoreboard, and its own output as its input.
- A game of 100,000 entries and 25,000 periods, with a correction. It took 18 s in all, and is far
  beyond any real game.
