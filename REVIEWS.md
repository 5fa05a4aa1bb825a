# Reviews

## 2027-01-07, of a136fb7
One bug was found. The inputs below are for the text scoreboard, built as README.md says. Each
begins with `0 lineup home 1 2 6 7` and `0 lineup away 1 2 6 7`, which are entries 1 and 2.

### Bug: correcting a reclassification or a lineup can lose the next possession's horn
```
10 class away 5 3
10 inbound home
51 insert 45 possession away
52 amend 3 10 class away 5 2
90 board
```
Home's shot horn sounds at 50, because the table missed a turnover. It inserts that, and then mends
the points of a player on the bench.

- **Right answer:** `HORN shot, due at 85.0`, for away's possession. NOTES.md gives a horn to "a
  later possession… such as the one after a missed turnover". None of its exceptions applies: the
  ball changed hands after the sounded clock was set, and the inbound that gave that clock its time
  hasn't been corrected. A reclassification gives no clock any time (rule 12).
- **What it did:** `no horn for shot, due at 85.0`, so a real violation isn't sounded. The horn does
  sound without the `amend`, or if entry 3 is made and amended at 9.999 instead of 10.

The same happens in these, where the corrected entry also shares its time with the one that set the
clock:
- A starting lineup: `0 inbound home`, `41 insert 35 possession away`,
  `42 amend 2 0 lineup away 1 3 5 7`, `80 board`. The shot horn at 75 is withheld.
- A substitution in a timeout: `10 inbound home`, `20 timeout home 1`, `20 lineup home 1 3 5 7`,
  `81 insert 40 inbound home; insert 70 timeout away 0`, `82 amend 5 20 lineup home 1 4 5 6`,
  `110 board`. The second timeout's horn, at 100, is withheld.
- An overdue horn, of which the table gets no word at all: `10 class away 5 3`, `10 inbound home`,
  `70 strike 3`, `71 insert 25 possession away`. The last line should show
  `no horn for shot, due at 65.0`, as it does without the `strike`, but it shows nothing.

### For the owner to decide
These do as NOTES.md or the tests say, but could hurt a table.
1. **A reclassification that puts the present lineup over the cap is refused, and the old points
   stay in force.** This is the open question in NOTES.md, and the ticket has no such exception.
   After `10 inbound home`, `20 class away 7 4.0` is refused. After `30 whistle`,
   `31 lineup away 1 2 6 7` and `32 inbound away` are accepted, though the classifiers now make that
   lineup 8.5 points. Nothing reminds the table to enter the change again.
2. **A period can end with no horn.** `10 inbound home`,
   `491 insert 400 whistle; insert 430 inbound home`, `530 board`. The false horn at 490 counts as
   the period's. Play runs on for 30 s, and the table only gets `no horn for period, due at 520.0`.
3. **A missed foul costs the new shot clock its horn.** `10 inbound home`,
   `51 insert 40 penalty away 6 0; insert 45 inbound home`, `90 board` gives
   `no horn for shot, due at 85.0`.
4. **A player who was released by mistake may never serve the rest.** `10 inbound home`,
   `20 penalty away 6 0`, `25 inbound home`, `30 goal home`, `35 inbound away`,
   `95 amend 6 30 whistle`. Away 6 sat for 5 s of 60, and the correction says nothing about it.
5. **A stray goal reopens a finished game,** however late. With home ahead 1–0, `goal away` 75
   minutes after the last horn was accepted, and began the interval before overtime. It can be
   struck.
6. **In the text scoreboard, a mistyped time can't be taken back,** even on a line that isn't a
   command. After `10 inbound home`, `2000 whistel` sounds three horns and ends the period, and
   `21 whistle` is then refused as too early. The scoreboard also never lists the ids that `strike`
   and `amend` need, so the table has to count the accepted entries.

### What else was tried, and held
- A separate model, written for this review, against the scoreboard on 60 random circuits and
  rosters: 300,000 entries and corrections, with many ties, short lineups, allowances, chains of
  stand-ins, ejections, reclassifications and overtime. The boards, releases, which entries were
  refused and when each clock ran out all agreed. It didn't judge which horns are old after a
  correction, which was tried by hand.
- From C, with checks for leaks and bad memory use: README.md's example, four games on four threads,
  times since 1970, an empty roster, rules with no timeouts or penalties, a correction with no
  edits, and moving or striking all 1,002 entries of a game in one call.
- Odd lines in the scoreboard, and its own output as its input.
- A game of 100,000 entries and 25,000 periods, with a correction. It took 18 s in all, and is far
  beyond any real game.

## 2027-01-07, second review, of 7c0d84d
This looked mainly at which horns are old, which the first review only tried by hand. Two more bugs
were found, and the one above is still there. Inputs begin with the same two lineups.

### Bug: retiming the inbound after a foul can lose the next possession's horn
```
10 inbound home
20 penalty away 6 0
30 inbound home
71 insert 65 possession away
72 amend 5 31 inbound home
110 board
```
The foul gives home a full shot clock, whose horn sounds at 70 because the table missed a turnover.
It inserts that, and then moves the inbound, which it had entered a second early.

- **Right answer:** `HORN shot, due at 105.0`, for away's possession. NOTES.md withholds that "if
  the entries that gave it that time have been corrected". The foul gave the clock its time, and
  hasn't been corrected. By NOTES.md, an inbound only resets the clock if it's by the other team or
  the clock has run out, and this one is neither.
- **What it did:** `no horn for shot, due at 105.0`, so a real violation isn't sounded. The horn
  does sound without the `amend`. It also sounds if the stoppage was a plain whistle:
  `10 inbound home`, `20 whistle`, `30 inbound home`, `61 insert 55 possession away`,
  `62 amend 5 31 inbound home`, `110 board`.

Unlike in the first review's bug, no two of these entries share a time, so README.md's paragraph on
that gap doesn't cover it. The same happens in these:
- A ball that's awarded during a stoppage: `5 possession home`, `10 inbound home`,
  `51 insert 45 possession away`, `52 amend 4 11 inbound home`, `90 board`. The horn at 85 is
  withheld.
- An overdue horn: `10 inbound home`, `20 penalty away 6 0`, `30 inbound home`,
  `80 amend 5 31 inbound home`, `81 insert 35 possession away`. The last line should show
  `no horn for shot, due at 75.0`, as it does without the `amend`, but it shows nothing.

tests/model.tests also counts a shot clock as set when it "began to count down from full". So this
may be meant, but NOTES.md promises the horn.

### Bug: a period's horn sounds twice once an earlier period has been inserted
```
1000 inbound home
1481 insert 10 inbound home; insert 900 next-period
1482 amend 3 1005 inbound home
1490 board
```
The scoreboard was only started for the second period, whose horn sounds at 1480. The table then
fills in the first period, and puts 5 s back on the clock, which just keeps running. This is rare,
since it takes a whole missed period.

- **Right answer:** `no horn for period, due at 1485.0`. SPEC.md says that a correction never sounds
  an old horn again, and NOTES.md that such a clock "runs out silently". It does allow a horn for a
  later period, but this is the very one that the hall heard end, still begun by entry 3. Only its
  number has changed.
- **What it did:** `HORN period, due at 1485.0`, 5 s after the first. It's silent without the
  inserts, or if they're made at 1479. It also repeats if the time is put back by
  `1482 insert 1200 whistle; insert 1205 inbound home`. The claims allow this, as README.md's second
  case under "Old horns".

### For the owner to decide
These do as NOTES.md says, but could hurt a table.
1. **A disqualifying foul can't be put right once that player has played on.** After
   `10 inbound home`, `20 penalty away 6 1`, `30 inbound home`, `40 penalty away 6 0` and
   `50 inbound home`, `60 amend 6 40 penalty away 6 1` is refused (rule 8). The table has to make up
   a substitution that never happened, or eject the player now and leave the wrong foul and 2
   minutes too few in the box.
2. **A correction can leave a goal after the end of its period, where it still counts.**
   `10 inbound home`, `488 goal home`, `489 amend 3 5 inbound home`. The table is told that the
   period ended at 485, but nothing about the goal, and home still leads 1–0.
3. **A team with nobody on court can inbound.** With away 1, 2, 6 and 7 all in the box,
   `inbound away` is accepted, and their time runs.

### What else was tried, and held
- A separate model of which horns sound, are withheld or are shown as overdue, against the
  scoreboard: 1,000 random games with 35,000 horns and 12,000 withheld or overdue ones, and up to
  three edits in a correction. Entries had distinct times, to stay clear of the first review's bug.
  78 games differed, and none did once the model let an inbound set a clock that's already full, as
  in the first bug here. It took any later period as new, so the second was found by hand.
- From C, on 3,000 random circuits and rosters, with 580,000 accepted reports and 240,000
  corrections. Shirt numbers included 0, negative ones and the largest, and the padding in events,
  edits and rosters was random.
  - A display that was fed only by updates always matched the board, and no player was listed twice.
  - All 25 reasons for refusing a report came up, and each was true of the game, including the
    totals and caps with stand-ins and allowances.
  - Reporting a game's `entries` to a new game, after freeing the old one, gave the same clocks, box
    and disqualifications. The board's fouls matched the entries.
  - It ran on a thread with a stack of 128 KB. A tenth of it was run again with checks for leaks and
    bad memory use.
- A tick every millisecond for two hours took 3 s, and memory didn't grow.
- The steps under README.md's "Try it", and the header as C99, C11 and C17.
