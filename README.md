# Wheelchair Rugby Table Official
This is a library for the scoring table at a game of wheelchair rugby, where volunteers have several
clocks to keep at once. A scoreboard program in C gives it the circuit's rules, and reports each
whistle, goal, penalty, timeout and substitution. The library keeps the game, shot and penalty
clocks, and answers with the horns to sound, the players to release and the lineups to refuse. If
the table enters something wrong, it can correct that entry, and the game is worked out again.

Buttons, displays and real time stay with the caller. The library is written in Stet.

## Play a short game
These commands build the library, as out/rugby.h and out/librugby.a, and a small text scoreboard
that calls it.
```sh
stet release rugby.stet --lib c -o out
cc -O2 -iquote out hosts/c/scoreboard.c out/librugby.a -o out/scoreboard
```
Each line that the scoreboard reads is a time in seconds, and then a command.
```sh
out/scoreboard << END
0 lineup home 1 3 6 7
0 lineup home 1 2 6 7
0 lineup away 1 2 6 7
10 inbound home
20 penalty away 6 0
25 inbound home
40 goal home
45 amend 6 40 goal away
50 inbound home
100 board
END
```
It repeats each command, and indents what it tells the table.
```text
0 lineup home 1 3 6 7
    REFUSED: the lineup has 8.5 points, and its cap is 8.0
0 lineup home 1 2 6 7
0 lineup away 1 2 6 7
10 inbound home
    game 8:00.0 running
    shot 0:40.0 running
20 penalty away 6 0
    TO THE BOX away 6
    game 7:50.0
    shot 0:40.0
    penalty away 6 1:00.0
25 inbound home
    game 7:50.0 running
    shot 0:40.0 running
    penalty away 6 1:00.0 running
40 goal home
    RELEASE away 6
    game 7:35.0
    shot 0:40.0
45 amend 6 40 goal away
    TO THE BOX away 6
    penalty away 6 0:45.0
50 inbound home
    game 7:35.0 running
    shot 0:40.0 running
    penalty away 6 0:45.0 running
    HORN shot, due at 90.0
    RELEASE away 6
100 board
    home 0, away 1, period 1, live
    game 6:45.0 running
    shot 0:00.0
    timeout 0:00.0
    interval 0:00.0
    fouls away 6: 1 of kind 0
```
Each athlete has a classification in points, and a lineup's total is capped, so home's first lineup
is refused. Away 6 then goes to the penalty box, and home's goal releases them. But that goal, the
sixth entry to be accepted, was really away's. Once it's amended, away 6 goes back to serve the
rest. By 100 seconds, the shot clock has run out and so has the penalty.

`out/scoreboard < hosts/c/sample_game.txt` plays a longer game. [test/games](test/games) has many
short ones, with what the scoreboard shows.

## The scoreboard's commands
A team is `home` or `away`. The rules and the roster are those in
[hosts/c/circuit.h](hosts/c/circuit.h), where a second major foul (kind 1) disqualifies.

| Command | What it does |
|-|-|
| `lineup TEAM NUMBER…` | Enters a team's whole lineup. In it, `5 for 6` makes 5 the stand-in for 6, who's in the box. |
| `inbound TEAM` | Puts the ball in play, which starts the clocks. |
| `possession TEAM` | Gives a team the ball and a full shot clock. |
| `whistle` | Stops the clocks. |
| `goal TEAM` | Scores a goal. |
| `penalty TEAM NUMBER KIND` | Sends a player to the box. |
| `eject TEAM NUMBER` | Disqualifies an athlete. |
| `class TEAM NUMBER POINTS` | Reclassifies an athlete. Points are whole or half, like `2`, `2.0` or `2.5`. |
| `timeout TEAM KIND` | Starts a timeout. |
| `next-period` | Ends the interval, and sets up the next period. |
| `strike ID` | Removes an entry. |
| `amend ID SECONDS EVENT` | Changes an entry. An event is any of the commands above `strike`. |
| `insert SECONDS EVENT` | Adds an entry that was missed. |
| `entries` | Lists the entries in the game's order, as `ID SECONDS EVENT`, which `amend` reads. |
| `board` | Shows the score and the clocks, and any fouls, disqualified athletes, stand-ins and changed points. |

Join several edits with `;` to make them as one correction.

A line may have at most 254 characters. One that isn't a command, such as a time alone, gets an
error and changes nothing. So does one that's earlier than the last command. Either makes the exit
status 1. A command that can be read lets time pass even if it's refused, and **its time can't be
taken back.**

## Call it from C
Start from the rules and the roster in circuit.h, and look up any field in rugby.h. Times are in
milliseconds, and points are in halves, so a cap of 8.0 is 16.
```c
#include <stdio.h>
#include "circuit.h"

int main(void) {
  rugby_GameOrBadSetup made = rugby_Game_new(&circuit, roster, roster);
  if (made.kind == rugby_GameOrBadSetup_failed) return 1;

  int64_t numbers[] = {1, 3, 6, 7};
  rugby_Event event = {
    .kind = rugby_Event_substitution,
    .substitution = {.team = rugby_Team_home, .numbers = {.data = numbers, .size = 4}},
  };

  rugby_UpdateOrRefusal result = rugby_Game_report(&made.ok, &event);
  if (result.kind == rugby_UpdateOrRefusal_ok) {
    rugby_drop_Update(&result.ok);
  } else {
    rugby_Text why = rugby_explain_refusal(&result.failed);
    printf("%.*s\n", (int)why.size, why.data);  // the lineup has 8.5 points, and its cap is 8.0
    rugby_drop_Text(&why);
  }

  rugby_drop_Game(&made.ok);
}
```

| Call | What it does |
|-|-|
| `rugby_Game_new` | Takes the circuit's rules and both rosters. |
| `rugby_Game_advance` | Takes the time. Call it for each redraw, and **just before each report or correction**, since those happen at the last time that it was given. |
| `rugby_Game_report` | Enters an event, or refuses it and says why. |
| `rugby_Game_correct` | Strikes, amends or inserts entries, all or none, and works the game out again. If an entry would then be refused, so is the correction, which names that entry. Mend both in one call. |
| `rugby_Game_entries` | Lists the entries, with the ids that a correction needs. |
| `rugby_Game_board` | Gives the score, period, clocks, lineups and timeouts left, each athlete's present points and fouls by kind, who is disqualified, and whom each stand-in has replaced and is counted as. |

`advance`, `report` and `correct` each return an Update. It has the `clocks` that changed, the
`horns` to sound, and the players who are `released` from the box or `confined` to it. It also lists
those who have just been `disqualified` or `reinstated`, and any clocks that ran out but were
`silenced` because of a correction.

- To put time back on the clocks, move the whistle earlier.
- To replace a player who's in the box, put the stand-in in the substitution's `numbers`, and name
  both in its `stand_ins`.
- To have a kind of penalty disqualify, set its `disqualifies_at` to how many of them do so over the
  whole game. 0 means never.
- To give an athlete new points from now on, report a `reclassification`. If that would take the
  team's present lineup over the cap, it's refused with `would_exceed_cap`, so enter a lineup that
  fits first.

[NOTES.md](NOTES.md) has the finer rules of play.

### Limits
- Each horn goes back to one entry, its origin. That's usually an inbound or a timeout, and its id
  is in the horn's `set_by`. After a false horn, the next possession, timeout or period gets its own
  if it began after the origin, both as that was timed then and as it is now. So use `amend` to move
  an origin. **Striking it or changing its event leaves the next horn withheld, even if the entry is
  inserted again.**
- Free each result with its `rugby_drop_…` function, leave `capacity` 0 in your own lists, and use a
  game from one thread at a time.
- A wrong shirt number, time, id, or kind of penalty or timeout is refused. But a union's tag or a
  team that isn't one of the header's constants aborts the process, as does running out of memory.

## What's proved
Stet's prover has checked these rules for every game. The proofs are about the Stet source, and
calls that return. The code that copies values to and from C is trusted.

**Lineups and points**
- No lineup is ever over its cap plus its allowances, even after a correction.
- A substitution is accepted exactly when it's legal, by the rules for stand-ins and disqualified
  athletes too.
- Each athlete is counted with their latest points, and keeps their allowance.
- Until the game is over, anyone on the roster can be reclassified, unless their team's lineup would
  go over the cap. That only ever refuses higher points.
- A reclassification changes no clock, penalty or foul, nor anyone else's points. It doesn't stop
  play or end a timeout.

**Penalties and goals**
- A penalty adds just its length to a player's time. They serve just the time that comes off the
  game clock, which runs only while the ball is live, and are released exactly when it's up.
- A goal shortens the time of the player that the rules name, and nobody else's. It never releases
  two players, or one of the scorer's. No other report shortens anyone's time, except by passing it
  to a stand-in.
- A stand-in takes over all of one player's penalties, each with its time, its kind and its place in
  the order for a goal. They use at least as much of the cap as that player did.
- A replaced player is kept out of the lineup for just as long as the stand-in is in the box.

**Disqualification**
- The ball is never live while a disqualified player is in a lineup, even after a correction.
- Each foul counts against the player who committed it. They're disqualified exactly when they're
  ejected or have as many of one kind as the rules say, and only a correction undoes that.
- Until the game is over, anyone on the roster can be ejected, unless they're already disqualified.
  That stops play, but adds no penalty or foul and leaves the shot clock's time alone.

**Horns**
- `advance` lists each clock that has run out, once, with the time that it did. If the shot and game
  clocks run out together, it lists only the period.
- Each of those gets its horn unless that's an old one, as NOTES.md defines it. In a game with no
  correction, they all get theirs.
- Each horn's origin is the entry that NOTES.md names. One entry never gives the same horn twice,
  unless its clock was started again in between.
- A report or a correction sounds no horn, and never makes the game forget one.
- One late `advance` leaves the same game as several in a row, with the same horns and releases. An
  event is still entered at the time of the last `advance`, so calling that first is up to you.

**Corrections**
- A correction makes just its edits, and the game then stands as if the entries had been right in
  the first place.
- It's refused exactly when an edit has a bad id or time, or an entry would then have been refused.
  It names the first such entry, with the reason.
- It lists as `silenced` each clock that now turns out to have run out, unless its horn is old or
  it ran out at the same time before.

**Every call**
- A game is set up exactly when no teammates share a number and the rules can be played. They need
  a period, a possible lineup size, a floor within the shot clock, and a length for the period, the
  shot clock and each timeout and penalty.
- An update lists just the players who have entered or left the box, and just those who have been
  disqualified or reinstated.
- A refused report, correction or time changes nothing.
- No index or sum can go wrong, except that a count of billions is checked at run time.

The header from `stet release` has each call's exact claims beside it. `stet build` proves nothing,
so its header lists them all as not proved.

## What's only tested
- The rest of what an event does, and when it's refused, is only tested. That includes which events
  start and stop play, how much time the shot clock is given and when, who has the ball, timeouts,
  the lengths of periods and intervals, the score, and when the game ends. The proved rules about
  horns and corrections rely on these being right.
- So are the reason that's given for a refusal, what the board shows, an update's `phase` and
  `clocks`, and that no player is listed twice.
- So is whom a stand-in is counted as, when several players that they've replaced use as much of the
  cap as each other. That can't change what fits.
- So is all of the text scoreboard.

`stet prove --thorough` checks the proofs, and `stet test --thorough --scripts` runs these tests:
- The files in tests/ have examples of each rule and each message. They also compare random games
  and corrections with a plain model that counts one millisecond at a time, and check that a table
  which misses some play and catches up neither loses a horn nor repeats one.
- test/hosts.sh runs the C programs with checks for leaks and bad memory use. It plays the games in
  test/games, then again with each word mistyped, and again with each entry given back to `amend`.
  It also plays a game of 100,000 entries, some 200 times a real one, which an optimized build
  corrects in about 20 ms.
- test/release.sh builds the library as above and plays the short game. It fails if the output
  differs from this page, or if the header calls a claim unproved.
