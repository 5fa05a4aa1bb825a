# Wheelchair Rugby Table Official
A library for a C scoreboard program. It coordinates the game, shot and penalty clocks with
substitutions, lineup limits, reclassifications and disqualifications, and tells the scoring table
what to sound, release or refuse. Buttons, displays and real time stay with the caller.

## Try it
```sh
stet release rugby.stet --lib c -o out
cc -O2 -iquote out hosts/c/scoreboard.c out/librugby.a -o out/scoreboard
out/scoreboard < hosts/c/sample_game.txt
```
That builds out/rugby.h and out/librugby.a, and plays a few minutes of a game through a small text
scoreboard. Each line of its input has at most 254 characters. It's a time in seconds, and then one
of these:

- An event: `lineup TEAM NUMBER…`, `inbound TEAM`, `possession TEAM`, `whistle`, `goal TEAM`,
  `penalty TEAM NUMBER KIND`, `eject TEAM NUMBER`, `class TEAM NUMBER POINTS`, `timeout TEAM KIND`
  or `next-period`. A team is `home` or `away`. In a lineup, `5 for 6` puts 5 in it as the stand-in
  for 6, who's in the box. Points are whole or half, written like `2`, `2.0` or `2.5`.
- A correction: `strike ID`, `amend ID SECONDS EVENT` or `insert SECONDS EVENT`. Edits that are
  joined by `;` are one correction.
- `board`, which shows the score, the clocks, and any fouls, disqualified athletes, stand-ins and
  points that differ from those that the game began with.
- `entries`, which lists the entries in the game's order as `ID SECONDS EVENT`, such as
  `4 20.500 penalty away 6 0`. That's the form that `amend` reads.

A line that isn't a command, such as a time alone, gets an error and changes nothing. So does one
that's earlier than the last command. Either makes the exit status 1. A command that can be read
lets time pass even if it's refused, and **its time can't be taken back.**

In the sample circuit, a second major foul (kind 1) disqualifies. [test/games](test/games) has short
games with disqualifications, stand-ins and reclassifications, and what the scoreboard shows.

## Calling it
[hosts/c/circuit.h](hosts/c/circuit.h) has a set of rules and a roster to start from, and rugby.h
describes every field. Times are in milliseconds, and points are in halves, so a cap of 8.0 is 16.
```c
#include <stdio.h>
#include "circuit.h"

int main(void) {
  rugby_GameOrBadSetup made = rugby_Game_new(&circuit, roster, roster);
  if (made.kind == rugby_GameOrBadSetup_failed) return 1;

  int64_t numbers[] = {1, 3, 6, 7};
  rugby_Event event = {
    .kind = rugby_Event_substitution,
    .substitution = {.team = rugby_Team_home, .numbers = {.data = numbers, .size = 4}},
  };

  rugby_UpdateOrRefusal result = rugby_Game_report(&made.ok, &event);
  if (result.kind == rugby_UpdateOrRefusal_ok) {
    rugby_drop_Update(&result.ok);
  } else {
    rugby_Text why = rugby_explain_refusal(&result.failed);
    printf("%.*s\n", (int)why.size, why.data);  // the lineup has 8.5 points, and its cap is 8.0
    rugby_drop_Text(&why);
  }

  rugby_drop_Game(&made.ok);
}
```

| Call | What it does |
|-|-|
| `rugby_Game_new` | Takes the circuit's rules and both rosters. |
| `rugby_Game_advance` | Takes the time. Call it for each redraw, and **just before each report or correction**, since those happen at the last time that it was given. |
| `rugby_Game_report` | Enters an event, or refuses it and says why. |
| `rugby_Game_correct` | Strikes, amends or inserts entries, all or none, and works the game out again. If an entry would then be refused, so is the correction, which names that entry. Mend both in one call. |
| `rugby_Game_entries` | Lists the entries, with the ids that a correction needs. |
| `rugby_Game_board` | Gives the score, period, clocks, lineups and timeouts left, each athlete's present points and fouls by kind, who is disqualified, and whom each stand-in has replaced and is counted as. |

`advance`, `report` and `correct` each return an Update, which has the `clocks` that changed, the
`horns` to sound, the players who are `released` from the box or `confined` to it, those who have
just been `disqualified` or `reinstated`, and any clocks that ran out but were `silenced` because of
a correction. To put time back on the clocks, move the whistle earlier.

Each horn goes back to one entry, usually an inbound or a timeout, whose id is in its `set_by`.
After a false horn, the next possession, timeout or period gets its own if it began after that
entry, both as it was timed then and as it is now. So use `amend` to move the entry. **Striking it
or changing its event leaves the next horn withheld, even if the entry is inserted again.**

A kind of penalty's `disqualifies_at` says how many of them disqualify, and 0 means never. To
replace a player who's in the box, put the stand-in in the substitution's `numbers`, and name both
in its `stand_ins`. A `reclassification` gives one athlete new points from that entry on. If that
would take the team's present lineup over the cap, it's refused with `would_exceed_cap`, so enter a
lineup that fits first. [NOTES.md](NOTES.md) has the finer rules of play.

Free each result with its `rugby_drop_…` function, leave `capacity` 0 in your own lists, and use a
game from one thread at a time. A wrong shirt number, time, id, or kind of penalty or timeout is
refused. But a union's tag or a team that isn't one of the header's constants aborts the process,
as does running out of memory.

## What's proved
The header from `stet release` lists each call's claims beside it. `stet build` proves nothing, so
its header lists them all as not proved.

- **Setup.** A game is refused exactly when two teammates share a number, or the rules have no
  period, a period, shot clock, timeout or penalty of no length, an impossible lineup size, or a
  floor above the shot clock.
- **Lineups.** No lineup in a game is ever over its cap plus its allowances, even after a
  correction. That holds with the athletes' present points, and with each stand-in counted as
  NOTES.md says. A substitution is accepted exactly when it's legal, by the rules for stand-ins and
  disqualified athletes too.
- **Classification.** At every entry, even after a correction, each athlete has the points of their
  latest accepted reclassification, or else the roster's, and the allowance that they began with.
  Lineups and stand-ins are judged by those. A reclassification is accepted exactly when the athlete
  is on the roster, the game isn't over, and the team's present lineup stays within the cap. The cap
  only ever refuses higher points, for someone who's in the lineup or waiting for a stand-in. A
  reclassification changes no clock, penalty or foul, nor anyone else's points, and it doesn't stop
  play or end a timeout.
- **Disqualification.** The ball is never live while a disqualified player is in a lineup, even
  after a correction. Each foul counts against the player who committed it. A player is disqualified
  exactly when they're ejected or have as many of one kind as the rules say, and only a correction
  undoes that. An update lists just those who have been disqualified or reinstated. An ejection is
  accepted exactly when it's for an athlete on the roster who isn't disqualified, in a game that
  isn't over. It leaves the ball dead, and changes no penalty or foul, nor the shot clock's time.
- **Stand-ins.** A substitution changes only who serves a penalty. Each keeps its time, its kind and
  its place, so a goal would end the same one. A stand-in had no time, takes all of one player's,
  and uses at least as much of the cap as that player did. A replaced player is kept out of the
  lineup for just as long as the newest stand-in is in the box.
- **Penalty time.** As time passes, each penalized player serves just the time that comes off the
  game clock, which runs only while the ball is live. They're released exactly when their time is
  up. A penalty adds just its length to that player's time.
- **Goals.** A reported goal shortens the time of the player that the rules name, and nobody else's.
  It never releases two players, or one of the scorer's. No other report shortens anyone's time,
  except by passing it to a stand-in. The choice goes by the kinds of penalty that were reported,
  and the order that they were given in.
- **Horns.** `advance` lists each clock that has run out, once, with the time that it did. A shot
  clock that runs out with the period isn't listed. In a game with no correction, each clock that's
  listed gets its horn. After a correction, a horn is withheld only if the same horn has already
  sounded since that clock was started.
- **Old horns.** A report or a correction sounds no horn, and never makes the game forget one. Each
  horn that sounds goes back to the entry that NOTES.md names. The same horn sounds again exactly
  when `advance` finds its clock run out, and one of these holds for each time that it has sounded:
  - Its clock has been started since then, by an entry in the corrected game or, for an interval, by
    the end of a period.
  - It's for a later possession, timeout or period, as NOTES.md defines that. It then goes back to a
    different entry, so moving one or renumbering its period can't repeat its horn.
- **Corrections.** A correction leaves the old entries with just its edits made, and the game then
  stands as if those had been reported at their times in the first place. It's refused exactly when
  an edit has a bad id or time, or an entry would then have been refused. A clash names the first
  such entry, with the reason that a report would have got. The update lists just the players who
  are wrongly in the box or out of it. It also lists, as `silenced`, each clock that now turns out
  to have run out, unless its horn counts as old or it ran out at the same time before.
- **Late ticks.** One late `advance` leaves the same game as several in a row, and returns the same
  horns, silenced clocks and releases. An event is still entered at the time of the last `advance`,
  so calling that first is up to you.
- **Refusals.** A refused report, correction or time changes nothing.
- No index or sum can go wrong, except that a count of billions is checked at run time.

The proofs are about the Stet source, and calls that return. The code that copies values to and
from C is trusted.

## What's only tested
- The rest of what an event does, and when it's refused: which events start and stop play, how much
  time the shot clock is given and when, who has the ball, timeouts, the lengths of periods and
  intervals, the score, and when the game ends. The rules above about horns and corrections rely on
  these being right.
- The reason that's given for a refusal, what the board shows, an update's `phase` and `clocks`, and
  that no player is listed twice.
- Whom a stand-in is counted as, when several players that they've replaced use as much of the cap
  as each other. That can't change what fits.
- The text scoreboard, including how it reads times and points, how it lists entries, and that a
  line which isn't a command changes nothing.

The tests have examples of these, and compare random games and corrections with a plain model that
counts one millisecond at a time. Other random games check that a table which misses some play and
catches up neither loses a horn nor repeats one, even if it mends earlier entries or fills in whole
periods. Each `explain_…` message has an example. The scoreboard plays the games in test/games, then
again with each word mistyped, and again with each listed entry given back to `amend`.

test/hosts.sh runs the C programs with checks for leaks and bad memory use. They include a game of
100,000 entries, some 200 times a real one, which an optimized build corrects in about 20 ms.
test/release.sh follows the steps under "Try it", and fails if the header calls a claim unproved.
