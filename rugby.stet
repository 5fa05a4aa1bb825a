// The scoring table's logic for a game of wheelchair rugby. The scoreboard program keeps the
// buttons, the displays and the real time, and this library tells it what to sound, release or
// refuse.

// A panic would take the scoreboard down in the middle of a game.
must only panic explicitly

part src/proofs/late_ticks

import ./src/board { Board, Update }
import ./src/clocks { Expiry, Horn, is_in_turn }
import ./src/effects
import ./src/events { Event, Foul, Refusal }
import ./src/horns { Horns }
import ./src/logbook {
  Conflict, Edit, Entry, Logbook, has_latest_points, has_origin, has_start, reported,
}
import ./src/penalty_box { served }
import ./src/play { Play }
import ./src/rules { Athlete, BadSetup, Player, Rules, Team, are_distinct }

pub type Game {
  // The game before any entry, which is where a correction starts from.
  start: Play,
  play: Play,
  logbook: Logbook = Logbook(),
  // Each clock that has run out in the game as it now stands, with or without a horn.
  expiries: List<Expiry> = [],
  horns: Horns = Horns(),
}
  // The rules and the rosters stay as they were supplied, but for each athlete's latest points.
  claim @play.rules == @start.rules and has_latest_points(@play, @start, @logbook.entries)
  claim identical(@start, Play(@start.rules, @start.home.roster, @start.away.roster))
  claim @start.clocks.now == 0 and @logbook.ends_by(@play.clocks.now)
  // **Corrections.** The game always stands as if its entries, as they now are, had been reported
  // at their times in the first place.
  claim @logbook.leads_to(@start, @play, @expiries)
  claim every heard in @horns.heard {
    heard.expiry.started_at < heard.expiry.at <= @play.clocks.now
  }
  // **Old horns.** In a whole game, a horn only sounds again for a clock that was started since it
  // last did, or for a spell that began after the last one's origin.
  claim every later, again in @horns.heard {
    every earlier in @horns.heard[..later] {
      if earlier.expiry.horn == again.expiry.horn {
        earlier.expiry.at <= again.expiry.started_at
          or earlier.expiry.origin().at < again.expiry.spell_began_at
      }
    }
  }
  // So however an entry is moved or its period renumbered, it's never the origin of the same horn
  // twice, unless the clock was started again in between.
  claim every later, again in @horns.heard {
    every earlier in @horns.heard[..later] {
      is_same_entry = earlier.expiry.origin().id == again.expiry.origin().id
      if earlier.expiry.horn == again.expiry.horn and is_same_entry {
        earlier.expiry.at <= again.expiry.started_at
      }
    }
  }

// Whether a clock that's running may get no horn, because that has sounded since it was started.
spec fn Game.has_silent_clock(self) -> Bool {
  any horn: Horn {
    @play.clocks.is_running(horn) and @horns.has_sounded_since(horn, @play.clocks.started_at(horn))
  }
}

// Sets up a game. The library keeps its own copy of the rules and the rosters.
export fn Game.new(rules: Rules, home: [Athlete], away: [Athlete]) -> Game fails BadSetup {
  // A shared number would stand for two athletes in a lineup.
  claim succeeds
    == (rules.can_be_played()
      and are_distinct(home.map(athlete => athlete.number))
      and are_distinct(away.map(athlete => athlete.number)))

  claim if succeeds {
    result.play.rules == rules
      and result.play.home.roster == home
      and result.play.away.roster == away
  }

  claim if succeeds {
    result.logbook.entries.is_empty()
      and result.horns.heard.is_empty()
      and not result.has_silent_clock()
  }

  claim if succeeds {
    result.play.discipline.disqualified.is_empty()
      and every foul: Foul { result.play.discipline.count(foul) == 0 }
  }

  start = Play(rules, home, away)
  Game { start, play: start }
}

// The time that was given is before the game's own, which is `now`.
pub data TimeWentBack { now: Int }

// Tells the game the time, in milliseconds on any steady clock that isn't negative. Call it as
// often as the displays need, and just before each report.
export fn Game.advance(edit self, now: Int) -> Update fails TimeWentBack {
  claim fails == (now < old @play.clocks.now)
  claim if fails { identical(self, old self) } else { @play.clocks.now == now }
  claim identical(@start, old @start) and identical(@logbook, old @logbook)
  claim if succeeds { @horns.follows(old @horns, result.horns, @logbook) }

  // **Penalty time.** Each player serves just the time that came off the game clock, which only
  // runs while the ball is live. They're released when that completes their time, and no sooner.
  spec clocks = (old @play).clocks
  spec played = if clocks.phase is :live and now >= clocks.now {
    min(now - clocks.now, clocks.game_left)
  } else {
    0
  }

  claim @play.clocks.game_left == clocks.game_left - played
  claim every player: Player {
    @play.box.time_left(player) == max((old @play).box.time_left(player) - played, 0)
  }

  claim if succeeds {
    every player: Player {
      result.released.has(player) == (0 < (old @play).box.time_left(player) <= played)
    }
  }

  claim if succeeds { result.confined.is_empty() }

  // **Classification.** Time changes nobody's.
  claim @play.has_rosters_of(old @play)

  // **Disqualification.** Time wipes out no foul, and reinstates nobody.
  claim identical(@play.discipline, old @play.discipline)
  claim if succeeds {
    result.judges_players(old @play.discipline, @play.discipline)
  }

  // **Goals.** The penalties keep their order and their kinds, which a goal goes by.
  claim @play.box.penalties == served(old @play.box.penalties, played)

  // **Stand-ins.** A replaced player waits for just as long as their stand-in is in the box.
  claim every team: Team { @play.has_kept_waits(old @play, team) }

  // **Horns.** Each clock that has run out is listed once, with the time that it did. It gets its
  // horn, unless that has sounded since the clock was started, and not for an earlier spell.
  claim if succeeds {
    every expiry: Expiry {
      is_due = (old @play).is_due(expiry, now)
      has_sounded = any heard in (old @horns).heard {
        heard.expiry.horn == expiry.horn
          and heard.expiry.at > expiry.started_at
          and not heard.has_given_way(expiry, @logbook)
      }

      result.horns.has(expiry) == (is_due and not has_sounded)
        and result.silenced.has(expiry) == (is_due and has_sounded)
    }
  }

  claim if succeeds { is_in_turn(result.horns) and is_in_turn(result.silenced) }

  // Only a correction can leave a clock without its horn.
  claim if succeeds and not (old self).has_silent_clock() {
    result.silenced.is_empty() and not @has_silent_clock()
  }

  // **Old horns.** Once a horn has sounded, the same run of its clock can't get another.
  claim if succeeds {
    every expiry in result.horns { @horns.is_old(expiry, @logbook) }
  }

  // Time alone begins no spell, and changes no horn's origin.
  claim every horn: Horn { @play.clocks.spell(horn) == clocks.spell(horn) }

  // A horn's start is never made up, or left over from an entry that a correction has moved or
  // struck.
  claim if succeeds {
    every expiry in result.horns {
      has_start(@logbook.entries, @expiries, expiry.horn, expiry.started_at)
    }
  }

  // Nor is its origin.
  claim if succeeds {
    every expiry in result.horns { has_origin(@logbook.entries, expiry.origin()) }
  }

  if now < @play.clocks.now { fail TimeWentBack { now: @play.clocks.now } }

  proof @logbook.leads_past_tick(@start, @play, @expiries, now)
  proof @logbook.explains_starts(@start, @play, @expiries, now)
  proof @logbook.explains_origins(@start, @play, @expiries, now)
  before = @play
  expiries = @play.advance(now)
  proof @horns.repeats_none(expiries, @logbook)
  prove every expiry in expiries {
    (old self).has_silent_clock() or not @horns.has_sounded_since(expiry.horn, expiry.started_at)
  }

  silenced = expiries.filter(expiry => @horns.is_old(expiry, @logbook))
  horns = @horns.sound(expiries, @logbook)
  @expiries += expiries
  prove every expiry in expiries {
    has_start(@logbook.entries, @expiries, expiry.horn, expiry.started_at)
  }

  Update { ..Update.between(before, @play), horns, silenced }
}

// Enters an event, at the time that `advance` was last given.
export fn Game.report(edit self, event: Event) -> Update fails Refusal {
  spec was = old @play

  // **Refusals.** A refused event changes nothing.
  claim if fails { identical(self, old self) }

  // **Corrections.** The event is entered as it was given, at the game's time and under a new id.
  claim identical(@start, old @start) and @play.clocks.now == was.clocks.now
  claim if succeeds {
    entry = Entry { id: @logbook.last_id, at: @play.clocks.now, event }
    @logbook.entries == old @logbook.entries + [entry] and entry.id == old @logbook.last_id + 1
  }

  // **Lineups.** A substitution is accepted exactly when it's legal.
  claim if event is :substitution(lineup) { succeeds == was.can_substitute(lineup) }

  // Its lineup is then the one in the game, and no lineup changes in any other way.
  claim if succeeds { effects.sets_lineups(event, was, @play) }

  // **Classification.** A reclassification is accepted exactly when it's legal.
  claim if event is :reclassification(change) { succeeds == was.can_reclassify(change) }

  // The cap only stands in the way of higher points, for someone who's being counted.
  claim if fails and event is :reclassification(change) { effects.is_fair_refusal(change, was) }

  // It changes just that athlete's points, and no other event changes anyone's.
  claim if succeeds { @play.has_rosters_after(was, event) }

  // It changes no clock, penalty or foul, and doesn't stop play or end a timeout.
  claim if event is :reclassification(_) { effects.leaves_play_alone(was, @play) }

  // **Stand-ins.** A substitution changes only who serves each penalty.
  claim if succeeds and event is :substitution(lineup) {
    @play.box.follows_handover(was.box, lineup)
  }

  // A stand-in had no time, and takes over all of the replaced player's.
  claim if succeeds and event is :substitution(lineup) {
    @play.box.has_passed_time(was.box, lineup)
  }

  // Naming one can't choose which penalty a goal ends.
  claim if succeeds and event is :substitution(_) { effects.keeps_goal_order(was, @play) }

  // Nor can it make room under the cap.
  claim if succeeds and event is :substitution(lineup) { @play.has_gained_no_room(was, lineup) }

  // A replaced player waits for just as long as the newest stand-in is in the box.
  claim if succeeds { effects.updates_waits(event, was, @play) }

  // **Penalty time.** A penalty adds its length. Only a goal or a stand-in changes it otherwise.
  claim if succeeds and event is not :goal(_) | :substitution(_) {
    effects.adds_time(event, was, @play)
  }

  // The box has each penalty as the rules describe its kind, in the order that they were given.
  claim if succeeds and event is not :goal(_) | :substitution(_) {
    effects.queues_penalty(event, was, @play)
  }

  // No event but the next period changes the game clock's time.
  claim event is :next_period or @play.clocks.game_left == was.clocks.game_left

  // The table is told of each player whose time has gone, or who has some and had none.
  claim if succeeds { result.moves_players(was.box, @play.box) }

  // **Goals.** A goal shortens the time of the player that the rules name, and of nobody else.
  claim if event is :goal(team) {
    succeeds and @play.box.follows_goal(was.box, team.opponent(), @play.rules.goal_releases)
  }

  // The other penalties keep their order and their kinds, which the next goal goes by.
  claim if event is :goal(team) {
    @play.box.keeps_the_rest(was.box, team.opponent(), @play.rules.goal_releases)
  }

  // Whatever the rules name, it never frees the scorer's own player, or two players at once.
  claim if succeeds and event is :goal(team) { effects.frees_one_opponent_at_most(team, result) }

  // **Disqualification.** A foul counts against the player who committed it, and is never lost.
  claim if succeeds { effects.counts_fouls(event, was, @play) }

  // Only an ejection, or as many fouls of a kind as the rules say, disqualifies, and for good.
  claim if succeeds { effects.bars_by_the_rules(event, was, @play) }

  // The table is told of just those who have been disqualified.
  claim if succeeds { result.judges_players(was.discipline, @play.discipline) }

  // An ejection is accepted exactly when it's legal.
  claim if event is :ejection(player) { succeeds == was.can_eject(player) }

  // It leaves the ball dead, and the shot clock's time as it was.
  claim if succeeds and event is :ejection(_) {
    @play.clocks.phase is not :live and @play.clocks.shot_left == was.clocks.shot_left
  }

  // **Old horns.** No horn sounds, and none is forgotten.
  claim @horns == old @horns and if succeeds { result.horns.is_empty() }

  // No event leaves a clock without its horn.
  claim if @has_silent_clock() { (old self).has_silent_clock() }

  // A clock counts as started when an event starts or sets it, and at no other time.
  claim if succeeds { effects.starts_clocks(event, was, @play) }

  // A spell begins just when the ball changes hands, a timeout is taken or a period is set up.
  claim if succeeds { effects.begins_spells(event, was, @play) }

  // Each horn's origin is the entry that NOTES.md names, for as long as it needs one.
  claim if succeeds { effects.marks_origins(event, @logbook.last_id, was, @play) }

  // No event takes time off the shot clock, so any that changes its time is its origin.
  claim @play.clocks.shot_left >= was.clocks.shot_left

  before = @play
  @play.apply(event, id: @logbook.last_id + 1)
  @logbook.record(@play.clocks.now, event)
  proof @logbook.leads_past_entry(old @logbook, @start, before, @expiries, event)
  proof @logbook.explains_points(@start, @play, @expiries)
  Update.between(before, @play)
}

// Makes all of the edits or none, and works the game out again as if the entries had been right.
// The update takes the table from the mistaken game to the corrected one, and has no horns.
export fn Game.correct(edit self, edits: [Edit]) -> Update fails Conflict {
  claim if fails { identical(self, old self) }
  claim identical(@start, old @start)

  // **Corrections.** The entries are the old ones with just these edits made.
  claim if succeeds {
    (old @logbook).can_make(edits, old @play.clocks.now)
      and @logbook.follows_edits(old @logbook, edits)
  }

  // Edits that can be made are only refused for the first entry that would then have been.
  claim if (old @logbook).edited(edits, old @play.clocks.now) returns corrected {
    succeeds == (reported(@start, corrected.entries) is not none)
      and if fails conflict {
        conflict is :clash(clash) and corrected.first_refuses(@start, clash)
      }
  }

  // No time passes, and the table is told of each player who is wrongly in the box or out of it.
  claim @play.clocks.now == old @play.clocks.now
  claim if succeeds { result.moves_players(old @play.box, @play.box) }

  // **Disqualification.** It's also told of each who was wrongly disqualified, or wrongly wasn't.
  claim if succeeds {
    result.judges_players(old @play.discipline, @play.discipline)
  }

  // **Old horns.** No horn sounds, and none is forgotten.
  claim if succeeds { result.horns.is_empty() }
  claim @horns == old @horns

  // The table is told of each clock that now turns out to have run out, unless the hall has heard
  // the horn for some of that same run, and not for an earlier spell.
  claim if succeeds {
    every expiry: Expiry {
      result.silenced.has(expiry)
        == (@expiries.has(expiry)
          and (every heard in @horns.heard {
            not heard.expiry.overlaps(expiry) or heard.has_given_way(expiry, @logbook)
          })
          and every past in old @expiries { past.horn != expiry.horn or past.at != expiry.at })
    }
  }

  now = @play.clocks.now
  logbook = @logbook.edited(edits, now)
  (corrected, expiries) = logbook.replay(@start, now)
  proof logbook.explains_points(@start, corrected, expiries)

  // A horn that turns out to be overdue could stop good play, so the table is only told of it.
  known = Set.of(@expiries.map(expiry => (expiry.horn, expiry.at)))
  silenced = expiries.filter(expiry => {
    not known.has((expiry.horn, expiry.at)) and not @horns.is_old(expiry, logbook)
  })

  update = Update { ..Update.between(@play, corrected), silenced }
  @logbook = logbook
  @play = corrected
  @expiries = expiries
  update
}

// The entries as corrected so far, earliest first. This is a copy, so one of them can safely be
// changed and passed to `correct`.
export fn Game.entries(self) -> List<Entry> { @logbook.entries }

export fn Game.board(self) -> Board { Board.of(@play) }

// Each of these puts a failure into words for the table.
export fn explain_setup(problem: BadSetup) -> Text { "{problem}" }
export fn explain_refusal(refusal: Refusal) -> Text { "{refusal}" }
export fn explain_conflict(conflict: Conflict) -> Text { "{conflict}" }
