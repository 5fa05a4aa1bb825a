// Plays random games, full of mistakes and corrections, in both the library and the model. Their
// clocks are a few milliseconds long, so that ties are common.
import random
import ../rugby { Game }
import ../src/board { Board, ClockName, Cover, Fouls, Reading, TeamBoard, Update }
import ../src/clocks { Horn }
import ../src/events { Classification, Event }
import ../src/logbook { Edit, Entry }
import ../src/rules { PenaltyRule, Player, ReleaseRule, Rules, Team, TimeoutRule }
import ./helpers {
  amend, circuit, classify, enter, horns, insert, left, lineup, penalty, ready_game, roster,
  silenced, timeout,
}
import ./model { Model }

fn random_rules(edit rng: random.Rng) -> Rules {
  Rules {
    ..circuit,
    periods: u8(1 + rng.below(4)),
    period_ms: u32(10 + rng.below(30)),
    overtime_ms: u32(rng.below(3) * 6),
    interval_ms: u32(rng.below(4)),
    halftime_ms: u32(rng.below(7)),
    shot_clock_ms: u32(3 + rng.below(4)),
    shot_floor_ms: u32(rng.below(4)),
    timeouts: [
      TimeoutRule { length_ms: 2, per_game: 3, per_overtime: 1 },
      TimeoutRule { length_ms: 5, per_game: 2 },
    ],
    penalties: [
      PenaltyRule { length_ms: 7, ends_on_goal: true, resets_shot_clock: true },
      PenaltyRule { length_ms: 6, ends_on_goal: false },
      PenaltyRule { length_ms: 3, ends_on_goal: true },
    ],
    goal_releases: ReleaseRule.all[rng.below(3)],
  }
}

fn random_event(edit rng: random.Rng) -> Event {
  team = Team.all[rng.below(2)]
  match rng.below(20) {
    0..=5 => :inbound(team)
    6 => :possession(team)
    7 => :whistle
    8..=9 => :goal(team)
    10..=14 => penalty(Player { team, number: 1 + rng.below(4) }, rng.below(4))
    15 => timeout(team, rng.below(3))
    16..=17 => lineup(team, List.filled_by(2 + rng.below(4), _ => 1 + rng.below(9)))
    else => :next_period
  }
}

// Mostly what a table would enter next, since wild lineups would seldom let play go on once someone
// is disqualified.
fn rough_event(edit rng: random.Rng, model: Model) -> Event {
  team = Team.all[rng.below(2)]
  playing = model.sides[Int(team)].lineup
  match rng.below(30) {
    0..=11 => random_event(edit rng)
    12..=14 => penalty(Player { team, number: rng.choice(playing) else 1 }, rng.below(3))
    15..=20 => :inbound(team)
    21 => :ejection(Player { team, number: 1 + rng.below(9) })
    else => likely_lineup(edit rng, model, team)
  }
}

// Mostly points near the roster's, so that ties and lineups at the cap are common.
fn random_reclassification(edit rng: random.Rng) -> Event {
  player = Player { team: Team.all[rng.below(2)], number: 1 + rng.below(9) }
  classify(player, u8(rng.below(if rng.below(20) == 0 { 256 } else { 9 })))
}

// Takes out the disqualified and a few others, brings some athletes on, and names stand-ins, who
// are sometimes the wrong ones.
fn likely_lineup(edit rng: random.Rng, model: Model, team: Team) -> Event {
  var numbers = model.sides[Int(team)].lineup.filter(number => {
    not model.disqualified.has(Player { team, number }) and rng.below(4) > 0
  })

  for _ in numbers.size..4 { numbers.push_unique(1 + rng.below(8)) }
  var pairs = List<(Int, Int)>()
  for player, _ in model.box {
    if player.team == team and not numbers.has(player.number) {
      pairs.push((rng.choice(numbers) else panic("a lineup was just filled"), player.number))
    }
  }

  if rng.below(10) == 0 { pairs.push((1 + rng.below(9), 1 + rng.below(9))) }
  lineup(team, numbers, pairs)
}

// Most edits are to recent entries, where they meet the clocks that are still running.
fn random_edit(edit rng: random.Rng, entries: [Entry], now: Int, event: Event) -> Edit {
  reach = if rng.below(4) == 0 { entries.size } else { min(entries.size, 3) }
  if reach == 0 { return :strike(1) }

  entry = entries[entries.size - 1 - rng.below(reach)]
  at = entry.at + rng.below(7) - 3
  match rng.below(5) {
    0 => :strike(entry.id)
    1 => amend(entry.id, entry.at, event)
    2..=3 => amend(entry.id, at, entry.event)
    else => insert(now - rng.below(6), event)
  }
}

// One run of a clock that has just run out, with the entry that its horn goes back to.
data Run { horn: Horn, began_at: Int, started_at: Int, at: Int, origin: Entry }

// The model, with the paper score sheet and the horns that the hall has heard.
type Table {
  model: Model,
  sheet: List<Entry> = [],
  last_id: Int = 0,
  heard: List<Run> = [],
  origins: Map<Horn, Entry> = Map(),
  // Each clock that has run out according to the sheet.
  ran_out: List<(Horn, Int)> = [],
}

fn Table.write(edit self, at: Int, event: Event) {
  @last_id += 1
  @sheet.push(Entry { id: @last_id, at, event })
}

// Plays an entry in the model, and sees from its clocks which horns now go back to that entry.
fn Table.play(edit self, entry: Entry) {
  shot = @model.shot
  @model.enter(entry.event)
  is_reset =
    entry.event is :inbound(_) | :possession(_) and @model.shot == @model.rules.shot_clock_ms
  if is_reset or @model.shot > shot { @origins[:shot] = entry }
  if entry.event is :timeout(_) { @origins[:timeout] = entry }
  if entry.event is :inbound(_) and @model.game == @model.period_length() {
    for horn in [Horn.period, Horn.interval] { @origins[horn] = entry }
  }
}

fn Table.run_of(self, horn: Horn) -> Run {
  began_at = @model.began.get(horn) else panic("a clock that runs out is for something")
  started_at = @model.started.get(horn) else panic("a clock that runs out was started")
  origin = @origins.get(horn) else panic("a horn goes back to an entry")
  Run { horn, began_at, started_at, at: @model.now, origin }
}

fn Table.has_heard(self, run: Run) -> Bool {
  @heard.any(heard => {
    is_shared = max(heard.started_at, run.started_at) < min(heard.at, run.at)
    is_later = @sheet.any(entry => {
      Entry { ..entry, at: heard.origin.at } == heard.origin
        and run.began_at > max(entry.at, heard.origin.at)
    })

    heard.horn == run.horn and is_shared and not is_later
  })
}

// Returns the table after a correction and the horns that turn out to be overdue, or none if the
// correction has to be refused.
fn Table.corrected(self, edits: [Edit]) -> (Table, List<(Horn, Int)>)? {
  var table = Table { ..self, model: Model(@model.rules, roster), origins: Map(), ran_out: [] }
  for change in edits {
    match change {
      :strike(id) => _ = table.sheet.remove(try table.sheet.find_where(entry => entry.id == id))
      :amend(new) => table.sheet[try table.sheet.find_where(entry => entry.id == new.id)] = new
      :insert(missed) => table.write(missed.at, missed.event)
    }

    if not table.sheet.all(entry => 0 <= entry.at <= @model.now) { return none }
  }

  table.sheet.sort_by(entry => (entry.at, entry.id))
  sheet = table.sheet
  var overdue = List<(Horn, Int)>()
  for now in 0..=@model.now {
    if now > 0 and table.model.tick() is some(horn) {
      due = (horn, now)
      table.ran_out.push(due)
      if not table.has_heard(table.run_of(horn)) and not @ran_out.has(due) { overdue.push(due) }
    }

    for entry in sheet {
      if entry.at != now { continue }
      if not table.model.allows(entry.event) { return none }
      table.play(entry)
    }
  }

  (table, overdue)
}

fn check_advance(edit game: Game, edit table: Table, elapsed: Int) -> Update {
  var loud = List<(Horn, Int)>(), quiet = List<(Horn, Int)>()
  for _ in 0..elapsed {
    horn = table.model.tick() else continue
    due = (horn, table.model.now)
    table.ran_out.push(due)
    run = table.run_of(horn)
    if table.has_heard(run) {
      quiet.push(due)
    } else {
      loud.push(due)
      table.heard.push(run)
    }
  }

  update = game.advance(table.model.now)
  expect horns(update) == loud and silenced(update) == quiet
  expect update.horns.map(expiry => (expiry.set_by, Int(expiry.set_at)))
    == table.heard.last_items(loud.size).map(run => (run.origin.id, run.origin.at))
  update
}

fn check_report(edit game: Game, edit table: Table, event: Event) -> Update? {
  is_allowed = table.model.allows(event)
  before = copy game
  update = game.report(event) catch _ {
    expect not is_allowed
    return none
  }

  expect is_allowed and update.horns == [] and update.silenced == []
  if event is :substitution(new) { check_handover(before, game, new.team) }
  if event is :reclassification(change) { check_new_points(before.board(), game.board(), change) }
  table.write(table.model.now, event)
  table.play(Entry { id: table.last_id, at: table.model.now, event })
  update
}

fn check_correction(edit game: Game, edit table: Table, edits: [Edit]) -> Update? {
  expected = table.corrected(edits)
  update = game.correct(edits) catch _ {
    expect expected is none
    return none
  }

  (corrected, overdue) = expected else panic("the model refuses this correction")
  table = corrected
  expect update.horns == [] and silenced(update) == overdue
  update
}

fn model_clocks(model: Model) -> Set<Reading> {
  is_live = model.phase is :live
  var clocks: List<(ClockName, Int, Bool)> = [
    (:game, model.game, is_live),
    (:shot, model.shot, is_live),
    (:timeout, if model.phase is :timeout { model.pause } else { 0 }, true),
    (:interval, if model.phase is :interval { model.pause } else { 0 }, true),
  ]

  for player, terms in model.box {
    clocks.push((:penalty(player), terms.sum(term => term.left), is_live))
  }

  Set.of(clocks.map(((clock, left_ms, runs)) => {
    Reading { clock, left_ms, is_running: runs and left_ms > 0 }
  }))
}

fn model_team(model: Model, team: Team) -> TeamBoard {
  side = model.sides[Int(team)]
  fouls = roster.map(athlete => {
    var by_kind = List.filled(model.rules.penalties.size, 0)
    for foul in model.fouls {
      if foul.player == Player { team, number: athlete.number } { by_kind[foul.kind] += 1 }
    }

    Fouls { number: athlete.number, by_kind }
  })

  stand_ins = side.lineup.filter_map(number => {
    player = Player { team, number }
    Cover { number, replaced: try model.replaced.get(player), counted_as: model.counted(player) }
  })

  lost = model.disqualified.keys().filter(player => player.team == team)
  TeamBoard {
    score: side.score,
    lineup: side.lineup,
    timeouts_left: side.timeouts,
    fouls,
    disqualified: lost.map(player => player.number).sorted(),
    stand_ins,
    roster: roster.map(athlete => model.athlete(Player { team, number: athlete.number })),
  }
}

fn check_board(board: Board, model: Model) {
  expect (board.period, board.phase, board.possession)
    == (model.period, model.phase, model.possession)
  expect Set.of(board.clocks) == model_clocks(model) and board.clocks.size == 4 + model.box.size
  expect board.home == model_team(model, :home) and board.away == model_team(model, :away)
}

fn check_update(update: Update, before: Model, after: Model) {
  was_in_box = Set.of(before.box.keys())
  is_in_box = Set.of(after.box.keys())
  expect update.phase == after.phase
  expect Set.of(update.clocks) == model_clocks(after).difference(model_clocks(before))
  expect Set.of(update.released) == was_in_box.difference(is_in_box)
  expect Set.of(update.confined) == is_in_box.difference(was_in_box)
  expect Set.of(update.disqualified) == after.disqualified.difference(before.disqualified)
  expect Set.of(update.reinstated) == before.disqualified.difference(after.disqualified)

  // Nothing is listed twice.
  judged = update.disqualified + update.reinstated
  expect Set.of(judged).size == judged.size
  players = update.released + update.confined
  expect Set.of(players).size == players.size and Set.of(update.clocks).size == update.clocks.size
}

test "the library agrees with the model" (seed: Int) {
  var rng = random.new(seed)
  rules = random_rules(edit rng)
  check_game(edit rng, rules, :plain)
}

test "the library agrees with the model in a rough game" (seed: Int) {
  var rng = random.new(seed)
  var rules = random_rules(edit rng)
  for edit rule in rules.penalties { rule.disqualifies_at = u8(rng.below(4)) }
  check_game(edit rng, rules, :rough)
}

test "the library agrees with the model when athletes are reclassified" (seed: Int) {
  var rng = random.new(seed)
  var rules = random_rules(edit rng)
  rules.penalties[1].disqualifies_at = 3
  check_game(edit rng, rules, :reclassified)
}

type Style = plain | rough | reclassified

fn draw_event(edit rng: random.Rng, model: Model, style: Style) -> Event {
  if style is :reclassified and rng.below(3) == 0 { return random_reclassification(edit rng) }
  if style is :plain { random_event(edit rng) } else { rough_event(edit rng, model) }
}

fn check_game(edit rng: random.Rng, rules: Rules, style: Style) {
  var game = Game(rules, roster, roster), table = Table { model: Model(rules, roster) }
  for team in Team.all {
    _ = check_report(edit game, edit table, lineup(team, [1, 2, 3, 4]))
  }

  for _ in 0..300 {
    before = table.model
    update: Update? = match rng.below(10) {
      0..=2 => check_advance(edit game, edit table, rng.below(4) + rng.below(8) / 7 * 12)
      3..=7 => check_report(edit game, edit table, draw_event(edit rng, before, style))
      else => {
        edits = List.filled_by(1 + rng.below(2), _ => {
          event = draw_event(edit rng, before, style)
          random_edit(edit rng, table.sheet, before.now, event)
        })

        check_correction(edit game, edit table, edits)
      }
    }

    if update is some(changes) { check_update(changes, before, table.model) }
    check_board(game.board(), table.model)
    expect game.entries() == table.sheet
  }
}

// The team's penalty time, and how much of the cap its players in the box use, going by the board.
fn box_totals(board: Board, team: Team) -> (Int, Int) {
  side = if team is :home { board.home } else { board.away }
  var time = 0, used = 0
  for reading in board.clocks {
    if reading.clock is :penalty(player) and player.team == team {
      cover = side.stand_ins.first_where(cover => cover.number == player.number)
      counted = cover?.counted_as else side.roster[player.number - 1]
      time += reading.left_ms
      used += Int(counted.half_points) - Int(counted.allowance)
    }
  }

  (time, used)
}

// The harms that must never happen, whatever the rules for stand-ins are.
fn check_handover(before: Game, after: Game, team: Team) {
  var kept = copy before, handed = copy after
  expect box_totals(after.board(), team).1 >= box_totals(before.board(), team).1
  for _ in 0..3 {
    expect box_totals(handed.board(), team).0 == box_totals(kept.board(), team).0
    _ = kept.report(:goal(team.opponent()))
    _ = handed.report(:goal(team.opponent()))
  }
}

// Going by the board alone, only that athlete's points and what teammates who are standing in are
// counted as have changed, and the lineup isn't over the cap.
fn check_new_points(before: Board, after: Board, change: Classification) {
  var expected = copy before
  is_home = change.player.team is :home
  side = if is_home { after.home } else { after.away }
  edit sheet = if is_home { expected.home } else { expected.away }
  sheet.roster[change.player.number - 1].half_points = change.half_points
  for at, cover in side.stand_ins { sheet.stand_ins[at].counted_as = cover.counted_as }
  expect after == expected

  playing = side.roster.filter(athlete => side.lineup.has(athlete.number))
  expect playing.sum(athlete => Int(athlete.half_points) - athlete.allowance) <= circuit.lineup.cap
}

// The horns of any possession, timeout or period that an event brought to an end.
fn ended_by(event: Event, before: Board, after: Board) -> List<Horn> {
  var ended = List<Horn>()
  if after.possession != before.possession { ended.push(:shot) }
  if event is :timeout(_) { ended.push(:timeout) }
  if after.period != before.period { ended.extend([Horn.period, Horn.interval]) }
  ended
}

// Some play that a table has missed: the edits that insert it, the horns of whatever it brought to
// an end, and the time of its last event.
data Stretch { missed: List<Edit> = [], ended: Set<Horn> = Set(), later: Int }

// Enters a few events, all after `now`.
fn play_stretch(edit rng: random.Rng, edit truth: Game, now: Int) -> Stretch {
  var stretch = Stretch { later: now }
  for _ in 0..rng.below(6) {
    stretch.later += 1 + rng.below(2)
    event = random_event(edit rng)
    before = truth.board()
    _ = enter(edit truth, stretch.later, event) catch _ { continue }
    stretch.missed.push(insert(stretch.later, event))
    stretch.ended.extend(ended_by(event, before, truth.board()))
  }

  stretch
}

// This doesn't use the model, or the library's idea of an old horn. One table enters everything,
// and another misses a stretch of play, sounds some false horns, and then inserts what it missed.
test "a table that catches up sounds each horn that it hasn't already" (seed: Int) {
  var rng = random.new(seed)
  var attentive = ready_game(random_rules(edit rng)), now = 0
  for _ in 0..100 {
    now += rng.below(3)
    _ = enter(edit attentive, now, random_event(edit rng)) catch _ { continue }

    var truth = copy attentive, distracted = copy attentive
    Stretch { missed, ended, later } = play_stretch(edit rng, edit truth, now)
    heard = distracted.advance(later).horns.filter(early => not ended.has(early.horn))
    _ = distracted.correct(missed)
    expect distracted.advance(later + 99).horns == truth.advance(later + 99).horns.filter(due => {
      not heard.any(early => early.horn == due.horn and early.at > due.started_at)
    })
  }
}

// Nor does this. The table has also got something wrong before the stretch that it misses.
test "whatever began in missed play gets its horn, though earlier entries are mended" (seed: Int) {
  var rng = random.new(seed)
  var game = ready_game(Rules { ..random_rules(edit rng), periods: 99 }), now = 0
  for _ in 0..100 {
    now += rng.below(3)
    _ = enter(edit game, now, random_event(edit rng)) catch _ { continue }

    mend = random_mend(edit rng, game.entries(), now)
    var truth = copy game, distracted = copy game
    _ = truth.correct([mend]) catch _ { continue }
    Stretch { missed, ended, later } = play_stretch(edit rng, edit truth, now)

    noticed = later + rng.below(4)
    _ = truth.advance(noticed)
    _ = distracted.advance(noticed)
    _ = distracted.correct([mend] + missed)
    expect distracted.advance(later + 99).horns.filter(due => ended.has(due.horn))
      == truth.advance(later + 99).horns.filter(due => ended.has(due.horn))
  }
}

// Moves one of the last few entries. Unless it's an inbound, a possession or a timeout, it may be
// struck or changed instead.
fn random_mend(edit rng: random.Rng, entries: [Entry], now: Int) -> Edit {
  entry = rng.choice(entries.last_items(3)) else panic("a game begins with its lineups")
  match rng.below(if entry.event is :inbound(_) | :possession(_) | :timeout(_) { 1 } else { 3 }) {
    0 => amend(entry.id, min(entry.at + rng.below(5) - 2, now), entry.event)
    1 => amend(entry.id, entry.at, random_event(edit rng))
    else => :strike(entry.id)
  }
}

// A missed turnover that leaves the shot clock as it was doesn't make its horn a new one.
test "time that's put back repeats no shot horn, whatever turnover is inserted" (seed: Int) {
  var rng = random.new(seed)
  var game = ready_game(Rules { ..random_rules(edit rng), period_ms: 999 })
  for now in 1..300 {
    _ = game.advance(now)
    if game.board().phase is :live and left(game, :shot) == 1 {
      turnover = insert(now - rng.below(min(now, 12)), :possession(Team.all[rng.below(2)]))
      check_put_back(game, now, turnover)
    }

    if rng.below(2) == 0 {
      _ = game.report(random_event(edit rng)) catch _ { continue }
    }
  }
}

// The shot clock has 1 ms left at `now`.
fn check_put_back(game: Game, now: Int, turnover: Edit) {
  var early = copy game, late = copy game
  _ = early.correct([turnover])
  if left(early, :shot) != 1 { return }

  team = early.board().possession else panic("a live ball is someone's")
  expect horns(late.advance(now + 1)) == [(:shot, now + 1)]
  _ = late.correct([turnover, insert(now - 1, :whistle), insert(now, :inbound(team))]) catch _ {
    return
  }

  expect late.advance(now + 2).horns == []
}

// The scoreboard was started late. Whatever number the period turns out to have, a correction has
// to leave the hall with the same horns to hear.
test "filling in earlier periods neither repeats a horn nor loses one" (seed: Int) {
  var rng = random.new(seed)
  var game = ready_game(Rules { ..random_rules(edit rng), periods: 99 }), now = 200
  var earlier = List<Edit>()
  for period in 0..=rng.below(3) {
    earlier.extend([insert(50 * period, :inbound(:home)), insert(50 * period + 45, :next_period)])
  }

  for _ in 0..60 {
    _ = enter(edit game, now, random_event(edit rng)) catch _ { continue }
    now += rng.below(6)
    _ = game.advance(now)

    // The first two entries are the lineups, which the earlier periods need.
    change = random_edit(edit rng, game.entries()[2..], now, random_event(edit rng))
    var unfilled = copy game, filled = copy game
    _ = unfilled.correct([change]) catch _ { continue }
    _ = filled.correct(earlier)
    _ = filled.correct([change])
    expect horns(filled.advance(now + 99)) == horns(unfilled.advance(now + 99))
  }
}
