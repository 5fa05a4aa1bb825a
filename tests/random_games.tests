// Plays random games, full of mistakes and corrections, in both the library and the model.
import random
import ../rugby { Game }
import ../src/board { Board, ClockName, Cover, Fouls, Reading, TeamBoard, Update }
import ../src/clocks { Horn }
import ../src/events { Classification, Event }
import ../src/logbook { Edit, Entry }
import ../src/rules { Player, Rules, Team }
import ./generators { Style, draw_event, random_edit, random_rules }
import ./helpers { circuit, horns, lineup, roster, side_of, silenced }
import ./model { Model }

// One run of a clock that has just run out, with the entry that its horn goes back to.
data Run { horn: Horn, began_at: Int, started_at: Int, at: Int, origin: Entry }

// The model, with the paper score sheet and the horns that the hall has heard.
type Table {
  model: Model,
  sheet: List<Entry> = [],
  last_id: Int = 0,
  heard: List<Run> = [],
  origins: Map<Horn, Entry> = Map(),
  // Each clock that has run out according to the sheet.
  ran_out: List<(Horn, Int)> = [],
}

fn Table.write(edit self, at: Int, event: Event) {
  @last_id += 1
  @sheet.push(Entry { id: @last_id, at, event })
}

// Plays an entry in the model, and sees from its clocks which horns now go back to that entry.
fn Table.play(edit self, entry: Entry) {
  shot = @model.shot
  @model.enter(entry.event)
  is_reset =
    entry.event is :inbound(_) | :possession(_) and @model.shot == @model.rules.shot_clock_ms
  if is_reset or @model.shot > shot { @origins[:shot] = entry }
  if entry.event is :timeout(_) { @origins[:timeout] = entry }
  if entry.event is :inbound(_) and @model.game == @model.period_length() {
    for horn in [Horn.period, Horn.interval] { @origins[horn] = entry }
  }
}

fn Table.run_of(self, horn: Horn) -> Run {
  began_at = @model.began.get(horn) else panic("a clock that runs out is for something")
  started_at = @model.started.get(horn) else panic("a clock that runs out was started")
  origin = @origins.get(horn) else panic("a horn goes back to an entry")
  Run { horn, began_at, started_at, at: @model.now, origin }
}

fn Table.has_heard(self, run: Run) -> Bool {
  @heard.any(heard => {
    is_shared = max(heard.started_at, run.started_at) < min(heard.at, run.at)
    is_later = @sheet.any(entry => {
      Entry { ..entry, at: heard.origin.at } == heard.origin
        and run.began_at > max(entry.at, heard.origin.at)
    })

    heard.horn == run.horn and is_shared and not is_later
  })
}

// Returns the table after a correction and the horns that turn out to be overdue, or none if the
// correction has to be refused.
fn Table.corrected(self, edits: [Edit]) -> (Table, List<(Horn, Int)>)? {
  var table = Table { ..self, model: Model(@model.rules, roster), origins: Map(), ran_out: [] }
  for change in edits {
    match change {
      :strike(id) => _ = table.sheet.remove(try table.sheet.find_where(entry => entry.id == id))
      :amend(new) => table.sheet[try table.sheet.find_where(entry => entry.id == new.id)] = new
      :insert(missed) => table.write(missed.at, missed.event)
    }

    if not table.sheet.all(entry => 0 <= entry.at <= @model.now) { return none }
  }

  table.sheet.sort_by(entry => (entry.at, entry.id))
  sheet = table.sheet
  var overdue = List<(Horn, Int)>()
  for now in 0..=@model.now {
    if now > 0 and table.model.tick() is some(horn) {
      due = (horn, now)
      table.ran_out.push(due)
      if not table.has_heard(table.run_of(horn)) and not @ran_out.has(due) { overdue.push(due) }
    }

    for entry in sheet {
      if entry.at != now { continue }
      if not table.model.allows(entry.event) { return none }
      table.play(entry)
    }
  }

  (table, overdue)
}

fn check_advance(edit game: Game, edit table: Table, elapsed: Int) -> Update {
  var loud = List<(Horn, Int)>(), quiet = List<(Horn, Int)>()
  for _ in 0..elapsed {
    horn = table.model.tick() else continue
    due = (horn, table.model.now)
    table.ran_out.push(due)
    run = table.run_of(horn)
    if table.has_heard(run) {
      quiet.push(due)
    } else {
      loud.push(due)
      table.heard.push(run)
    }
  }

  update = game.advance(table.model.now)
  expect horns(update) == loud and silenced(update) == quiet
  expect update.horns.map(expiry => (expiry.set_by, Int(expiry.set_at)))
    == table.heard.last_items(loud.size).map(run => (run.origin.id, run.origin.at))
  update
}

fn check_report(edit game: Game, edit table: Table, event: Event) -> Update? {
  is_allowed = table.model.allows(event)
  before = copy game
  update = game.report(event) catch _ {
    expect not is_allowed
    return none
  }

  expect is_allowed and update.horns == [] and update.silenced == []
  if event is :substitution(new) { check_handover(before, game, new.team) }
  if event is :reclassification(change) { check_new_points(before.board(), game.board(), change) }
  table.write(table.model.now, event)
  table.play(Entry { id: table.last_id, at: table.model.now, event })
  update
}

fn check_correction(edit game: Game, edit table: Table, edits: [Edit]) -> Update? {
  expected = table.corrected(edits)
  update = game.correct(edits) catch _ {
    expect expected is none
    return none
  }

  (corrected, overdue) = expected else panic("the model refuses this correction")
  table = corrected
  expect update.horns == [] and silenced(update) == overdue
  update
}

fn model_clocks(model: Model) -> Set<Reading> {
  is_live = model.phase is :live
  var clocks: List<(ClockName, Int, Bool)> = [
    (:game, model.game, is_live),
    (:shot, model.shot, is_live),
    (:timeout, if model.phase is :timeout { model.pause } else { 0 }, true),
    (:interval, if model.phase is :interval { model.pause } else { 0 }, true),
  ]

  for player, terms in model.box {
    clocks.push((:penalty(player), terms.sum(term => term.left), is_live))
  }

  Set.of(clocks.map(((clock, left_ms, runs)) => {
    Reading { clock, left_ms, is_running: runs and left_ms > 0 }
  }))
}

fn model_team(model: Model, team: Team) -> TeamBoard {
  side = model.sides[Int(team)]
  fouls = roster.map(athlete => {
    var by_kind = List.filled(model.rules.penalties.size, 0)
    for foul in model.fouls {
      if foul.player == Player { team, number: athlete.number } { by_kind[foul.kind] += 1 }
    }

    Fouls { number: athlete.number, by_kind }
  })

  stand_ins = side.lineup.filter_map(number => {
    player = Player { team, number }
    Cover { number, replaced: try model.replaced.get(player), counted_as: model.counted(player) }
  })

  lost = model.disqualified.keys().filter(player => player.team == team)
  TeamBoard {
    score: side.score,
    lineup: side.lineup,
    timeouts_left: side.timeouts,
    fouls,
    disqualified: lost.map(player => player.number).sorted(),
    stand_ins,
    roster: roster.map(athlete => model.athlete(Player { team, number: athlete.number })),
  }
}

fn check_board(board: Board, model: Model) {
  expect (board.period, board.phase, board.possession)
    == (model.period, model.phase, model.possession)
  expect Set.of(board.clocks) == model_clocks(model) and board.clocks.size == 4 + model.box.size
  expect board.home == model_team(model, :home) and board.away == model_team(model, :away)
}

fn check_update(update: Update, before: Model, after: Model) {
  was_in_box = Set.of(before.box.keys())
  is_in_box = Set.of(after.box.keys())
  expect update.phase == after.phase
  expect Set.of(update.clocks) == model_clocks(after).difference(model_clocks(before))
  expect Set.of(update.released) == was_in_box.difference(is_in_box)
  expect Set.of(update.confined) == is_in_box.difference(was_in_box)
  expect Set.of(update.disqualified) == after.disqualified.difference(before.disqualified)
  expect Set.of(update.reinstated) == before.disqualified.difference(after.disqualified)

  // Nothing is listed twice.
  judged = update.disqualified + update.reinstated
  expect Set.of(judged).size == judged.size
  players = update.released + update.confined
  expect Set.of(players).size == players.size and Set.of(update.clocks).size == update.clocks.size
}

test "the library agrees with the model" (seed: Int) {
  var rng = random.new(seed)
  rules = random_rules(edit rng)
  check_game(edit rng, rules, :plain)
}

test "the library agrees with the model in a rough game" (seed: Int) {
  var rng = random.new(seed)
  var rules = random_rules(edit rng)
  for edit rule in rules.penalties { rule.disqualifies_at = u8(rng.below(4)) }
  check_game(edit rng, rules, :rough)
}

test "the library agrees with the model when athletes are reclassified" (seed: Int) {
  var rng = random.new(seed)
  var rules = random_rules(edit rng)
  rules.penalties[1].disqualifies_at = 3
  check_game(edit rng, rules, :reclassified)
}

fn check_game(edit rng: random.Rng, rules: Rules, style: Style) {
  var game = Game(rules, roster, roster), table = Table { model: Model(rules, roster) }
  for team in Team.all {
    _ = check_report(edit game, edit table, lineup(team, [1, 2, 3, 4]))
  }

  for _ in 0..300 {
    before = table.model
    update: Update? = match rng.below(10) {
      0..=2 => check_advance(edit game, edit table, rng.below(4) + rng.below(8) / 7 * 12)
      3..=7 => check_report(edit game, edit table, draw_event(edit rng, before, style))
      else => {
        edits = List.filled_by(1 + rng.below(2), _ => {
          event = draw_event(edit rng, before, style)
          random_edit(edit rng, table.sheet, before.now, event)
        })

        check_correction(edit game, edit table, edits)
      }
    }

    if update is some(changes) { check_update(changes, before, table.model) }
    check_board(game.board(), table.model)
    expect game.entries() == table.sheet
  }
}

// The team's penalty time, and how much of the cap its players in the box use, going by the board.
fn box_totals(board: Board, team: Team) -> (Int, Int) {
  side = if team is :home { board.home } else { board.away }
  var time = 0, used = 0
  for reading in board.clocks {
    if reading.clock is :penalty(player) and player.team == team {
      cover = side.stand_ins.first_where(cover => cover.number == player.number)
      counted = cover?.counted_as else side.roster[player.number - 1]
      time += reading.left_ms
      used += Int(counted.half_points) - Int(counted.allowance)
    }
  }

  (time, used)
}

// The harms that must never happen, whatever the rules for stand-ins are.
fn check_handover(before: Game, after: Game, team: Team) {
  var kept = copy before, handed = copy after
  expect box_totals(after.board(), team).1 >= box_totals(before.board(), team).1
  for _ in 0..3 {
    expect box_totals(handed.board(), team).0 == box_totals(kept.board(), team).0
    _ = kept.report(:goal(team.opponent()))
    _ = handed.report(:goal(team.opponent()))
  }
}

// Going by the board alone, only that athlete's points and what teammates who are standing in are
// counted as have changed, and the lineup isn't over the cap.
fn check_new_points(before: Board, after: Board, change: Classification) {
  var expected = copy before
  is_home = change.player.team is :home
  side = if is_home { after.home } else { after.away }
  edit sheet = if is_home { expected.home } else { expected.away }
  sheet.roster[change.player.number - 1].half_points = change.half_points
  for at, cover in side.stand_ins { sheet.stand_ins[at].counted_as = cover.counted_as }
  expect after == expected

  playing = side.roster.filter(athlete => side.lineup.has(athlete.number))
  expect playing.sum(athlete => Int(athlete.half_points) - athlete.allowance) <= circuit.lineup.cap
}
