// Plays random games, full of mistakes and corrections, in both the library and the model.
import random
import ../rugby { Game }
import ../src/board { Board, Update }
import ../src/events { Classification, Event }
import ../src/logbook { Edit }
import ../src/rules { Rules, Team }
import ./generators { Style, draw_event, random_edit, random_rules }
import ./helpers { circuit, horns, lineup, roster, side_of, silenced }
import ./model { Model, Table }

test "the library agrees with the model" (seed: Int) {
  var rng = random.new(seed)
  rules = random_rules(edit rng)
  check_game(edit rng, rules, :plain)
}

test "the library agrees with the model in a rough game" (seed: Int) {
  var rng = random.new(seed)
  var rules = random_rules(edit rng)
  for edit rule in rules.penalties { rule.disqualifies_at = u8(rng.below(4)) }
  check_game(edit rng, rules, :rough)
}

test "the library agrees with the model when athletes are reclassified" (seed: Int) {
  var rng = random.new(seed)
  var rules = random_rules(edit rng)
  rules.penalties[1].disqualifies_at = 3
  check_game(edit rng, rules, :reclassified)
}

fn check_game(edit rng: random.Rng, rules: Rules, style: Style) {
  var game = Game(rules, roster, roster), table = Table { model: Model(rules, roster) }
  for team in Team.all {
    _ = check_report(edit game, edit table, lineup(team, [1, 2, 3, 4]))
  }

  for _ in 0..300 {
    before = table.model
    update: Update? = match rng.below(10) {
      0..=2 => check_advance(edit game, edit table, rng.below(4) + rng.below(8) / 7 * 12)
      3..=7 => check_report(edit game, edit table, draw_event(edit rng, before, style))
      else => {
        edits = List.filled_by(1 + rng.below(2), _ => {
          event = draw_event(edit rng, before, style)
          random_edit(edit rng, table.sheet, before.now, event)
        })

        check_correction(edit game, edit table, edits)
      }
    }

    if update is some(changes) { check_update(changes, before, table.model) }
    check_board(game.board(), table.model)
    expect game.entries() == table.sheet
  }
}

fn check_advance(edit game: Game, edit table: Table, elapsed: Int) -> Update {
  (loud, quiet) = table.wait(elapsed)
  update = game.advance(table.model.now)
  expect horns(update) == loud and silenced(update) == quiet
  expect update.horns.map(expiry => (expiry.set_by, Int(expiry.set_at)))
    == table.heard.last_items(loud.size).map(run => (run.origin.id, run.origin.at))
  update
}

fn check_report(edit game: Game, edit table: Table, event: Event) -> Update? {
  is_allowed = table.model.allows(event)
  before = copy game
  update = game.report(event) catch _ {
    expect not is_allowed
    return none
  }

  expect is_allowed and update.horns == [] and update.silenced == []
  if event is :substitution(new) { check_handover(before, game, new.team) }
  if event is :reclassification(change) { check_new_points(before.board(), game.board(), change) }
  table.enter(event)
  update
}

// The team's penalty time, and how much of the cap its players in the box use, going by the board.
fn box_totals(board: Board, team: Team) -> (Int, Int) {
  side = side_of(board, team)
  var time = 0, used = 0
  for reading in board.clocks {
    if reading.clock is :penalty(player) and player.team == team {
      cover = side.stand_ins.first_where(cover => cover.number == player.number)
      counted = cover?.counted_as else side.roster[player.number - 1]
      time += reading.left_ms
      used += Int(counted.half_points) - Int(counted.allowance)
    }
  }

  (time, used)
}

// The harms that must never happen, whatever the rules for stand-ins are.
fn check_handover(before: Game, after: Game, team: Team) {
  var kept = copy before, handed = copy after
  expect box_totals(after.board(), team).1 >= box_totals(before.board(), team).1
  for _ in 0..3 {
    expect box_totals(handed.board(), team).0 == box_totals(kept.board(), team).0
    _ = kept.report(:goal(team.opponent()))
    _ = handed.report(:goal(team.opponent()))
  }
}

// Going by the board alone, only that athlete's points and what teammates who are standing in are
// counted as have changed, and the lineup isn't over the cap.
fn check_new_points(before: Board, after: Board, change: Classification) {
  var expected = copy before
  side = side_of(after, change.player.team)
  edit sheet = side_of(edit expected, change.player.team)
  sheet.roster[change.player.number - 1].half_points = change.half_points
  for at, cover in side.stand_ins { sheet.stand_ins[at].counted_as = cover.counted_as }
  expect after == expected

  playing = side.roster.filter(athlete => side.lineup.has(athlete.number))
  expect playing.sum(athlete => Int(athlete.half_points) - athlete.allowance) <= circuit.lineup.cap
}

fn check_correction(edit game: Game, edit table: Table, edits: [Edit]) -> Update? {
  expected = table.corrected(edits)
  update = game.correct(edits) catch _ {
    expect expected is none
    return none
  }

  (corrected, overdue) = expected else panic("the model refuses this correction")
  table = corrected
  expect update.horns == [] and silenced(update) == overdue
  update
}

fn check_board(board: Board, model: Model) {
  expect (board.period, board.phase, board.possession)
    == (model.period, model.phase, model.possession)
  expect Set.of(board.clocks) == model.clocks() and board.clocks.size == 4 + model.box.size
  expect board.home == model.team_board(:home) and board.away == model.team_board(:away)
}

fn check_update(update: Update, before: Model, after: Model) {
  was_in_box = Set.of(before.box.keys())
  is_in_box = Set.of(after.box.keys())
  expect update.phase == after.phase
  expect Set.of(update.clocks) == after.clocks().difference(before.clocks())
  expect Set.of(update.released) == was_in_box.difference(is_in_box)
  expect Set.of(update.confined) == is_in_box.difference(was_in_box)
  expect Set.of(update.disqualified) == after.disqualified.difference(before.disqualified)
  expect Set.of(update.reinstated) == before.disqualified.difference(after.disqualified)

  // Nothing is listed twice.
  judged = update.disqualified + update.reinstated
  expect Set.of(judged).size == judged.size
  players = update.released + update.confined
  expect Set.of(players).size == players.size and Set.of(update.clocks).size == update.clocks.size
}
