import ../rugby { Game }
import ../src/board { Board, ClockName, TeamBoard, Update }
import ../src/clocks { Horn }
import ../src/events { Classification, Event, Excess, Foul, Lineup, StandIn, Timeout }
import ../src/logbook { Edit, Entry, Missed }
import ../src/rules { Athlete, LineupRules, PenaltyRule, Player, Rules, Team, TimeoutRule }

pub const circuit = Rules {
  lineup: LineupRules { cap: 16, min_players: 3, max_players: 4 },
  periods: 4,
  period_ms: 480_000,
  overtime_ms: 180_000,
  interval_ms: 120_000,
  halftime_ms: 300_000,
  shot_clock_ms: 40_000,
  shot_floor_ms: 15_000,
  timeouts: [
    TimeoutRule { length_ms: 30_000, per_game: 4, per_overtime: 1 },
    TimeoutRule { length_ms: 60_000, per_game: 2 },
  ],
  penalties: [
    PenaltyRule { length_ms: 60_000, ends_on_goal: true, resets_shot_clock: true },
    PenaltyRule { length_ms: 180_000, ends_on_goal: false },
    PenaltyRule { length_ms: 30_000, ends_on_goal: true },
  ],
  goal_releases: :first_penalized,
}

// The circuit in hosts/c/circuit.h, where a second major disqualifies.
pub const sample_circuit = Rules {
  ..circuit,
  lineup: LineupRules { ..circuit.lineup, min_players: 4 },
  penalties: [
    circuit.penalties[common],
    PenaltyRule { ..circuit.penalties[major], resets_shot_clock: true, disqualifies_at: 2 },
  ],
}

// Numbers 1 to 7 have that many half points. Number 8 is a 2.0 with an allowance of 0.5.
pub const roster: List<Athlete> = List.filled_by(7, i => Athlete {
  number: i + 1,
  half_points: u8(i + 1),
}) + [Athlete { number: 8, half_points: 4, allowance: 1 }]

// A lineup of 8.5 points, against the cap of 8.0.
pub const half_over = Excess { total: 17, cap: 16 }

// The pair (5, 6) names 5 as the stand-in for 6.
pub fn lineup(team: Team, numbers: [Int], pairs: [(Int, Int)] = []) -> Event {
  stand_ins = pairs.map(((number, replaces)) => StandIn { number, replaces })
  :substitution(Lineup { team, numbers, stand_ins })
}

pub fn timeout(team: Team, kind: Int = 0) -> Event { :timeout(Timeout { team, kind }) }

// The circuit's kinds of penalty.
pub const common = 0
pub const major = 1
pub const short = 2

pub fn home(number: Int) -> Player { Player { team: :home, number } }
pub fn away(number: Int) -> Player { Player { team: :away, number } }
pub fn penalty(player: Player, kind: Int = common) -> Event { :penalty(Foul { player, kind }) }

pub fn classify(player: Player, half_points: u8) -> Event {
  :reclassification(Classification { player, half_points })
}

pub fn amend(id: Int, at: Int, event: Event) -> Edit { :amend(Entry { id, at, event }) }
pub fn insert(at: Int, event: Event) -> Edit { :insert(Missed { at, event }) }

// Both teams start with 1, 2, 6 and 7, who total exactly 8.0.
pub fn ready_game(rules: Rules = circuit) -> Game {
  var game = Game(rules, roster, roster)
  for team in Team.all { _ = game.report(lineup(team, [1, 2, 6, 7])) }
  game
}

// Moves to the time `at`, and reports the event then.
pub fn enter(edit game: Game, at: Int, event: Event) -> Update {
  _ = game.advance(at)
  game.report(event)
}

// A game in which the home team put the ball in play at time 0. That was entry 3.
pub fn live_game(rules: Rules = circuit) -> Game {
  var game = ready_game(rules)
  _ = game.report(:inbound(:home))
  game
}

// The same in the sample circuit, where it did so at 10 s.
pub fn sample_game() -> Game {
  var game = ready_game(sample_circuit)
  _ = enter(edit game, 10_000, :inbound(:home))
  game
}

pub fn left(game: Game, clock: ClockName) -> Int? {
  game.board().clocks.first_where(reading => reading.clock == clock)?.left_ms
}

pub fn side_of(board: Board, team: Team) -> edit TeamBoard {
  if team is :home { board.home } else { board.away }
}

pub fn fouls(game: Game, player: Player) -> List<Int> {
  board = game.board()
  side = side_of(board, player.team)
  row = side.fouls.first_where(row => row.number == player.number) else panic("not on the board")
  row.by_kind
}

pub fn horns(update: Update) -> List<(Horn, Int)> {
  update.horns.map(expiry => (expiry.horn, Int(expiry.at)))
}

pub fn silenced(update: Update) -> List<(Horn, Int)> {
  update.silenced.map(expiry => (expiry.horn, Int(expiry.at)))
}
