// A slow, plain table official, which counts one millisecond at a time and keeps a queue of
// penalties for each player. It shares the library's types, and none of its functions.
import ../src/board { ClockName, Cover, Fouls, Reading, TeamBoard }
import ../src/clocks { Horn, Phase }
import ../src/events { Event, Foul, Lineup }
import ../src/logbook { Edit, Entry }
import ../src/rules { Athlete, Player, Rules, Team }

pub data Term { order: Int, left: Int, ends_on_goal: Bool }

pub data Side { lineup: List<Int> = [], score: Int = 0, timeouts: List<Int> }

pub data Model {
  rules: Rules,
  roster: List<Athlete>,
  sides: List<Side>,
  game: Int,
  shot: Int,
  now: Int = 0,
  period: Int = 1,
  phase: Phase = :stopped,
  pause: Int = 0,
  possession: Team? = none,
  box: Map<Player, List<Term>> = Map(),
  // Whom each stand-in in the box has replaced.
  replaced: Map<Player, List<Int>> = Map(),
  // The half points of each athlete who has been reclassified.
  classes: Map<Player, u8> = Map(),
  fouls: List<Foul> = [],
  disqualified: Set<Player> = Set(),
  // When each clock was last started or set, and when its possession, timeout or period began.
  started: Map<Horn, Int> = Map(),
  began: Map<Horn, Int> = Map.of_pairs([(Horn.period, 0), (Horn.interval, 0)]),
}

pub fn Model.new(rules: Rules, roster: [Athlete]) -> Model {
  side = Side { timeouts: rules.timeouts.map(rule => Int(rule.per_game)) }
  Model { rules, roster, sides: [side, side], game: rules.period_ms, shot: rules.shot_clock_ms }
}

// Lets one millisecond pass, and returns the clock that ran out, if one did.
pub fn Model.tick(edit self) -> Horn? {
  @now += 1
  if @pause > 0 {
    @pause -= 1
    if @pause > 0 { return none }
    if @phase is :interval { return :interval }
    @phase = :stopped
    return :timeout
  }

  if @phase is not :live { return none }
  for player in @box.keys() {
    edit terms = @box.get(player) else panic("a key is in its map")
    terms[0].left -= 1
    if terms[0].left == 0 { @end_term(player) }
  }

  @game -= 1
  is_violation = @shot == 1
  if @shot > 0 { @shot -= 1 }
  if @game > 0 {
    return if is_violation { :shot } else { none }
  }

  @close_period()
  :period
}

pub fn Model.period_length(self) -> Int {
  if @period > @rules.periods { @rules.overtime_ms } else { @rules.period_ms }
}

fn Model.end_term(edit self, player: Player) {
  _ = @box.get_or_insert(player, []).remove(0)
  @box.retain((_, terms) => not terms.is_empty())
  if not @box.has(player) { _ = @replaced.swap_remove(player) }
}

fn Model.close_period(edit self) {
  needs_overtime = @rules.overtime_ms > 0 and @sides[0].score == @sides[1].score
  if @period >= @rules.periods and not needs_overtime {
    (@phase, @pause) = (:over, 0)
  } else if @phase is not :interval {
    @phase = :interval
    @pause = if @period * 2 == @rules.periods { @rules.halftime_ms } else { @rules.interval_ms }
    @restart(:interval)
  }
}

fn Model.restart(edit self, horn: Horn) { @started[horn] = @now }

fn Model.give_shot(edit self, length: Int) {
  @shot = length
  @restart(:shot)
}

pub fn Model.allows(self, event: Event) -> Bool {
  is_in_period = @game > 0
  match event {
    :whistle | :goal(_) => true
    :next_period => @phase is :interval
    :possession(_) => is_in_period
    :inbound(_) => is_in_period and @phase is not :live and Team.all.all(team => @is_ready(team))
    :timeout(timeout) => {
      left = @sides[Int(timeout.team)].timeouts.get(timeout.kind) else return false
      is_in_period and @phase is not :timeout and left > 0
    }
    :penalty(foul) => {
      is_playing = @sides[Int(foul.player.team)].lineup.has(foul.player.number)
      @phase is not :over and is_playing and 0 <= foul.kind < @rules.penalties.size
    }
    :ejection(player) => @phase is not :over
      and @roster.any(athlete => athlete.number == player.number)
      and not @disqualified.has(player)
    :substitution(lineup) => @phase is not :live | :over
      and @has_right_stand_ins(lineup)
      and @is_legal(lineup.team, lineup.numbers)
      and @fits_cap_after(event, lineup.team)
    :reclassification(change) => @phase is not :over
      and @roster.any(athlete => athlete.number == change.player.number)
      and @fits_cap_after(event, change.player.team)
  }
}

fn Model.is_ready(self, team: Team) -> Bool {
  numbers = @sides[Int(team)].lineup
  numbers.size > 0 and not numbers.any(number => @disqualified.has(Player { team, number }))
}

fn Model.is_legal(self, team: Team, numbers: [Int]) -> Bool {
  lost = @disqualified.count(player => player.team == team)
  numbers.all(number => @roster.any(listed => listed.number == number))
    and Set.of(numbers).size == numbers.size
    and 1 <= numbers.size <= @rules.lineup.max_players
    and numbers.size + lost >= @rules.lineup.min_players
    and not numbers.any(number => @disqualified.has(Player { team, number }))
    and @replaced.all((server, out) => server.team != team or not out.any(one => numbers.has(one)))
}

fn Model.fits_cap_after(self, event: Event, team: Team) -> Bool {
  var after = copy self
  after.enter(event)
  after.sides[Int(team)].lineup.sum(number => weight(after.counted(Player { team, number })))
    <= @rules.lineup.cap
}

fn weight(athlete: Athlete) -> Int { Int(athlete.half_points) - Int(athlete.allowance) }

pub fn Model.athlete(self, player: Player) -> Athlete {
  first = @roster.first_where(listed => listed.number == player.number) else panic("not listed")
  Athlete { ..first, half_points: @classes.get(player) else first.half_points }
}

// Each server in turn is compared with what the last was counted as, by their present points.
pub fn Model.counted(self, player: Player) -> Athlete {
  servers = (@replaced.get(player) else []) + [player.number]
  athletes = servers.map(number => @athlete(Player { ..player, number }))
  var last = athletes[0]
  for own in athletes {
    if weight(own) >= weight(last) { last = own }
  }

  last
}

// Those who leave the lineup from the box are paired off with members of it who have no time.
fn Model.has_right_stand_ins(self, lineup: Lineup) -> Bool {
  boxed = @box.keys().filter(player => player.team == lineup.team).map(player => player.number)
  leaving = boxed.filter(number => not lineup.numbers.has(number))
  servers = lineup.stand_ins.map(stand_in => stand_in.number)
  lineup.stand_ins.map(stand_in => stand_in.replaces).sorted() == leaving.sorted()
    and Set.of(servers).size == servers.size
    and servers.all(number => lineup.numbers.has(number) and not boxed.has(number))
}

fn Model.substitute(edit self, lineup: Lineup) {
  @sides[Int(lineup.team)].lineup = lineup.numbers.sorted()
  for stand_in in lineup.stand_ins {
    leaving = Player { team: lineup.team, number: stand_in.replaces }
    server = Player { team: lineup.team, number: stand_in.number }
    terms = @box.swap_remove(leaving) else panic("only a player in the box is replaced")
    @box[server] = terms
    earlier = @replaced.swap_remove(leaving) else []
    @replaced[server] = earlier + [leaving.number]
  }
}

pub fn Model.enter(edit self, event: Event) {
  full = Int(@rules.shot_clock_ms)
  if @phase is :live and event is :whistle | :goal(_) | :penalty(_) | :ejection(_) {
    @phase = :stopped
  }

  if event is :inbound(team) | :possession(team) and @possession != team { @began[:shot] = @now }
  match event {
    :whistle => {}
    :ejection(player) => @disqualified.add(player)
    :substitution(lineup) => @substitute(lineup)
    :reclassification(change) => @classes[change.player] = change.half_points
    :possession(team) => {
      @possession = team
      @give_shot(full)
    }
    :inbound(team) => {
      @give_shot(if @possession == team and @shot > 0 { @shot } else { full })
      (@phase, @pause, @possession) = (:live, 0, team)
      @restart(:period)
    }
    :goal(team) => {
      @sides[Int(team)].score += 1
      @possession = none
      @give_shot(full)
      if @freed_by_goal(team) is some(player) { @end_term(player) }
      if @game == 0 { @close_period() }
    }
    :penalty(foul) => {
      rule = @rules.penalties[foul.kind]
      @fouls.push(foul)
      if @fouls.count(past => past == foul) == rule.disqualifies_at {
        @disqualified.add(foul.player)
      }

      term = Term { order: @fouls.size, left: rule.length_ms, ends_on_goal: rule.ends_on_goal }
      @box.get_or_insert(foul.player, []).push(term)
      is_defending = @possession is some(team) and team != foul.player.team
      if is_defending and rule.resets_shot_clock { @give_shot(full) }
    }
    :timeout(timeout) => {
      @sides[Int(timeout.team)].timeouts[timeout.kind] -= 1
      @phase = :timeout
      @pause = @rules.timeouts[timeout.kind].length_ms
      @restart(:timeout)
      @began[:timeout] = @now
      if @possession == timeout.team and 0 < @shot < @rules.shot_floor_ms {
        @shot = @rules.shot_floor_ms
      }
    }
    :next_period => {
      @period += 1
      for horn in [Horn.period, Horn.interval] { @began[horn] = @now }
      (@phase, @pause, @possession) = (:stopped, 0, none)
      @give_shot(full)
      @game = @period_length()
      if @period <= @rules.periods { return }
      for edit side in @sides {
        for kind, rule in @rules.timeouts { side.timeouts[kind] += Int(rule.per_overtime) }
      }
    }
  }
}

fn Model.freed_by_goal(self, scorer: Team) -> Player? {
  var ranked = List<(Int, Int, Player)>()
  for player, terms in @box {
    if player.team == scorer or not terms[0].ends_on_goal { continue }
    match @rules.goal_releases {
      :nobody => {}
      :first_penalized => ranked.push((0, terms[0].order, player))
      :least_time_left => ranked.push((terms[0].left, terms[0].order, player))
    }
  }

  best = try ranked.min_by(rank => (rank.0, rank.1))
  best.2
}

pub fn Model.clocks(self) -> Set<Reading> {
  is_live = @phase is :live
  var clocks: List<(ClockName, Int, Bool)> = [
    (:game, @game, is_live),
    (:shot, @shot, is_live),
    (:timeout, if @phase is :timeout { @pause } else { 0 }, true),
    (:interval, if @phase is :interval { @pause } else { 0 }, true),
  ]

  for player, terms in @box {
    clocks.push((:penalty(player), terms.sum(term => term.left), is_live))
  }

  Set.of(clocks.map(((clock, left_ms, runs)) => {
    Reading { clock, left_ms, is_running: runs and left_ms > 0 }
  }))
}

pub fn Model.team_board(self, team: Team) -> TeamBoard {
  side = @sides[Int(team)]
  fouls = @roster.map(athlete => {
    var by_kind = List.filled(@rules.penalties.size, 0)
    for foul in @fouls {
      if foul.player == Player { team, number: athlete.number } { by_kind[foul.kind] += 1 }
    }

    Fouls { number: athlete.number, by_kind }
  })

  stand_ins = side.lineup.filter_map(number => {
    player = Player { team, number }
    Cover { number, replaced: try @replaced.get(player), counted_as: @counted(player) }
  })

  lost = @disqualified.keys().filter(player => player.team == team)
  TeamBoard {
    score: side.score,
    lineup: side.lineup,
    timeouts_left: side.timeouts,
    fouls,
    disqualified: lost.map(player => player.number).sorted(),
    stand_ins,
    roster: @roster.map(athlete => @athlete(Player { team, number: athlete.number })),
  }
}

// One run of a clock that has just run out, with the entry that its horn goes back to.
pub data Run { horn: Horn, began_at: Int, started_at: Int, at: Int, origin: Entry }

// The model, with the paper score sheet and the horns that the hall has heard.
pub data Table {
  model: Model,
  sheet: List<Entry> = [],
  last_id: Int = 0,
  heard: List<Run> = [],
  origins: Map<Horn, Entry> = Map(),
  // Each clock that has run out according to the sheet.
  ran_out: List<(Horn, Int)> = [],
}

fn Table.write(edit self, at: Int, event: Event) {
  @last_id += 1
  @sheet.push(Entry { id: @last_id, at, event })
}

// Plays an entry in the model, and sees from its clocks which horns now go back to that entry.
fn Table.play(edit self, entry: Entry) {
  shot = @model.shot
  @model.enter(entry.event)
  is_reset =
    entry.event is :inbound(_) | :possession(_) and @model.shot == @model.rules.shot_clock_ms
  if is_reset or @model.shot > shot { @origins[:shot] = entry }
  if entry.event is :timeout(_) { @origins[:timeout] = entry }
  if entry.event is :inbound(_) and @model.game == @model.period_length() {
    for horn in [Horn.period, Horn.interval] { @origins[horn] = entry }
  }
}

fn Table.run_of(self, horn: Horn) -> Run {
  began_at = @model.began.get(horn) else panic("a clock that runs out is for something")
  started_at = @model.started.get(horn) else panic("a clock that runs out was started")
  origin = @origins.get(horn) else panic("a horn goes back to an entry")
  Run { horn, began_at, started_at, at: @model.now, origin }
}

fn Table.has_heard(self, run: Run) -> Bool {
  @heard.any(heard => {
    is_shared = max(heard.started_at, run.started_at) < min(heard.at, run.at)
    is_later = @sheet.any(entry => {
      Entry { ..entry, at: heard.origin.at } == heard.origin
        and run.began_at > max(entry.at, heard.origin.at)
    })

    heard.horn == run.horn and is_shared and not is_later
  })
}

pub fn Table.enter(edit self, event: Event) {
  @write(@model.now, event)
  @play(Entry { id: @last_id, at: @model.now, event })
}

// Lets time pass, and returns the clocks that ran out with a horn and those that did without.
pub fn Table.wait(edit self, elapsed: Int) -> (List<(Horn, Int)>, List<(Horn, Int)>) {
  var loud = List<(Horn, Int)>(), quiet = List<(Horn, Int)>()
  for _ in 0..elapsed {
    horn = @model.tick() else continue
    due = (horn, @model.now)
    @ran_out.push(due)
    run = @run_of(horn)
    if @has_heard(run) {
      quiet.push(due)
    } else {
      loud.push(due)
      @heard.push(run)
    }
  }

  (loud, quiet)
}

// Returns the table after a correction and the horns that turn out to be overdue, or none if the
// correction has to be refused.
pub fn Table.corrected(self, edits: [Edit]) -> (Table, List<(Horn, Int)>)? {
  var table = Table {
    ..self,
    model: Model(@model.rules, @model.roster),
    origins: Map(),
    ran_out: [],
  }

  for change in edits {
    match change {
      :strike(id) => _ = table.sheet.remove(try table.sheet.find_where(entry => entry.id == id))
      :amend(new) => table.sheet[try table.sheet.find_where(entry => entry.id == new.id)] = new
      :insert(missed) => table.write(missed.at, missed.event)
    }

    if not table.sheet.all(entry => 0 <= entry.at <= @model.now) { return none }
  }

  table.sheet.sort_by(entry => (entry.at, entry.id))
  sheet = table.sheet
  var overdue = List<(Horn, Int)>()
  for now in 0..=@model.now {
    if now > 0 and table.model.tick() is some(horn) {
      due = (horn, now)
      table.ran_out.push(due)
      if not table.has_heard(table.run_of(horn)) and not @ran_out.has(due) { overdue.push(due) }
    }

    for entry in sheet {
      if entry.at != now { continue }
      if not table.model.allows(entry.event) { return none }
      table.play(entry)
    }
  }

  (table, overdue)
}
