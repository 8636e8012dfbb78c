// Finds par, the fewest interruptions that can ruin dinner.
//
// Round 0 follows every free move from the start. Each later round makes every interruption that
// the round before it passed up, and then follows every free move from there. So round n tries
// what takes exactly n interruptions, and the first disaster that turns up is at par.
//
// A search may also start partway through a game, to find the cheapest way on from there.
//
// The explorer makes moves in large batches, and so goes a little too far. The report is worked out
// from its trail, and is exactly that of the search in plain_search.tests, which stops at once.
import ./audit { audit }
import ./dinner { is_floor, is_floor_after, is_safe, is_safe_after, ruin_cost }
import ./explorer { BatchSize, Explorer }
import ./game { Game }
import ./layout { Layout, Room }
import ./level { CookId, Level, PotId, max_cooks }
import ./machine { Machine }
import ./symmetry { Symmetry }
import ./trail { Band, Move, group_size }

// How many different kitchens a search may look at.
pub type Budget = Int where 1 <= it <= 500_000_000

pub type Par =
  | found(interruptions: Size, schedule: List<CookId>)
  | safe                     // No schedule ruins this dinner.
  | unknown(at_least: Size)  // The budget ran out, after ruling out anything cheaper than this.

pub data Report { par: Par, states: Size }

// A search of up to this many states is audited, which adds a few milliseconds.
pub const audit_limit = 10_000

pub fn find_par(level: Level, budget: Budget) -> Report uses nothing {
  claim is_confirmed(level, result)

  // Past its budget it only gives par, and only if the very next state was the disaster.
  claim if result.states > budget { result.states == budget + 1 and result.par is not :safe }
  claim if result.par is :unknown(_) { result.states > budget }

  find_way_on(Game.new(level), budget)
}

// Finds par among the schedules that begin with the game's moves, and counts their interruptions.
pub fn find_way_on(from: Game, budget: Budget) -> Report uses nothing {
  claim if result.par is :found(par, schedule) {
    from.schedule.is_prefix_of(schedule) and ruin_cost(from.level, schedule) == par
  }

  claim if result.states <= audit_limit { is_unbeaten_after(from, result.par) }
  claim if result.states > budget { result.states == budget + 1 and result.par is not :safe }
  claim if result.par is :unknown(_) { result.states > budget }

  report = search(from, budget, BatchSize {})
  if not keeps_to_budget(report, budget) { panic("the search didn't keep to its budget") }
  if report.par is :found(par, schedule) {
    if not schedule.starts_with(from.schedule) {
      panic("the search's schedule changes the game's moves")
    }

    if not ruins_dinner(from.level, schedule, par) {
      panic("the search's schedule doesn't ruin dinner at par")
    }
  }

  if report.states <= audit_limit and not passes_audit(from, report) {
    panic("the audit doesn't confirm the search's answer")
  }

  report
}

// The solution to show a player who has made these moves. `par` and `best` come from `find_par`.
// With no way on at par, the answer is `best`, which then doesn't begin with the player's moves.
pub fn solution_from(mine: Game, par: Size, best: [CookId], budget: Budget) -> List<CookId>
    uses nothing {
  proved require ruin_cost(mine.level, best) == par
  claim ruin_cost(mine.level, result) == par
  claim if mine.schedule.is_prefix_of(best) { result == best }
  claim result == best or mine.schedule.is_prefix_of(result)

  if best.starts_with(mine.schedule) { return best }
  :found(interruptions, schedule) = find_way_on(mine, budget).par else return best
  if interruptions < par { panic("the way on beats par") }
  if interruptions == par { schedule } else { best }
}

// For a caller who searches one level with many hats, and replays each schedule itself. So this
// only audits a safe kitchen, and keeps the room that the pots have needed for the next search.
pub fn find_ruin(level: Level, budget: Budget, edit room: Room) -> Report uses nothing {
  claim if result.par is :safe { is_confirmed(level, result) and result.states <= budget }

  start = Game.new(level)
  report = search_with(edit room, start, budget, BatchSize {}, early_moves)
  if not keeps_to_budget(report, budget) { panic("the search didn't keep to its budget") }
  if report.par is :safe and report.states <= audit_limit and not passes_audit(start, report) {
    panic("the audit doesn't confirm the search's answer")
  }

  report
}

fn keeps_to_budget(report: Report, budget: Budget) -> Bool {
  match report.par {
    :found(_, _) => report.states <= budget + 1
    :safe => report.states <= budget
    :unknown(_) => report.states == budget + 1
  }
}

// The solution ruins dinner in exactly par, and if the search was small, no schedule beats it.
pub spec fn is_confirmed(level: Level, report: Report) -> Bool {
  (report.states > audit_limit or is_unbeaten(level, report.par))
    and if report.par is :found(par, schedule) { ruin_cost(level, schedule) == par } else { true }
}

spec fn is_unbeaten(level: Level, par: Par) -> Bool {
  match par {
    :found(floor, _) | :unknown(floor) => is_floor(level, floor)
    :safe => is_safe(level)
  }
}

spec fn is_unbeaten_after(from: Game, par: Par) -> Bool {
  match par {
    :found(floor, _) | :unknown(floor) => is_floor_after(from.level, from.schedule, floor)
    :safe => is_safe_after(from.level, from.schedule)
  }
}

// If the report is right, it counted every kitchen that the audit needs to see.
pub fn passes_audit(from: Game, report: Report) -> Bool {
  claim if result { is_unbeaten_after(from, report.par) }

  match report.par {
    :found(floor, _) | :unknown(floor) => audit(from, floor, report.states) == :none_below(floor)
    :safe => audit(from, none, report.states) == :safe
  }
}

// Plays the schedule as a player would.
fn ruins_dinner(level: Level, schedule: [CookId], interruptions: Size) -> Bool {
  claim result == (ruin_cost(level, schedule) == interruptions)

  game = Game.replay(level, schedule) catch _ { return false }
  game.outcome is :ruined(_) and game.interruptions == interruptions
}

// A pot needed more bits than the layout gave it, when the search had made about this many moves.
data Outgrown { pot: PotId, moves: Size }

// Up to here it's cheap to start again, so it's worth trying the same words shared out differently.
const early_moves = 100_000

// The report's schedule and interruptions include the game's own.
fn search(from: Game, budget: Budget, batch_size: BatchSize, early: Size = early_moves) -> Report {
  var room = Room.for_kitchen(from.level, from.kitchen)
  search_with(edit room, from, budget, batch_size, early)
}

fn search_with(
  edit room: Room,
  from: Game,
  budget: Budget,
  batch_size: BatchSize,
  early: Size,
) -> Report {
  if from.outcome is :ruined(_) {
    return Report { par: :found(from.interruptions, from.schedule), states: 0 }
  }

  loop {
    layout = Layout.new(from.level, room)
    return search_in(layout, from, budget, batch_size) catch Outgrown(outgrown) {
      room.widths[outgrown.pot] = layout.pots[outgrown.pot].width + 1
      if outgrown.moves > early { room.words = layout.words + 1 }
      continue
    }
  }
}

fn search_in(layout: Layout, from: Game, budget: Budget, batch_size: BatchSize) -> Report {
  match layout.words {
    1 => search_packed<1>(layout, from, budget, batch_size)
    2 => search_packed<2>(layout, from, budget, batch_size)
    else => search_packed<4>(layout, from, budget, batch_size)
  }
}

fn search_packed<n>(layout: Layout, from: Game, budget: Budget, batch_size: BatchSize) -> Report {
  start = layout.pack<n>(from.kitchen) else panic("a layout has room for the start")
  search = Search { machine: Machine.new(from.level, layout), from, start, budget, batch_size }

  // Once somebody has moved, a kitchen may be within reach when the ones that sort to it aren't.
  if not from.schedule.is_empty() { return search.run() }
  symmetry = Symmetry.new(from.level, layout)
  if not symmetry.is_empty() and search.run_sorted(symmetry) is some(report) { return report }
  search.run()
}

type Search<n> {
  machine: Machine,
  from: read Game,
  start: [u64; n],  // The game's kitchen, packed.
  budget: Budget,
  batch_size: BatchSize,
}

// A mishap comes ahead of everything else in its group of visits, which has at most this many
// moves.
const moves_in_a_group = group_size * max_cooks

// Reports whichever comes first: a mishap, a ruined kitchen or the first kitchen past the budget.
fn Search.run<n>(self) -> Report {
  var explorer = @explorer(Symmetry.ignored())
  last_batch = @explore(edit explorer) else return Report { par: :safe, states: explorer.states }
  explorer.advance_to(explorer.trail.entries.size + moves_in_a_group)
  check_layout(explorer)

  (ruin, past_budget) = (explorer.findings.ruin, @first_past_budget(explorer, last_batch))
  if explorer.findings.mishap is some(mishap) {
    start = explorer.trail.start_of_group(mishap)
    if start <= (ruin else start) and start <= (past_budget else start) {
      return @solution(explorer, mishap, states_before(explorer, start))
    }
  }

  if ruin is some(move) and move <= (past_budget else move) {
    return @solution(explorer, move, states_before(explorer, move + 1))
  }

  @out_of_budget(explorer)
}

// Gives `run`'s report from a search of sorted kitchens. Trading records keeps a move in its band,
// so both searches discover the same kitchens in each band, though in another order. Only the band
// where the search ends has to be played again in `run`'s order.
//
// Returns none if there's a mishap near there, since its group depends on the order in every band.
fn Search.run_sorted<n>(self, symmetry: Symmetry) -> Report? {
  var explorer = @explorer(symmetry)
  last_batch = @explore(edit explorer) else return Report { par: :safe, states: explorer.states }
  check_layout(explorer)
  if explorer.findings.mishap is not none { return none }
  ends = [explorer.findings.ruin, @first_past_budget(explorer, last_batch)].filter_map(end => end)
  band = explorer.trail.band(ends.min() else panic("something stopped the search"))

  // Look for a mishap in the band, and in whole bands after it that make at least a group's moves.
  explorer.advance_to(band.end)
  enough = states_before(explorer, band.end) + moves_in_a_group
  while explorer.queued() > 0 and explorer.states < enough { explorer.advance() }
  explorer.advance_to(explorer.trail.band(explorer.trail.entries.size - 1).end)
  check_layout(explorer)
  if explorer.findings.mishap is not none { return none }

  is_ruined = explorer.findings.ruin is some(move) and move < band.end
  if is_ruined { @replay_band(explorer, band) } else { @out_of_budget(explorer) }
}

// Finds the first ruined kitchen in a band, by following just the routes that have its lengths.
// Some of those lead to kitchens that earlier bands have counted already.
fn Search.replay_band<n>(self, sorted: Explorer<n>, band: Band) -> Report {
  var explorer = @explorer(Symmetry.ignored()), last_step = 0
  for round, length in band.lengths {
    if round > 0 {
      explorer.keep_only_since(last_step)
      explorer.start_next_round()
    }

    for _ in 0..length {
      last_step = explorer.trail.entries.size
      explorer.advance_one_step()
    }
  }

  ruin = explorer.findings.ruin else panic("the band has a ruined kitchen")
  new_in_band = Set.of(sorted.symmetry.sorted(discovered(sorted, band.first, band.end)))
  reached = sorted.symmetry.sorted(discovered(explorer, last_step, ruin + 1))
  states = states_before(sorted, band.first) + reached.count(kitchen => new_in_band.has(kitchen))
  if states > @budget + 1 { @out_of_budget(explorer) } else { @solution(explorer, ruin, states) }
}

fn Search.explorer<n>(self, symmetry: Symmetry) -> Explorer<n> {
  Explorer.new<n>(@machine, symmetry, @start, @from.free_movers(), @batch_size)
}

// Runs until a batch finds something or passes the budget, and returns that batch's first move.
// Returns none if it runs out of moves first.
fn Search.explore<n>(self, edit explorer: Explorer<n>) -> Move? {
  loop {
    if explorer.queued() == 0 { explorer.start_next_round() }
    if explorer.queued() == 0 { return none }
    first = explorer.trail.entries.size
    explorer.advance()
    if not explorer.findings.is_empty() or explorer.states > @budget { return first }
  }
}

// The move that took the states past the budget, which none before `first` did.
fn Search.first_past_budget<n>(self, explorer: Explorer<n>, first: Move) -> Move? {
  var states = explorer.states
  if states <= @budget { return none }
  for number, kitchen in reverse explorer.discovered_since(first) {
    states -= explorer.symmetry.weight(kitchen)
    if states <= @budget { return explorer.trail.discoverer(first, number) }
  }

  panic("the states were within the budget before then")
}

fn Search.out_of_budget<n>(self, explorer: Explorer<n>) -> Report {
  Report { par: :unknown(@from.interruptions + explorer.trail.round()), states: @budget + 1 }
}

fn Search.solution<n>(self, explorer: Explorer<n>, last: Move, states: Size) -> Report {
  schedule = @from.schedule + explorer.trail.route(last).flatten()
  Report { par: :found(@from.interruptions + explorer.trail.round(), schedule), states }
}

fn check_layout<n>(explorer: Explorer<n>) {
  if explorer.findings.outgrown is some(pot) {
    fail Outgrown { pot, moves: explorer.trail.entries.size }
  }
}

fn states_before<n>(explorer: Explorer<n>, move: Move) -> Size {
  later = explorer.discovered_since(move)
  explorer.states - later.sum(kitchen => explorer.symmetry.weight(kitchen))
}

fn discovered<n>(explorer: Explorer<n>, first: Move, end: Move) -> List<[u64; n]> {
  var kitchens = explorer.discovered_since(first)
  kitchens.truncate(kitchens.size - explorer.trail.discoveries_since(end))
  kitchens
}
