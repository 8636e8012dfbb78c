// The fast search for the cheapest way to ruin dinner, on packed kitchens. Nothing here is proved,
// so the rest of the program goes through search.stet, which checks each report.
//
// Round 0 follows every free move from the start. Each later round makes every interruption that
// the round before it passed up, and then follows every free move from there. So round n tries
// what takes exactly n interruptions, and the first disaster that turns up is the cheapest.
//
// The explorer makes moves in large batches, and so goes a little too far. The report is worked out
// from its trail, and is exactly that of the search in plain_search.tests, which stops at once.
import ./explorer { BatchSize, Explorer }
import ./game { Game }
import ./layout { Layout, Room }
import ./level { PotId, max_cooks }
import ./machine { Machine }
import ./search { Budget, Report }
import ./symmetry { Symmetry }
import ./trail { Band, Move, group_size }

// A pot needed more bits than the layout gave it, when the search had made about this many moves.
data Outgrown { pot: PotId, moves: Size }

// These only change the speed, and tests pass small ones to reach the code for large searches.
pub data Tuning {
  batch_size: BatchSize = BatchSize {},

  // Until a search has made this many moves it's cheap to start again, so it's worth trying the
  // same words shared out differently.
  early_moves: Size = 100_000,
}

// Searches the schedules that begin with the game's moves, and the report's schedule and
// interruptions include those. Each time a pot outgrows its bits, this adds to `room` and starts
// again.
pub fn run(from: Game, budget: Budget, edit room: Room, tuning: Tuning = Tuning {}) -> Report {
  if from.outcome is :ruined(_) {
    return Report { par: :found(from.interruptions, from.schedule), states: 0 }
  }

  loop {
    layout = Layout.new(from.level, room)
    return try_layout(layout, from, budget, tuning.batch_size) catch Outgrown(outgrown) {
      room.widths[outgrown.pot] = layout.pots[outgrown.pot].width + 1
      if outgrown.moves > tuning.early_moves { room.words = layout.words + 1 }
      continue
    }
  }
}

// Fails with Outgrown if the layout turns out to be too small.
fn try_layout(layout: Layout, from: Game, budget: Budget, batch_size: BatchSize) -> Report {
  match layout.words {
    1 => Search.new<1>(layout, from, budget, batch_size).report()
    2 => Search.new<2>(layout, from, budget, batch_size).report()
    else => Search.new<4>(layout, from, budget, batch_size).report()
  }
}

// One try at a search, with kitchens of n words.
type Search<n> {
  machine: Machine,
  from: read Game,
  start: [u64; n],  // The game's kitchen, packed.
  budget: Budget,
  batch_size: BatchSize,
}

fn Search.new<n>(layout: Layout, from: Game, budget: Budget, batch_size: BatchSize) -> Search<n> {
  start = layout.pack<n>(from.kitchen) else panic("a layout has room for the start")
  Search { machine: Machine.new(from.level, layout), from, start, budget, batch_size }
}

// Both runs give the same report. The sorted one is faster, but can't always be used.
fn Search.report<n>(self) -> Report {
  // Once somebody has moved, a kitchen may be within reach when the ones that sort to it aren't.
  if not @from.schedule.is_empty() { return @run_unsorted() }
  symmetry = Symmetry.new(@from.level, @machine.layout)
  if not symmetry.is_empty() and @run_sorted(symmetry) is some(report) { return report }
  @run_unsorted()
}

// A mishap comes ahead of everything else in its group of visits, which has at most this many
// moves.
const moves_in_a_group = group_size * max_cooks

// Reports whichever comes first: a mishap, a ruined kitchen or the first kitchen past the budget.
fn Search.run_unsorted<n>(self) -> Report {
  var explorer = @explorer(Symmetry.ignored())
  last_batch = @explore(edit explorer) else return Report { par: :safe, states: explorer.states }
  explorer.advance_to(explorer.trail.entries.size + moves_in_a_group)
  check_layout(explorer)

  (ruin, past_budget) = (explorer.findings.ruin, @first_past_budget(explorer, last_batch))
  if explorer.findings.mishap is some(mishap) {
    start = explorer.trail.start_of_group(mishap)
    if start <= (ruin else start) and start <= (past_budget else start) {
      return @solution(explorer, mishap, states_before(explorer, start))
    }
  }

  if ruin is some(move) and move <= (past_budget else move) {
    return @solution(explorer, move, states_before(explorer, move + 1))
  }

  @out_of_budget(explorer)
}

// Follows only the sorted kitchens (symmetry.stet). Trading records keeps a move in its band, so
// both runs discover the same kitchens in each band, though in another order. Only the band where
// the search ends has to be played again in the unsorted order.
//
// Returns none if there's a mishap near there, since its group depends on the order in every band.
fn Search.run_sorted<n>(self, symmetry: Symmetry) -> Report? {
  var explorer = @explorer(symmetry)
  last_batch = @explore(edit explorer) else return Report { par: :safe, states: explorer.states }
  check_layout(explorer)
  if explorer.findings.mishap is not none { return none }
  ends = [explorer.findings.ruin, @first_past_budget(explorer, last_batch)].filter_map(end => end)
  band = explorer.trail.band(ends.min() else panic("something stopped the search"))

  // Look for a mishap in the band, and in whole bands after it that make at least a group's moves.
  explorer.advance_to(band.end)
  enough = states_before(explorer, band.end) + moves_in_a_group
  while explorer.queued() > 0 and explorer.states < enough { explorer.advance() }
  explorer.advance_to(explorer.trail.band(explorer.trail.entries.size - 1).end)
  check_layout(explorer)
  if explorer.findings.mishap is not none { return none }

  is_ruined = explorer.findings.ruin is some(move) and move < band.end
  if is_ruined { @replay_band(explorer, band) } else { @out_of_budget(explorer) }
}

// Finds the first ruined kitchen in a band, by following just the routes that have its lengths.
// Some of those lead to kitchens that earlier bands have counted already.
fn Search.replay_band<n>(self, sorted: Explorer<n>, band: Band) -> Report {
  var explorer = @explorer(Symmetry.ignored()), last_step = 0
  for round, length in band.lengths {
    if round > 0 {
      explorer.keep_only_since(last_step)
      explorer.start_next_round()
    }

    for _ in 0..length {
      last_step = explorer.trail.entries.size
      explorer.advance_one_step()
    }
  }

  ruin = explorer.findings.ruin else panic("the band has a ruined kitchen")
  new_in_band = Set.of(sorted.symmetry.sorted(discovered(sorted, band.first, band.end)))
  reached = sorted.symmetry.sorted(discovered(explorer, last_step, ruin + 1))
  states = states_before(sorted, band.first) + reached.count(kitchen => new_in_band.has(kitchen))
  if states > @budget + 1 { @out_of_budget(explorer) } else { @solution(explorer, ruin, states) }
}

fn Search.explorer<n>(self, symmetry: Symmetry) -> Explorer<n> {
  Explorer.new<n>(@machine, symmetry, @start, @from.free_movers(), @batch_size)
}

// Runs until a batch finds something or passes the budget, and returns that batch's first move.
// Returns none if it runs out of moves first.
fn Search.explore<n>(self, edit explorer: Explorer<n>) -> Move? {
  loop {
    if explorer.queued() == 0 { explorer.start_next_round() }
    if explorer.queued() == 0 { return none }
    first = explorer.trail.entries.size
    explorer.advance()
    if not explorer.findings.is_empty() or explorer.states > @budget { return first }
  }
}

// The move that took the states past the budget, which none before `first` did.
fn Search.first_past_budget<n>(self, explorer: Explorer<n>, first: Move) -> Move? {
  var states = explorer.states
  if states <= @budget { return none }
  for number, kitchen in reverse explorer.discovered_since(first) {
    states -= explorer.symmetry.weight(kitchen)
    if states <= @budget { return explorer.trail.discoverer(first, number) }
  }

  panic("the states were within the budget before then")
}

fn Search.out_of_budget<n>(self, explorer: Explorer<n>) -> Report {
  Report { par: :unknown(@from.interruptions + explorer.trail.round()), states: @budget + 1 }
}

fn Search.solution<n>(self, explorer: Explorer<n>, last: Move, states: Size) -> Report {
  schedule = @from.schedule + explorer.trail.route(last).flatten()
  Report { par: :found(@from.interruptions + explorer.trail.round(), schedule), states }
}

fn check_layout<n>(explorer: Explorer<n>) {
  if explorer.findings.outgrown is some(pot) {
    fail Outgrown { pot, moves: explorer.trail.entries.size }
  }
}

fn states_before<n>(explorer: Explorer<n>, move: Move) -> Size {
  later = explorer.discovered_since(move)
  explorer.states - later.sum(kitchen => explorer.symmetry.weight(kitchen))
}

fn discovered<n>(explorer: Explorer<n>, first: Move, end: Move) -> List<[u64; n]> {
  var kitchens = explorer.discovered_since(first)
  kitchens.truncate(kitchens.size - explorer.trail.discoveries_since(end))
  kitchens
}
