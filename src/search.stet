// Finds par, the fewest interruptions that can ruin dinner.
//
// Round 0 follows every free move from the start. Each later round makes every interruption that
// the round before it passed up, and then follows every free move from there. So round n tries
// what takes exactly n interruptions, and the first disaster that turns up is at par.
//
// The explorer makes moves in large batches, and so goes a little too far. The report is worked out
// from its trail, and is exactly that of the search in plain_search.tests, which stops at once.
import ./explorer { BatchSize, Explorer }
import ./game { Game }
import ./kitchen { Kitchen }
import ./layout { Layout, Room }
import ./level { CookId, Level, PotId, max_cooks }
import ./machine { Machine }
import ./symmetry { Symmetry }
import ./trail { Move, group_size }

// How many different kitchens a search may look at.
pub type Budget = Int where 1 <= it <= 500_000_000

pub type Par =
  | found(interruptions: Size, schedule: List<CookId>)
  | safe                     // No schedule ruins this dinner.
  | unknown(at_least: Size)  // The budget ran out, after ruling out anything cheaper than this.

pub data Report { par: Par, states: Size }

pub fn find_par(level: Level, budget: Budget) -> Report uses nothing {
  claim if result.par is :found(par, schedule) { ruins_dinner(level, schedule, par) }

  report = search(level, budget, BatchSize {})
  if report.par is :found(par, schedule) and not ruins_dinner(level, schedule, par) {
    panic("the search's schedule doesn't ruin dinner at par")
  }

  report
}

// Plays the schedule as a player would.
fn ruins_dinner(level: Level, schedule: [CookId], interruptions: Size) -> Bool {
  game = Game.replay(level, schedule) catch _ { return false }
  game.outcome is :ruined(_) and game.interruptions == interruptions
}

// A pot needed more bits than the layout gave it, when the search had this many states.
data Outgrown { pot: PotId, states: Size }

// Up to here it's cheap to start again, so it's worth trying the same words shared out differently.
const early_states = 100_000

fn search(level: Level, budget: Budget, batch_size: BatchSize) -> Report {
  if Kitchen.new(level).outcome(level) is :ruined(_) {
    return Report { par: :found(0, []), states: 0 }
  }

  var room = Room {}
  loop {
    layout = Layout.new(level, room)
    return search_in(layout, level, budget, batch_size) catch Outgrown(outgrown) {
      room.widths[outgrown.pot] = layout.pots[outgrown.pot].width + 1
      if outgrown.states > early_states { room.words = layout.words + 1 }
      continue
    }
  }
}

fn search_in(layout: Layout, level: Level, budget: Budget, batch_size: BatchSize) -> Report {
  match layout.words {
    1 => search_packed<1>(layout, level, budget, batch_size)
    2 => search_packed<2>(layout, level, budget, batch_size)
    else => search_packed<4>(layout, level, budget, batch_size)
  }
}

fn search_packed<n>(layout: Layout, level: Level, budget: Budget, batch_size: BatchSize) -> Report {
  start = layout.pack<n>(Kitchen.new(level)) else panic("a layout has room for the start")
  machine = Machine.new(level, layout)
  symmetry = Symmetry.new(level, layout)
  if not symmetry.is_empty() {
    var sorted = Explorer.new<n>(machine, symmetry, start, batch_size)
    if explore(edit sorted, budget) is none { return Report { par: :safe, states: sorted.states } }
  }

  var explorer = Explorer.new<n>(machine, Symmetry.ignored(), start, batch_size)
  last_batch = explore(edit explorer, budget)
    else return Report { par: :safe, states: explorer.states }

  // A mishap comes ahead of everything else in its group of visits, so finish the last group.
  end = explorer.trail.entries.size + group_size * max_cooks
  while explorer.queued() > 0 and explorer.trail.entries.size < end { explorer.advance() }
  if explorer.findings.outgrown is some(pot) { fail Outgrown { pot, states: explorer.states } }

  past_budget: Move? = if explorer.states > budget {
    explorer.trail.discoverer(last_batch.move, budget - last_batch.states)
  } else {
    none
  }

  conclude(explorer, budget, past_budget)
}

// A move, and how many states there were before it.
data Checkpoint { move: Move, states: Size }

// Runs until a batch finds something or passes the budget, and returns where that batch began.
// Returns none if it runs out of moves first.
fn explore<n>(edit explorer: Explorer<n>, budget: Budget) -> Checkpoint? {
  loop {
    if explorer.queued() == 0 { explorer.start_next_round() }
    if explorer.queued() == 0 { return none }
    start = Checkpoint { move: explorer.trail.entries.size, states: explorer.states }
    explorer.advance()
    if not explorer.findings.is_empty() or explorer.states > budget { return start }
  }
}

// Reports whichever came first: a mishap, a ruined kitchen or the first kitchen past the budget.
fn conclude<n>(explorer: Explorer<n>, budget: Budget, past_budget: Move?) -> Report {
  ruin = explorer.findings.ruin
  if explorer.findings.mishap is some(mishap) {
    start = explorer.trail.start_of_group(mishap)
    if start <= (ruin else start) and start <= (past_budget else start) {
      return solution(explorer, mishap, start)
    }
  }

  if ruin is some(move) and move <= (past_budget else move) {
    return solution(explorer, move, move + 1)
  }

  Report { par: :unknown(explorer.trail.round()), states: budget + 1 }
}

// The states that are counted are those from before the move `end`.
fn solution<n>(explorer: Explorer<n>, last: Move, end: Move) -> Report {
  Report {
    par: :found(explorer.trail.round(), explorer.trail.route(last).flatten()),
    states: explorer.states - explorer.trail.discoveries_since(end),
  }
}
