// Finds par, the fewest interruptions that can ruin dinner.
//
// Round 0 follows every free move from the start. Each later round makes every interruption that
// the round before it passed up, and then follows every free move from there. So round n tries
// what takes exactly n interruptions, and the first disaster that turns up is at par.
//
// Where a move leads depends only on the kitchen and the cook, and not on who moved last. So each
// move from each kitchen is tried just once, in the first round that can afford it.
import ./game { Game }
import ./kitchen { Bits, Kitchen, bit }
import ./level { CookId, Level }
import ./state_table { Hash, StateId, StateTable }

// How many different kitchens a search may look at. Each has at most one visit for each cook, so
// this limit keeps the visits' ids inside a u32.
pub type Budget = Int where 1 <= it <= 500_000_000

pub type Par =
  | found(interruptions: Size, schedule: List<CookId>)
  | safe                     // No schedule ruins this dinner.
  | unknown(at_least: Size)  // The budget ran out, after ruling out anything cheaper than this.

pub data Report { par: Par, states: Size }

pub fn find_par(level: Level, budget: Budget) -> Report uses nothing {
  claim if result.par is :found(par, schedule) { ruins_dinner(level, schedule, par) }

  var search = Search { budget }
  par = search.run(level)
  if par is :found(interruptions, schedule) and not ruins_dinner(level, schedule, interruptions) {
    panic("the search's schedule doesn't ruin dinner at par")
  }

  Report { par, states: search.states.kitchens.size }
}

// Plays the schedule as a player would.
fn ruins_dinner(level: Level, schedule: [CookId], interruptions: Size) -> Bool {
  game = Game.replay(level, schedule) catch _ { return false }
  game.outcome is :ruined(_) and game.interruptions == interruptions
}

type VisitId = u32

// The last move of a schedule. The rest of it is the schedule that led to the visit `from`.
data Move { from: VisitId, cook: CookId }

// A kitchen, a way to reach it, and the cooks to move from there. The start has no `arrival`.
data Visit { state: StateId, arrival: Move?, movers: Bits }

// Where a move led, before that's looked up in the table.
data Successor { kitchen: Kitchen, hash: Hash, arrival: Move }

// The table is far larger than the cache. So this many visits' moves are made, and their slots
// fetched, before any of them is looked up.
const batch_size = 32

type Search {
  budget: Budget,
  round: Size = 0,
  states: StateTable = StateTable.new(),
  untried: List<Bits> = [],  // For each state, the cooks who can move and aren't in any visit yet.
  visits: List<Visit> = [],  // This is both the queue of work and the record of how to get back.
  batch: List<Successor> = [],
}

fn Search.run(edit self, level: Level) -> Par {
  start = Kitchen.new(level)
  if start.outcome(level) is :ruined(_) { return :found(0, []) }
  state = @states.intern(start, state_table.hash_of(start))
  @untried.push(0)
  @visits.push(Visit { state, arrival: none, movers: start.ready_cooks(level) })

  var next = 0
  while next < @visits.size {
    round_start = next
    while next < @visits.size {
      end = min(next + batch_size, @visits.size)
      if @make_moves(level, next, end) is some(par) { return par }
      if @queue_free_moves(level) is some(par) { return par }
      next = end
    }

    @queue_interruptions(round_start, next)
    @round += 1
  }

  :safe
}

// Fills the batch from these visits. Like `queue_free_moves`, it returns none to carry on.
fn Search.make_moves(edit self, level: Level, first: Int, end: Int) -> Par? {
  @batch.clear()
  for id in first..end {
    visit = @visits[id]
    var movers = visit.movers
    while movers != 0 {
      arrival = Move { from: VisitId(id), cook: CookId(movers.trailing_zeros()) }
      movers &= movers - 1
      var kitchen = @states.kitchens[visit.state]
      if not kitchen.can_move(level, arrival.cook) { panic("only cooks who can move are queued") }
      if kitchen.advance(level, arrival.cook) is not none { return @solution(arrival) }
      hash = state_table.hash_of(kitchen)
      @states.prefetch(hash)
      @batch.push(Successor { kitchen, hash, arrival })
    }
  }

  none
}

fn Search.queue_free_moves(edit self, level: Level) -> Par? {
  for successor in @batch {
    Successor { kitchen, hash, arrival } = successor
    state = @states.intern(kitchen, hash)
    if state == @untried.size {
      if kitchen.outcome(level) is :ruined(_) { return @solution(arrival) }
      if state >= @budget { return :unknown(@round) }
      @untried.push(kitchen.ready_cooks(level))
    }

    var movers = @untried[state]
    if kitchen.can_move(level, arrival.cook) { movers &= bit(arrival.cook) }
    if movers != 0 {
      @untried[state] &= ~movers
      @visits.push(Visit { state, arrival, movers })
    }
  }

  none
}

// Once a round is over, any move that it left untried costs an interruption.
fn Search.queue_interruptions(edit self, first: Int, end: Int) {
  for id in first..end {
    visit = @visits[id]
    movers = replace(edit @untried[visit.state], 0)
    if movers != 0 { @visits.push(Visit { ..visit, movers }) }
  }
}

fn Search.solution(self, last: Move) -> Par {
  var schedule = List<CookId>(), arrival: Move? = last
  while arrival is some(move) {
    schedule.push(move.cook)
    arrival = @visits[move.from].arrival
  }

  schedule.reverse()
  :found(@round, schedule)
}
