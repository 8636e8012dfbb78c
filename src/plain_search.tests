// The search in its plain form, which says exactly what the fast one has to report: the same par,
// the same schedule and the same count of states.
import ./game { Game }
import ./kitchen { Bits, Kitchen, bit }
import ./level { CookId, Level }
import ./search { Par, Report }

// The last move of a schedule. The rest of it is the schedule that led to the visit `from`.
data Move { from: Int, cook: CookId }

// A kitchen, a way to reach it, and the cooks to move from there. The start has no `arrival`.
data Visit { kitchen: Kitchen, arrival: Move?, movers: Bits }

// This many visits' moves are all made before any kitchen that they lead to is counted.
const group_size = 32

type Search {
  budget: Int,
  opening: List<CookId>,                // The moves that were made before the search began.
  round: Size,                          // This counts their interruptions too.
  untried: Map<Kitchen, Bits> = Map(),  // The cooks who can move and aren't in any visit yet.
  visits: List<Visit> = [],             // This is both the queue and the record of how to get back.
}

pub fn find_par(level: Level, budget: Int) -> Report { find_cheapest(Game.new(level), budget) }

pub fn find_cheapest(from: Game, budget: Int) -> Report {
  if from.outcome is :ruined(_) {
    return Report { par: :found(from.interruptions, from.schedule), states: 0 }
  }

  var search = Search { budget, opening: from.schedule, round: from.interruptions }
  par = search.run(from.level, from.kitchen)
  Report { par, states: search.untried.size }
}

fn Search.run(edit self, level: Level, start: Kitchen) -> Par {
  @untried[start] = start.ready_cooks(level)
  free = if @opening.last() is some(last) and start.can_move(level, last) {
    bit(last)
  } else {
    0xff
  }

  first_movers = @claim_moves(start, free)
  @visits.push(Visit { kitchen: start, arrival: none, movers: first_movers })

  var next = 0
  while next < @visits.size {
    round_start = next
    while next < @visits.size {
      end = min(next + group_size, @visits.size)
      if @follow(level, next, end) is some(par) { return par }
      next = end
    }

    for id in round_start..next {
      visit = @visits[id]
      movers = @claim_moves(visit.kitchen, 0xff)
      if movers != 0 { @visits.push(Visit { ..visit, movers }) }
    }

    @round += 1
  }

  :safe
}

// Makes the moves of a group of visits, and queues the free moves from there.
fn Search.follow(edit self, level: Level, first: Int, end: Int) -> Par? {
  var successors = List<(Kitchen, Move)>()
  for from in first..end {
    for cook in 0..level.recipes.size {
      if @visits[from].movers & bit(u8(cook)) == 0 { continue }
      arrival = Move { from, cook: CookId(cook) }
      var kitchen = @visits[from].kitchen
      if not kitchen.can_move(level, arrival.cook) { panic("only cooks who can move are queued") }
      if kitchen.advance(level, arrival.cook) is not none { return @solution(arrival) }
      successors.push((kitchen, arrival))
    }
  }

  for (kitchen, arrival) in successors {
    if not @untried.has(kitchen) {
      @untried[kitchen] = kitchen.ready_cooks(level)
      if kitchen.outcome(level) is :ruined(_) { return @solution(arrival) }
      if @untried.size > @budget { return :unknown(@round) }
    }

    free = if kitchen.can_move(level, arrival.cook) { bit(arrival.cook) } else { 0xff }
    movers = @claim_moves(kitchen, free)
    if movers != 0 { @visits.push(Visit { kitchen, arrival, movers }) }
  }

  none
}

fn Search.claim_moves(edit self, kitchen: Kitchen, wanted: Bits) -> Bits {
  edit untried = @untried.get(kitchen) else panic("the kitchen has been counted")
  movers = untried & wanted
  untried &= ~wanted
  movers
}

fn Search.solution(self, last: Move) -> Par {
  var schedule = List<CookId>(), arrival: Move? = last
  while arrival is some(move) {
    schedule.push(move.cook)
    arrival = @visits[move.from].arrival
  }

  schedule.reverse()
  :found(@round, @opening + schedule)
}
