// A second search, which is proved, to confirm that no schedule beats par. It's much slower than
// the one in packed_search.stet, and makes its moves as a player does.
//
// It gives each move from each kitchen a price: the fewest interruptions that it knows of for a
// schedule that ends with that move. Round n makes the moves whose price is n. It only looks at the
// schedules that begin with a game's moves, which for par is a new game.
import ./dinner { cost, dinner_after, is_floor, is_safe, ruin_cost }
import ./game { Game }
import ./kitchen { Kitchen }
import ./level { CookId, Level, max_cooks }

pub type Verdict =
  | safe
  | none_below(Size)  // This doesn't say that so many interruptions are enough.

type Price = u32
type Prices = Map<Kitchen, [Price?; max_cooks]>

data Move { kitchen: Kitchen, cook: CookId }

type Audit {
  prices: Prices = Map(),
  round: Price,
  due: List<Move> = [],    // The moves of this round,
  done: Size = 0,          // how many of those it has made,
  later: List<Move> = [],  // and the moves of the next.
}

// Rules out every number of interruptions below `goal`, or every number if there's no goal. It
// stops short at a disaster, or once it has seen more than `budget` kitchens.
pub fn audit(from: Game, goal: Size?, budget: Int) -> Verdict uses nothing {
  claim if result is :safe { is_safe(from.level, from.schedule) }
  claim if result is :none_below(floor) { is_floor(from.level, from.schedule, floor) }

  level = from.level
  proof carrying_on_costs_no_less(from)
  if from.outcome is :ruined(_) { return :none_below(from.interruptions) }
  var search = Audit { round: Price(from.interruptions) }
  search.offer(level, from.kitchen, from.schedule.last())
  while goal != Size(search.round) and search.prices.size <= budget {
    // No move that has a price is ever forgotten, so each round that ends raises the floor.
    invariant search.is_in_order(level) and has_begun(search.prices, from)

    // So no schedule beats the rounds that have ended.
    invariant is_floor(level, from.schedule, search.round)

    if search.done < search.due.size {
      if not search.make_next_move(level) { break }
      continue
    }

    proof a_finished_round_rules_out_its_price(from, search)
    if search.later.is_empty() { return :safe }
    search.start_next_round(level)
  }

  :none_below(search.round)
}

// Returns false if the move ruins dinner.
fn Audit.make_next_move(edit self, level: Level) -> Bool {
  proved require @is_in_order(level), @done < @due.size
  claim @round == old @round and are_no_higher(@prices, old @prices)
  claim if result { @is_in_order(level) }

  Move { kitchen, cook } = copy @due[@done]

  // If it's any cheaper than this round, it was made in the last one.
  if @prices.get(kitchen) is some(row) and row[cook] == @round {
    var next = copy kitchen
    if next.advance(level, cook) is not none or next.outcome(level) is :ruined(_) { return false }
    @offer(level, next, cook)
  }

  @done += 1
  true
}

// Prices the moves from a kitchen that this round has reached, and queues those that got cheaper.
fn Audit.offer(edit self, level: Level, kitchen: Kitchen, last: CookId?) {
  proved require @is_in_order(level)
  claim @is_in_order(level) and is_offered(level, @prices, kitchen, last, @round)
  claim are_no_higher(@prices, old @prices)
  claim @round == old @round and @done == old @done and (old @due).is_prefix_of(@due)

  is_running = last is some(running) and kitchen.can_move(level, running)
  for id in 0..max_cooks {
    cook = CookId(id)
    if kitchen.can_move(level, cook) {
      @lower_price(level, Move { kitchen, cook }, is_running and last != cook)
    }
  }
}

fn Audit.lower_price(edit self, level: Level, move: Move, interrupts: Bool) {
  proved require @is_in_order(level), move.kitchen.is_ready(level, move.cook)
  claim @is_in_order(level) and are_no_higher(@prices, old @prices)
  claim costs_at_most(@prices, move.kitchen, move.cook, @round + if interrupts { 1 } else { 0 })
  claim @round == old @round and @done == old @done and (old @due).is_prefix_of(@due)

  price: Price = if interrupts { @round + 1 } else { @round }
  edit row = @prices.get_or_insert(move.kitchen, [none; max_cooks])
  if row[move.cook] is some(known) and known <= price { return }
  row[move.cook] = price
  if interrupts { @later.push(move) } else { @due.push(move) }
}

fn Audit.start_next_round(edit self, level: Level) {
  proved require @is_in_order(level), @done >= @due.size
  claim @is_in_order(level) and @round == old @round + 1 and identical(@prices, old @prices)

  @due = @later.take()
  @done = 0
  @round += 1
}

spec fn price_of(prices: Prices, kitchen: Kitchen, cook: CookId) -> Price? {
  if prices.get(kitchen) is some(row) { row[cook] } else { none }
}

spec fn costs_at_most(prices: Prices, kitchen: Kitchen, cook: CookId, most: Int) -> Bool {
  price_of(prices, kitchen, cook) is some(price) and price <= most
}

spec fn are_no_higher(prices: Prices, before: Prices) -> Bool {
  every move: Move {
    if price_of(before, move.kitchen, move.cook) is some(price) {
      costs_at_most(prices, move.kitchen, move.cook, price)
    }
  }
}

// No move from this kitchen is priced above what it costs a schedule that has spent this much.
spec fn is_offered(
  level: Level,
  prices: Prices,
  kitchen: Kitchen,
  last: CookId?,
  spent: Int,
) -> Bool {
  every cook in 0..max_cooks {
    is_offered_to(level, prices, kitchen, last, spent, CookId(cook))
  }
}

spec fn is_offered_to(
  level: Level,
  prices: Prices,
  kitchen: Kitchen,
  last: CookId?,
  spent: Int,
  cook: CookId,
) -> Bool {
  not kitchen.is_ready(level, cook)
    or costs_at_most(prices, kitchen, cook, spent + cost(level, kitchen, last, cook))
}

// The move doesn't ruin dinner, and the ones that can follow it have been priced.
spec fn is_made(level: Level, prices: Prices, kitchen: Kitchen, cook: CookId, price: Int) -> Bool {
  next = kitchen.after(level, cook)
  kitchen.mishap(level, cook) is none
    and not next.is_ruined(level)
    and is_offered(level, prices, next, cook, price)
}

// Every move that has a price has been made, or is queued for the round of that price.
spec fn Audit.is_in_order(self, level: Level) -> Bool {
  @done <= @due.size and every move: Move {
    if price_of(@prices, move.kitchen, move.cook) is some(price) {
      move.kitchen.is_ready(level, move.cook)
        and (is_made(level, @prices, move.kitchen, move.cook, price)
          or (price == @round and @due[@done..].has(move))
          or (price == @round + 1 and @later.has(move)))
    }
  }
}

// The moves that can follow the game's own have been priced.
spec fn has_begun(prices: Prices, from: Game) -> Bool {
  is_offered(from.level, prices, from.kitchen, from.schedule.last(), from.interruptions)
}

proof fn carrying_on_costs_no_less(from: Game) {
  claim is_floor(from.level, from.schedule, from.interruptions)

  prove every schedule: List<CookId> {
    if from.schedule.is_prefix_of(schedule) and ruin_cost(from.level, schedule) is some(spent) {
      spent >= from.interruptions
    }
  } by {
    interruptions_only_add_up(from, schedule)
  }
}

proof fn interruptions_only_add_up(from: Game, schedule: [CookId]) {
  claim if from.schedule.is_prefix_of(schedule)
      and dinner_after(from.level, schedule) is some(dinner) {
    dinner.interruptions >= from.interruptions
  }

  if schedule.size > from.schedule.size {
    interruptions_only_add_up(from, schedule[..schedule.size - 1])
  }
}

proof fn a_finished_round_rules_out_its_price(from: Game, search: Audit) {
  require search.is_in_order(from.level), search.done >= search.due.size
  require from.outcome is not :ruined(_), has_begun(search.prices, from)
  claim is_floor(from.level, from.schedule, search.round + 1)
  claim if search.later.is_empty() { is_safe(from.level, from.schedule) }

  prove every schedule: List<CookId> {
    if from.schedule.is_prefix_of(schedule) and ruin_cost(from.level, schedule) is some(spent) {
      spent > search.round and not search.later.is_empty()
    }
  } by {
    follow(from, search, schedule)
  }
}

// By induction, each move of a schedule that the finished rounds could afford has been made.
proof fn follow(from: Game, search: Audit, schedule: [CookId]) {
  require search.is_in_order(from.level), search.done >= search.due.size
  require from.outcome is not :ruined(_), has_begun(search.prices, from)
  claim if from.schedule.is_prefix_of(schedule)
      and dinner_after(from.level, schedule) is some(dinner)
      and (dinner.interruptions <= search.round or search.later.is_empty()) {
    dinner.outcome is not :ruined(_)
      and is_offered(from.level, search.prices, dinner.kitchen, dinner.last, dinner.interruptions)
  }

  if schedule.size > from.schedule.size { follow(from, search, schedule[..schedule.size - 1]) }
}
