// A slow, plain version of the game for tests to compare with. It reads a Level's fields, and
// calls none of the code that it checks.
import random
import ./level { CookId, Level, Test }

pub data Model {
  pots: List<Int>,
  holders: List<CookId?>,
  places: List<Int>,
  memories: List<Int>,
  wearer: CookId? = none,
  last: CookId? = none,
  interruptions: Int = 0,
  had_mishap: Bool = false,
}

pub fn Model.new(level: Level) -> Model {
  Model {
    pots: level.pots.map(pot => Int(pot.start)),
    holders: List.filled(level.tools.size, none),
    places: List.filled(level.recipes.size, 0),
    memories: List.filled(level.recipes.size, 0),
  }
}

fn holds(test: Test, value: Int) -> Bool {
  match test.comparison {
    :equal => value == test.amount
    :unequal => value != test.amount
    :less => value < test.amount
    :greater => value > test.amount
  }
}

fn Model.is_under_hat(self, level: Level, cook: CookId) -> Bool {
  level.hat.stretches[cook] is some(stretch) and stretch.first <= @places[cook] <= stretch.last
}

pub fn Model.movers(self, level: Level) -> List<CookId> {
  var movers = List<CookId>()
  for cook, recipe in level.recipes {
    if @places[cook] >= recipe.steps.size { continue }
    action = recipe.steps[@places[cook]].action
    if action is :grab(tool) and @holders[tool] is not none { continue }
    if action is :wait(until) and not holds(until.test, @pots[until.pot]) { continue }
    if @wearer is some(other) and other != cook and @is_under_hat(level, CookId(cook)) { continue }
    movers.push(CookId(cook))
  }

  movers
}

pub fn Model.play(edit self, level: Level, cook: CookId) {
  if @last is some(last) and last != cook and @movers(level).has(last) { @interruptions += 1 }
  @last = cook
  action = level.recipes[cook].steps[@places[cook]].action
  if @is_under_hat(level, cook) { @wearer = cook }
  @places[cook] += 1
  match action {
    :look(pot) => @memories[cook] = @pots[pot]
    :add(pot, change) => @pots[pot] += change
    :set(pot, amount) => @pots[pot] = amount
    :set_from_memory(pot, change) => @pots[pot] = @memories[cook] + change
    :grab(tool) => @holders[tool] = cook
    :put_back(tool) => @had_mishap = replace(edit @holders[tool], none) != cook
    :wait(_) => {}
    :need(needed) => @had_mishap = not holds(needed.test, @pots[needed.pot])
    :jump(none, to) => @places[cook] = to
    :jump(some(test), to) => if holds(test, @memories[cook]) { @places[cook] = to }
  }

  if @wearer == cook and not @is_under_hat(level, cook) { @wearer = none }
}

pub fn Model.after(level: Level, schedule: [CookId]) -> Model {
  var position = Model.new(level)
  for cook in schedule {
    expect not position.is_ruined(level) and position.movers(level).has(cook)
    position.play(level, cook)
  }

  position
}

// Moves the cook alone, until something else changes or the cook is back where it has been.
pub fn Model.is_circling(self, level: Level, cook: CookId) -> Bool {
  var alone = Model { ..self, wearer: none }, been = Set<(Int, Int)>()
  while been.add((alone.places[cook], alone.memories[cook])) {
    if not alone.movers(level).has(cook) { return false }
    alone.play(level, cook)
    if alone.had_mishap or alone.pots != @pots or alone.holders != @holders { return false }
  }

  true
}

fn Model.would_hat_come_off(self, level: Level) -> Bool {
  var alone = Model { ..self, last: none }, been = Set<Model>()
  while alone.wearer is some(cook) {
    if not been.add(alone) or not alone.movers(level).has(cook) { return false }
    alone.play(level, cook)
  }

  true
}

fn Model.is_stuck(self, level: Level) -> Bool {
  if not @movers(level).all(cook => @is_circling(level, cook)) { return false }
  not @would_hat_come_off(level)
    or Model { ..self, wearer: none }.movers(level).all(cook => @is_circling(level, cook))
}

pub fn Model.is_over(self, level: Level) -> Bool {
  every cook, recipe in level.recipes { @places[cook] >= recipe.steps.size }
}

pub fn Model.is_ruined(self, level: Level) -> Bool {
  if @had_mishap or @pots.any(amount => amount < 0 or amount > 255) { return true }
  is_over = @is_over(level)
  if not is_over and @is_stuck(level) { return true }
  level.rules.any(rule => {
    (is_over or rule.timing == :at_any_time)
      and rule.conditions.all(each => holds(each.test, @pots[each.pot]))
  })
}

// Tries every interleaving to its end, remembering nothing. The level can't have loops.
pub fn cheapest_of_all(level: Level, from: Model) -> Int? {
  if from.is_ruined(level) { return from.interruptions }
  costs = from.movers(level).filter_map(cook => {
    var next = copy from
    next.play(level, cook)
    cheapest_of_all(level, next)
  })

  costs.min()
}

// Returns each position that can be reached from the start, and the lowest cost of reaching it. It
// only makes moves from those where `goes_on` is true.
//
// A level with loops has endless interleavings. This tries them all, but drops one that comes back
// to a position at no lower cost than before. If costs don't matter, `ignores_cost` has it forget
// who moved last, which leaves far fewer positions.
pub fn walk(
  level: Level,
  start: Model,
  ignores_cost: Bool = false,
  goes_on: fn(Model) -> Bool,
) -> Map<Model, Int> {
  var lowest = Map<Model, Int>(), pending = Deque<Model>()
  pending.push_back(start)
  while pending.pop_front() is some(from) {
    position = Model { ..from, interruptions: 0 }
    if lowest.get(position) is some(cost) and cost <= from.interruptions { continue }
    lowest[position] = from.interruptions
    if not goes_on(from) { continue }
    for cook in from.movers(level) {
      var next = from
      next.play(level, cook)
      if ignores_cost { next.last = none }
      if next.interruptions == from.interruptions {
        pending.push_front(next)
      } else {
        pending.push_back(next)
      }
    }
  }

  lowest
}

// A schedule never gets cheaper, so this drops one that already costs as much as a disaster did.
pub fn cheapest_with_loops(level: Level, opening: [CookId] = []) -> Int? {
  var cheapest: Int? = none
  _ = walk(level, Model.after(level, opening), from => {
    if cheapest is some(cost) and cost <= from.interruptions { return false }
    if not from.is_ruined(level) { return true }
    cheapest = from.interruptions
    false
  })

  cheapest
}

// Returns up to this many moves that can be made from the start. They stop if dinner ends.
pub fn random_opening(level: Level, most: Int, edit rng: random.Rng) -> List<CookId> {
  var moves = List<CookId>(), position = Model.new(level)
  for _ in 0..rng.below(most + 1) {
    if position.is_ruined(level) { break }
    movers = position.movers(level)
    cook = rng.choice(movers) else break
    moves.push(cook)
    position.play(level, cook)
  }

  moves
}
