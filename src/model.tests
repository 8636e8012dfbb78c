// A slow, plain version of the game for tests to compare with, and random levels to try it on. It
// reads a Level's fields, and calls none of the code that it checks.
import random
import ./hat { Hat, Stretch }
import ./level { CookId, Level, Test }
import ./parser

pub data Model {
  pots: List<Int>,
  holders: List<CookId?>,
  places: List<Int>,
  memories: List<Int>,
  wearer: CookId? = none,
  last: CookId? = none,
  interruptions: Int = 0,
  had_mishap: Bool = false,
}

pub fn Model.new(level: Level) -> Model {
  Model {
    pots: level.pots.map(pot => Int(pot.start)),
    holders: List.filled(level.tools.size, none),
    places: List.filled(level.recipes.size, 0),
    memories: List.filled(level.recipes.size, 0),
  }
}

fn holds(test: Test, value: Int) -> Bool {
  match test.comparison {
    :equal => value == test.amount
    :unequal => value != test.amount
    :less => value < test.amount
    :greater => value > test.amount
  }
}

fn Model.is_under_hat(self, level: Level, cook: CookId) -> Bool {
  level.hat.stretches[cook] is some(stretch) and stretch.first <= @places[cook] <= stretch.last
}

pub fn Model.movers(self, level: Level) -> List<CookId> {
  var movers = List<CookId>()
  for cook, recipe in level.recipes {
    if @places[cook] >= recipe.steps.size { continue }
    action = recipe.steps[@places[cook]].action
    if action is :grab(tool) and @holders[tool] is not none { continue }
    if action is :wait(until) and not holds(until.test, @pots[until.pot]) { continue }
    if @wearer is some(other) and other != cook and @is_under_hat(level, CookId(cook)) { continue }
    movers.push(CookId(cook))
  }

  movers
}

pub fn Model.play(edit self, level: Level, cook: CookId) {
  if @last is some(last) and last != cook and @movers(level).has(last) { @interruptions += 1 }
  @last = cook
  action = level.recipes[cook].steps[@places[cook]].action
  if @is_under_hat(level, cook) { @wearer = cook }
  @places[cook] += 1
  match action {
    :look(pot) => @memories[cook] = @pots[pot]
    :add(pot, change) => @pots[pot] += change
    :set(pot, amount) => @pots[pot] = amount
    :set_from_memory(pot, change) => @pots[pot] = @memories[cook] + change
    :grab(tool) => @holders[tool] = cook
    :put_back(tool) => @had_mishap = replace(edit @holders[tool], none) != cook
    :wait(_) => {}
    :need(needed) => @had_mishap = not holds(needed.test, @pots[needed.pot])
    :jump(none, to) => @places[cook] = to
    :jump(some(test), to) => if holds(test, @memories[cook]) { @places[cook] = to }
  }

  if @wearer == cook and not @is_under_hat(level, cook) { @wearer = none }
}

pub fn Model.after(level: Level, schedule: [CookId]) -> Model {
  var position = Model.new(level)
  for cook in schedule {
    expect not position.is_ruined(level) and position.movers(level).has(cook)
    position.play(level, cook)
  }

  position
}

// Moves the cook alone, until something else changes or the cook is back where it has been.
pub fn Model.is_circling(self, level: Level, cook: CookId) -> Bool {
  var alone = Model { ..self, wearer: none }, been = Set<(Int, Int)>()
  while been.add((alone.places[cook], alone.memories[cook])) {
    if not alone.movers(level).has(cook) { return false }
    alone.play(level, cook)
    if alone.had_mishap or alone.pots != @pots or alone.holders != @holders { return false }
  }

  true
}

fn Model.would_hat_come_off(self, level: Level) -> Bool {
  var alone = Model { ..self, last: none }, been = Set<Model>()
  while alone.wearer is some(cook) {
    if not been.add(alone) or not alone.movers(level).has(cook) { return false }
    alone.play(level, cook)
  }

  true
}

fn Model.is_stuck(self, level: Level) -> Bool {
  if not @movers(level).all(cook => @is_circling(level, cook)) { return false }
  not @would_hat_come_off(level)
    or Model { ..self, wearer: none }.movers(level).all(cook => @is_circling(level, cook))
}

pub fn Model.is_over(self, level: Level) -> Bool {
  every cook, recipe in level.recipes { @places[cook] >= recipe.steps.size }
}

pub fn Model.is_ruined(self, level: Level) -> Bool {
  if @had_mishap or @pots.any(amount => amount < 0 or amount > 255) { return true }
  is_over = @is_over(level)
  if not is_over and @is_stuck(level) { return true }
  level.rules.any(rule => {
    (is_over or rule.timing == :at_any_time)
      and rule.conditions.all(each => holds(each.test, @pots[each.pot]))
  })
}

// Tries every interleaving to its end, remembering nothing. The level can't have loops.
pub fn cheapest_of_all(level: Level, from: Model) -> Int? {
  if from.is_ruined(level) { return from.interruptions }
  costs = from.movers(level).filter_map(cook => {
    var next = copy from
    next.play(level, cook)
    cheapest_of_all(level, next)
  })

  costs.min()
}

// Returns each position that can be reached from the start, and the lowest cost of reaching it. It
// only makes moves from those where `goes_on` is true.
//
// A level with loops has endless interleavings. This tries them all, but drops one that comes back
// to a position at no lower cost than before. If costs don't matter, `ignores_cost` has it forget
// who moved last, which leaves far fewer positions.
pub fn walk(
  level: Level,
  start: Model,
  ignores_cost: Bool = false,
  goes_on: fn(Model) -> Bool,
) -> Map<Model, Int> {
  var lowest = Map<Model, Int>(), pending = Deque<Model>()
  pending.push_back(start)
  while pending.pop_front() is some(from) {
    position = Model { ..from, interruptions: 0 }
    if lowest.get(position) is some(cost) and cost <= from.interruptions { continue }
    lowest[position] = from.interruptions
    if not goes_on(from) { continue }
    for cook in from.movers(level) {
      var next = from
      next.play(level, cook)
      if ignores_cost { next.last = none }
      if next.interruptions == from.interruptions {
        pending.push_front(next)
      } else {
        pending.push_back(next)
      }
    }
  }

  lowest
}

pub fn cheapest_with_loops(level: Level, opening: [CookId] = []) -> Int? {
  costs = walk(level, Model.after(level, opening), from => not from.is_ruined(level))
  costs.filter_map((position, cost) => if position.is_ruined(level) { cost } else { none }).min()
}

// Returns up to this many moves that can be made from the start. They stop if dinner ends.
pub fn random_opening(level: Level, most: Int, edit rng: random.Rng) -> List<CookId> {
  var moves = List<CookId>(), position = Model.new(level)
  for _ in 0..rng.below(most + 1) {
    if position.is_ruined(level) { break }
    movers = position.movers(level)
    cook = rng.choice(movers) else break
    moves.push(cook)
    position.play(level, cook)
  }

  moves
}

// Recipes are made of these pieces. Steps drawn one at a time would nearly always ruin dinner with
// no interruptions, or never.
const pieces: List<Text> = [
  "taste P\nP = seen + 1",
  "taste P\nP = seen + 1",
  "taste P\nif seen > 0 stop\nP += 1",
  "taste P\nQ = seen",
  "P += 1\nP -= 1",
  "P += 1\nP -= 1",
  "P += 100\nP -= 100",
  "P = 1\nP = 0",
  "P = 2\nneed P != 1",
  "grab P\ngrab Q\ndrop P\ndrop Q",
  "grab P\nP += 1\ndrop P",
  "await P < 2",
  "P += 1",
]

const rare_pieces: List<Text> = ["grab P", "drop P", "P -= 1", "await P = 1", "stop"]
const looping_pieces: List<Text> = ["taste P\nif seen = 1 go to 1", "go to 1"]

// Returns the text of a level that has two or three cooks, and about ten steps in all.
pub fn tiny_source(edit rng: random.Rng, has_loops: Bool = false) -> Text {
  var source = "pot a 0\npot b 0\ntool a\ntool b\n"
  source.add("ruined if a > {1 + rng.below(2)} and b != {rng.below(3)}\n")
  source.add("ruined at the end if a = {rng.below(3)} and b = {rng.below(3)}\n")
  cook_count = 2 + rng.below(2)
  for cook in 0..cook_count {
    var recipe = ""
    while recipe.count("\n") < if cook_count == 2 { 4 } else { 2 } {
      choices = if rng.below(20) == 0 { rare_pieces } else { pieces }
      recipe.add(choices[rng.below(choices.size)] + "\n")
    }

    if has_loops and rng.below(2) == 0 { recipe.add(looping_pieces[rng.below(2)] + "\n") }
    (first, second) = if rng.below(4) == 0 { ("b", "a") } else { ("a", "b") }
    source.add("cook c{cook}\n{recipe.replace("P", first).replace("Q", second)}")
  }

  source
}

pub fn tiny_level(edit rng: random.Rng, has_loops: Bool = false) -> Level {
  parser.parse(tiny_source(edit rng, has_loops))
}

// These seldom ruin dinner by themselves, so that a search goes on for some rounds.
const busy_pieces: List<Text> = [
  "taste P\nP = seen + N",
  "taste P\nP = seen + 1",
  "taste P\nQ = seen + N",
  "taste P\nQ = seen",
  "P += N",
  "P += N\nP -= N",
  "P = N",
  "grab P\ntaste Q\nQ = seen + 1\ndrop P",
  "grab P\ndrop P",
  "taste P\nif seen > N stop",
  "taste P\nif seen = N go to 1",
  "taste P\nif seen < N go to HERE",
  "await P != N",
]

const risky_pieces: List<Text> = [
  "need P != N",
  "need P < 9",
  "P -= 1",
  "taste P\nQ = seen - N",
  "P += 100",
  "taste P\nQ = seen + 120",
  "grab P\ngrab Q\ndrop Q\ndrop P",
  "grab P",
  "drop P",
  "await P > N",
  "await P < 0",
  "need P > 255",
  "await P != 255",
  "go to 1",
]

// Returns a level of any shape, with up to five cooks and eight pots. Cooks often share a recipe.
pub fn busy_level(edit rng: random.Rng) -> Level {
  pot_count = [1, 1, 2, 2, 3, 4, 8][rng.below(7)]
  var source = ""
  for pot in 0..pot_count {
    start = if rng.below(if pot_count == 8 { 2 } else { 20 }) == 0 { 130 } else { rng.below(3) }
    source.add("pot p{pot} {start}\ntool p{pot}\n")
  }

  for _ in 0..rng.below(3) {
    timing = if rng.below(3) == 0 { "" } else { "at the end " }
    source.add("ruined {timing}if p{rng.below(pot_count)} = {3 + rng.below(6)}")
    source.add(" and p{rng.below(pot_count)} {["<", ">", "!="][rng.below(3)]} {rng.below(9)}\n")
  }

  recipes = List.filled_by(1 + rng.below(4), _ => busy_recipe(edit rng, pot_count))
  for cook in 0..[1, 2, 3, 3, 3, 4, 4, 5][rng.below(8)] {
    source.add("cook c{cook}\n{recipes[rng.below(recipes.size)]}")
  }

  parser.parse(source)
}

fn busy_recipe(edit rng: random.Rng, pot_count: Int) -> Text {
  var recipe = ""
  for _ in 0..if rng.below(30) == 0 { 0 } else { 1 + rng.below(4) } {
    choices = if rng.below(8) == 0 { risky_pieces } else { busy_pieces }
    piece = choices[rng.below(choices.size)]
      .replace("HERE", "{recipe.count("\n") + 1}")
      .replace("P", "p{rng.below(pot_count)}")
      .replace("Q", "p{rng.below(pot_count)}")
      .replace("N", "{1 + rng.below(4)}")

    recipe.add("{piece}\n")
  }

  recipe
}

const growing_pieces: List<Text> = [
  "a += N",
  "a += N\na -= N",
  "taste a\na = seen + N",
  "taste a",
  "need a != N",
  "need a != M",
  "await a != N",
]

// Returns a level whose cooks all add to one empty pot, and mostly share a recipe. It can often be
// ruined in several ways that take about as many moves.
pub fn crowded_level(edit rng: random.Rng) -> Level {
  var source = "pot a 0\nruined if a = {2 + rng.below(14)}\n"
  for cooks in [["Ada", "Ada Bo", "Ada Bo Cy"][rng.below(3)], ["Di", "Di Ed"][rng.below(2)]] {
    source.add("cook {cooks}\n")
    for _ in 0..1 + rng.below(4) {
      piece = growing_pieces[rng.below(growing_pieces.size)]
      source.add(
        piece.replace("N", "{1 + rng.below(4)}").replace("M", "{4 + rng.below(12)}") + "\n"
      )
    }
  }

  parser.parse(source)
}

// HERE is the piece's first step, and ANY is any step of the recipe.
const spinning_pieces: List<Text> = [
  "P = 1\ntaste Q\nif seen = 1 go to HERE\nP = 0",
  "P = 1\ntaste Q\nif seen = 1 go to HERE\nP = 0",
  "P = 2\nP = 0",
  "taste P\nif seen = N go to HERE",
  "taste P\nQ = seen\nif seen = N go to HERE",
  "grab P\ntaste Q\ndrop P\nif seen = N go to HERE",
  "await P != N\ntaste Q\nif seen > 0 go to HERE",
  "need P != N\ntaste Q\nif seen > 0 go to HERE",
  "if seen = N go to HERE",
  "if seen = N go to ANY",
  "taste P",
  "P = N",
]

const odd_pieces: List<Text> = [
  "go to ANY",
  "go to ANY",
  "if seen < N go to ANY",
  "if seen = N stop",
  "P += 0",
  "P -= 1",
  "P = seen - 1",
  "if seen > 1 stop\nP = seen + 1",
  "grab P",
  "drop P",
  "await P = N",
]

// Returns a level of up to three cooks who wait in loops, and often share a recipe.
pub fn spinning_level(edit rng: random.Rng) -> Level {
  var source = "pot a 0\npot b 0\ntool a\ntool b\nruined if a = 2 and b = {1 + rng.below(3)}\n"
  teams = ["Ada", "Ada,Bo", "Ada,Bo", "Ada Bo", "Ada Bo,Cy", "Ada,Bo,Cy"][rng.below(6)]
  for cooks in teams.split(',') {
    var recipe = ""
    for _ in 0..1 + rng.below(3) {
      choices = if rng.below(5) == 0 { odd_pieces } else { spinning_pieces }
      (first, second) = if rng.below(2) == 0 { ("b", "a") } else { ("a", "b") }
      piece = choices[rng.below(choices.size)]
        .replace("HERE", "{recipe.count("\n") + 1}")
        .replace(" N", " {1 + rng.below(2)}")
        .replace("P", first)
        .replace("Q", second)

      recipe.add("{piece}\n")
    }

    source.add("cook {cooks}\n{recipe.replace("ANY", "{1 + rng.below(recipe.count("\n"))}")}")
  }

  parser.parse(source)
}

// Most cooks get a stretch. It's often the same as the last cook's, so that teams stay alike.
pub fn with_random_hat(level: Level, edit rng: random.Rng) -> Level {
  var hat = Hat {}
  for cook, recipe in level.recipes {
    size = recipe.steps.size
    if size == 0 or rng.below(6) == 0 { continue }
    (a, b) = (u8(rng.below(size)), u8(rng.below(size)))
    hat.stretches[cook] = match rng.below(4) {
      0 => Stretch { first: 0, last: u8(size - 1) }
      1 | 2 if cook > 0 and hat.stretches[cook - 1] is some(same) and same.last < size => same
      else => Stretch { first: min(a, b), last: max(a, b) }
    }
  }

  Level { ..level, hat }
}
