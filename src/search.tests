import random
import ./menu
import ./model { Model }
import ./parser
import ./random_levels { bare_level, each_level }

const plenty = 1_000_000

// The lowest cost of each kitchen, whoever moved last. A step that goes wrong leads to none.
fn kitchen_costs(level: Level) -> List<Int> {
  var lowest = Map<Model, Int>()
  for position, cost in model.walk(level, Model.new(level), from => not from.is_ruined(level)) {
    if position.had_mishap or position.pots.any(amount => amount < 0 or amount > 255) { continue }
    edit known = lowest.get_or_insert(Model { ..position, last: none }, cost)
    known = min(known, cost)
  }

  lowest.values()
}

// Returns the search's lowest cost of ruin after these moves, which with no moves is par, or none
// if dinner is safe. It checks the search's schedule on the model.
fn checked_cost(level: Level, opening: [CookId] = []) -> Int? {
  par = find_cheapest(Game.replay(level, opening), plenty).par
  if par is :safe { return none }
  :found(interruptions, schedule) = par else panic("the budget ran out")
  plain = Model.after(level, schedule)
  expect schedule.starts_with(opening)
  expect plain.is_ruined(level) and plain.interruptions == interruptions
  interruptions
}

test "par agrees with trying every interleaving" (seed: u64) {
  var rng = random.new(seed)
  level = each_level([:tiny], edit rng)
  expect checked_cost(level) == model.cheapest_of_all(level, Model.new(level))
}

test "par agrees with the model when recipes loop" (seed: u64) {
  set_time_limit(120s)
  var rng = random.new(seed)
  level = each_level([:looping, :spinning], edit rng)
  expect checked_cost(level) == model.cheapest_with_loops(level)
}

test "the tiny levels include safe ones, and pars from 0 to 2" {
  var rng = random.new(1), counts = Map<Int, Int>()
  for _ in 0..500 {
    counts.increment(checked_cost(bare_level(:tiny, edit rng)) else -1)
  }

  for par in -1..=2 { expect counts.get(par) is some(count) and count >= 10 }
}

// Each update adds its own power of two, so the total says which ones were lost. That takes more
// interruptions than a random level does.
fn lossy_level(cooks: [List<Int>], total: Int) -> Level {
  var source = "pot a 0\nruined at the end if a = {total}\n"
  for cook, amounts in cooks {
    source.add("cook c{cook}\n")
    for amount in amounts { source.add("taste a\na = seen + {amount}\n") }
  }

  parser.parse(source)
}

test "par is right for every way to lose updates" {
  set_time_limit(120s)
  var highest = 0
  for total in 0..64 {
    pair = lossy_level([[1, 2, 4], [8, 16, 32]], total)
    trio = lossy_level([[1, 2], [4, 8], [16, 32]], total)
    par = checked_cost(pair)
    expect par == model.cheapest_of_all(pair, Model.new(pair))
    expect checked_cost(trio) == model.cheapest_with_loops(trio)
    if par is some(found) { highest = max(highest, found) }
  }

  expect highest == 7
}

test "a small budget gives the same answer, or says unknown" (seed: u64) {
  var rng = random.new(seed)
  level = bare_level(:tiny, edit rng)
  full = find_par(level, plenty)
  budget = 1 + rng.below(full.states + 2)
  short = find_par(level, budget)
  if short.par is :unknown(at_least) {
    expect full.states > budget and short.states == budget + 1
    if full.par is :found(par, _) { expect at_least <= par }
  } else {
    expect short == full and full.states <= budget + 1
  }
}

test "the floor is the first round whose kitchens don't fit in the budget" (seed: u64) {
  var rng = random.new(seed)
  level = bare_level(:tiny, edit rng)
  costs = kitchen_costs(level)
  for budget in [1, 1 + rng.below(costs.size), max(costs.size - 1, 1), costs.size] {
    report = find_par(level, budget)
    match report.par {
      :unknown(floor) =>
        expect costs.count(cost => cost < floor) <= budget < costs.count(cost => cost <= floor)
      :found(par, _) => expect costs.count(cost => cost < par) <= budget
      :safe => expect report.states == costs.size and costs.size <= budget
    }
  }
}

test "the check on the budget rejects a guess, and giving up early" {
  expect not keeps_to_budget(Report { par: :safe, states: 11 }, 10)
  expect not keeps_to_budget(Report { par: :found(1, []), states: 12 }, 10)
  expect not keeps_to_budget(Report { par: :unknown(1), states: 10 }, 10)
}

test "a kitchen is called safe only if the budget covers all of its states" {
  level = parser.parse("pot salt 0\ncook Ada Bo\nsalt += 1\nsalt += 1")
  expect find_par(level, 9) == Report { par: :safe, states: 9 }
  expect find_par(level, 8).par == :unknown(1)
  expect find_par(level, 1).par == :unknown(0)
}

test "a dinner may be ruined before it starts" {
  level = parser.parse("pot salt 1\nruined if salt = 1\ncook Ada\nsalt = 0")
  expect find_par(level, 1).par == :found(0, [])
}

fn par_of(recipes: Str) -> Par {
  find_par(parser.parse("pot a 0\ntool t\n{recipes}"), plenty).par
}

test "cooks who loop forever have ruined dinner, unless they keep changing a pot or a tool" {
  expect par_of("cook Ada Bo\ngo to 1") == :found(0, [])
  expect par_of("cook Ada Bo\na = 1\na = 0\ngo to 1") == :safe
  expect par_of("cook Ada Bo\ngrab t\ndrop t\ngo to 1") == :safe
}

test "the check on a solution rejects a wrong count, a good dinner and an illegal move" {
  level = parser.parse("pot salt 0\nruined if salt = 2\ncook Ada Bo\nsalt += 1\nsalt -= 1")
  expect ruins_dinner(level, [0, 1], 1)
  expect not ruins_dinner(level, [0, 1], 0)
  expect not ruins_dinner(level, [0, 0, 1, 1], 0)
  expect not ruins_dinner(level, [0, 1, 1], 1)
}

test "the audit rejects a par or a floor that's too high, a false safety and too few states" {
  level = parser.parse("pot salt 0\nruined if salt = 2\ncook Ada Bo\nsalt += 1\nsalt -= 1")
  start = Game.new(level)
  expect passes_audit(start, Report { par: :found(1, [0, 1]), states: 9 })
  expect passes_audit(start, Report { par: :unknown(1), states: 9 })
  expect not passes_audit(start, Report { par: :found(2, []), states: 9 })
  expect not passes_audit(start, Report { par: :unknown(2), states: 9 })
  expect not passes_audit(start, Report { par: :safe, states: 9 })
  expect not passes_audit(start, Report { par: :found(1, [0, 1]), states: 2 })
}

// The banquet is too large for a plain search, so test/audit.stet confirms its par.
test "the built-in levels have the pars that they were written for" {
  var pars = List<Int?>()
  for course in menu.courses() {
    if course.name == "banquet" { continue }
    par = checked_cost(course.level)
    expect par == model.cheapest_with_loops(course.level)
    pars.push(par)
  }

  expect pars == [1, 1, 0, 1, 2, 2, 1, 2, 1, 4, none]
}

test "the cheapest ruin agrees with trying every interleaving from there" (seed: u64) {
  var rng = random.new(seed)
  level = each_level([:tiny], edit rng)
  opening = model.random_opening(level, 8, edit rng)
  expect checked_cost(level, opening) == model.cheapest_of_all(level, Model.after(level, opening))
}

test "the cheapest ruin agrees with the model when cooks wait in loops" (seed: u64) {
  set_time_limit(120s)
  var rng = random.new(seed)
  level = each_level([:spinning], edit rng)
  opening = model.random_opening(level, 12, edit rng)
  expect checked_cost(level, opening) == model.cheapest_with_loops(level, opening)
}

test "a search from partway through may have to begin with an interruption" {
  level = parser.parse("pot salt 0\nruined if salt = 2\ncook Ada Bo\nsalt += 1\nsalt -= 1")
  expect find_cheapest(Game.replay(level, [1]), plenty).par == :found(1, [1, 0])
}
