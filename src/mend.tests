import random
import tasks
import ./hat { Stretch }
import ./menu
import ./model { Model }
import ./parser
import ./random_levels { bare_level }

// This is asked of every hat, so it stops at the first disaster.
fn can_be_ruined(level: Level) -> Bool {
  var is_found = false
  _ = model.walk(level, Model.new(level), ignores_cost: true, from => {
    is_found = is_found or from.is_ruined(level)
    not is_found
  })

  is_found
}

// In order of their steps, and then in the order that breaks ties.
fn every_hat(level: Level) -> List<Hat> {
  var hats: List<(Int, Hat)> = [(0, Hat {})]
  for cook, recipe in level.recipes {
    for (steps, so_far) in hats.take() {
      hats.push((steps, so_far))
      for first in 0..recipe.steps.size {
        for last in first..recipe.steps.size {
          var next = copy so_far
          next.stretches[cook] = Stretch { first: u8(first), last: u8(last) }
          hats.push((steps + last - first + 1, next))
        }
      }
    }
  }

  hats.sorted_by(each => each.0).map(each => each.1)
}

fn by_trying_every_hat(level: Level) -> Remedy {
  for hat in every_hat(level) {
    if not can_be_ruined(Level { ..level, hat }) { return :best(hat) }
  }

  :hopeless
}

const plenty = 10_000_000

// Draws levels until one has few enough hats to try them all.
fn small_level(edit rng: random.Rng) -> Level {
  loop {
    level = bare_level(if rng.below(2) == 0 { :tiny } else { :spinning }, edit rng)
    var hats = 1
    for recipe in level.recipes { hats *= 1 + recipe.steps.size * (recipe.steps.size + 1) / 2 }
    if hats <= 1000 { return level }
  }
}

test "the remedy agrees with trying every hat on the model" (seed: u64) {
  set_time_limit(120s)
  var rng = random.new(seed)
  level = small_level(edit rng)
  expect find_remedy(level, plenty) == by_trying_every_hat(level)
}

// Most random levels are safe, or are ruined with no interruptions.
test "it also agrees on levels that take an interruption to ruin" {
  set_time_limit(120s)
  var rng = random.new(1), mended = 0, hopeless = 0
  while mended < 200 or hopeless < 5 {
    level = small_level(edit rng)
    if search.find_par(level, plenty).par is :safe | :found(0, _) { continue }
    remedy = find_remedy(level, plenty)
    expect remedy == by_trying_every_hat(level)
    if remedy is :hopeless { hopeless += 1 } else { mended += 1 }
  }
}

test "it agrees on the built-in levels, apart from the banquet" {
  set_time_limit(120s)
  for course in menu.courses() {
    if course.name == "banquet" { continue }
    expect find_remedy(course.level, plenty) == by_trying_every_hat(course.level)
  }
}

test "a small budget gives the same remedy, or says unknown" (seed: u64) {
  var rng = random.new(seed)
  level = small_level(edit rng)
  short = find_remedy(level, 1 + rng.below([30, 1000][rng.below(2)]))
  expect short is :unknown or short == find_remedy(level, plenty)
}

test "one budget covers every search" {
  soup = menu.courses()[0].level
  most = every_hat(soup).map(hat => search.find_par(soup.with_hat(hat), plenty).states).max()
  expect most is some(budget) and find_remedy(soup, budget) == :unknown
}

test "a kitchen needs no hat on the same budget that shows it's safe" {
  level = parser.parse("pot salt 0\ncook Ada Bo\nsalt += 1\nsalt += 1")
  expect find_remedy(level, 9) == :best(Hat {}) and find_remedy(level, 8) == :unknown
}

fn expect_least_budget(level: Level, least: Budget) {
  expect find_remedy(level, least - 1) == :unknown and find_remedy(level, least) != :unknown
}

// These numbers change with the price of any part of the work.
test "each built-in level but the banquet takes an exact budget" {
  courses = menu.courses().filter(course => course.name != "banquet")
  budgets = [374, 500, 9, 216, 10_640, 324, 982, 271, 7740, 2753, 61]
  expect courses.size == budgets.size
  for index, course in courses { expect_least_budget(course.level, budgets[index]) }
}

test "a level's text is only charged for past 10 KB" {
  soup = menu.courses()[0].level
  expect_least_budget(Level { ..soup, story: "x".repeat(9000) }, 374)
  expect_least_budget(Level { ..soup, story: "x".repeat(30_000) }, 782)
}

// Any part of this level may be large: its recipes, its ruinous schedules, its rules or its prose.
// Its cooks either take turns, or race each other.
fn laborious_level(edit rng: random.Rng) -> Level {
  (cook_count, takes_turns) = (2 + rng.below(4), rng.below(2) == 0)
  var source = "pot turn 0\npot laps 0\npot pans 0\n"
  source.add("ruined if laps = {1 + rng.below(60)}\n")
  source.add("ruined if pans > 1\n".repeat([1, 100][rng.below(2)]))
  for cook in 0..cook_count {
    source.add("cook c{cook}\n{if takes_turns { "" } else { "pans += 1\n" }}")
    piece = if takes_turns {
      "await turn = {cook}\nturn = {(cook + 1) % cook_count}"
    } else {
      "check turn\ncheck pans"
    }

    source.add("{piece}\n".repeat(1 + rng.below(126)))
    source.add(if takes_turns { "laps += {Int(cook == 0)}\ngo to 1\n" } else { "pans -= 1\n" })
  }

  var level = parser.parse(source)
  prose = "stirs ".repeat(2_000_000)
  match rng.below(8) {
    0 => level.story = prose
    1 => level.rules[0].narration = prose
    2 => level.recipes[0].steps[0].narration = prose
    else => {}
  }

  level
}

// A test measures CPU time by counting steps, so this doesn't depend on the machine.
test "a small budget means a short wait, whatever is large about the level" (seed: u64) {
  set_time_limit(120s)
  var rng = random.new(seed)
  level = laborious_level(edit rng)

  // This is enough to get past the first search, where there's other work to do.
  budget = search.find_par(level, 50_000).states + 1 + rng.below(100_000)
  limits = tasks.Limits { cpu: :total(200ms + 5us * budget) }
  expect tasks.isolated(limits: limits, () => find_remedy(level, budget)) succeeds
}
