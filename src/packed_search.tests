// The fast search has to report exactly what the plain one does: its par, schedule and states.
import random
import ./kitchen { Kitchen }
import ./level { CookId, Level }
import ./menu
import ./model
import ./parser
import ./plain_search
import ./random_levels { bare_level, each_level }

const plenty = 1_000_000
const small_batches = Tuning { batch_size: BatchSize { least: 3, most: 50 } }

fn run_afresh(from: Game, budget: Budget, tuning: Tuning) -> Report {
  var room = Room.for_kitchen(from.level, from.kitchen)
  run(from, budget, edit room, tuning)
}

fn expect_plain_report(from: Game, budget: Budget) {
  plain = plain_search.find_cheapest(from, budget)
  expect search.find_cheapest(from, budget) == plain
  expect run_afresh(from, budget, small_batches) == plain
}

test "the report is exactly the plain search's, on levels of any shape" (seed: u64) {
  set_time_limit(120s)
  var rng = random.new(seed)
  level = each_level([:busy, :crowded, :spinning], edit rng)
  plain = plain_search.find_par(level, 3000)

  // Let it finish, stop it anywhere, and then stop it on each side of where it ended.
  states = plain.states
  for budget in [3000, 1 + rng.below(states + 1), states - 2, states - 1, states] {
    expect_plain_report(Game.new(level), max(budget, 1))
  }

  if Kitchen.new(level).outcome(level) is :ruined(_) { return }
  layout = Layout.new(level, Room { words: 4 })
  expect try_layout(layout, Game.new(level), 3000, BatchSize {}) == plain
}

test "the report is the same when kitchens take four words" (seed: u64) {
  var rng = random.new(seed)
  level = bare_level(:busy, edit rng)
  if Kitchen.new(level).outcome(level) is :ruined(_) { return }
  layout = Layout.new(level, Room { words: 4 })
  expect try_layout(layout, Game.new(level), 1000, BatchSize { least: 20, most: 100 })
    == plain_search.find_par(level, 1000)
}

test "the report is exactly the plain search's, on the built-in levels" {
  for course in menu.courses() { expect_plain_report(Game.new(course.level), 20_000) }
}

// These all end in a band that has many moves, so the order within it decides the count.
test "cooks who share a recipe get the plain report, whatever the budget" {
  set_time_limit(120s)
  tally = "taste a\na = seen + 1\n"
  source = each(
    "ruined at the end if a = 2\ncook Ada Bo Cy\n{tally}{tally}",
    "ruined if a = 3\ncook Ada Bo Cy Di\ngrab t\n{tally}drop t\na -= 1",
    "ruined if a = 4\ncook Ada\n{tally}a = 0\ncook Bo\na += 2\na = 0\ncook Cy\n{tally}a = 0",
    "ruined if a = 3\ncook Ada Bo Cy\na += 1\nneed a < 3\na -= 1",
    "cook Ada Bo Cy\na += 1\ntaste a\nneed a < 3\na -= 1",
  )

  level = parser.parse("pot a 0\ntool t\n{source}")
  full = plain_search.find_par(level, plenty)
  expect full.par is :found(_, _)
  for budget in max(full.states - 25, 1)..=full.states + 1 {
    expect_plain_report(Game.new(level), budget)
  }
}

test "a search starts again when a pot outgrows its bits" {
  level = parser.parse("""
    pot a 0
    pot b 0
    ruined if a = 250
    cook Ada Bo Cy Di Ed
      taste b
      taste a
      b = seen
      a += 50
      if seen = 255 go to 1
    """)

  expect Layout.new(level, Room {}).pots[0].largest() < 250
  expect_plain_report(Game.new(level), plenty)

  // Late in a search, it goes straight to more words.
  expect run_afresh(Game.new(level), plenty, Tuning { early_moves: 0 })
    == plain_search.find_par(level, plenty)
}

test "a search that outgrows two words late starts again with four" {
  var source = "", recipe = "cook Ada Bo Cy Di Ed\n"
  for id in 0..8 {
    source.add("pot p{id} 30\ntool t{id}\n")
    recipe.add("p{id} += 44\ngrab t{id}\ntaste p{id}\ndrop t{id}\n")
  }

  level = parser.parse("{source}ruined if p7 = 250\n{recipe}")
  layout = Layout.new(level, Room {})
  expect layout.words == 2 and layout.pots[7].largest() < 250
  expect run_afresh(Game.new(level), plenty, Tuning { early_moves: 0 })
    == plain_search.find_par(level, plenty)
}

// A layout with few bits for its sums, and batches of one visit, so that a pot often outgrows its
// bits or a step goes wrong just before or just after the search stops.
fn expect_plain_report_unless_outgrown(level: Level, width: Size, budget: Budget) {
  var layout = Layout.new(level, Room {})
  layout.pots[0].width = min(layout.pots[0].width, width)
  plain = plain_search.find_par(level, budget)
  for batch_size in [BatchSize { most: 1 }, BatchSize {}] {
    expect (try_layout(layout, Game.new(level), budget, batch_size) catch Outgrown(_) { plain })
      == plain
  }
}

test "a search that comes close to outgrowing a pot starts again, or gives the plain report" {
  set_time_limit(120s)
  var rng = random.new(1)
  for _ in 0..3000 {
    level = bare_level(:crowded, edit rng)
    width = 2 + rng.below(3)
    states = plain_search.find_par(level, 1000).states
    for budget in [1000, max(states - 1, 1), 1 + rng.below(states)] {
      expect_plain_report_unless_outgrown(level, width, budget)
    }
  }
}

test "partway through a game, the report is exactly the plain search's" (seed: u64) {
  set_time_limit(120s)
  var rng = random.new(seed)
  level = each_level([:busy, :crowded, :spinning], edit rng)
  from = Game.replay(level, model.random_opening(level, 12, edit rng))
  states = plain_search.find_cheapest(from, 2000).states
  for budget in [2000, 1 + rng.below(states + 1), max(states - 1, 1)] {
    expect_plain_report(from, budget)
  }
}

test "a search may start with a pot or a memory that the first layout has no room for" {
  recipe = "taste b\ntaste a\nb = seen\na += 50\nif seen = 255 go to 1"
  level = parser.parse("pot a 0\npot b 0\ncook Ada Bo Cy Di\n{recipe}\ncook Ed\na = 0\n{recipe}")
  filled = [0, 0, 0, 0, 1, 1, 1, 1, 2, 2, 2, 2].map(cook => CookId(cook))
  from = Game.replay(level, filled + each([], [3, 3, 4]))
  expect Layout.new(level, Room {}).pack<1>(from.kitchen) is none
  expect_plain_report(from, plenty)
}
