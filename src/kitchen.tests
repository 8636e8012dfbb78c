import ./level { Pot, Recipe, Rule, Step, Test }
import ./parser

// A level with one pot that starts at 1, one tool, and a cook for each list of actions.
fn level_of(recipes: [List<Action>], rules: List<Rule> = []) -> Level {
  Level {
    pots: [Pot { name: "soup", start: 1 }],
    tools: ["knife"],
    recipes: recipes.map(actions => Recipe {
      cook: "Ada",
      steps: actions.map(action => Step { action }),
    }),
    rules,
  }
}

fn soup_is(amount: Amount) -> Condition {
  Condition { pot: 0, test: Test { comparison: :equal, amount } }
}

fn move(edit kitchen: Kitchen, level: Level, cook: CookId) -> Disaster? {
  require kitchen.can_move(level, cook)

  kitchen.advance(level, cook)
}

fn after(level: Level, schedule: [CookId]) -> Kitchen {
  var kitchen = Kitchen.new(level)
  for cook in schedule { expect move(edit kitchen, level, cook) is none }
  kitchen
}

test "a stale memory overwrites another cook's work, and adding doesn't" {
  level = level_of([[:look(0), :set_from_memory(0, 1)], [:add(0, 10)]])
  expect after(level, [0, 1, 0]).pots[0] == 2
  expect after(level, [0, 0, 1]).pots[0] == 12
}

test "a cook waits for a tool or a pot" {
  level = level_of([[:grab(0), :set(0, 7), :put_back(0)], [:grab(0)], [:wait(soup_is(7))]])
  expect after(level, []).ready_cooks(level) == 0b011
  expect after(level, [0]).ready_cooks(level) == 0b001
  expect after(level, [0, 0]).ready_cooks(level) == 0b101
  expect after(level, [0, 0, 0]).ready_cooks(level) == 0b110
}

test "it's a deadlock when somebody has work left and nobody can move" {
  level = level_of([[:grab(0), :put_back(0)], [:grab(0)]])
  expect after(level, [0]).outcome(level) == :cooking
  expect after(level, [0, 0, 1]).outcome(level) == :served
  expect after(level, [1]).outcome(level) == :ruined(:deadlock)
}

test "a jump tests what the cook remembers, and not the pot" {
  level = level_of([[:look(0), :jump(soup_is(1).test, 0), :set(0, 9)], [:set(0, 2)]])
  expect after(level, [0, 1, 0]).cooks[0].step == 0
  expect after(level, [1, 0, 0]).cooks[0].step == 2
}

test "a rule for the end waits until every cook has finished" {
  recipes: List<List<Action>> = [[:set(0, 2)], [:look(0)]]
  early = level_of(recipes, [Rule { timing: :at_any_time, conditions: [soup_is(2)] }])
  late = level_of(recipes, [Rule { timing: :at_the_end, conditions: [soup_is(2)] }])
  expect after(early, [0]).outcome(early) == :ruined(:broke_rule(0))
  expect after(late, [0]).outcome(late) == :cooking
  expect after(late, [0, 1]).outcome(late) == :ruined(:broke_rule(0))
}

fn mishap(action: Action) -> Disaster? {
  level = level_of([[action]])
  var kitchen = Kitchen.new(level)
  move(edit kitchen, level, 0)
}

test mishap {
  :add(0, 254)            => none
  :add(0, 255)            => :boiled_over(0)
  :add(0, -1)             => none
  :add(0, -2)             => :burned_dry(0)
  :set_from_memory(0, -1) => :burned_dry(0)
  :put_back(0)            => :fumbled(0, 0)
  :need(soup_is(1))       => none
  :need(soup_is(2))       => :unmet_need(0)
}

fn circles(recipe: Str) -> Bool {
  level = parser.parse("pot a 0\npot b 1\ntool t\ncook Ada\n{recipe.replace(", ", "\n")}")
  Kitchen.new(level).goes_round_in_circles(level, 0)
}

test circles {
  "go to 1"                                   => true
  "taste b, taste a, if seen = 0 go to 2"     => true
  "a = 0, a += 0, taste b, b = seen, go to 1" => true
  "await b = 1, need a = 0, go to 1"          => true
  "taste b, if seen = 0 go to 1"              => false
  "if seen = 1 stop, taste b, go to 1"        => false
  "a = seen, taste b, go to 1"                => false
  "a = 1, a = 0, go to 1"                     => false
  "grab t, drop t, go to 1"                   => false
  "grab t, go to 2"                           => false
  "taste a, await a = 1, go to 1"             => false
  "taste a, need a = 1, go to 1"              => false
  "taste a, a -= 1, go to 1"                  => false
}

// Each lap of this recipe tastes the next pot, so it's some 1,900 moves before anything repeats.
test "a circle may be many laps long, and a cook may get out on the last of them" {
  way_out = each("stop", "go to 1")
  var source = "", recipe = "await p1 = 1\n".repeat(225)
  for pot in 1..=8 {
    source.add("pot p{pot} {pot}\n")
    recipe.add("if seen != {pot - 1} go to {226 + 3 * pot}\ntaste p{pot}\ngo to 1\n")
  }

  level = parser.parse("{source}cook Ada\n{recipe}taste p1\n{way_out}")
  expect Kitchen.new(level).goes_round_in_circles(level, 0) == (way_out != "stop")
}
