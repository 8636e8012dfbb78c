// Random levels and hats for tests.
import random
import ./hat { Hat, Stretch }
import ./level { Level }
import ./parser

pub type Shape =
  | tiny      // It's small enough to try every interleaving.
  | looping   // It's like a tiny one, but its recipes may loop.
  | busy      // It may be of any size, and use any kind of step.
  | crowded   // Its cooks all add to one pot.
  | spinning  // Its cooks wait in loops.

// Has the test run twice for each of these shapes: once with no hat, and once with a random one.
pub fn each_level(shapes: [Shape], edit rng: random.Rng) -> Level {
  bare = bare_level(each(shapes), edit rng)
  if each(false, true) { with_random_hat(bare, edit rng) } else { bare }
}

pub fn bare_level(shape: Shape, edit rng: random.Rng) -> Level {
  match shape {
    :tiny => tiny_level(edit rng, has_loops: false)
    :looping => tiny_level(edit rng, has_loops: true)
    :busy => busy_level(edit rng)
    :crowded => crowded_level(edit rng)
    :spinning => spinning_level(edit rng)
  }
}

// Recipes are made of these pieces. Steps drawn one at a time would nearly always ruin dinner with
// no interruptions, or never.
const pieces: List<Text> = [
  "taste P\nP = seen + 1",
  "taste P\nP = seen + 1",
  "taste P\nif seen > 0 stop\nP += 1",
  "taste P\nQ = seen",
  "P += 1\nP -= 1",
  "P += 1\nP -= 1",
  "P += 100\nP -= 100",
  "P = 1\nP = 0",
  "P = 2\nneed P != 1",
  "grab P\ngrab Q\ndrop P\ndrop Q",
  "grab P\nP += 1\ndrop P",
  "await P < 2",
  "P += 1",
]

const rare_pieces: List<Text> = ["grab P", "drop P", "P -= 1", "await P = 1", "stop"]
const looping_pieces: List<Text> = ["taste P\nif seen = 1 go to 1", "go to 1"]

// Returns a level that has two or three cooks, and about ten steps in all.
fn tiny_level(edit rng: random.Rng, has_loops: Bool) -> Level {
  var source = "pot a 0\npot b 0\ntool a\ntool b\n"
  source.add("ruined if a > {1 + rng.below(2)} and b != {rng.below(3)}\n")
  source.add("ruined at the end if a = {rng.below(3)} and b = {rng.below(3)}\n")
  cook_count = 2 + rng.below(2)
  for cook in 0..cook_count {
    var recipe = ""
    while recipe.count("\n") < if cook_count == 2 { 4 } else { 2 } {
      choices = if rng.below(20) == 0 { rare_pieces } else { pieces }
      recipe.add(choices[rng.below(choices.size)] + "\n")
    }

    if has_loops and rng.below(2) == 0 { recipe.add(looping_pieces[rng.below(2)] + "\n") }
    (first, second) = if rng.below(4) == 0 { ("b", "a") } else { ("a", "b") }
    source.add("cook c{cook}\n{recipe.replace("P", first).replace("Q", second)}")
  }

  parser.parse(source)
}

// These seldom ruin dinner by themselves, so that a search goes on for some rounds.
const busy_pieces: List<Text> = [
  "taste P\nP = seen + N",
  "taste P\nP = seen + 1",
  "taste P\nQ = seen + N",
  "taste P\nQ = seen",
  "P += N",
  "P += N\nP -= N",
  "P = N",
  "grab P\ntaste Q\nQ = seen + 1\ndrop P",
  "grab P\ndrop P",
  "taste P\nif seen > N stop",
  "taste P\nif seen = N go to 1",
  "taste P\nif seen < N go to HERE",
  "await P != N",
]

const risky_pieces: List<Text> = [
  "need P != N",
  "need P < 9",
  "P -= 1",
  "taste P\nQ = seen - N",
  "P += 100",
  "taste P\nQ = seen + 120",
  "grab P\ngrab Q\ndrop Q\ndrop P",
  "grab P",
  "drop P",
  "await P > N",
  "await P < 0",
  "need P > 255",
  "await P != 255",
  "go to 1",
]

// Returns a level of any shape, with up to five cooks and eight pots. Cooks often share a recipe.
fn busy_level(edit rng: random.Rng) -> Level {
  pot_count = [1, 1, 2, 2, 3, 4, 8][rng.below(7)]
  var source = ""
  for pot in 0..pot_count {
    start = if rng.below(if pot_count == 8 { 2 } else { 20 }) == 0 { 130 } else { rng.below(3) }
    source.add("pot p{pot} {start}\ntool p{pot}\n")
  }

  for _ in 0..rng.below(3) {
    timing = if rng.below(3) == 0 { "" } else { "at the end " }
    source.add("ruined {timing}if p{rng.below(pot_count)} = {3 + rng.below(6)}")
    source.add(" and p{rng.below(pot_count)} {["<", ">", "!="][rng.below(3)]} {rng.below(9)}\n")
  }

  recipes = List.filled_by(1 + rng.below(4), _ => busy_recipe(edit rng, pot_count))
  for cook in 0..[1, 2, 3, 3, 3, 4, 4, 5][rng.below(8)] {
    source.add("cook c{cook}\n{recipes[rng.below(recipes.size)]}")
  }

  parser.parse(source)
}

fn busy_recipe(edit rng: random.Rng, pot_count: Int) -> Text {
  var recipe = ""
  for _ in 0..if rng.below(30) == 0 { 0 } else { 1 + rng.below(4) } {
    choices = if rng.below(8) == 0 { risky_pieces } else { busy_pieces }
    piece = choices[rng.below(choices.size)]
      .replace("HERE", "{recipe.count("\n") + 1}")
      .replace("P", "p{rng.below(pot_count)}")
      .replace("Q", "p{rng.below(pot_count)}")
      .replace("N", "{1 + rng.below(4)}")

    recipe.add("{piece}\n")
  }

  recipe
}

const growing_pieces: List<Text> = [
  "a += N",
  "a += N\na -= N",
  "taste a\na = seen + N",
  "taste a",
  "need a != N",
  "need a != M",
  "await a != N",
]

// Returns a level whose cooks all add to one empty pot, and mostly share a recipe. It can often be
// ruined in several ways that take about as many moves.
fn crowded_level(edit rng: random.Rng) -> Level {
  var source = "pot a 0\nruined if a = {2 + rng.below(14)}\n"
  for cooks in [["Ada", "Ada Bo", "Ada Bo Cy"][rng.below(3)], ["Di", "Di Ed"][rng.below(2)]] {
    source.add("cook {cooks}\n")
    for _ in 0..1 + rng.below(4) {
      piece = growing_pieces[rng.below(growing_pieces.size)]
      source.add(
        piece.replace("N", "{1 + rng.below(4)}").replace("M", "{4 + rng.below(12)}") + "\n"
      )
    }
  }

  parser.parse(source)
}

// HERE is the piece's first step, and ANY is any step of the recipe.
const spinning_pieces: List<Text> = [
  "P = 1\ntaste Q\nif seen = 1 go to HERE\nP = 0",
  "P = 1\ntaste Q\nif seen = 1 go to HERE\nP = 0",
  "P = 2\nP = 0",
  "taste P\nif seen = N go to HERE",
  "taste P\nQ = seen\nif seen = N go to HERE",
  "grab P\ntaste Q\ndrop P\nif seen = N go to HERE",
  "await P != N\ntaste Q\nif seen > 0 go to HERE",
  "need P != N\ntaste Q\nif seen > 0 go to HERE",
  "if seen = N go to HERE",
  "if seen = N go to ANY",
  "taste P",
  "P = N",
]

const odd_pieces: List<Text> = [
  "go to ANY",
  "go to ANY",
  "if seen < N go to ANY",
  "if seen = N stop",
  "P += 0",
  "P -= 1",
  "P = seen - 1",
  "if seen > 1 stop\nP = seen + 1",
  "grab P",
  "drop P",
  "await P = N",
]

// Returns a level of up to three cooks who wait in loops, and often share a recipe.
fn spinning_level(edit rng: random.Rng) -> Level {
  var source = "pot a 0\npot b 0\ntool a\ntool b\nruined if a = 2 and b = {1 + rng.below(3)}\n"
  teams = ["Ada", "Ada,Bo", "Ada,Bo", "Ada Bo", "Ada Bo,Cy", "Ada,Bo,Cy"][rng.below(6)]
  for cooks in teams.split(',') {
    var recipe = ""
    for _ in 0..1 + rng.below(3) {
      choices = if rng.below(5) == 0 { odd_pieces } else { spinning_pieces }
      (first, second) = if rng.below(2) == 0 { ("b", "a") } else { ("a", "b") }
      piece = choices[rng.below(choices.size)]
        .replace("HERE", "{recipe.count("\n") + 1}")
        .replace(" N", " {1 + rng.below(2)}")
        .replace("P", first)
        .replace("Q", second)

      recipe.add("{piece}\n")
    }

    source.add("cook {cooks}\n{recipe.replace("ANY", "{1 + rng.below(recipe.count("\n"))}")}")
  }

  parser.parse(source)
}

// Most cooks get a stretch. It's often the same as the last cook's, so that teams stay alike.
fn with_random_hat(level: Level, edit rng: random.Rng) -> Level {
  var hat = Hat {}
  for cook, recipe in level.recipes {
    size = recipe.steps.size
    if size == 0 or rng.below(6) == 0 { continue }
    (a, b) = (u8(rng.below(size)), u8(rng.below(size)))
    hat.stretches[cook] = match rng.below(4) {
      0 => Stretch { first: 0, last: u8(size - 1) }
      1 | 2 if cook > 0 and hat.stretches[cook - 1] is some(same) and same.last < size => same
      else => Stretch { first: min(a, b), last: max(a, b) }
    }
  }

  Level { ..level, hat }
}
