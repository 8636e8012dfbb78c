// The audit's claims would let it rule out nothing. These check that it rules out all that it can.
import random
import ./model { Model }
import ./parser
import ./random_levels { bare_level }

const plenty = 1_000_000

fn new_game(source: Str) -> Game { Game.new(parser.parse(source)) }

test "with no goal, it stops at the cheapest of all interleavings" (seed: u64) {
  var rng = random.new(seed)
  level = bare_level(:tiny, edit rng)
  expect audit(Game.new(level), none, plenty)
    == match model.cheapest_of_all(level, Model.new(level)) {
      some(par) => :none_below(Size(par))
      none => :safe
    }
}

test "it stops at its goal, at a disaster or past its budget" {
  start = new_game("pot salt 0\nruined if salt = 3\ncook Ada Bo Cy\nsalt += 1\nsalt -= 1")
  expect audit(start, 0, plenty) == :none_below(0)
  expect audit(start, 1, plenty) == :none_below(1)
  expect audit(start, 3, plenty) == :none_below(2)
  expect audit(start, 3, 1) == :none_below(0)
}

test "it ends when cooks loop forever, and sees a dinner that's ruined before it starts" {
  expect audit(new_game("pot a 0\ncook Ada Bo\na = 1\na = 0\ngo to 1"), none, plenty) == :safe
  expect audit(new_game("cook Ada Bo\ngo to 1"), none, plenty) == :none_below(0)
  expect audit(new_game("tool t\npot a 0\ncook Ada\nawait a > 0"), none, 1) == :none_below(0)
}

test "partway through a game, it stops at the cheapest ruin from there" (seed: u64) {
  var rng = random.new(seed)
  level = bare_level(:tiny, edit rng)
  opening = model.random_opening(level, 6, edit rng)
  cheapest = model.cheapest_of_all(level, Model.after(level, opening))
  expect audit(Game.replay(level, opening), none, plenty) == match cheapest {
    some(interruptions) => :none_below(Size(interruptions))
    none => :safe
  }
}
