// The audit's claims would let it rule out nothing. These check that it rules out all that it can.
import random
import ./model { Model }
import ./parser

const plenty = 1_000_000

test "with no goal, it stops at the cheapest of all interleavings" (seed: u64) {
  var rng = random.new(seed)
  level = model.tiny_level(edit rng)
  expect audit(level, none, plenty) == match model.cheapest_of_all(level, Model.new(level)) {
    some(par) => :none_below(Size(par))
    none => :safe
  }
}

test "it stops at its goal, at a disaster or past its budget" {
  level = parser.parse("pot salt 0\nruined if salt = 3\ncook Ada Bo Cy\nsalt += 1\nsalt -= 1")
  expect audit(level, 0, plenty) == :none_below(0)
  expect audit(level, 1, plenty) == :none_below(1)
  expect audit(level, 3, plenty) == :none_below(2)
  expect audit(level, 3, 1) == :none_below(0)
}

test "it ends when cooks loop forever, and sees a dinner that's ruined before it starts" {
  expect audit(parser.parse("pot a 0\ncook Ada Bo\na = 1\na = 0\ngo to 1"), none, plenty) == :safe
  expect audit(parser.parse("cook Ada Bo\ngo to 1"), none, plenty) == :none_below(0)
  expect audit(parser.parse("tool t\npot a 0\ncook Ada\nawait a > 0"), none, 1) == :none_below(0)
}
