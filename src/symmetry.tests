import random
import ./game { Game }
import ./layout { Room }
import ./machine { marks }
import ./parser

// Each cook reads a pot that never changes, so that its record is any one of three.
fn level_with(recipes: [Int]) -> Level {
  var source = "pot a 200\npot b 100\n"
  for cook, recipe in recipes {
    source.add("cook c{cook}\ntaste {["a", "b"][recipe]}: as c{cook} would\ntaste a\n")
  }

  parser.parse(source)
}

fn every_kitchen(level: Level) -> List<Kitchen> {
  var kitchens: List<Kitchen> = [Kitchen.new(level)]
  for cook in 0..level.recipes.size {
    for at in 0..2 * kitchens.size {
      var kitchen = kitchens[at]
      if not kitchen.can_move(level, CookId(cook)) { panic("a cook has two steps") }
      _ = kitchen.advance(level, CookId(cook))
      kitchens.push(kitchen)
    }
  }

  kitchens
}

// What's left of a kitchen once it's forgotten which cook of a team is which.
fn roster(recipes: [Int], kitchen: Kitchen, cooks: u8) -> List<(Int, u8, u8)> {
  List
    .filled_by(recipes.size, cook => (recipes[cook], kitchen.cooks[cook].step, (cooks >> cook) & 1))
    .sorted()
}

fn check_teams<n>(recipes: [Int], edit rng: random.Rng) {
  level = level_with(recipes)
  layout = Layout.new(level, Room { words: n })
  symmetry = Symmetry.new(level, layout)
  var unpacked = Map<[u64; n], Kitchen>(), counts = Map<[u64; n], Int>(), block = Block.new<n>()
  for kitchen in every_kitchen(level) {
    unpacked[layout.pack<n>(kitchen) else panic("the pots never change")] = kitchen
  }

  for packed, kitchen in unpacked {
    cooks = u8(rng.below(1 << recipes.size))
    block.fill([with_marks(packed, cooks)])
    symmetry.sort(edit block)
    sorted = with_marks(block.kitchen(0), 0)
    expect unpacked.get(sorted) is some(same)
      and roster(recipes, same, marks(block.kitchen(0))) == roster(recipes, kitchen, cooks)

    counts.increment(sorted)
  }

  expect counts.size == Set.of(unpacked.values().map(each => roster(recipes, each, 0))).size
  for sorted, count in counts { expect symmetry.weight(sorted) == count }
}

test "sorting only swaps cooks of one team, and a weight counts the kitchens that sort alike" {
  var rng = random.new(1)
  for cook_count in 1..=max_cooks {
    for choice in 0..1 << (cook_count - 1) {
      recipes = List.filled_by(cook_count, cook => (choice >> cook) & 1)
      check_teams<2>(recipes, edit rng)
      if cook_count < max_cooks { check_teams<1>(recipes, edit rng) }
    }
  }
}

test "records that differ only in their highest bit are told apart" {
  level = parser.parse("pot a 128\ncook Ada Bo\ntaste a\n{"a = 0\n".repeat(254)}")
  layout = Layout.new(level, Room {})
  packed = layout.pack<1>(Game.replay(level, [0, 0, 1, 1]).kitchen) else panic("it fits")
  mirror = layout.pack<1>(Game.replay(level, [1, 1, 0, 0]).kitchen) else panic("it fits")
  symmetry = Symmetry.new(level, layout)
  expect layout.cooks[0].record.width == 16
  expect symmetry.sorted([packed, mirror]) == [mirror, mirror] and symmetry.weight(mirror) == 2
}
