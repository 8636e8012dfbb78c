import random
import ./hat { Hat, Stretch }
import ./level { CookId }
import ./menu
import ./parser
import ./random_levels { bare_level }

fn widths_of(source: Str, room: Room = Room {}) -> List<Int> {
  level = parser.parse(source)
  Layout.new(level, room).pots[..level.pots.size].map(field => field.width)
}

test "each built-in level fits in one word" {
  for course in menu.courses() { expect Layout.new(course.level, Room {}).words == 1 }
}

test "a pot gets only the bits that it could use" {
  expect widths_of("pot a 0\npot b 0\npot c 9\ncook Ada Bo\nb = 3\nc -= 1") == [0, 2, 4]
  expect widths_of("pot a 1\ncook Ada Bo\na += 3") == [3]
  expect widths_of("pot a 1\ncook Ada\na += 1\ngo to 1") == [8]
}

test "pots share a word's spare bits, unless they're given more room" {
  source = "pot a 0\npot b 0\ncook Ada Bo Cy Di Ed\ntaste a\nb = seen\na += 1\nb += 1\ngo to 1"
  expect widths_of(source) == [6, 7]
  expect widths_of(source, Room { widths: [7, 0, 0, 0, 0, 0, 0, 0] }) == [7, 1]
  expect widths_of(source, Room { words: 2 }) == [8, 8]
}

test "a cook who may skip any grab has a place for each set of tools, and still fits" {
  var source = "", recipe = "cook Ada Bo Cy Di Ed\n"
  for id in 0..8 {
    source.add("pot p{id} 255\ntool t{id}\n")
    recipe.add("taste p{id}\nif seen = 0 go to {3 * id + 4}\ngrab t{id}\n")
  }

  layout = Layout.new(parser.parse(source + recipe + "taste p0\n".repeat(231)), Room {})
  expect layout.words == 4 and layout.cooks[0].record.width == 24
}

test "a cook who may jump in under the hat has more places, and still fits" {
  var source = "", recipe = "cook Ada Bo Cy Di Ed\n"
  for id in 0..8 {
    source.add("pot p{id} 255\ntool t{id}\n")
    recipe.add("taste p{id}\nif seen = 0 go to {3 * id + 4}\ngrab t{id}\n")
  }

  for step in 156..=255 { recipe.add("if seen = 1 go to {step}\n") }
  hat = Hat { stretches: [Stretch { first: 124, last: 254 }; max_cooks] }
  level = parser.parse(source + recipe + "taste p0\n".repeat(131)).with_hat(hat)
  layout = Layout.new(level, Room {})
  expect layout.words == 4 and layout.cooks[0].record.width == 25
}

test "two kitchens pack alike only if they're the same" (seed: u64) {
  var rng = random.new(seed), seen = Map<[u64; 4], Kitchen>()
  level = bare_level(:busy, edit rng)
  layout = Layout.new(level, Room { words: 4 })
  for _ in 0..10 {
    var kitchen = Kitchen.new(level)
    for _ in 0..40 {
      packed = layout.pack<4>(kitchen) else panic("four words are never outgrown")
      expect packed[0] & mark_bits == 0 and seen.get_or_insert(packed, kitchen) == kitchen
      cook = CookId(rng.below(level.recipes.size))
      if kitchen.can_move(level, cook) { _ = kitchen.advance(level, cook) }
    }
  }
}

test "the check on a layout rejects fields that overlap, or are on the marks or past the words" {
  var layout = Layout.new(parser.parse("pot a 3\npot b 3\ncook Ada\ntaste a"), Room {})
  expect layout.check_fields()
  layout.pots[1] = each(
    Field { ..layout.pots[0], shift: layout.pots[0].shift + 1 },
    layout.cooks[0].memory,
    Field { shift: mark_width - 1, width: 1 },
    Field { word: 1, width: 2 },
  )

  expect not layout.check_fields()
}
