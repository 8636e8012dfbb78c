import random
import ./kitchen { Kitchen }
import ./layout { Room }
import ./parser
import ./random_levels { each_level }

// Walks some kitchens at random, as Kitchens and packed in a block, and expects the same of both.
fn compare_walk<n>(level: Level, layout: Layout, edit rng: random.Rng) {
  machine = Machine.new(level, layout)
  var kitchens = List.filled(1 + rng.below(12), Kitchen.new(level)), block = Block.new<n>()
  for _ in 0..30 {
    kitchens.retain(kitchen => layout.pack<n>(kitchen) is not none)
    packed = kitchens.filter_map(kitchen => layout.pack<n>(kitchen))
    block.fill(packed)
    machine.mark_ready(edit block)
    expect machine.find_broken_rule(edit block)
      == kitchens.find_where(kitchen => breaks_a_rule(kitchen, level))

    var moves = List<(Kitchen, [u64; n], CookId)>()
    for at, kitchen in kitchens {
      ready = kitchen.ready_cooks(level)
      expect block.kitchen(at) == with_marks(packed[at], ready)
      if ready == 0 {
        is_ruined = breaks_a_rule(kitchen, level) or machine.ends_badly(packed[at])
        expect is_ruined == (kitchen.outcome(level) is :ruined(_))
        continue
      }

      var cook = CookId(rng.below(max_cooks))
      while ready & bit(cook) == 0 { cook = CookId(rng.below(max_cooks)) }
      moves.push((kitchen, with_marks(packed[at], cook), cook))
    }

    block.fill(moves.map(move => move.1))
    machine.advance(edit block)
    kitchens.clear()
    for at, (before, given, cook) in moves {
      var kitchen = before
      if not kitchen.can_move(level, cook) { panic("the cook was ready") }
      if kitchen.advance(level, cook) is not none {
        expect block.kitchen(at) == given and machine.trouble(given, cook) == :mishap
      } else if layout.pack<n>(kitchen) is some(expected) {
        free = if kitchen.can_move(level, cook) { bit(cook) } else { kitchen.ready_cooks(level) }
        expect block.kitchen(at) == with_marks(expected, free | new_bit)
      } else {
        expect block.kitchen(at) == given
          and machine.trouble(given, cook) is :outgrew(pot)
          and kitchen.pots[pot] > layout.pots[pot].largest()
      }

      kitchens.push(kitchen)
    }
  }
}

fn breaks_a_rule(kitchen: Kitchen, level: Level) -> Bool {
  level.rules.any(rule => {
    rule.timing is :at_any_time
      and rule.conditions.all(each => each.test.passes(kitchen.pots[each.pot]))
  })
}

test "a packed kitchen does what a Kitchen does" (seed: u64) {
  var rng = random.new(seed)
  level = each_level([:busy], edit rng)
  for words in [1, 2, 4] {
    layout = Layout.new(level, Room { words })
    match layout.words {
      1 => compare_walk<1>(level, layout, edit rng)
      2 => compare_walk<2>(level, layout, edit rng)
      else => compare_walk<4>(level, layout, edit rng)
    }
  }
}

test "outgrowing a field isn't boiling over" {
  recipe = "cook Ada Bo Cy Di Ed\ntaste a\nb = seen\na += 100\nb += 1\ngo to 1"
  level = parser.parse("pot a 0\npot b 0\n{recipe}")
  var rng = random.new(1)
  for _ in 0..10 {
    compare_walk<1>(level, Layout.new(level, Room {}), edit rng)
    compare_walk<2>(level, Layout.new(level, Room { words: 2 }), edit rng)
  }
}
