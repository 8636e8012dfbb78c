import random
import ./kitchen { Kitchen }
import ./layout { Room }
import ./model
import ./parser

// Makes random moves on a Kitchen and on its packed form, and expects the same of both.
fn compare_walk<n>(level: Level, layout: Layout, edit rng: random.Rng) {
  machine = Machine.new<n>(level, layout)
  var kitchen = Kitchen.new(level)
  var packed = layout.pack<n>(kitchen) else panic("the start always fits")
  for _ in 0..80 {
    ready = machine.ready_cooks(packed)
    expect ready == kitchen.ready_cooks(level)
    is_ruined = machine.breaks_a_rule(packed) or (ready == 0 and machine.ends_badly(packed))
    expect is_ruined == (kitchen.outcome(level) is :ruined(_))

    cook = CookId(rng.below(level.recipes.size))
    if not kitchen.can_move(level, cook) { continue }
    next = machine.advance(packed, cook)
    if kitchen.advance(level, cook) is not none {
      expect marks(next) == 0 and machine.trouble(packed, cook) == :mishap
    } else if layout.pack<n>(kitchen) is some(expected) {
      expect next == with_marks(expected, bit(cook))
      packed = next
    } else {
      expect marks(next) == 0
        and machine.trouble(packed, cook) is :outgrew(pot)
        and kitchen.pots[pot] > layout.pots[pot].largest()

      return
    }
  }
}

test "a packed kitchen does what a Kitchen does" (seed: u64) {
  var rng = random.new(seed)
  level = model.busy_level(edit rng)
  for words in [1, 2, 4] {
    layout = Layout.new(level, Room { words })
    match layout.words {
      1 => compare_walk<1>(level, layout, edit rng)
      2 => compare_walk<2>(level, layout, edit rng)
      else => compare_walk<4>(level, layout, edit rng)
    }
  }
}

test "outgrowing a field isn't boiling over" {
  recipe = "cook Ada Bo Cy Di Ed\ntaste a\nb = seen\na += 100\nb += 1\ngo to 1"
  level = parser.parse("pot a 0\npot b 0\n{recipe}")
  var rng = random.new(1)
  for _ in 0..10 {
    compare_walk<1>(level, Layout.new(level, Room {}), edit rng)
    compare_walk<2>(level, Layout.new(level, Room { words: 2 }), edit rng)
  }
}
