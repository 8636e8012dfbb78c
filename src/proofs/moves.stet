// That running a cook's compiled step makes the move that the rules give.
part of machine

spec fn target_part(cook: CookId, action: Action) -> Part? {
  match action {
    :look(_) => :memory(cook)
    :add(pot, _) | :set(pot, _) | :set_from_memory(pot, _) => :pot(pot)
    :grab(tool) | :put_back(tool) => :tool(tool)
    :wait(_) | :need(_) | :jump(_, _) => none
  }
}

spec fn target_field(layout: Layout, cook: CookId, action: Action) -> Field {
  if target_part(cook, action) is some(part) { layout.field(part) } else { Field {} }
}

// The step writes the value that the rules give, unless it goes wrong or that has no room.
proof fn writes_the_right_value(
  level: Level,
  layout: Layout,
  words: [u64],
  kitchen: Kitchen,
  cook: CookId,
  op: Op,
) {
  require layout.is_sound(), layout.is_packing(words, kitchen), kitchen.is_ready(level, cook)

  spec action = kitchen.action_of(level, cook)

  require is_op(op, layout, cook, place_of(kitchen, cook), action)

  spec next = kitchen.after(level, cook)
  spec is_possible = can_follow(level, layout, kitchen, cook)
  claim if action is :jump(some(test), _) {
    is_possible and is_passed(words, op) == is_true_of(test, kitchen.cooks[cook].memory)
  } else {
    is_passed(words, op) == is_possible
  }

  claim if is_possible { names(target_of(op), target_field(layout, cook, action)) }
  claim if is_possible and target_part(cook, action) is some(part) {
    layout.agrees(next, part, written(words, op))
  }

  memory = layout.cooks[cook].memory
  layout.has_part(words, kitchen, :memory(cook))
  prove every pot: PotId { kitchen.pots[pot] <= layout.pots[pot].mask() } by {
    layout.has_part(words, kitchen, :pot(pot))
  }

  if action is :look(pot) {
    layout.has_part(words, kitchen, :pot(pot))
    assigns_the_sum(words, op, memory, layout.pots[pot], 0)
  } else if action is :add(pot, change) {
    layout.has_part(words, kitchen, :pot(pot))
    assigns_the_sum(words, op, layout.pots[pot], layout.pots[pot], change)
  } else if action is :set_from_memory(pot, change) {
    assigns_the_sum(words, op, layout.pots[pot], memory, change)
  } else if action is :set(pot, amount) {
    assigns_the_sum(words, op, layout.pots[pot], Field {}, amount)
  } else if action is :grab(tool) {
    assigns_the_sum(words, op, layout.tools[tool], Field {}, 1)
    changes_one_tool(level, kitchen, cook, tool)
  } else if action is :put_back(tool) and has_member(kitchen.cooks[cook].tools, tool) {
    assigns_the_sum(words, op, layout.tools[tool], Field {}, 0)
    changes_one_tool(level, kitchen, cook, tool)
  } else if action is :need(condition) {
    tests_the_pot(layout, words, kitchen, op, condition)
    writes_nothing(op)
  } else if action is :jump(some(test), _) {
    tests_the_field(words, op, memory, test)
    writes_nothing(op)
  } else {
    ignores_the_kitchen(words, op, action is not :put_back(_))
    writes_nothing(op)
  }
}

proof fn writes_nothing(op: Op) {
  require (op >> 16) & 0xffff_ffff == 0
  claim names(target_of(op), Field {})
}

// Putting a tool back frees it, since nobody else can be holding it.
proof fn changes_one_tool(level: Level, kitchen: Kitchen, cook: CookId, tool: ToolId) {
  require kitchen.is_ready(level, cook), kitchen.mishap(level, cook) is none

  spec action = kitchen.action_of(level, cook)
  spec next = kitchen.after(level, cook)
  claim next.is_taken(tool)
    == (action == :grab(tool) or (kitchen.is_taken(tool) and action != :put_back(tool)))
}

proof fn jumps_to_the_right_place(
  level: Level,
  layout: Layout,
  words: [u64],
  kitchen: Kitchen,
  cook: CookId,
  step: CompiledStep,
  number: Size,
) {
  require layout.is_sound(), layout.is_packing(words, kitchen), kitchen.is_ready(level, cook)

  spec action = kitchen.action_of(level, cook)

  require is_op(step.op, layout, cook, place_of(kitchen, cook), action)
  require are_jumps(step.jumps, level, layout, cook, number, place_of(kitchen, cook), action)

  spec next = place_of(kitchen.after(level, cook), cook)
  claim is_made(words, step) == can_follow(level, layout, kitchen, cook)
  claim if is_made(words, step) {
    leads_to(layout.cooks[cook], number, flips_for(words, step), next)
  }

  writes_the_right_value(level, layout, words, kitchen, cook, step.op)
  if kitchen.mishap(level, cook) is none { arrives_by_the_rules(level, kitchen, cook) }
}

proof fn arrives_by_the_rules(level: Level, kitchen: Kitchen, cook: CookId) {
  require kitchen.is_ready(level, cook), kitchen.mishap(level, cook) is none

  spec next = place_of(kitchen.after(level, cook), cook)
  claim next.tools == tools_after(kitchen.cooks[cook].tools, kitchen.action_of(level, cook))
  claim next == arrival(level, cook, place_of(kitchen, cook), next.step, next.tools)
}

proof fn steps_by_the_rules(
  level: Level,
  layout: Layout,
  before: [u64],
  after: [u64],
  kitchen: Kitchen,
  cook: CookId,
  step: CompiledStep,
  position: u64,
) {
  require layout.is_sound(), layout.is_packing(before, kitchen), kitchen.is_ready(level, cook)

  spec number = Size(layout.cooks[cook].place.read(before))

  require step.is_for(level, layout, cook, number)
  require is_at(position, layout.cooks[cook].place), is_stepped(before, after, step, position)

  claim if can_follow(level, layout, kitchen, cook) {
    layout.is_packing(after, kitchen.after(level, cook))
      and after[0] & mark_bits == (before[0] & mark_bits) ^ new_bit
  } else {
    after == before
  }

  layout.has_part(before, kitchen, :place(cook))
  action = kitchen.action_of(level, cook)

  jumps_to_the_right_place(level, layout, before, kitchen, cook, step, number)
  if not is_made(before, step) {
    prove every word in 0..before.size { after[word] == before[word] }

    return
  }

  writes_the_right_value(level, layout, before, kitchen, cook, step.op)
  changes_three_parts(layout, before, after, step, position, cook, target_part(cook, action))
  prove every part: Part {
    layout.agrees(kitchen.after(level, cook), part, layout.field(part).read(after))
  }
}

// The step is the one that the kitchen's marks ask for, and the position is that cook's place.
spec fn Machine.is_next_step(self, words: [u64], step: CompiledStep, position: u64) -> Bool {
  opaque
  cook = CookId.of((words.first() else 0) & mark_bits) else return true
  place = @layout.cooks[cook].place
  words.size != @layout.words
    or (is_at(position, place) and step.is_for(@level, @layout, cook, Size(place.read(words))))
}

spec fn Machine.finds(self, words: [u64], item: u64, position: u64) -> Bool {
  if @steps.get(Int.wrap(item)) is some(step) { @is_next_step(words, step, position) } else { true }
}

proof fn finds_the_step(
  machine: Machine,
  words: [u64],
  cook: u64,
  position: u64,
  mask: u64,
  item: Int,
) {
  require words.size > 0,
    cook == words[0] & mark_bits,
    position == machine.positions >> ((cook << 3) & 63)
  require mask == ~(u64.max_value() <<% ((machine.widths >> ((cook << 3) & 63)) & 63))
  require item == Int.wrap((bits_from(words, position) & mask) *% max_cooks +% cook)
  claim if machine.steps.get(item) is some(step) { machine.is_next_step(words, step, position) }

  if machine.steps.get(item) is some(step) {
    if cook < max_cooks and words.size == machine.layout.words {
      place = machine.layout.cooks[cook].place
      prove (cook << 3) & 63 == 8 * cook
      prove mask == place.mask()
      prove machine.layout.field(:place(CookId(cook))).word < words.size
    }
  }
}

// The first word of a kitchen that has been stepped, with the marks of who may move for free.
spec fn marked(first: u64, ready: u64) -> u64 {
  if first & new_bit == 0 { return first }
  same = ready & (u64(1) <<% (first & cook_bits))
  (first & ~u64(cook_bits)) | if same != 0 { same } else { ready }
}

proof fn marks_the_free_moves(first: u64, ready: u64, cook: CookId) {
  require first & mark_bits == u64(cook) ^ new_bit, ready < new_bit
  claim marked(first, ready) ^ first <= mark_bits, marked(first, ready) & new_bit != 0
  claim every id in 0..max_cooks {
    has_bit(marked(first, ready), id)
      == (has_bit(ready, id) and (id == cook or not has_bit(ready, cook)))
  }
}

proof fn advances_by_the_rules(
  machine: Machine,
  before: [u64],
  stepped: [u64],
  after: [u64],
  kitchen: Kitchen,
  cook: CookId,
  step: CompiledStep,
  position: u64,
  ready: u64,
) {
  require machine.is_asked_to_move(before, kitchen, cook)
  require machine.is_next_step(before, step, position), is_stepped(before, stepped, step, position)
  require after.size == before.size, every word in 1..after.size { after[word] == stepped[word] }
  require after[0] == marked(stepped[0], ready), machine.are_ready_in(ready, stepped)
  claim machine.has_moved(before, after, kitchen, cook)

  steps_by_the_rules(machine.level, machine.layout, before, stepped, kitchen, cook, step, position)
  if can_follow(machine.level, machine.layout, kitchen, cook) {
    next = kitchen.after(machine.level, cook)
    prove machine.are_ready(ready, next)
    marks_the_free_moves(stepped[0], ready, cook)
    machine.layout.marks_are_not_the_kitchen(stepped, after, next)
  } else {
    prove stepped[0] & new_bit == 0
  }
}

proof fn tells_the_troubles_apart(machine: Machine, words: [u64], kitchen: Kitchen, cook: CookId) {
  require machine.is_asked_to_move(words, kitchen, cook),
    not can_follow(machine.level, machine.layout, kitchen, cook)

  spec tables = machine.cooks[cook]
  claim tables.limits.get(tables.number(words)) is some(limit)
    and if is_passed(words, limit.fits_a_pot) {
      kitchen.after(machine.level, cook).pots[limit.pot] > machine.layout.pots[limit.pot].mask()
    } else {
      kitchen.mishap(machine.level, cook) is not none
    }

  layout = machine.layout
  finds_the_place(machine.level, layout, tables, cook, words, kitchen)
  action = kitchen.action_of(machine.level, cook)
  limit = tables.limits[tables.number(words)]
  prove limit.is_for(layout, cook, action)
  prove every pot: PotId { kitchen.pots[pot] <= layout.pots[pot].mask() } by {
    layout.has_part(words, kitchen, :pot(pot))
  }

  if action is :add(pot, change) {
    layout.has_part(words, kitchen, :pot(pot))
    tests_the_range(words, limit.fits_a_pot, layout.pots[pot], -change, 255 - change)
  } else if action is :set_from_memory(_, change) {
    layout.has_part(words, kitchen, :memory(cook))
    tests_the_range(words, limit.fits_a_pot, layout.cooks[cook].memory, -change, 255 - change)
  } else {
    ignores_the_kitchen(words, limit.fits_a_pot, false)
  }
}
