// That the machine's tables say who can move.
part of machine

spec fn planned(level: Level, cook: CookId, place: Place) -> Action? {
  if cook < level.recipes.size and place.step < level.recipes[cook].steps.size {
    level.recipes[cook].steps[place.step].action
  } else {
    none
  }
}

spec fn is_gate(gate: Check, layout: Layout, action: Action?) -> Bool {
  match action {
    none => is_constant(gate, false)
    some(:grab(tool)) => is_between(gate, layout.tools[tool], 0, 0)
    some(:wait(condition)) => is_test(gate, layout.pots[condition.pot], condition.test)
    else => is_constant(gate, true)
  }
}

spec fn CompiledCook.is_for(self, level: Level, layout: Layout, id: CookId) -> Bool {
  CookLayout { places, place, .. } = layout.cooks[id]
  is_at(@position, place)
    and @position < 256
    and @mask == place.mask()
    and @working <= places.size
    and @gates.size == places.size
    and @limits.size == places.size
    and every number in 0..places.size {
      (number < @working) == (planned(level, id, places[number]) is not none)
        and is_gate(@gates[number], layout, planned(level, id, places[number]))
        and @limits[number].is_for(layout, id, planned(level, id, places[number]))
        and (@may_wait or planned(level, id, places[number]) is not some(:grab(_) | :wait(_)))
    }
}

spec fn CompiledCook.number(self, words: [u64]) -> u64 { bits_from(words, @position) & @mask }

spec fn CompiledCook.may_go(self, words: [u64]) -> Bool {
  opaque
  if not @may_wait { return @number(words) < @working }
  @gates.get(Int.wrap(@number(words))) is some(gate) and is_passed(words, gate)
}

// The set of those among the first few cooks whose tables let them move, but for the hat.
spec fn Machine.going(self, words: [u64], count: Int) -> u64 {
  require 0 <= count <= @cooks.size

  if count == 0 { return 0 }
  @going(words, count - 1) | if @cooks[count - 1].may_go(words) { u64(1) << (count - 1) } else { 0 }
}

// The words have the cook's place, and so its next action.
proof fn finds_the_place(
  level: Level,
  layout: Layout,
  cook: CompiledCook,
  id: CookId,
  words: [u64],
  kitchen: Kitchen,
) {
  require layout.is_sound(), layout.is_packing(words, kitchen), cook.is_for(level, layout, id)

  spec number = cook.number(words)
  claim number == layout.cooks[id].place.read(words) and number < layout.cooks[id].places.size
  claim if kitchen.has_work(level, id) {
    planned(level, id, layout.cooks[id].places[number]) == kitchen.action_of(level, id)
  } else {
    planned(level, id, layout.cooks[id].places[number]) is none
  }

  claim (number < cook.working) == kitchen.has_work(level, id)

  layout.has_part(words, kitchen, :place(id))
}

proof fn tests_the_pot(
  layout: Layout,
  words: [u64],
  kitchen: Kitchen,
  given: Check,
  condition: Condition,
) {
  require layout.is_sound(), layout.is_packing(words, kitchen)
  require is_test(given, layout.pots[condition.pot], condition.test)
  claim is_passed(words, given) == kitchen.satisfies(condition)

  layout.has_part(words, kitchen, :pot(condition.pot))
  tests_the_field(words, given, layout.pots[condition.pot], condition.test)
}

proof fn goes_when_ready(
  level: Level,
  layout: Layout,
  cook: CompiledCook,
  id: CookId,
  words: [u64],
  kitchen: Kitchen,
) {
  require layout.is_sound(), layout.is_packing(words, kitchen), cook.is_for(level, layout, id)
  claim cook.may_go(words) == kitchen.is_ready_but_for_hat(level, id)
  claim cook.gates.get(cook.number(words)) is some(found)
    and is_passed(words, found) == kitchen.is_ready_but_for_hat(level, id)

  finds_the_place(level, layout, cook, id, words, kitchen)
  gate = cook.gates[cook.number(words)]
  action = planned(level, id, layout.cooks[id].places[cook.number(words)])
  prove is_gate(gate, layout, action)
  if action is some(:grab(tool)) {
    layout.has_part(words, kitchen, :tool(tool))
  } else if action is some(:wait(condition)) {
    tests_the_pot(layout, words, kitchen, gate, condition)
  }
}

proof fn finds_who_is_ready(machine: Machine, words: [u64], kitchen: Kitchen, count: Int) {
  require machine.layout.is_packing(words, kitchen), 0 <= count <= machine.cooks.size
  claim machine.going(words, count) < 1 << count
  claim every id in 0..max_cooks {
    has_bit(machine.going(words, count), id)
      == (id < count and kitchen.is_ready_but_for_hat(machine.level, CookId(id)))
  }

  if count > 0 {
    finds_who_is_ready(machine, words, kitchen, count - 1)
    goes_when_ready(
      machine.level,
      machine.layout,
      machine.cooks[count - 1],
      CookId(count - 1),
      words,
      kitchen,
    )
  }
}

// The cooks in this set are exactly those who can move in the kitchen that the words hold.
spec fn Machine.are_ready_in(self, cooks: u64, words: [u64]) -> Bool {
  opaque
  every kitchen: Kitchen {
    if @layout.is_packing(words, kitchen) { @are_ready(cooks, kitchen) }
  }
}

// And these are exactly those who wait for the hat there.
spec fn Machine.are_held_back_in(self, cooks: u64, words: [u64]) -> Bool {
  every kitchen: Kitchen {
    if @layout.is_packing(words, kitchen) {
      every id in 0..max_cooks {
        has_bit(cooks, id) == kitchen.waits_for_hat(@level, CookId(id))
      }
    }
  }
}

proof fn the_rest_are_ready(machine: Machine, words: [u64], waiting: u64) {
  require machine.are_held_back_in(waiting, words)

  spec going = machine.going(words, machine.cooks.size)
  claim machine.are_ready_in(going & ~waiting, words)

  prove every kitchen: Kitchen {
    if machine.layout.is_packing(words, kitchen) { machine.are_ready(going & ~waiting, kitchen) }
  } by {
    finds_who_is_ready(machine, words, kitchen, machine.cooks.size)
  }
}

proof fn marking_keeps_the_kitchen(
  machine: Machine,
  before: [u64],
  after: [u64],
  kitchen: Kitchen,
  ready: u64,
) {
  require machine.layout.is_packing(before, kitchen), after.size == before.size, before.size > 0
  require after[0] == (before[0] & ~u64(cook_bits)) | ready, machine.are_ready_in(ready, before)
  require every word in 1..before.size { after[word] == before[word] }
  claim machine.layout.is_packing(after, kitchen)
    and machine.are_ready(after[0] & cook_bits, kitchen)

  machine.layout.marks_are_not_the_kitchen(before, after, kitchen)
}
