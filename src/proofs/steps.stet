// What the bytes of a compiled step have to be.
part of machine

spec fn target_of(op: Op) -> u64 { op >> 16 }

spec fn is_assignment(op: Op, to: Field, from: Field, change: Int) -> Bool {
  names(target_of(op), to)
    and is_between(op & 0xffff_0000_0000_ffff, from, -change, to.mask() - change)
    and (change > 255 or (op >> 32) & 0xff == max(change, 0))
}

spec fn is_op(op: Op, layout: Layout, cook: CookId, place: Place, action: Action) -> Bool {
  memory = layout.cooks[cook].memory
  match action {
    :look(pot) =>
      is_assignment(op, memory, layout.pots[pot], 0) and layout.pots[pot].mask() <= memory.mask()
    :add(pot, change) => is_assignment(op, layout.pots[pot], layout.pots[pot], change)
    :set_from_memory(pot, change) => is_assignment(op, layout.pots[pot], memory, change)
    :set(pot, amount) =>
      is_assignment(op, layout.pots[pot], Field {}, amount) and amount <= layout.pots[pot].mask()
    :grab(tool) =>
      is_assignment(op, layout.tools[tool], Field {}, 1) and layout.tools[tool].mask() >= 1
    :put_back(tool) if not has_member(place.tools, tool) => is_constant(op, false)
    :put_back(tool) => is_assignment(op, layout.tools[tool], Field {}, 0)
    :need(condition) => is_test(op, layout.pots[condition.pot], condition.test)
    :jump(some(test), _) => is_test(op, memory, test)
    :wait(_) | :jump(none, _) => is_constant(op, true)
  }
}

spec fn are_numbers(numbers: Map<Place, Size>, places: [Place]) -> Bool {
  every place, number in numbers { places.get(number) == place }
}

// Flipping these bits of a place's number gives the number of that place.
spec fn leads_to(cook: CookLayout, number: Size, flips: u64, place: Place) -> Bool {
  flips <= cook.place.mask() and cook.places.get(u64(number) ^ flips) == place
}

// A cook's place once it has gone from another to this step.
spec fn arrival(level: Level, cook: CookId, from: Place, step: u8, tools: Bits) -> Place {
  wears_hat = is_under_hat(level, cook, from.step) and is_under_hat(level, cook, step)
  Place { step, tools, wears_hat }
}

spec fn tools_after(tools: Bits, action: Action) -> Bits {
  match action {
    :grab(tool) => tools | (u8(1) << tool)
    :put_back(tool) => tools & ~(u8(1) << tool)
    else => tools
  }
}

spec fn are_jumps(
  jumps: Jumps,
  level: Level,
  layout: Layout,
  cook: CookId,
  number: Size,
  place: Place,
  action: Action,
) -> Bool {
  following = u8.of(Int(place.step) + 1) else return false
  step = if action is :jump(_, to) { to } else { following }
  passed = arrival(level, cook, place, step, tools_after(place.tools, action))
  failed = arrival(level, cook, place, following, place.tools)
  leads_to(layout.cooks[cook], number, jumps & 0xffff_ffff, passed)
    and if action is :jump(some(_), _) {
      leads_to(layout.cooks[cook], number, jumps >> 32, failed)
    } else {
      jumps >> 32 >= 1 << 31
    }
}

spec fn CompiledStep.is_for(
  self,
  level: Level,
  layout: Layout,
  cook: CookId,
  number: Size,
) -> Bool {
  opaque
  place = layout.cooks[cook].places.get(number) else return true
  action = planned(level, cook, place) else return true
  is_op(@op, layout, cook, place, action)
    and are_jumps(@jumps, level, layout, cook, number, place, action)
}

spec fn are_steps(steps: [CompiledStep], level: Level, layout: Layout) -> Bool {
  every item in 0..steps.size {
    steps[item].is_for(level, layout, CookId(item % max_cooks), item / max_cooks)
  }
}

spec fn Limit.is_for(self, layout: Layout, cook: CookId, action: Action?) -> Bool {
  match action {
    some(:add(pot, change)) =>
      @pot == pot and is_between(@fits_a_pot, layout.pots[pot], -change, 255 - change)
    some(:set_from_memory(pot, change)) =>
      @pot == pot and is_between(@fits_a_pot, layout.cooks[cook].memory, -change, 255 - change)
    some(:set(pot, amount)) => is_constant(@fits_a_pot, false) and amount <= layout.pots[pot].mask()
    else => is_constant(@fits_a_pot, false)
  }
}
