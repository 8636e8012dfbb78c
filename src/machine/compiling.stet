// Makes a machine's tables from a level and a layout. This runs once for each try at a search.
part of machine

pub fn Machine.new(level: Level, layout: Layout) -> Machine {
  claim result.level == level and result.layout == layout

  if not layout.check_fields() { panic("a layout's fields never overlap") }
  Machine {
    level,
    layout,
    has_loops: level.recipes.any(recipe => recipe.has_loop()),
    has_hat: not level.hat.is_empty(),
    cooks: List.filled_by(
      level.recipes.size,
      cook => CompiledCook.new(level, layout, CookId(cook)),
    ),
    positions: byte_for_each_cook(layout.cooks.map(cook => u8(cook.place.position()))),
    widths: byte_for_each_cook(layout.cooks.map(cook => u8(cook.place.width))),
    steps: compile_steps(level, layout),
    rules_at_any_time: compile_rules(level, layout, :at_any_time),
    rules_at_the_end: compile_rules(level, layout, :at_the_end),
  }
}

fn byte_for_each_cook(bytes: [u8]) -> u64 {
  require bytes.size == max_cooks
  claim every id in 0..max_cooks { (result >> (8 * id)) & 0xff == bytes[id] }

  var word: u64 = 0
  for id in 0..max_cooks { word |= u64(bytes[id]) << (8 * id) }
  word
}

fn compile_rules(level: Level, layout: Layout, timing: Timing) -> List<List<Check>> {
  claim are_rules(result, level, layout, timing)

  level.rules
    .filter(rule => rule.timing == timing)
    .map(rule => compile_rule(layout, rule.conditions))
}

fn compile_rule(layout: Layout, conditions: [Condition]) -> List<Check> {
  claim is_rule(result, layout, conditions)

  conditions.map(each => compile_test(layout.pots[each.pot], each.test))
}

fn compile_steps(level: Level, layout: Layout) -> List<CompiledStep> {
  claim are_steps(result, level, layout)

  numbers = layout.cooks.map(cook => number_places(cook.places))
  most_places = layout.cooks.map(cook => cook.places.size).max() else 0
  List.filled_by(most_places * max_cooks, item => {
    cook = CookId(item % max_cooks)
    compile_step(level, layout, cook, item / max_cooks, numbers[cook])
  })
}

fn number_places(places: [Place]) -> Map<Place, Size> {
  claim are_numbers(result, places)

  var numbers = Map<Place, Size>()
  for number, place in places { numbers[place] = number }

  numbers
}

fn compile_step(
  level: Level,
  layout: Layout,
  cook: CookId,
  number: Size,
  numbers: Map<Place, Size>,
) -> CompiledStep {
  proved require are_numbers(numbers, layout.cooks[cook].places)
  claim result.is_for(level, layout, cook, number)

  place = layout.cooks[cook].places.get(number) else return CompiledStep {}
  action = action_at(level, cook, place) else return CompiledStep {}
  next = place.next(level, cook, action)
  passed = flips_to(layout.cooks[cook], number, next[0], numbers)
  jumps = if next.get(1) is some(other) {
    passed | (flips_to(layout.cooks[cook], number, other, numbers) << 32)
  } else {
    passed | must_pass
  }

  CompiledStep { op: compile_op(layout, cook, place, action), jumps }
}

fn flips_to(cook: CookLayout, number: Size, next: Place, numbers: Map<Place, Size>) -> u64 {
  proved require are_numbers(numbers, cook.places)
  claim leads_to(cook, number, result, next) and result < 1 << 31

  flips = u64(number) ^ u64(numbers.get(next) else panic("every place has a number"))
  if flips > cook.place.largest() { panic("every number fits in its field") }
  flips
}

fn CompiledCook.new(level: Level, layout: Layout, id: CookId) -> CompiledCook {
  claim result.is_for(level, layout, id)

  CookLayout { places, place, .. } = layout.cooks[id]
  actions = places.map(each => action_at(level, id, each))
  working = actions.find_where(action => action is none) else actions.size
  if actions[working..].any(action => action is not none) { panic("places are in order of step") }
  CompiledCook {
    position: u64(place.position()),
    mask: u64(place.largest()),
    working: u64(working),
    may_wait: actions.any(action => action is some(:grab(_) | :wait(_))),
    gates: actions.map(action => compile_gate(layout, action)),
    limits: actions.map(action => compile_limit(layout, id, action)),
  }
}

fn action_at(level: Level, cook: CookId, place: Place) -> Action? {
  claim result == planned(level, cook, place)

  recipe = try level.recipes.get(cook)
  step = try recipe.steps.get(place.step)
  step.action
}

fn compile_gate(layout: Layout, next: Action?) -> Check {
  claim is_gate(result, layout, next)

  action = next else return constant(false)
  match action {
    :grab(tool) => between(layout.tools[tool], 0, 0)
    :wait(condition) => compile_test(layout.pots[condition.pot], condition.test)
    else => constant(true)
  }
}

fn compile_op(layout: Layout, cook: CookId, place: Place, action: Action) -> Op {
  require has_bits_for(layout, cook, action)
  claim is_op(result, layout, cook, place, action)

  memory = layout.cooks[cook].memory
  match action {
    :look(pot) => assignment(memory, layout.pots[pot], 0)
    :add(pot, change) => assignment(layout.pots[pot], layout.pots[pot], change)
    :set_from_memory(pot, change) => assignment(layout.pots[pot], memory, change)
    :set(pot, amount) => assignment(layout.pots[pot], Field {}, amount)
    :grab(tool) => assignment(layout.tools[tool], Field {}, 1)
    :put_back(tool) if place.tools & bit(tool) == 0 => constant(false)
    :put_back(tool) => assignment(layout.tools[tool], Field {}, 0)
    :need(condition) => compile_test(layout.pots[condition.pot], condition.test)
    :jump(some(test), _) => compile_test(memory, test)
    :wait(_) | :jump(none, _) => constant(true)
  }
}

// Only a sum may outgrow its field.
fn has_bits_for(layout: Layout, cook: CookId, action: Action) -> Bool {
  match action {
    :look(pot) => layout.pots[pot].largest() <= layout.cooks[cook].memory.largest()
    :set(pot, amount) => amount <= layout.pots[pot].largest()
    :grab(tool) => layout.tools[tool].largest() >= 1
    else => true
  }
}

fn compile_limit(layout: Layout, cook: CookId, next: Action?) -> Limit {
  require if next is some(action) { has_bits_for(layout, cook, action) }
  claim result.is_for(layout, cook, next)

  action = next else return Limit {}
  match action {
    :add(pot, change) => Limit { pot, fits_a_pot: between(layout.pots[pot], -change, 255 - change) }
    :set_from_memory(pot, change) => Limit {
      pot,
      fits_a_pot: between(layout.cooks[cook].memory, -change, 255 - change),
    }
    else => Limit {}
  }
}

fn check(field: Field, start: Int, size: Int) -> Check {
  require field.width <= 8, 0 <= start <= 255, 1 <= size <= 256
  claim only_reads(result, field) and result >> 56 == start and (result >> 48) & 0xff == size - 1

  u64(field.position() | (field.largest() << 8)) | (u64((start << 8) | (size - 1)) << 48)
}

// Both ends are included, and either may be outside what a field can hold.
fn between(field: Field, low: Int, high: Int) -> Check {
  claim is_between(result, field, low, high)

  (first, last) = (max(low, 0), min(high, 255))
  if first > last { constant(false) } else { check(field, first, last - first + 1) }
}

fn constant(passing: Bool) -> Check {
  claim is_constant(result, passing)

  check(Field {}, Int(not passing), 1)
}

fn compile_test(field: Field, test: Test) -> Check {
  claim is_test(result, field, test)

  amount = Int(test.amount)
  match test.comparison {
    :equal => between(field, amount, amount)
    :less => between(field, 0, amount - 1)
    :greater => between(field, amount + 1, 255)
    :unequal => check(field, (amount + 1) % 256, 255)
  }
}

// Sets `to` to `from` plus the change, and checks that the sum fits there.
fn assignment(to: Field, from: Field, change: i16) -> Op {
  require to.width <= 8
  claim is_assignment(result, to, from, change)

  test = between(from, -Int(change), to.largest() - change)
  with_target(test, u8(to.position()), u8(to.largest()), u16(max(change, 0)))
}

fn with_target(test: Check, position: u8, mask: u8, base: u16) -> Op {
  proved require (test >> 16) & 0xffff_ffff == 0
  claim result & 0xffff_0000_0000_ffff == test and mask_of(target_of(result)) == mask
  claim (target_of(result) >> 6) & 3 == position >> 6 and target_of(result) & 63 == position & 63
  claim base > 255 or (result >> 32) & 0xff == base

  test | (u64(position) << 16) | (u64(mask) << 24) | (u64(base) << 32)
}
