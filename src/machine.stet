// A level compiled for the search. It does what kitchen.stet does, but to packed kitchens, and
// every kind of step is the same few instructions with different numbers, so there's no branch on
// the kind for the processor to guess.
import ./kitchen { Bits, bit }
import ./layout { Field, Layout, Place, mark_bits }
import ./level { Action, CookId, Level, PotId, Test, Timing, max_cooks }

pub inline fn marks<n>(kitchen: [u64; n]) -> Bits { Bits(kitchen[0] & mark_bits) }

pub inline fn with_marks<n>(kitchen: [u64; n], cooks: Bits) -> [u64; n] {
  var marked = kitchen
  marked[0] = (marked[0] & ~mark_bits) | u64(cooks)
  marked
}

// Returns one field, still in its position in its word.
inline fn pick<n>(kitchen: [u64; n], mask: [u64; n]) -> u64 {
  var bits: u64 = 0
  for word in 0..n { bits |= kitchen[word] & mask[word] }
  bits
}

// Tests whether a field is in a range, which may wrap around.
pub data Check<n> { mask: [u64; n], low: u64, span: u64 }

inline fn Check.offset<n>(self, kitchen: [u64; n]) -> u64 { pick(kitchen, @mask) -% @low }

pub inline fn Check.passes<n>(self, kitchen: [u64; n]) -> Bool { @offset(kitchen) < @span }

// Both ends are included, and either may be outside what the field can hold.
fn between<n>(field: Field, low: Int, high: Int) -> Check<n> {
  (first, last) = (max(low, 0), min(high, field.largest()))
  if first > last { return constant<n>(false) }
  Check {
    mask: field.mask<n>(),
    low: u64(first) << field.shift,
    span: (u64(last - first) << field.shift) + 1,
  }
}

fn constant<n>(passes: Bool) -> Check<n> { Check { mask: [0; n], low: 0, span: u64(Int(passes)) } }

fn compile_test<n>(field: Field, test: Test) -> Check<n> {
  amount = Int(test.amount)
  match test.comparison {
    :equal => between<n>(field, amount, amount)
    :less => between<n>(field, 0, amount - 1)
    :greater => between<n>(field, amount + 1, 255)
    :unequal if amount > field.largest() => constant<n>(true)
    :unequal => Check {
      mask: field.mask<n>(),
      low: (u64(amount) << field.shift) + 1,
      span: u64.max_value(),
    }
  }
}

type Shift = u8 where it < 64

// A step checks one field, copies that field's offset in the range over `target`, and then adds one
// of `changes`, which is the second if the check passed. A change moves the cook on, and marks it.
data Op<n> {
  check: Check<n>,
  rotation: Shift = 0,
  target: [u64; n] = [0; n],
  changes: [[u64; n]; 2] = [[0; n]; 2],
}

// Finds a cook's place in the machine's tables.
data Locator<n> { mask: [u64; n], shift: Shift, first: u32 }

// A step that can't be made either ruins dinner, or needs more bits than the layout gave a pot.
pub type Trouble = mishap | outgrew(PotId)

// What's seldom needed about a place. If a step fails its check and passes `fits_a_pot`, it has
// only outgrown the field of `pot`.
data Details<n> { is_finished: Bool, pot: PotId, fits_a_pot: Check<n> }

pub type Machine<n> {
  pub readonly layout: Layout,
  locators: [Locator<n>; max_cooks],
  gates: List<Check<n>> = [],  // Whether a cook in each place can move.
  ops: List<Op<n>> = [],
  details: List<Details<n>> = [],
  pub readonly rules_at_any_time: List<List<Check<n>>>,
  rules_at_the_end: List<List<Check<n>>>,
}

// Makes a cook's move, and marks just that cook. If it marks nobody, the result is no kitchen, and
// `trouble` says why.
pub inline fn Machine.advance<n>(self, kitchen: [u64; n], cook: CookId) -> [u64; n] {
  op = @ops[@place(kitchen, cook)]
  offset = op.check.offset(kitchen)
  copied = offset.rotate_left(op.rotation)
  change = op.changes[Int(offset < op.check.span)]
  var next = kitchen
  for word in 0..n { next[word] ^= (next[word] ^ copied) & op.target[word] }
  next[0] &= ~mark_bits
  for word in 0..n { next[word] = next[word] +% change[word] }
  next
}

pub fn Machine.trouble<n>(self, kitchen: [u64; n], cook: CookId) -> Trouble {
  details = @details[@place(kitchen, cook)]
  if details.fits_a_pot.passes(kitchen) { :outgrew(details.pot) } else { :mishap }
}

pub inline fn Machine.can_move<n>(self, kitchen: [u64; n], cook: CookId) -> Bool {
  @gates[@place(kitchen, cook)].passes(kitchen)
}

pub inline fn Machine.ready_cooks<n>(self, kitchen: [u64; n]) -> Bits {
  var ready: Bits = 0
  for cook in 0..max_cooks { ready |= u8(Int(@can_move(kitchen, CookId(cook)))) << cook }
  ready
}

pub inline fn Machine.breaks_a_rule<n>(self, kitchen: [u64; n]) -> Bool {
  breaks_any(@rules_at_any_time, kitchen)
}

// For a kitchen where nobody can move: is it a deadlock, or does it break a rule for the end?
pub fn Machine.ends_badly<n>(self, kitchen: [u64; n]) -> Bool {
  for cook in 0..max_cooks {
    if not @details[@place(kitchen, CookId(cook))].is_finished { return true }
  }

  breaks_any(@rules_at_the_end, kitchen)
}

inline fn breaks_any<n>(rules: [List<Check<n>>], kitchen: [u64; n]) -> Bool {
  rules.any(rule => rule.all(check => check.passes(kitchen)))
}

inline fn Machine.place<n>(self, kitchen: [u64; n], cook: CookId) -> Int {
  locator = @locators[cook]
  Int(locator.first) + Int(u32.wrap(pick(kitchen, locator.mask) >> locator.shift))
}

pub fn Machine.new<n>(level: Level, layout: Layout) -> Machine<n> {
  require n == layout.words

  var machine = Machine<n> {
    layout,
    locators: [Locator<n> { mask: [0; n], shift: 0, first: 0 }; max_cooks],
    rules_at_any_time: compile_rules<n>(level, layout, :at_any_time),
    rules_at_the_end: compile_rules<n>(level, layout, :at_the_end),
  }

  for cook in 0..max_cooks {
    steps = level.recipes.get(cook).map(recipe => recipe.steps.map(step => step.action)) else []
    machine.add_cook(CookId(cook), steps)
  }

  machine
}

fn compile_rules<n>(level: Level, layout: Layout, timing: Timing) -> List<List<Check<n>>> {
  level.rules.filter_map(rule => {
    if rule.timing != timing { return none }
    rule.conditions.map(each => compile_test<n>(layout.pots[each.pot], each.test))
  })
}

fn Machine.add_cook<n>(edit self, cook: CookId, actions: [Action]) {
  var numbers = Map<Place, Int>()
  for number, place in @layout.cooks[cook].places { numbers[place] = number }
  field = @layout.cooks[cook].place()
  @locators[cook] = Locator {
    mask: field.mask<n>(),
    shift: Shift(field.shift),
    first: u32(@ops.size),
  }

  for place in @layout.cooks[cook].places {
    action = actions.get(place.step).map(each => each)
    @gates.push(compile_gate<n>(@layout, action))
    @details.push(compile_details<n>(@layout, cook, action))
    @ops.push(match action {
      some(given) => compile_op<n>(@layout, cook, place, numbers, given)
      none => Op<n> { check: constant<n>(false) }
    })
  }
}

fn compile_gate<n>(layout: Layout, action: Action?) -> Check<n> {
  match action {
    none => constant<n>(false)
    some(:grab(tool)) => Check { mask: layout.tools_in_use.holding<n>(bit(tool)), low: 0, span: 1 }
    some(:wait(condition)) => compile_test<n>(layout.pots[condition.pot], condition.test)
    else => constant<n>(true)
  }
}

fn compile_details<n>(layout: Layout, cook: CookId, action: Action?) -> Details<n> {
  (pot, fits_a_pot) = match action {
    some(:add(pot, change)) => (pot, between<n>(layout.pots[pot], -change, 255 - change))
    some(:set_from_memory(pot, change)) =>
      (pot, between<n>(layout.cooks[cook].memory(), -change, 255 - change))
    else => (PotId(0), constant<n>(false))
  }

  Details { is_finished: action is none, pot, fits_a_pot }
}

// `numbers` gives the number of each of the cook's places.
fn compile_op<n>(
  layout: Layout,
  cook: CookId,
  place: Place,
  numbers: Map<Place, Int>,
  action: Action,
) -> Op<n> {
  memory = layout.cooks[cook].memory()
  var op = Op<n> { check: constant<n>(true) }
  var next = Place { ..place, step: place.step + 1 }, otherwise: Place? = none
  match action {
    :look(pot) => op.copy_field(layout.pots[pot], memory, 0)
    :add(pot, change) => op.copy_field(layout.pots[pot], layout.pots[pot], change)
    :set_from_memory(pot, change) => op.copy_field(memory, layout.pots[pot], change)
    :set(pot, amount) => op.copy_field(Field {}, layout.pots[pot], amount)
    :grab(tool) => {
      next.tools |= bit(tool)
      add(edit op.changes[1], layout.tools_in_use, bit(tool))
    }
    :put_back(tool) => {
      op.check = constant<n>(place.tools & bit(tool) != 0)
      next.tools &= ~bit(tool)
      add(edit op.changes[1], layout.tools_in_use, -Int(bit(tool)))
    }
    :wait(_) => {}
    :need(condition) => op.check = compile_test<n>(layout.pots[condition.pot], condition.test)
    :jump(test, to) => {
      if test is some(given) {
        op.check = compile_test<n>(memory, given)
        otherwise = next
      }

      next.step = to
    }
  }

  number = numbers.get(place) else panic("every place has a number")
  for passed, destination in [otherwise, some(next)] {
    there = numbers.get(destination else continue) else panic("every place has a number")
    add(edit op.changes[passed], layout.cooks[cook].place(), there - number)
    op.changes[passed][0] = op.changes[passed][0] +% u64(bit(cook))
  }

  op
}

// Makes the op set `to` to `from` plus the change, and check that the sum fits there.
fn Op.copy_field<n>(edit self, from: Field, to: Field, change: Int) {
  @check = between<n>(from, -change, to.largest() - change)
  @rotation = Shift((to.shift - from.shift).floor_mod(64))
  @target = to.mask<n>()
  add(edit @changes[1], to, max(change, 0))
}

// A negative amount wraps around, so that adding the change to a kitchen subtracts it.
fn add<n>(edit change: [u64; n], field: Field, amount: Int) {
  change[field.word] = change[field.word] +% (u64.wrap(amount) <<% field.shift)
}
