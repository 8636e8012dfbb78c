// A level compiled for the search. It does what kitchen.stet does, but to a block of packed
// kitchens at once. Every kind of step is the same few instructions with different numbers, so the
// loops that run them are vectorized, and the loops that look the numbers up are kept apart.
//
// It's proved to follow rules.stet. The parts in proofs/ say what its tables mean, and why.
part proofs/checks, proofs/ready, proofs/ruin, proofs/steps, proofs/running, proofs/moves

import cpu/simd512
import ./dinner { cost }
import ./kitchen {
  Bits, CircleCache, Kitchen, a_circle_needs_a_loop, a_wearer_who_waits_keeps_the_hat, bit,
  circles_ignore_the_others, has_member, idling_changes_nothing, is_true_of, is_under_hat,
  keeping_ignores_the_others, steps_alike, waiting_is_stuck,
}
import ./layout { CookLayout, Field, Layout, Part, Place, mark_bits, place_of }
import ./level { Action, Condition, CookId, Level, PotId, Test, Timing, ToolId, max_cooks }
import ./trail { Entry, cook_bits, new_bit }

pub inline fn marks<n>(kitchen: [u64; n]) -> Entry { Entry(kitchen[0] & mark_bits) }

pub inline fn with_marks<n>(kitchen: [u64; n], entry: Entry) -> [u64; n] {
  var marked = kitchen
  marked[0] = (marked[0] & ~mark_bits) | u64(entry)
  marked
}

pub const block_size = 512

pub type Column = [u64; block_size]

// Some kitchens, with a column for each of their words, and space to work on them.
pub type Block<n> {
  pub words: [Column; n] = [[0; block_size]; n],
  pub size: Size = 0,

  // The rest only pass values from one loop to the next. Loops share them, to keep a block small.
  positions: Column = [0; block_size],  // Where the mover's place is in the kitchen.
  jumps: Column = [0; block_size],      // The Jumps of the mover's step.

  // What was fetched from a table. `find_steps` puts the index of the mover's step here, and then
  // replaces it by that step's Op. `add_if_ready` puts a cook's gate here.
  looked_up: Column = [0; block_size],

  // After `find_ready`, a bit for each cook who can move. After `mark_matches`, 1 if the kitchen
  // meets the rule.
  answers: Column = [0; block_size],
} where size <= block_size

pub fn Block.new<n>() -> Block<n> { Block<n> {} }

pub simd fn Block.fill<n>(edit self, kitchens: [[u64; n]]) {
  @size = kitchens.size
  for at in 0..@size {
    for word in 0..n { @words[word][at] = kitchens[at][word] }
  }
}

pub inline fn Block.kitchen<n>(self, at: Int) -> [u64; n] {
  claim if 0 <= at < block_size { result[..] == row(@words, at) }

  var kitchen = [u64(0); n]
  for word in 0..n { kitchen[word] = @words[word][at] }
  kitchen
}

// Returns the bits of one of the kitchens, from this position up. Here and below, only a position's
// lowest byte counts, so a word that has one there can be passed whole.
pub inline fn bits_at<n>(words: [Column; n], at: Int, position: u64) -> u64 {
  claim if 0 <= at < block_size { result == bits_from(row(words, at), position) }

  var word = words[0][at]
  for index in 1..n {
    word = if is_in_word<n>(position, index) { words[index][at] } else { word }
  }

  word >> (position & 63)
}

pub inline fn bits_of<n>(kitchen: [u64; n], position: u64) -> u64 {
  claim result == bits_from(kitchen, position)

  kitchen[if n == 1 { 0 } else { Int((position >> 6) & 3) }] >> (position & 63)
}

// Returns these bits in their position if that's in this word, and otherwise 0.
pub inline fn placed<n>(bits: u64, position: u64, word: Int) -> u64 {
  claim if 0 <= word < n { result == in_word(n, bits, position, word) }

  if is_in_word<n>(position, word) { bits <<% (position & 63) } else { 0 }
}

inline fn is_in_word<n>(position: u64, word: Int) -> Bool {
  n == 1 or position & 0xc0 == u64.wrap(64 * word)
}

// Tests whether a field is in a range, which may wrap around from 255 to 0. Its two lowest bytes
// are the field's position and mask, and its two highest the range's start and its size less one.
type Check = u64

fn check(field: Field, start: Int, size: Int) -> Check {
  require field.width <= 8, 0 <= start <= 255, 1 <= size <= 256
  claim only_reads(result, field) and result >> 56 == start and (result >> 48) & 0xff == size - 1

  u64(field.position() | (field.largest() << 8)) | (u64((start << 8) | (size - 1)) << 48)
}

// How far the field is past the start of the range, in the top byte, where subtraction wraps.
inline fn distance(bits: u64, given: Check) -> u64 {
  claim result == offset(given, bits & mask_of(given)) << 56

  ((bits & (given >> 8)) <<% 56) -% (given & (0xff << 56))
}

inline fn passes(bits: u64, given: Check) -> Bool {
  claim result == accepts(given, bits & mask_of(given))

  distance(bits, given) <= given <<% 8
}

inline fn holds<n>(kitchen: [u64; n], given: Check) -> Bool {
  claim result == is_passed(kitchen, given)

  passes(bits_of(kitchen, given), given)
}

// Both ends are included, and either may be outside what a field can hold.
fn between(field: Field, low: Int, high: Int) -> Check {
  claim is_between(result, field, low, high)

  (first, last) = (max(low, 0), min(high, 255))
  if first > last { constant(false) } else { check(field, first, last - first + 1) }
}

fn constant(passing: Bool) -> Check {
  claim is_constant(result, passing)

  check(Field {}, Int(not passing), 1)
}

fn compile_test(field: Field, test: Test) -> Check {
  claim is_test(result, field, test)

  amount = Int(test.amount)
  match test.comparison {
    :equal => between(field, amount, amount)
    :less => between(field, 0, amount - 1)
    :greater => between(field, amount + 1, 255)
    :unequal => check(field, (amount + 1) % 256, 255)
  }
}

// A step is a Check, whose next three bytes are a target field's position, its mask and a base. The
// target is set to the base plus the checked field's distance from the start of the range.
type Op = u64

// Sets `to` to `from` plus the change, and checks that the sum fits there.
fn assignment(to: Field, from: Field, change: i16) -> Op {
  require to.width <= 8
  claim is_assignment(result, to, from, change)

  test = between(from, -Int(change), to.largest() - change)
  with_target(test, u8(to.position()), u8(to.largest()), u16(max(change, 0)))
}

fn with_target(test: Check, position: u8, mask: u8, base: u16) -> Op {
  proved require (test >> 16) & 0xffff_ffff == 0
  claim result & 0xffff_0000_0000_ffff == test and mask_of(target_of(result)) == mask
  claim (target_of(result) >> 6) & 3 == position >> 6 and target_of(result) & 63 == position & 63
  claim base > 255 or (result >> 32) & 0xff == base

  test | (u64(position) << 16) | (u64(mask) << 24) | (u64(base) << 32)
}

// The bits to flip in the number of the cook's place: the low half if the step's check passes, and
// the high half if it fails. The top bit says that it mustn't fail.
type Jumps = u64

const must_pass: Jumps = 1 << 63

// One step of a recipe, as a cook makes it from one place.
data CompiledStep { op: Op = 0, jumps: Jumps = 0 }

// A step that can't be made either ruins dinner, or needs more bits than the layout gave a pot.
pub type Trouble = mishap | outgrew(PotId)

// If a step fails its check and passes this one, it has only outgrown the field of `pot`.
data Limit { pot: PotId = 0, fits_a_pot: Check = constant(false) }

// Where a cook's place is in a packed kitchen, and tables with an item for each of its places.
data CompiledCook {
  position: u64,
  mask: u64,
  working: u64,  // The places from this one on are those where the cook has finished.
  may_wait: Bool,
  gates: List<Check>,  // Whether it can move but for the hat, in each of its places.
  limits: List<Limit>,
}

// `steps` has an item for each place of each cook, at the place's number times `max_cooks` plus the
// cook's id.
pub type Machine {
  pub readonly level: Level,
  pub readonly layout: Layout,
  pub readonly has_loops: Bool,
  has_hat: Bool,
  cooks: List<CompiledCook>,
  positions: u64,  // Each cook's byte of these says where its place is, and how wide.
  widths: u64,
  steps: List<CompiledStep>,
  rules_at_any_time: List<List<Check>>,
  rules_at_the_end: List<List<Check>>,
}
  claim @layout.is_sound() and @cooks.size == @level.recipes.size
  claim every id in 0..@cooks.size { @cooks[id].is_for(@level, @layout, CookId(id)) }
  claim every id in 0..max_cooks {
    is_at(@positions >> (8 * id), @layout.cooks[id].place)
      and (@widths >> (8 * id)) & 0xff == @layout.cooks[id].place.width
  }
  claim @has_loops == @level.recipes.any(recipe => recipe.has_loop())
  claim @has_hat == not @level.hat.is_empty()
  claim are_steps(@steps, @level, @layout)
  claim are_rules(@rules_at_any_time, @level, @layout, :at_any_time)
  claim are_rules(@rules_at_the_end, @level, @layout, :at_the_end)

// The cooks in this set are exactly those who can move.
pub spec fn Machine.are_ready(self, cooks: u64, kitchen: Kitchen) -> Bool {
  cooks < new_bit
    and every id in 0..max_cooks { has_bit(cooks, id) == kitchen.is_ready(@level, CookId(id)) }
}

// The words hold this kitchen, with the id of a cook who can move in place of their marks.
pub spec fn Machine.is_asked_to_move(self, words: [u64], kitchen: Kitchen, cook: CookId) -> Bool {
  @layout.is_packing(words, kitchen)
    and words.size > 0
    and words[0] & mark_bits == cook
    and kitchen.is_ready(@level, cook)
}

// The step doesn't go wrong, and every pot still fits in its field.
pub spec fn can_follow(level: Level, layout: Layout, kitchen: Kitchen, cook: CookId) -> Bool {
  kitchen.mishap(level, cook) is none and every pot: PotId {
    kitchen.after(level, cook).pots[pot] <= layout.pots[pot].mask()
  }
}

// The words now hold the kitchen that the rules give. They're marked with `new_bit`, and with just
// those cooks who can move next at no cost. If the move can't be made, they're as they were.
pub spec fn Machine.has_moved(
  self,
  before: [u64],
  after: [u64],
  kitchen: Kitchen,
  cook: CookId,
) -> Bool {
  if not can_follow(@level, @layout, kitchen, cook) { return after == before }
  next = kitchen.after(@level, cook)
  @layout.is_packing(after, next)
    and after.size > 0
    and after[0] & new_bit != 0
    and every id in 0..max_cooks {
      has_bit(after[0], id)
        == (next.is_ready(@level, CookId(id)) and cost(@level, next, cook, CookId(id)) == 0)
    }
}

// Each kitchen comes with a cook's id in place of its marks. This makes that cook's move, and marks
// the kitchen with `new_bit` and the cooks who may move next for free: the same one if it can, and
// otherwise any that can. If the move can't be made, the kitchen is left as it came.
pub simd fn Machine.advance<n>(self, edit block: Block<n>) {
  claim block.size == old block.size
  claim every at in 0..block.size {
    every kitchen: Kitchen {
      every cook: CookId {
        if @is_asked_to_move(row(old block.words, at), kitchen, cook) {
          @has_moved(row(old block.words, at), row(block.words, at), kitchen, cook)
        }
      }
    }
  }

  simd512.enable()
  @find_steps(edit block)
  spec found = block
  take_steps(edit block)
  spec stepped = block.words
  @find_ready(edit block)
  spec ready = block.answers
  mark_free_moves(edit block)
  prove every at in 0..block.size {
    every kitchen: Kitchen {
      every cook: CookId {
        if @is_asked_to_move(row(old block.words, at), kitchen, cook) {
          @has_moved(row(old block.words, at), row(block.words, at), kitchen, cook)
        }
      }
    }
  } by {
    advances_by_the_rules(
      self,
      row(found.words, at),
      row(stepped, at),
      row(block.words, at),
      kitchen,
      cook,
      found.step(at),
      found.positions[at],
      ready[at],
    )
  }
}

spec fn Block.step<n>(self, at: Int) -> CompiledStep {
  require 0 <= at < block_size

  CompiledStep { op: @looked_up[at], jumps: @jumps[at] }
}

inline fn Machine.find_steps<n>(self, edit block: Block<n>) {
  claim block.size == old block.size and block.words == old block.words
  claim every at in 0..block.size {
    @is_next_step(row(block.words, at), block.step(at), block.positions[at])
  }

  (positions, widths) = (@positions, @widths)
  for at in 0..block.size {
    invariant every i in 0..at {
      @finds(row(block.words, i), block.looked_up[i], block.positions[i])
    }

    cook = block.words[0][at] & mark_bits
    position = positions >> ((cook << 3) & 63)
    mask = ~(u64.max_value() <<% ((widths >> ((cook << 3) & 63)) & 63))
    place = bits_at(block.words, at, position) & mask
    block.positions[at] = position
    block.looked_up[at] = place *% max_cooks +% cook
    proof finds_the_step(
      self,
      row(block.words, at),
      cook,
      position,
      mask,
      Int.wrap(block.looked_up[at]),
    )
  }

  for at in 0..block.size {
    invariant every i in 0..at {
      @is_next_step(row(block.words, i), block.step(i), block.positions[i])
    }

    step = @steps[Int.wrap(block.looked_up[at])]
    (block.looked_up[at], block.jumps[at]) = (step.op, step.jumps)
  }
}

inline fn take_steps<n>(edit block: Block<n>) {
  claim block.size == old block.size
  claim every at in 0..block.size {
    is_stepped(
      row(old block.words, at),
      row(block.words, at),
      (old block).step(at),
      (old block.positions)[at],
    )
  }

  spec before = block.words
  for at in 0..block.size {
    invariant every word in 0..n {
      every i in at..block.size { block.words[word][i] == before[word][i] }
    }

    invariant every word in 0..n {
      every i in 0..at {
        block.words[word][i] == word_after(row(before, i), block.step(i), block.positions[i], word)
      }
    }

    spec words = row(before, at)
    prove row(block.words, at) == words
    (op, target) = (block.looked_up[at], block.looked_up[at] >> 16)
    source = bits_at(block.words, at, op)
    change = change_to(bits_at(block.words, at, target), source, op)

    // The half of the jumps that applies is moved to the top, with `must_pass` as its sign.
    jump = if passes(source, op) { block.jumps[at] <<% 32 } else { block.jumps[at] }
    is_allowed = Int.wrap(jump) >= 0
    prove change == change_for(words, op), jump >> 32 == flips_for(words, block.step(at))
    prove is_allowed == (jump >> 32 < 1 << 31)
    spec so_far = block.words
    for word in 0..n {
      invariant every other in word..n { block.words[other] == so_far[other] }
      invariant every done in 0..word {
        block.words[done][at] == word_after(words, block.step(at), block.positions[at], done)
          and every i in 0..block_size { i == at or block.words[done][i] == so_far[done][i] }
      }

      var flips = placed<n>(change, target, word) ^ placed<n>(jump >> 32, block.positions[at], word)
      if word == 0 { flips ^= new_bit }
      prove flips == flips_in_word(words, block.step(at), block.positions[at], word)
      proof unfold word_after(words, block.step(at), block.positions[at], word)
      block.words[word][at] ^= if is_allowed { flips } else { 0 }
    }
  }
}

// The bits to flip in a step's target.
inline fn change_to(target: u64, source: u64, op: Op) -> u64 {
  claim result
    == (target & mask_of(target_of(op)))
      ^ ((offset(op, source & mask_of(op)) +% (op >> 32)) & mask_of(target_of(op)))

  amount = (distance(source, op) >> 56) +% (op >> 32)
  (target ^ amount) & (op >> 24) & 0xff
}

inline fn mark_free_moves<n>(edit block: Block<n>) {
  claim block.size == old block.size
    and every word in 1..n { block.words[word] == (old block.words)[word] }
  claim every at in 0..block.size {
    block.words[0][at] == marked((old block.words)[0][at], (old block.answers)[at])
  }

  for at in 0..block.size {
    (first, ready) = (block.words[0][at], block.answers[at])
    same = ready & (u64(1) <<% (first & cook_bits))
    next = (first & ~u64(cook_bits)) | if same != 0 { same } else { ready }
    block.words[0][at] = if first & new_bit != 0 { next } else { first }
  }
}

// Marks each kitchen with every cook who can move there.
pub simd fn Machine.mark_ready<n>(self, edit block: Block<n>) {
  claim block.size == old block.size
  claim every at in 0..block.size {
    every kitchen: Kitchen {
      if @layout.is_packing(row(old block.words, at), kitchen) {
        @layout.is_packing(row(block.words, at), kitchen)
          and @are_ready(block.words[0][at] & cook_bits, kitchen)
      }
    }
  } by {
    marking_keeps_the_kitchen(
      self,
      row(old block.words, at),
      row(block.words, at),
      kitchen,
      block.answers[at],
    )
  }

  simd512.enable()
  @find_ready(edit block)
  for at in 0..block.size {
    invariant every i in at..block.size { block.words[0][i] == (old block.words)[0][i] }
    invariant every i in 0..at {
      block.words[0][i] == ((old block.words)[0][i] & ~u64(cook_bits)) | block.answers[i]
    }

    block.words[0][at] = (block.words[0][at] & ~u64(cook_bits)) | block.answers[at]
  }
}

// Fills `block.answers`.
inline fn Machine.find_ready<n>(self, edit block: Block<n>) {
  claim block.size == old block.size and block.words == old block.words
  claim every at in 0..block.size { @are_ready_in(block.answers[at], row(block.words, at)) }

  block.answers[..block.size].fill(0)
  for id in 0..@cooks.size {
    invariant every at in 0..block.size { block.answers[at] == @going(row(block.words, at), id) }

    @cooks[id].add_if_ready(u64(1) << id, edit block)
  }

  if @has_hat {
    @hold_back_for_hat(edit block)
  } else {
    prove every at in 0..block.size { @are_ready_in(block.answers[at], row(block.words, at)) } by {
      the_rest_are_ready(self, row(block.words, at), 0)
    }
  }
}

fn Machine.hold_back_for_hat<n>(self, edit block: Block<n>) {
  proved require every at in 0..block.size {
    block.answers[at] == @going(row(block.words, at), @cooks.size)
  }

  claim block.size == old block.size and block.words == old block.words
  claim every at in 0..block.size { @are_ready_in(block.answers[at], row(block.words, at)) }

  for at in 0..block.size {
    waiting = @waiting_for_hat(block.kitchen(at))
    proof the_rest_are_ready(self, row(block.words, at), waiting)
    block.answers[at] &= ~waiting
  }
}

// Returns a bit for each cook whose next step is under the hat while another wears it.
inline fn Machine.waiting_for_hat<n>(self, kitchen: [u64; n]) -> u64 {
  claim @are_held_back_in(result, kitchen)

  if not @has_hat { return 0 }
  wearer = @wearer(kitchen) else return 0
  var waiting: u64 = 0
  for id in 0..@cooks.size {
    invariant every unpacked: Kitchen {
      if @layout.is_packing(kitchen, unpacked) {
        every each in 0..max_cooks {
          has_bit(waiting, each) == (each < id and unpacked.waits_for_hat(@level, CookId(each)))
        }
      }
    }

    cook = CookId(id)
    if cook != wearer and @level.needs_hat(cook, @layout.place_in(kitchen, cook).step) {
      waiting |= u64(1) << id
    }
  }

  waiting
}

inline fn Machine.wearer<n>(self, kitchen: [u64; n]) -> CookId? {
  claim every unpacked: Kitchen {
    if @layout.is_packing(kitchen, unpacked) {
      every id in 0..max_cooks { unpacked.cooks[id].wears_hat == (result == CookId(id)) }
    }
  }

  for id in 0..max_cooks {
    if @layout.place_in(kitchen, CookId(id)).wears_hat { return CookId(id) }
  }

  none
}

// A cook who never waits can move until it has finished, so it needs no lookup.
inline fn CompiledCook.add_if_ready<n>(self, own: u64, edit block: Block<n>) {
  proved require @position < 256, @mask < 1 << 32, @working < 1 << 63
  claim block.size == old block.size and block.words == old block.words
  claim every at in 0..block.size {
    block.answers[at]
      == (old block.answers)[at] | if @may_go(row(block.words, at)) { own } else { 0 }
  }

  (position, mask, working) = (@position, @mask, @working)
  word = Int(position >> 6)
  if not @may_wait {
    for at in 0..block.size {
      place = (block.words[word][at] >> (position & 63)) & mask
      prove @may_go(row(block.words, at)) == (Int.wrap(place) < Int.wrap(working)) by {
        unfold @may_go(row(block.words, at))
      }

      block.answers[at] |= if Int.wrap(place) < Int.wrap(working) { own } else { 0 }
    }

    return
  }

  gates = @gates[..]
  for at in 0..block.size {
    invariant every i in 0..at {
      @may_go(row(block.words, i)) == is_passed(row(block.words, i), block.looked_up[i])
    }

    proof unfold @may_go(row(block.words, at))
    block.looked_up[at] = gates[Int.wrap((block.words[word][at] >> (position & 63)) & mask)]
  }

  for at in 0..block.size {
    invariant every i in at..block.size { block.answers[i] == (old block.answers)[i] }
    invariant every i in 0..at {
      block.answers[i]
        == (old block.answers)[i] | if @may_go(row(block.words, i)) { own } else { 0 }
    }

    gate = block.looked_up[at]
    block.answers[at] |= if passes(bits_at(block.words, at, gate), gate) { own } else { 0 }
  }
}

// For a move that `advance` couldn't make.
pub fn Machine.trouble<n>(self, kitchen: [u64; n], cook: CookId) -> Trouble {
  claim every unpacked: Kitchen {
    if @is_asked_to_move(kitchen, unpacked, cook)
        and not can_follow(@level, @layout, unpacked, cook) {
      match result {
        :mishap => unpacked.mishap(@level, cook) is not none
        :outgrew(pot) => unpacked.after(@level, cook).pots[pot] > @layout.pots[pot].mask()
      }
    }
  } by {
    tells_the_troubles_apart(self, kitchen, unpacked, cook)
  }

  limit = @cooks[cook].limits[Int(@cooks[cook].place(kitchen))]
  if holds(kitchen, limit.fits_a_pot) { :outgrew(limit.pot) } else { :mishap }
}

// Returns the first kitchen that breaks a rule which holds at any time.
pub simd fn Machine.find_broken_rule<n>(self, edit block: Block<n>) -> Int? {
  claim block.size == old block.size and block.words == old block.words
  claim if result is some(at) { 0 <= at < block.size }
  claim every at in 0..block.size {
    every kitchen: Kitchen {
      if at <= (result else at) and @layout.is_packing(row(block.words, at), kitchen) {
        meets_a_rule(kitchen, @level, :at_any_time) == (result == at)
      }
    }
  } by {
    tests_the_rules(
      @level,
      @layout,
      row(block.words, at),
      kitchen,
      @rules_at_any_time,
      :at_any_time,
    )
  }

  simd512.enable()
  var first: Int? = none
  for index, rule in @rules_at_any_time {
    invariant if first is some(at) {
      0 <= at < block.size and passes_any(row(block.words, at), @rules_at_any_time)
    }

    invariant every at in 0..(first else block.size) {
      every done in 0..index {
        not passes_all(row(block.words, at), @rules_at_any_time[done])
      }
    }

    if mark_matches(rule, edit block)
        and block.answers[..first else block.size].find(1) is some(at) {
      first = at
    }
  }

  first
}

// Sets `block.answers` to 1 for each kitchen that passes every check. Returns false if none does.
inline fn mark_matches<n>(rule: [Check], edit block: Block<n>) -> Bool {
  claim block.size == old block.size and block.words == old block.words
  claim every at in 0..block.size {
    (result and block.answers[at] == 1) == passes_all(row(block.words, at), rule)
  }

  block.answers[..block.size].fill(1)
  for index in 0..rule.size {
    invariant every at in 0..block.size {
      (block.answers[at] == 1) == passes_all(row(block.words, at), rule[..index])
    }

    condition = rule[index]
    spec before = block.answers
    var any: u64 = 0
    for at in 0..block.size {
      invariant every i in 0..at {
        block.answers[i] == if is_passed(row(block.words, i), condition) { before[i] } else { 0 }
      }

      invariant any != 0 or every i in 0..at { block.answers[i] == 0 }

      is_met = passes(bits_at(block.words, at, condition), condition)
      block.answers[at] = if is_met { block.answers[at] } else { 0 }
      any |= block.answers[at]
    }

    if any == 0 { return false }
  }

  true
}

// For a kitchen where nobody can move: is it a deadlock, or does it break a rule for the end?
pub inline fn Machine.ends_badly<n>(self, kitchen: [u64; n]) -> Bool {
  claim every unpacked: Kitchen {
    if @layout.is_packing(kitchen, unpacked) { result == stops_badly(unpacked, @level) }
  } by {
    sees_how_it_ends(self, kitchen, unpacked)
  }

  @cooks.any(cook => cook.place(kitchen) < cook.working)
    or @rules_at_the_end.any(rule => rule.all(condition => holds(kitchen, condition)))
}

// Takes a kitchen that wasn't stuck, before and after `advance` made this cook's move. Is it stuck
// now, though some cooks may still go round in circles?
//
// Following a cook may take thousands of steps, so it isn't done after an idle one. That can't lead
// into a circle, since the cook would have been going round it already. After any other step, or
// one that puts on the hat and so may shut others out, the mover is followed first, and usually
// settles it.
pub fn Machine.has_got_stuck<n>(
  self,
  before: [u64; n],
  after: [u64; n],
  cook: CookId,
  edit cache: CircleCache,
) -> Bool {
  claim every kitchen: Kitchen {
    if (old cache).level == @level
        and not kitchen.is_stuck(@level)
        and @is_asked_to_move(before, kitchen, cook)
        and can_follow(@level, @layout, kitchen, cook)
        and @has_moved(before, after, kitchen, cook) {
      result == kitchen.after(@level, cook).is_stuck(@level)
    }
  } by {
    the_mover_may_settle_it(self, before, after, kitchen, cook)
  }

  can_go_on = marks(after) & bit(cook) != 0
  puts_hat_on = @has_hat
    and @layout.place_in(after, cook).wears_hat
    and not @layout.place_in(before, cook).wears_hat

  if can_go_on and not puts_hat_on and @idles(before, cook) { return false }
  if can_go_on and not @is_circling(after, cook) { return false }
  @is_stuck(after, edit cache)
}

inline fn Machine.idles<n>(self, kitchen: [u64; n], cook: CookId) -> Bool {
  claim every unpacked: Kitchen {
    if @layout.is_packing(kitchen, unpacked) and not unpacked.waits_for_hat(@level, cook) {
      result == unpacked.idles(@level, cook)
    }
  }

  var alone = @kitchen_for(kitchen, cook)
  alone.try_to_idle(@level, cook)
}

inline fn Machine.is_circling<n>(self, kitchen: [u64; n], cook: CookId) -> Bool {
  claim every unpacked: Kitchen {
    if @layout.is_packing(kitchen, unpacked) { result == unpacked.is_circling(@level, cook) }
  }

  @kitchen_for(kitchen, cook).goes_round_in_circles(@level, cook)
}

// As much of a kitchen as it takes to follow this cook while it idles.
inline fn Machine.kitchen_for<n>(self, kitchen: [u64; n], cook: CookId) -> Kitchen {
  claim every unpacked: Kitchen {
    if @layout.is_packing(kitchen, unpacked) {
      (unpacked.waits_for_hat(@level, cook)
          or result.idles(@level, cook) == unpacked.idles(@level, cook))
        and result.is_circling(@level, cook) == unpacked.is_circling(@level, cook)
    }
  } by {
    circles_ignore_the_others(@level, result, cook, @level, unpacked, cook)

    // Nobody else in the result wears the hat, so the cook's next step is the same there.
    prove not result.waits_for_hat(@level, cook)
    steps_alike(@level, result, cook, @level, unpacked, cook)
  }

  @layout.unpack_for(kitchen, cook)
}

fn Machine.is_stuck<n>(self, kitchen: [u64; n], edit cache: CircleCache) -> Bool {
  claim every unpacked: Kitchen {
    if (old cache).level == @level and @layout.is_packing(kitchen, unpacked) {
      result == unpacked.is_stuck(@level)
    }
  }

  waiting = @waiting_for_hat(kitchen)
  var is_hat_wanted = false
  for id in 0..@cooks.size {
    invariant every unpacked: Kitchen {
      if cache.level == @level and @layout.is_packing(kitchen, unpacked) {
        (every done in 0..id {
          unpacked.is_stalled(@level, CookId(done)) or unpacked.waits_for_hat(@level, CookId(done))
        }) and is_hat_wanted == any done in 0..id { not unpacked.is_stalled(@level, CookId(done)) }
      }
    }

    cook = CookId(id)
    if not @can_move_but_for_hat(kitchen, cook) { continue }
    if cache.goes_round_in_circles(@kitchen_for(kitchen, cook), cook) { continue }
    if (waiting >> id) & 1 == 0 { return false }
    is_hat_wanted = true
  }

  not is_hat_wanted or (@wearer(kitchen) is some(wearer) and @keeps_hat(kitchen, wearer))
}

// For a wearer who waits or goes round in circles.
inline fn Machine.keeps_hat<n>(self, kitchen: [u64; n], wearer: CookId) -> Bool {
  claim every unpacked: Kitchen {
    if @layout.is_packing(kitchen, unpacked)
        and unpacked.cooks[wearer].wears_hat
        and unpacked.is_stalled(@level, wearer) {
      result == unpacked.wears_hat_forever(@level, wearer)
    }
  } by {
    if unpacked.is_ready_but_for_hat(@level, wearer) {
      keeping_ignores_the_others(
        @level,
        unpacked,
        wearer,
        @layout.unpack_for(kitchen, wearer),
        wearer,
      )
    } else {
      a_wearer_who_waits_keeps_the_hat(@level, unpacked, wearer)
    }
  }

  alone = @layout.unpack_for(kitchen, wearer)
  not @can_move_but_for_hat(kitchen, wearer) or alone.never_takes_hat_off(@level, wearer)
}

inline fn Machine.can_move_but_for_hat<n>(self, kitchen: [u64; n], cook: CookId) -> Bool {
  claim every unpacked: Kitchen {
    if @layout.is_packing(kitchen, unpacked) {
      result == unpacked.is_ready_but_for_hat(@level, cook)
    }
  } by {
    goes_when_ready(@level, @layout, @cooks[cook], cook, kitchen, unpacked)
  }

  holds(kitchen, @cooks[cook].gates[@cooks[cook].place(kitchen)])
}

inline fn CompiledCook.place<n>(self, kitchen: [u64; n]) -> u64 {
  bits_of(kitchen, @position) & @mask
}

pub fn Machine.new(level: Level, layout: Layout) -> Machine {
  claim result.level == level and result.layout == layout

  if not layout.check_fields() { panic("a layout's fields never overlap") }
  Machine {
    level,
    layout,
    has_loops: level.recipes.any(recipe => recipe.has_loop()),
    has_hat: not level.hat.is_empty(),
    cooks: List.filled_by(
      level.recipes.size,
      cook => CompiledCook.new(level, layout, CookId(cook)),
    ),
    positions: byte_for_each_cook(layout.cooks.map(cook => u8(cook.place.position()))),
    widths: byte_for_each_cook(layout.cooks.map(cook => u8(cook.place.width))),
    steps: compile_steps(level, layout),
    rules_at_any_time: compile_rules(level, layout, :at_any_time),
    rules_at_the_end: compile_rules(level, layout, :at_the_end),
  }
}

fn byte_for_each_cook(bytes: [u8]) -> u64 {
  require bytes.size == max_cooks
  claim every id in 0..max_cooks { (result >> (8 * id)) & 0xff == bytes[id] }

  var word: u64 = 0
  for id in 0..max_cooks { word |= u64(bytes[id]) << (8 * id) }
  word
}

fn compile_rules(level: Level, layout: Layout, timing: Timing) -> List<List<Check>> {
  claim are_rules(result, level, layout, timing)

  level.rules
    .filter(rule => rule.timing == timing)
    .map(rule => compile_rule(layout, rule.conditions))
}

fn compile_rule(layout: Layout, conditions: [Condition]) -> List<Check> {
  claim is_rule(result, layout, conditions)

  conditions.map(each => compile_test(layout.pots[each.pot], each.test))
}

fn compile_steps(level: Level, layout: Layout) -> List<CompiledStep> {
  claim are_steps(result, level, layout)

  numbers = layout.cooks.map(cook => number_places(cook.places))
  most_places = layout.cooks.map(cook => cook.places.size).max() else 0
  List.filled_by(most_places * max_cooks, item => {
    cook = CookId(item % max_cooks)
    compile_step(level, layout, cook, item / max_cooks, numbers[cook])
  })
}

fn number_places(places: [Place]) -> Map<Place, Size> {
  claim are_numbers(result, places)

  var numbers = Map<Place, Size>()
  for number, place in places { numbers[place] = number }

  numbers
}

fn compile_step(
  level: Level,
  layout: Layout,
  cook: CookId,
  number: Size,
  numbers: Map<Place, Size>,
) -> CompiledStep {
  proved require are_numbers(numbers, layout.cooks[cook].places)
  claim result.is_for(level, layout, cook, number)

  place = layout.cooks[cook].places.get(number) else return CompiledStep {}
  action = action_at(level, cook, place) else return CompiledStep {}
  next = place.next(level, cook, action)
  passed = flips_to(layout.cooks[cook], number, next[0], numbers)
  jumps = if next.get(1) is some(other) {
    passed | (flips_to(layout.cooks[cook], number, other, numbers) << 32)
  } else {
    passed | must_pass
  }

  CompiledStep { op: compile_op(layout, cook, place, action), jumps }
}

fn flips_to(cook: CookLayout, number: Size, next: Place, numbers: Map<Place, Size>) -> u64 {
  proved require are_numbers(numbers, cook.places)
  claim leads_to(cook, number, result, next) and result < 1 << 31

  flips = u64(number) ^ u64(numbers.get(next) else panic("every place has a number"))
  if flips > cook.place.largest() { panic("every number fits in its field") }
  flips
}

fn CompiledCook.new(level: Level, layout: Layout, id: CookId) -> CompiledCook {
  claim result.is_for(level, layout, id)

  CookLayout { places, place, .. } = layout.cooks[id]
  actions = places.map(each => action_at(level, id, each))
  working = actions.find_where(action => action is none) else actions.size
  if actions[working..].any(action => action is not none) { panic("places are in order of step") }
  CompiledCook {
    position: u64(place.position()),
    mask: u64(place.largest()),
    working: u64(working),
    may_wait: actions.any(action => action is some(:grab(_) | :wait(_))),
    gates: actions.map(action => compile_gate(layout, action)),
    limits: actions.map(action => compile_limit(layout, id, action)),
  }
}

fn action_at(level: Level, cook: CookId, place: Place) -> Action? {
  claim result == planned(level, cook, place)

  recipe = try level.recipes.get(cook)
  step = try recipe.steps.get(place.step)
  step.action
}

fn compile_gate(layout: Layout, next: Action?) -> Check {
  claim is_gate(result, layout, next)

  action = next else return constant(false)
  match action {
    :grab(tool) => between(layout.tools[tool], 0, 0)
    :wait(condition) => compile_test(layout.pots[condition.pot], condition.test)
    else => constant(true)
  }
}

fn compile_op(layout: Layout, cook: CookId, place: Place, action: Action) -> Op {
  require has_bits_for(layout, cook, action)
  claim is_op(result, layout, cook, place, action)

  memory = layout.cooks[cook].memory
  match action {
    :look(pot) => assignment(memory, layout.pots[pot], 0)
    :add(pot, change) => assignment(layout.pots[pot], layout.pots[pot], change)
    :set_from_memory(pot, change) => assignment(layout.pots[pot], memory, change)
    :set(pot, amount) => assignment(layout.pots[pot], Field {}, amount)
    :grab(tool) => assignment(layout.tools[tool], Field {}, 1)
    :put_back(tool) if place.tools & bit(tool) == 0 => constant(false)
    :put_back(tool) => assignment(layout.tools[tool], Field {}, 0)
    :need(condition) => compile_test(layout.pots[condition.pot], condition.test)
    :jump(some(test), _) => compile_test(memory, test)
    :wait(_) | :jump(none, _) => constant(true)
  }
}

// Only a sum may outgrow its field.
fn has_bits_for(layout: Layout, cook: CookId, action: Action) -> Bool {
  match action {
    :look(pot) => layout.pots[pot].largest() <= layout.cooks[cook].memory.largest()
    :set(pot, amount) => amount <= layout.pots[pot].largest()
    :grab(tool) => layout.tools[tool].largest() >= 1
    else => true
  }
}

fn compile_limit(layout: Layout, cook: CookId, next: Action?) -> Limit {
  require if next is some(action) { has_bits_for(layout, cook, action) }
  claim result.is_for(layout, cook, next)

  action = next else return Limit {}
  match action {
    :add(pot, change) => Limit { pot, fits_a_pot: between(layout.pots[pot], -change, 255 - change) }
    :set_from_memory(pot, change) => Limit {
      pot,
      fits_a_pot: between(layout.cooks[cook].memory, -change, 255 - change),
    }
    else => Limit {}
  }
}
