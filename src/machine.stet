// A level compiled into tables for the search, so that it can do what kitchen.stet does to packed
// kitchens. This file has the tables' types, and the questions that they answer about one kitchen.
// Each larger job is a part in machine/:
// - compiling.stet makes the tables from a level and a layout.
// - vector_loops.stet makes moves and tests rules, on a block of kitchens at once.
// - following.stet follows single cooks, to see who goes round in circles or keeps the hat.
//
// It's proved to follow rules.stet. The parts in proofs/ say what its tables mean, and why.
part machine/compiling, machine/vector_loops, machine/following
part proofs/checks, proofs/ready, proofs/ruin, proofs/steps, proofs/running, proofs/moves

import cpu/simd512
import ./dinner { cost }
import ./kitchen {
  Bits, CircleCache, Kitchen, a_circle_needs_a_loop, a_wearer_who_waits_keeps_the_hat, bit,
  circles_ignore_the_others, has_member, idling_changes_nothing, is_true_of, is_under_hat,
  keeping_ignores_the_others, steps_alike, waiting_is_stuck,
}
import ./layout { CookLayout, Field, Layout, Part, Place, mark_bits, place_of }
import ./level { Action, Condition, CookId, Level, PotId, Test, Timing, ToolId, max_cooks }
import ./trail { Entry, cook_bits, new_bit }

pub inline fn marks<n>(kitchen: [u64; n]) -> Entry { Entry(kitchen[0] & mark_bits) }

pub inline fn with_marks<n>(kitchen: [u64; n], entry: Entry) -> [u64; n] {
  var marked = kitchen
  marked[0] = (marked[0] & ~mark_bits) | u64(entry)
  marked
}

// Returns the kitchen's bits from this position up. Throughout this module, only a position's
// lowest byte counts, so a word that has one there can be passed whole.
pub inline fn bits_of<n>(kitchen: [u64; n], position: u64) -> u64 {
  claim result == bits_from(kitchen, position)

  kitchen[if n == 1 { 0 } else { Int((position >> 6) & 3) }] >> (position & 63)
}

// Tests whether a field is in a range, which may wrap around from 255 to 0. Its two lowest bytes
// are the field's position and mask, and its two highest the range's start and its size less one.
type Check = u64

// How far the field is past the start of the range, in the top byte, where subtraction wraps.
inline fn distance(bits: u64, given: Check) -> u64 {
  claim result == offset(given, bits & mask_of(given)) << 56

  ((bits & (given >> 8)) <<% 56) -% (given & (0xff << 56))
}

inline fn passes(bits: u64, given: Check) -> Bool {
  claim result == accepts(given, bits & mask_of(given))

  distance(bits, given) <= given <<% 8
}

inline fn holds<n>(kitchen: [u64; n], given: Check) -> Bool {
  claim result == is_passed(kitchen, given)

  passes(bits_of(kitchen, given), given)
}

// A step is a Check, whose next three bytes are a target field's position, its mask and a base. The
// target is set to the base plus the checked field's distance from the start of the range.
type Op = u64

// The bits to flip in the number of the cook's place: the low half if the step's check passes, and
// the high half if it fails. The top bit says that it mustn't fail.
type Jumps = u64

const must_pass: Jumps = 1 << 63

// One step of a recipe, as a cook makes it from one place.
data CompiledStep { op: Op = 0, jumps: Jumps = 0 }

// A step that can't be made either ruins dinner, or needs more bits than the layout gave a pot.
pub type Trouble = mishap | outgrew(PotId)

// If a step fails its check and passes this one, it has only outgrown the field of `pot`.
data Limit { pot: PotId = 0, fits_a_pot: Check = constant(false) }

// Where a cook's place is in a packed kitchen, and tables with an item for each of its places.
data CompiledCook {
  position: u64,
  mask: u64,
  working: u64,  // The places from this one on are those where the cook has finished.
  may_wait: Bool,
  gates: List<Check>,  // Whether it can move but for the hat, in each of its places.
  limits: List<Limit>,
}

// `steps` has an item for each place of each cook, at the place's number times `max_cooks` plus the
// cook's id.
pub type Machine {
  pub readonly level: Level,
  pub readonly layout: Layout,
  pub readonly has_loops: Bool,
  has_hat: Bool,
  cooks: List<CompiledCook>,
  positions: u64,  // Each cook's byte of these says where its place is, and how wide.
  widths: u64,
  steps: List<CompiledStep>,
  rules_at_any_time: List<List<Check>>,
  rules_at_the_end: List<List<Check>>,
}
  claim @layout.is_sound() and @cooks.size == @level.recipes.size
  claim every id in 0..@cooks.size { @cooks[id].is_for(@level, @layout, CookId(id)) }
  claim every id in 0..max_cooks {
    is_at(@positions >> (8 * id), @layout.cooks[id].place)
      and (@widths >> (8 * id)) & 0xff == @layout.cooks[id].place.width
  }
  claim @has_loops == @level.recipes.any(recipe => recipe.has_loop())
  claim @has_hat == not @level.hat.is_empty()
  claim are_steps(@steps, @level, @layout)
  claim are_rules(@rules_at_any_time, @level, @layout, :at_any_time)
  claim are_rules(@rules_at_the_end, @level, @layout, :at_the_end)

// The cooks in this set are exactly those who can move.
pub spec fn Machine.are_ready(self, cooks: u64, kitchen: Kitchen) -> Bool {
  cooks < new_bit
    and every id in 0..max_cooks { has_bit(cooks, id) == kitchen.is_ready(@level, CookId(id)) }
}

// The words hold this kitchen, with the id of a cook who can move in place of their marks.
pub spec fn Machine.is_asked_to_move(self, words: [u64], kitchen: Kitchen, cook: CookId) -> Bool {
  @layout.is_packing(words, kitchen)
    and words.size > 0
    and words[0] & mark_bits == cook
    and kitchen.is_ready(@level, cook)
}

// The step doesn't go wrong, and every pot still fits in its field.
pub spec fn can_follow(level: Level, layout: Layout, kitchen: Kitchen, cook: CookId) -> Bool {
  kitchen.mishap(level, cook) is none and every pot: PotId {
    kitchen.after(level, cook).pots[pot] <= layout.pots[pot].mask()
  }
}

// The words now hold the kitchen that the rules give. They're marked with `new_bit`, and with just
// those cooks who can move next at no cost. If the move can't be made, they're as they were.
pub spec fn Machine.has_moved(
  self,
  before: [u64],
  after: [u64],
  kitchen: Kitchen,
  cook: CookId,
) -> Bool {
  if not can_follow(@level, @layout, kitchen, cook) { return after == before }
  next = kitchen.after(@level, cook)
  @layout.is_packing(after, next)
    and after.size > 0
    and after[0] & new_bit != 0
    and every id in 0..max_cooks {
      has_bit(after[0], id)
        == (next.is_ready(@level, CookId(id)) and cost(@level, next, cook, CookId(id)) == 0)
    }
}

// For a move that `advance` couldn't make.
pub fn Machine.trouble<n>(self, kitchen: [u64; n], cook: CookId) -> Trouble {
  claim every unpacked: Kitchen {
    if @is_asked_to_move(kitchen, unpacked, cook)
        and not can_follow(@level, @layout, unpacked, cook) {
      match result {
        :mishap => unpacked.mishap(@level, cook) is not none
        :outgrew(pot) => unpacked.after(@level, cook).pots[pot] > @layout.pots[pot].mask()
      }
    }
  } by {
    tells_the_troubles_apart(self, kitchen, unpacked, cook)
  }

  limit = @cooks[cook].limits[Int(@cooks[cook].place(kitchen))]
  if holds(kitchen, limit.fits_a_pot) { :outgrew(limit.pot) } else { :mishap }
}

// For a kitchen where nobody can move: is it a deadlock, or does it break a rule for the end?
pub inline fn Machine.ends_badly<n>(self, kitchen: [u64; n]) -> Bool {
  claim every unpacked: Kitchen {
    if @layout.is_packing(kitchen, unpacked) { result == stops_badly(unpacked, @level) }
  } by {
    sees_how_it_ends(self, kitchen, unpacked)
  }

  @cooks.any(cook => cook.place(kitchen) < cook.working)
    or @rules_at_the_end.any(rule => rule.all(condition => holds(kitchen, condition)))
}

// Returns a bit for each cook whose next step is under the hat while another wears it.
inline fn Machine.waiting_for_hat<n>(self, kitchen: [u64; n]) -> u64 {
  claim @are_held_back_in(result, kitchen)

  if not @has_hat { return 0 }
  wearer = @wearer(kitchen) else return 0
  var waiting: u64 = 0
  for id in 0..@cooks.size {
    invariant every unpacked: Kitchen {
      if @layout.is_packing(kitchen, unpacked) {
        every each in 0..max_cooks {
          has_bit(waiting, each) == (each < id and unpacked.waits_for_hat(@level, CookId(each)))
        }
      }
    }

    cook = CookId(id)
    if cook != wearer and @level.needs_hat(cook, @layout.place_in(kitchen, cook).step) {
      waiting |= u64(1) << id
    }
  }

  waiting
}

inline fn Machine.wearer<n>(self, kitchen: [u64; n]) -> CookId? {
  claim every unpacked: Kitchen {
    if @layout.is_packing(kitchen, unpacked) {
      every id in 0..max_cooks { unpacked.cooks[id].wears_hat == (result == CookId(id)) }
    }
  }

  for id in 0..max_cooks {
    if @layout.place_in(kitchen, CookId(id)).wears_hat { return CookId(id) }
  }

  none
}

inline fn CompiledCook.place<n>(self, kitchen: [u64; n]) -> u64 {
  bits_of(kitchen, @position) & @mask
}
