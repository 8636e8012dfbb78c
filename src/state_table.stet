// Gives each different kitchen a number, in the order that they're first seen. The kitchens are in
// one flat list, and a hash table with open addressing finds them there.
import ./kitchen { Cook, Kitchen }

pub type StateId = u32

pub type Hash = u32

// A slot has a kitchen's hash in its top half, and its id plus one in its bottom half. So a search
// seldom reads a kitchen that isn't the right one, and growing the table reads none.
type Slot = u64

const empty: Slot = 0
const initial_slots = 16

// The number of slots is a power of two, and at least half of them are empty.
pub type StateTable { slots: List<Slot>, pub readonly kitchens: List<Kitchen> }

pub fn StateTable.new() -> StateTable {
  StateTable { slots: List.filled(initial_slots, empty), kitchens: [] }
}

pub inline fn hash_of(kitchen: Kitchen) -> Hash {
  var hash = mix(kitchen.pots.load_le64(0))
  cooks = kitchen.cooks
  hash = mix(hash ^ packed(cooks[0]) ^ (packed(cooks[1]) <<% 32))
  hash = mix(hash ^ packed(cooks[2]) ^ (packed(cooks[3]) <<% 32))
  u32.wrap(mix(hash ^ packed(cooks[4])))
}

inline fn packed(cook: Cook) -> u64 {
  u64(cook.step) | (u64(cook.memory) << 8) | (u64(cook.tools) << 16)
}

// The factor is 2^64 over the golden ratio.
inline fn mix(word: u64) -> u64 {
  factor = u64(0x9e37_79b9_7f4a_7c15)
  (word *% factor) ^ word.mul_high(factor)
}

// Starts loading the slot that `intern` will read first.
pub inline fn StateTable.prefetch(self, hash: Hash) { @slots.prefetch(home(@slots, hash)) }

// Returns the kitchen's id, and adds it if it's new. `hash` has to be its `hash_of`.
pub inline fn StateTable.intern(edit self, kitchen: Kitchen, hash: Hash) -> StateId {
  var at = home(@slots, hash)
  while @slots[at] != empty {
    if hash_in(@slots[at]) == hash {
      id = u32.wrap(@slots[at]) - 1
      if @kitchens[id] == kitchen { return id }
    }

    at = (at + 1) & (@slots.size - 1)
  }

  id = StateId(@kitchens.size)
  @kitchens.push(kitchen)
  @slots[at] = (u64(hash) << 32) | u64(id + 1)
  if @kitchens.size > @slots.size / 2 { @slots = doubled(@slots) }
  id
}

fn doubled(slots: [Slot]) -> List<Slot> {
  var larger = List.filled(2 * slots.size, empty)
  for slot in slots {
    if slot == empty { continue }
    var at = home(larger, hash_in(slot))
    while larger[at] != empty { at = (at + 1) & (larger.size - 1) }
    larger[at] = slot
  }

  larger
}

inline fn hash_in(slot: Slot) -> Hash { u32(slot >> 32) }

// The hash's top bits choose the slot, so `doubled` writes its table from one end to the other.
inline fn home(slots: [Slot], hash: Hash) -> Int { Int((u64(hash) * u64(slots.size)) >> 32) }
