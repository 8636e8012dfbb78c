// The kitchens that a search has seen, each marked with the cooks who've been queued to move there.
// They're divided among shards by their hashes, so that cores can work on different ones.
//
// A shard has its kitchens in one list, in the order that it saw them, and a hash table finds them
// there. Each bucket is a cache line of slots, which are all compared at once.
import masks
import ./kitchen { Bits }
import ./machine { marks, with_marks }
import ./trail { Entry, cook_bits, new_bit }

pub const shard_count = 8

pub type ShardId = u8 where it < shard_count

// A kitchen's index in its shard, times `shard_count`, plus the shard's id.
pub type StateId = u32

pub inline fn state_id(shard: ShardId, index: Int) -> StateId {
  StateId(index * shard_count + shard)
}

pub inline fn shard_of(state: StateId) -> ShardId { ShardId(state % shard_count) }

pub inline fn index_of(state: StateId) -> Size { Int(state / shard_count) }

// A kitchen and the cooks to move from there. The id is in bytes, so that there's no padding.
pub data Visit { id: [u8; 4], entry: Entry }

pub inline fn Visit.new(state: StateId, entry: Entry) -> Visit {
  Visit { id: state.le_bytes(), entry }
}

pub inline fn Visit.state(self) -> StateId { @id.load_le32(0) }

pub inline fn Visit.cooks(self) -> Bits { @entry & cook_bits }

// Its low bits choose a shard, its high bits a bucket, and some of those between make a tag.
pub type Hash = u64

pub inline fn hash_of<n>(kitchen: [u64; n]) -> Hash {
  factor = u64(0x9e37_79b9_7f4a_7c15)  // This is 2^64 over the golden ratio.
  var hash: Hash = 0
  for word in with_marks(kitchen, 0) {
    hash = ((hash ^ word) *% factor) ^ (hash ^ word).mul_high(factor)
  }

  hash
}

pub inline fn shard_for(hash: Hash) -> ShardId { ShardId(hash % shard_count) }

// A slot is 0, or has a kitchen's index in its low bits and a tag in all the rest. A tag's top bit
// is always set. A bucket fills from its start, and then spills into the next.
type Slot = u32

const bucket_size = 16
const most_per_bucket = 13  // On average. Past this, too many would spill.

type Bucket = [Slot; bucket_size]

pub type Shard<n> {
  id: ShardId,
  buckets: List<Bucket> = [[0; bucket_size]],
  tag_bits: Slot = ~Slot(bucket_size - 1),
  pub readonly kitchens: List<[u64; n]> = [],
  pub readonly first_open: Size = 0,  // The kitchens before this have had all their moves queued.
  inbox: List<[u64; n]> = [],
  pub readonly replies: List<Visit> = [],
}

pub fn Shard.new<n>(id: ShardId) -> Shard<n> { Shard<n> { id } }

// From now on, no cook is free to move in any kitchen that's already here.
pub fn Shard.close_all<n>(edit self) { @first_open = @kitchens.size }

// Adds a kitchen if it's new. It comes marked with the cooks who may move next for free, and the
// visit has those of them who haven't been queued there before. There has to be room for it.
pub inline fn Shard.arrive<n>(edit self, kitchen: [u64; n], hash: Hash) -> Visit {
  tag = @tag(hash)
  var at = @home(hash)
  loop {
    var matches = @matches(at, tag)
    while matches != 0 {
      index = Int(@buckets[at][matches.trailing_zeros()] & ~@tag_bits)
      known = @kitchens[index]
      if is_same(known, kitchen) {
        cooks = if index < @first_open { 0 } else { marks(kitchen) & ~marks(known) }
        if cooks != 0 { @kitchens[index][0] |= u64(cooks) }
        return Visit.new(state_id(@id, index), cooks)
      }

      matches &= matches - 1
    }

    if try_to_store(edit @buckets[at], tag | Slot(@kitchens.size)) {
      @kitchens.push(kitchen)
      return Visit.new(state_id(@id, @kitchens.size - 1), marks(kitchen) | new_bit)
    }

    at = @after(at)
  }
}

pub inline fn Shard.make_room<n>(edit self, count: Size) {
  if @kitchens.size + count > @buckets.size * most_per_bucket { @grow(@kitchens.size + count) }
}

// How far ahead a loop asks for what it will read, so that it's in the cache by then.
pub const lookahead = 16

pub fn Shard.receive<n>(edit self, kitchens: [[u64; n]]) { @inbox.extend(kitchens) }

// Empties the inbox, and leaves a reply for each kitchen that was in it.
pub simd fn Shard.reply<n>(edit self) {
  var inbox = @inbox.take()
  @make_room(inbox.size)
  @replies.clear()
  for at, kitchen in inbox {
    if inbox.get(at + 2 * lookahead) is some(later) { @prefetch_bucket(hash_of(later)) }
    if inbox.get(at + lookahead) is some(later) { @prefetch_kitchen(hash_of(later)) }
    visit = @arrive(kitchen, hash_of(kitchen))
    @replies.push(visit)
  }

  inbox.clear()
  @inbox = inbox
}

inline fn Shard.prefetch_kitchen<n>(self, hash: Hash) {
  at = @home(hash)
  matches = @matches(at, @tag(hash))
  slot = @buckets[at][matches.trailing_zeros() % bucket_size]
  @kitchens.prefetch(Int(slot & ~@tag_bits) * Int(matches != 0))
}

// The old table goes first, since the new one is made from the kitchens alone.
simd fn Shard.grow<n>(edit self, room: Int) {
  var size = @buckets.size
  while size * most_per_bucket < room { size *= 2 }
  @buckets = []
  @buckets = List.filled(size, [0; bucket_size])
  @tag_bits = ~Slot(size * bucket_size - 1)
  for index, kitchen in @kitchens {
    if @kitchens.get(index + lookahead) is some(later) { @prefetch_bucket(hash_of(later)) }
    hash = hash_of(kitchen)
    slot = @tag(hash) | Slot(index)
    var at = @home(hash)
    while not try_to_store(edit @buckets[at], slot) { at = @after(at) }
  }
}

inline fn try_to_store(edit bucket: Bucket, slot: Slot) -> Bool {
  empty = masks.bitmask_x16(index => bucket[index] == 0)
  if empty == 0 { return false }
  bucket[empty.trailing_zeros()] = slot
  true
}

inline fn is_same<n>(a: [u64; n], b: [u64; n]) -> Bool {
  var difference = (a[0] ^ b[0]) & ~u64(cook_bits)
  for word in 1..n { difference |= a[word] ^ b[word] }
  difference == 0
}

inline fn Shard.matches<n>(self, at: Int, tag: Slot) -> u16 {
  (bucket, tag_bits) = (@buckets[at], @tag_bits)
  masks.bitmask_x16(index => bucket[index] & tag_bits == tag)
}

pub inline fn Shard.prefetch_bucket<n>(self, hash: Hash) { @buckets.prefetch(@home(hash)) }

inline fn Shard.tag<n>(self, hash: Hash) -> Slot { (Slot.wrap(hash) | (1 << 31)) & @tag_bits }

inline fn Shard.home<n>(self, hash: Hash) -> Int { Int.wrap(hash.mul_high(u64(@buckets.size))) }

inline fn Shard.after<n>(self, at: Int) -> Int {
  if at + 1 == @buckets.size { 0 } else { at + 1 }
}
