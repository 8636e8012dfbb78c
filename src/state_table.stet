// The kitchens that a search has seen, each marked with the cooks who've been queued to move there.
// They're divided among shards by their hashes, so that cores can work on different ones.
//
// A shard is a hash table of buckets, whose slots are all compared at once. An empty slot is 0, and
// a full one is marked with `new_bit`. So an arrival needs no branch: it's ORed into the first slot
// that matches or is empty, and the marks that weren't there before are its entry for the trail.
//
// A bucket fills from its start. Once it's full, its kitchens spill into the buckets whose numbers
// are its own XOR 1, 2, 3 and so on. The number of buckets is a power of two.
import cpu/simd512
import ./kitchen { has_member }
import ./layout { mark_bits }
import ./machine { marks }
import ./trail { Entry, new_bit }

const shard_bits = 4

pub const shard_count = 1 << shard_bits

pub type ShardId = u8 where it < shard_count

// Its top bits choose a shard, and the ones below them a bucket.
pub type Hash = u64

// This has no wide multiplication, so that a loop of it can be vectorized.
pub inline fn hash_of<n>(kitchen: [u64; n]) -> Hash {
  factor = u64(0x9e37_79b9_7f4a_7c15)  // This is 2^64 over the golden ratio.
  var hash = (kitchen[0] & ~mark_bits) *% factor
  for word in 1..n { hash = (hash ^ (hash >> 32) ^ kitchen[word]) *% factor }
  (hash ^ (hash >> 32)) *% factor
}

pub inline fn shard_for(hash: Hash) -> ShardId { ShardId(hash >> (64 - shard_bits)) }

const bucket_size = 8
const most_per_bucket = 7   // On average. Past this, too many would spill.
const large_table = 65_536  // In buckets.

// How far ahead a loop asks for a bucket, so that it's in the cache by the time it's read.
const lookahead = 32

// Each word of the kitchens has a row, which is one cache line.
data Bucket<n> { rows: [[u64; bucket_size]; n] = [[0; bucket_size]; n] }

// The index of one of the inbox's kitchens, and in the top half the bucket where it belongs.
type Probe = u64

pub type Shard<n> {
  buckets: List<Bucket<n>> = [Bucket<n> {}],
  size: Size = 0,
  inbox: List<[u64; n]> = [],
  probes: List<Probe> = [],
  pub readonly replies: List<Entry> = [],
}

pub fn Shard.new<n>() -> Shard<n> { Shard<n> {} }

pub inline fn Shard.prefetch<n>(self, hash: Hash) { @buckets.prefetch(home(@buckets, hash)) }

// Adds a kitchen if it's new. It comes marked with `new_bit` and the cooks who may move next, and
// this returns those of its marks that the kitchen didn't have yet.
pub inline fn Shard.arrive<n>(edit self, kitchen: [u64; n], hash: Hash) -> Entry {
  @make_room(1)
  entry = store(edit @buckets, home(@buckets, hash), kitchen)
  @size += Int(entry >= new_bit)
  entry
}

pub fn Shard.receive<n>(edit self, kitchens: [[u64; n]]) { @inbox.extend(kitchens) }

// Empties the inbox, and leaves in `replies` what `arrive` would return for each kitchen in turn.
//
// Each pass tries one bucket for each kitchen, and leaves those that find theirs full for the next
// pass. Any later arrival of such a kitchen finds it full too, so they stay in order.
pub simd fn Shard.reply<n>(edit self) {
  @make_room(@inbox.size)
  @replies.grow_to(@inbox.size, 0)
  @replies.truncate(@inbox.size)
  @probes.grow_to(@inbox.size + lookahead, 0)
  list_probes(@buckets, @inbox, edit @probes[..@inbox.size])

  var left = @inbox.size, attempt: u32 = 0
  while left > 0 {
    left =
      probe_once(edit @buckets, @inbox, edit @replies, edit @probes[..left + lookahead], attempt)
    attempt += 1
  }

  @size += trail.count_discoveries(@replies)
  @inbox.clear()
}

simd fn list_probes<n>(buckets: [Bucket<n>], kitchens: [[u64; n]], edit probes: [Probe]) {
  require probes.size == kitchens.size

  simd512.enable()
  for at in 0..kitchens.size {
    probes[at] = (u64.wrap(home(buckets, hash_of(kitchens[at]))) <<% 32) | u64(at)
  }
}

// The last `lookahead` probes are only padding. Returns how many are left, at the front.
simd fn probe_once<n>(
  edit buckets: [Bucket<n>],
  kitchens: [[u64; n]],
  edit entries: [Entry],
  edit probes: [Probe],
  attempt: u32,
) -> Size {
  require kitchens.size == entries.size, probes.size >= lookahead

  count = probes.size - lookahead
  for probe in probes[..min(lookahead, count)] { buckets.prefetch(bucket_to_try(probe, attempt)) }
  var left: Size = 0
  for at in 0..count {
    buckets.prefetch(bucket_to_try(probes[at + lookahead], attempt))
    probe = probes[at]
    index = u32.wrap(probe)
    edit bucket = buckets[bucket_to_try(probe, attempt)]
    slots = bucket.slots_for(kitchens[index])
    entries[index] = bucket.merge(slots, kitchens[index])
    probes[left] = probe
    left += Int(slots == 0)
  }

  left
}

inline fn bucket_to_try(probe: Probe, attempt: u32) -> u32 { u32(probe >> 32) ^ attempt }

inline fn store<n>(edit buckets: [Bucket<n>], first: Int, kitchen: [u64; n]) -> Entry {
  for attempt in 0..buckets.size {
    slots = buckets[first ^ attempt].slots_for(kitchen)
    if slots != 0 { return buckets[first ^ attempt].merge(slots, kitchen) }
  }

  panic("a shard is never full")
}

spec fn Bucket.holds<n>(self, slot: Int, kitchen: [u64; n]) -> Bool {
  require 0 <= slot < bucket_size

  @rows[0][slot] & ~mark_bits == kitchen[0] & ~mark_bits
    and every word in 1..n { @rows[word][slot] == kitchen[word] }
}

// Returns a bit for each slot that's empty or has this kitchen.
inline fn Bucket.slots_for<n>(self, kitchen: [u64; n]) -> u8 {
  claim every slot in 0..bucket_size {
    has_member(result, slot) == (@rows[0][slot] == 0 or @holds(slot, kitchen))
  }

  var difference = [u64(0); bucket_size], slots: u8 = 0
  for slot in 0..bucket_size {
    difference[slot] = (@rows[0][slot] ^ kitchen[0]) & ~mark_bits
  }

  for word in 1..n {
    for slot in 0..bucket_size { difference[slot] |= @rows[word][slot] ^ kitchen[word] }
  }

  prove every slot in 0..bucket_size { (difference[slot] == 0) == @holds(slot, kitchen) }
  for slot in 0..bucket_size {
    invariant every each in 0..bucket_size {
      has_member(slots, each) == (each < slot and (difference[each] == 0 or @rows[0][each] == 0))
    }

    slots |= if (difference[slot] == 0) | (@rows[0][slot] == 0) { u8(1) << slot } else { 0 }
  }

  slots
}

// With no slots, this changes nothing, and its entry means nothing. The whole row is written back,
// so that the processor knows where the write goes without waiting for the comparison.
inline fn Bucket.merge<n>(edit self, slots: u8, kitchen: [u64; n]) -> Entry {
  spec chosen = slots.trailing_zeros()
  claim if slots != 0 { result == kitchen[0] & mark_bits & ~(old @rows)[0][chosen] }
  claim every word in 0..n {
    every slot in 0..bucket_size {
      @rows[word][slot] == (old @rows)[word][slot] | if slot == chosen { kitchen[word] } else { 0 }
    }
  }

  before = @rows[0][slots.trailing_zeros() % bucket_size]
  first = slots & ~(slots -% 1)
  prove every slot in 0..bucket_size { ((first >> slot) & 1 != 0) == (slot == chosen) }
  for word in 0..n {
    for slot in 0..bucket_size {
      @rows[word][slot] |= if (first >> slot) & 1 != 0 { kitchen[word] } else { 0 }
    }
  }

  marks([kitchen[0] & ~before])
}

inline fn Shard.make_room<n>(edit self, count: Size) {
  if @size + count > @buckets.size * most_per_bucket { @grow(@size + count) }
}

// A small table grows faster, since its memory matters less than moving it again.
fn Shard.grow<n>(edit self, room: Int) {
  var size = @buckets.size
  while size * most_per_bucket < room {
    size *= if size < large_table { 4 } else { 2 }
  }

  var larger = List.filled(size, Bucket<n> {})
  move_all(@buckets, edit larger)
  @buckets = larger
}

// The hash's top bits choose the bucket, so this writes `to` from one end to the other.
simd fn move_all<n>(from: [Bucket<n>], edit to: [Bucket<n>]) {
  var counts = List<u8>.filled(to.size, 0)
  for bucket in from {
    for slot in 0..bucket_size {
      var kitchen = [u64(0); n]
      for word in 0..n { kitchen[word] = bucket.rows[word][slot] }
      if kitchen[0] == 0 { break }
      first = home(to, hash_of(kitchen))
      var at = first
      while counts[at] >= bucket_size { at = first ^ ((at ^ first) + 1) }
      for word in 0..n { to[at].rows[word][counts[at]] = kitchen[word] }
      counts[at] += 1
    }
  }
}

inline fn home<n>(buckets: [Bucket<n>], hash: Hash) -> Int {
  Int.wrap((((hash >> (32 - shard_bits)) & 0xffff_ffff) *% u64(u32.wrap(buckets.size))) >> 32)
}
