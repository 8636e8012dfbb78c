import ./machine { with_marks }
import ./trail { cook_bits }

fn kitchen_with(amount: Int, cooks: u8) -> [u64; 2] { [u64(cooks | new_bit), u64(amount)] }

// Each batch is sent to one shard a kitchen at a time, and to another all together.
fn expect_plain_entries<n>(batches: [List<[u64; n]>]) {
  var single = Shard.new<n>(), batched = Shard.new<n>(), plain = Map<[u64; n], Entry>()
  for batch in batches {
    var entries = List<Entry>()
    for kitchen in batch {
      edit known = plain.get_or_insert(with_marks(kitchen, 0), 0)
      entry = marks(kitchen) & ~known
      known |= entry
      entries.push(entry)
      expect single.arrive(kitchen, hash_of(kitchen)) == entry
    }

    batched.receive(batch)
    batched.reply()
    expect batched.replies == entries
  }
}

test "a kitchen is new once, and no cook is queued there twice" (batches: List<List<(u8, u8)>>) {
  expect_plain_entries(
    batches.map(batch => batch.map(((amount, cooks)) => kitchen_with(amount, cooks & cook_bits)))
  )
}

test "kitchens with one bucket are told apart, as they spill and the table grows" {
  top_bits = each(u64(0), 63)
  var crowd = List<[u64; 2]>(), amount = 0
  while crowd.size < 100 {
    if (hash_of(kitchen_with(amount, 0)) <<% shard_bits) >> 58 == top_bits {
      crowd.push(kitchen_with(amount, 1))
    }

    amount += 1
  }

  again = crowd.map(kitchen => with_marks(kitchen, 3 | new_bit))
  expect_plain_entries([crowd[..20].list(), crowd + again, again])
}

test "every kitchen is found again after the table has grown" {
  all = List.filled_by(3000, amount => kitchen_with(amount, 0))
  expect_plain_entries(all.chunks(100).map(part => part.list()) + [all])
}

// With one kitchen for each bit that's set, the table grows several times.
fn expect_every_bit_to_count<n>() {
  var all: List<[u64; n]> = [with_marks([u64(0); n], new_bit | 1)]
  for position in mark_bits.count_ones()..64 * n {
    var kitchen = all[0]
    kitchen[position / 64] |= u64(1) << (position % 64)
    all.push(kitchen)
  }

  again = all.map(kitchen => with_marks(kitchen, new_bit | 3))
  expect_plain_entries(all.chunks(5).map(part => part.list()) + [again, again])
}

test "kitchens that differ in any one bit stay apart as the table grows, whatever their width" {
  expect_every_bit_to_count<1>()
  expect_every_bit_to_count<2>()
  expect_every_bit_to_count<4>()
}
