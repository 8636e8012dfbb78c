import ./machine { with_marks }
import ./trail { cook_bits }

fn kitchen_with(amount: Int, cooks: u8) -> [u64; 2] { [u64(cooks | new_bit), u64(amount)] }

// Each batch is sent to one shard a kitchen at a time, and to another all together.
fn expect_plain_entries(batches: [List<[u64; 2]>]) {
  var single = Shard.new<2>(), batched = Shard.new<2>(), plain = Map<[u64; 2], Entry>()
  for batch in batches {
    var entries = List<Entry>()
    for kitchen in batch {
      edit known = plain.get_or_insert(with_marks(kitchen, 0), 0)
      entry = marks(kitchen) & ~known
      known |= entry
      entries.push(entry)
      expect single.arrive(kitchen, hash_of(kitchen)) == entry
    }

    batched.receive(batch)
    batched.reply()
    expect batched.replies == entries
  }
}

test "a kitchen is new once, and no cook is queued there twice" (batches: List<List<(u8, u8)>>) {
  expect_plain_entries(
    batches.map(batch => batch.map(((amount, cooks)) => kitchen_with(amount, cooks & cook_bits)))
  )
}

test "kitchens with one bucket are told apart, as they spill and the table grows" {
  top_bits = each(u64(0), 63)
  var crowd = List<[u64; 2]>(), amount = 0
  while crowd.size < 100 {
    if (hash_of(kitchen_with(amount, 0)) <<% shard_bits) >> 58 == top_bits {
      crowd.push(kitchen_with(amount, 1))
    }

    amount += 1
  }

  again = crowd.map(kitchen => with_marks(kitchen, 3 | new_bit))
  expect_plain_entries([crowd[..20].list(), crowd + again, again])
}

test "every kitchen is found again after the table has grown" {
  all = List.filled_by(3000, amount => kitchen_with(amount, 0))
  expect_plain_entries(all.chunks(100).map(part => part.list()) + [all])
}
