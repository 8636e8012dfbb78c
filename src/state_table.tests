fn kitchen_with(amount: Int, cooks: Bits) -> [u64; 2] { [u64(cooks), u64(amount)] }

type Arrival = arrive(amount: u8, cooks: Bits) | close

test "a kitchen's index is its place in a plain list, and no cook is queued there twice" (
  arrivals: List<Arrival>,
) {
  var shard = Shard.new<2>(3), seen = List<u8>(), queued = Map<u8, Bits>()
  for arrival in arrivals {
    :arrive(amount, any_cooks) = arrival else {
      shard.close_all()
      for known in seen { queued[known] = cook_bits }
      continue
    }

    kitchen = kitchen_with(amount, any_cooks & cook_bits)
    shard.make_room(1)
    visit = shard.arrive(kitchen, hash_of(kitchen))
    expect (visit.entry & new_bit == 0) == seen.has(amount)
    seen.push_unique(amount)
    expect shard_of(visit.state()) == 3 and index_of(visit.state()) == seen.find(amount)
    expect visit.cooks() == marks(kitchen) & ~queued.get_or_insert(amount, 0)
    queued.get_or_insert(amount, 0) |= visit.cooks()
  }
}

test "kitchens with one hash are told apart, as they spill and wrap around" {
  var shard = Shard.new<2>(0)
  shard.make_room(100)
  hash = each(u64(0), u64.max_value())
  for _ in 0..2 {
    for amount in 0..100 {
      expect index_of(shard.arrive(kitchen_with(amount, 0), hash).state()) == amount
    }
  }
}

test "every kitchen is found again after the table has grown" {
  var shard = Shard.new<2>(0)
  for _ in 0..2 {
    for amount in 0..3000 {
      kitchen = kitchen_with(amount, 0)
      shard.make_room(1)
      expect index_of(shard.arrive(kitchen, hash_of(kitchen)).state()) == amount
    }
  }
}
