import ./level { Level, Pot }

fn kitchen_with(start: u8) -> Kitchen { Kitchen.new(Level { pots: [Pot { name: "soup", start }] }) }

test "a kitchen's id is its place in a plain list of the different ones" (amounts: List<u8>) {
  var states = StateTable.new(), seen = List<u8>()
  for amount in amounts {
    kitchen = kitchen_with(amount)
    seen.push_unique(amount)
    expect Int(states.intern(kitchen, hash_of(kitchen))) == seen.find(amount)
  }
}

test "kitchens with one hash are told apart, as the table wraps around and grows" {
  var states = StateTable.new()
  hash = each(u32(0), u32.max_value())
  for _ in 0..2 {
    for amount in 0..100 {
      expect states.intern(kitchen_with(u8(amount)), hash) == amount
    }
  }
}
