// Makes moves, finds who can move and tests the rules, on a block of packed kitchens at once. Every
// kind of step is the same few instructions with different numbers, so the loops that run them are
// vectorized, and the loops that look the numbers up are kept apart.
part of machine

pub const block_size = 512

pub type Column = [u64; block_size]

// Some kitchens, with a column for each of their words, and space to work on them.
pub type Block<n> {
  pub words: [Column; n] = [[0; block_size]; n],
  pub size: Size = 0,

  // The rest only pass values from one loop to the next. Loops share them, to keep a block small.
  positions: Column = [0; block_size],  // Where the mover's place is in the kitchen.
  jumps: Column = [0; block_size],      // The Jumps of the mover's step.

  // What was fetched from a table. `find_steps` puts the index of the mover's step here, and then
  // replaces it by that step's Op. `add_if_ready` puts a cook's gate here.
  looked_up: Column = [0; block_size],

  // After `find_ready`, a bit for each cook who can move. After `mark_matches`, 1 if the kitchen
  // meets the rule.
  answers: Column = [0; block_size],
} where size <= block_size

pub fn Block.new<n>() -> Block<n> { Block<n> {} }

pub simd fn Block.fill<n>(edit self, kitchens: [[u64; n]]) {
  @size = kitchens.size
  for at in 0..@size {
    for word in 0..n { @words[word][at] = kitchens[at][word] }
  }
}

pub inline fn Block.kitchen<n>(self, at: Int) -> [u64; n] {
  claim if 0 <= at < block_size { result[..] == row(@words, at) }

  var kitchen = [u64(0); n]
  for word in 0..n { kitchen[word] = @words[word][at] }
  kitchen
}

// Does what `bits_of` does, to one of a block's kitchens.
pub inline fn bits_at<n>(words: [Column; n], at: Int, position: u64) -> u64 {
  claim if 0 <= at < block_size { result == bits_from(row(words, at), position) }

  var word = words[0][at]
  for index in 1..n {
    word = if is_in_word<n>(position, index) { words[index][at] } else { word }
  }

  word >> (position & 63)
}

// Returns these bits in their position if that's in this word, and otherwise 0.
pub inline fn placed<n>(bits: u64, position: u64, word: Int) -> u64 {
  claim if 0 <= word < n { result == in_word(n, bits, position, word) }

  if is_in_word<n>(position, word) { bits <<% (position & 63) } else { 0 }
}

inline fn is_in_word<n>(position: u64, word: Int) -> Bool {
  n == 1 or position & 0xc0 == u64.wrap(64 * word)
}

// Each kitchen comes with a cook's id in place of its marks. This makes that cook's move, and marks
// the kitchen with `new_bit` and the cooks who may move next for free: the same one if it can, and
// otherwise any that can. If the move can't be made, the kitchen is left as it came.
pub simd fn Machine.advance<n>(self, edit block: Block<n>) {
  claim block.size == old block.size
  claim every at in 0..block.size {
    every kitchen: Kitchen {
      every cook: CookId {
        if @is_asked_to_move(row(old block.words, at), kitchen, cook) {
          @has_moved(row(old block.words, at), row(block.words, at), kitchen, cook)
        }
      }
    }
  }

  simd512.enable()
  @find_steps(edit block)
  spec found = block
  take_steps(edit block)
  spec stepped = block.words
  @find_ready(edit block)
  spec ready = block.answers
  mark_free_moves(edit block)
  prove every at in 0..block.size {
    every kitchen: Kitchen {
      every cook: CookId {
        if @is_asked_to_move(row(old block.words, at), kitchen, cook) {
          @has_moved(row(old block.words, at), row(block.words, at), kitchen, cook)
        }
      }
    }
  } by {
    advances_by_the_rules(
      self,
      row(found.words, at),
      row(stepped, at),
      row(block.words, at),
      kitchen,
      cook,
      found.step(at),
      found.positions[at],
      ready[at],
    )
  }
}

spec fn Block.step<n>(self, at: Int) -> CompiledStep {
  require 0 <= at < block_size

  CompiledStep { op: @looked_up[at], jumps: @jumps[at] }
}

inline fn Machine.find_steps<n>(self, edit block: Block<n>) {
  claim block.size == old block.size and block.words == old block.words
  claim every at in 0..block.size {
    @is_next_step(row(block.words, at), block.step(at), block.positions[at])
  }

  (positions, widths) = (@positions, @widths)
  for at in 0..block.size {
    invariant every i in 0..at {
      @finds(row(block.words, i), block.looked_up[i], block.positions[i])
    }

    cook = block.words[0][at] & mark_bits
    position = positions >> ((cook << 3) & 63)
    mask = ~(u64.max_value() <<% ((widths >> ((cook << 3) & 63)) & 63))
    place = bits_at(block.words, at, position) & mask
    block.positions[at] = position
    block.looked_up[at] = place *% max_cooks +% cook
    proof finds_the_step(
      self,
      row(block.words, at),
      cook,
      position,
      mask,
      Int.wrap(block.looked_up[at]),
    )
  }

  for at in 0..block.size {
    invariant every i in 0..at {
      @is_next_step(row(block.words, i), block.step(i), block.positions[i])
    }

    step = @steps[Int.wrap(block.looked_up[at])]
    (block.looked_up[at], block.jumps[at]) = (step.op, step.jumps)
  }
}

inline fn take_steps<n>(edit block: Block<n>) {
  claim block.size == old block.size
  claim every at in 0..block.size {
    is_stepped(
      row(old block.words, at),
      row(block.words, at),
      (old block).step(at),
      (old block.positions)[at],
    )
  }

  spec before = block.words
  for at in 0..block.size {
    invariant every word in 0..n {
      every i in at..block.size { block.words[word][i] == before[word][i] }
    }

    invariant every word in 0..n {
      every i in 0..at {
        block.words[word][i] == word_after(row(before, i), block.step(i), block.positions[i], word)
      }
    }

    spec words = row(before, at)
    prove row(block.words, at) == words
    (op, target) = (block.looked_up[at], block.looked_up[at] >> 16)
    source = bits_at(block.words, at, op)
    change = change_to(bits_at(block.words, at, target), source, op)

    // The half of the jumps that applies is moved to the top, with `must_pass` as its sign.
    jump = if passes(source, op) { block.jumps[at] <<% 32 } else { block.jumps[at] }
    is_allowed = Int.wrap(jump) >= 0
    prove change == change_for(words, op), jump >> 32 == flips_for(words, block.step(at))
    prove is_allowed == (jump >> 32 < 1 << 31)
    spec so_far = block.words
    for word in 0..n {
      invariant every other in word..n { block.words[other] == so_far[other] }
      invariant every done in 0..word {
        block.words[done][at] == word_after(words, block.step(at), block.positions[at], done)
          and every i in 0..block_size { i == at or block.words[done][i] == so_far[done][i] }
      }

      var flips = placed<n>(change, target, word) ^ placed<n>(jump >> 32, block.positions[at], word)
      if word == 0 { flips ^= new_bit }
      prove flips == flips_in_word(words, block.step(at), block.positions[at], word)
      proof unfold word_after(words, block.step(at), block.positions[at], word)
      block.words[word][at] ^= if is_allowed { flips } else { 0 }
    }
  }
}

// The bits to flip in a step's target.
inline fn change_to(target: u64, source: u64, op: Op) -> u64 {
  claim result
    == (target & mask_of(target_of(op)))
      ^ ((offset(op, source & mask_of(op)) +% (op >> 32)) & mask_of(target_of(op)))

  amount = (distance(source, op) >> 56) +% (op >> 32)
  (target ^ amount) & (op >> 24) & 0xff
}

inline fn mark_free_moves<n>(edit block: Block<n>) {
  claim block.size == old block.size
    and every word in 1..n { block.words[word] == (old block.words)[word] }
  claim every at in 0..block.size {
    block.words[0][at] == marked((old block.words)[0][at], (old block.answers)[at])
  }

  for at in 0..block.size {
    (first, ready) = (block.words[0][at], block.answers[at])
    same = ready & (u64(1) <<% (first & cook_bits))
    next = (first & ~u64(cook_bits)) | if same != 0 { same } else { ready }
    block.words[0][at] = if first & new_bit != 0 { next } else { first }
  }
}

// Marks each kitchen with every cook who can move there.
pub simd fn Machine.mark_ready<n>(self, edit block: Block<n>) {
  claim block.size == old block.size
  claim every at in 0..block.size {
    every kitchen: Kitchen {
      if @layout.is_packing(row(old block.words, at), kitchen) {
        @layout.is_packing(row(block.words, at), kitchen)
          and @are_ready(block.words[0][at] & cook_bits, kitchen)
      }
    }
  } by {
    marking_keeps_the_kitchen(
      self,
      row(old block.words, at),
      row(block.words, at),
      kitchen,
      block.answers[at],
    )
  }

  simd512.enable()
  @find_ready(edit block)
  for at in 0..block.size {
    invariant every i in at..block.size { block.words[0][i] == (old block.words)[0][i] }
    invariant every i in 0..at {
      block.words[0][i] == ((old block.words)[0][i] & ~u64(cook_bits)) | block.answers[i]
    }

    block.words[0][at] = (block.words[0][at] & ~u64(cook_bits)) | block.answers[at]
  }
}

// Fills `block.answers`.
inline fn Machine.find_ready<n>(self, edit block: Block<n>) {
  claim block.size == old block.size and block.words == old block.words
  claim every at in 0..block.size { @are_ready_in(block.answers[at], row(block.words, at)) }

  block.answers[..block.size].fill(0)
  for id in 0..@cooks.size {
    invariant every at in 0..block.size { block.answers[at] == @going(row(block.words, at), id) }

    @cooks[id].add_if_ready(u64(1) << id, edit block)
  }

  if @has_hat {
    @hold_back_for_hat(edit block)
  } else {
    prove every at in 0..block.size { @are_ready_in(block.answers[at], row(block.words, at)) } by {
      the_rest_are_ready(self, row(block.words, at), 0)
    }
  }
}

fn Machine.hold_back_for_hat<n>(self, edit block: Block<n>) {
  proved require every at in 0..block.size {
    block.answers[at] == @going(row(block.words, at), @cooks.size)
  }

  claim block.size == old block.size and block.words == old block.words
  claim every at in 0..block.size { @are_ready_in(block.answers[at], row(block.words, at)) }

  for at in 0..block.size {
    waiting = @waiting_for_hat(block.kitchen(at))
    proof the_rest_are_ready(self, row(block.words, at), waiting)
    block.answers[at] &= ~waiting
  }
}

// A cook who never waits can move until it has finished, so it needs no lookup.
inline fn CompiledCook.add_if_ready<n>(self, own: u64, edit block: Block<n>) {
  proved require @position < 256, @mask < 1 << 32, @working < 1 << 63
  claim block.size == old block.size and block.words == old block.words
  claim every at in 0..block.size {
    block.answers[at]
      == (old block.answers)[at] | if @may_go(row(block.words, at)) { own } else { 0 }
  }

  (position, mask, working) = (@position, @mask, @working)
  word = Int(position >> 6)
  if not @may_wait {
    for at in 0..block.size {
      place = (block.words[word][at] >> (position & 63)) & mask
      prove @may_go(row(block.words, at)) == (Int.wrap(place) < Int.wrap(working)) by {
        unfold @may_go(row(block.words, at))
      }

      block.answers[at] |= if Int.wrap(place) < Int.wrap(working) { own } else { 0 }
    }

    return
  }

  gates = @gates[..]
  for at in 0..block.size {
    invariant every i in 0..at {
      @may_go(row(block.words, i)) == is_passed(row(block.words, i), block.looked_up[i])
    }

    proof unfold @may_go(row(block.words, at))
    block.looked_up[at] = gates[Int.wrap((block.words[word][at] >> (position & 63)) & mask)]
  }

  for at in 0..block.size {
    invariant every i in at..block.size { block.answers[i] == (old block.answers)[i] }
    invariant every i in 0..at {
      block.answers[i]
        == (old block.answers)[i] | if @may_go(row(block.words, i)) { own } else { 0 }
    }

    gate = block.looked_up[at]
    block.answers[at] |= if passes(bits_at(block.words, at, gate), gate) { own } else { 0 }
  }
}

// Returns the first kitchen that breaks a rule which holds at any time.
pub simd fn Machine.find_broken_rule<n>(self, edit block: Block<n>) -> Int? {
  claim block.size == old block.size and block.words == old block.words
  claim if result is some(at) { 0 <= at < block.size }
  claim every at in 0..block.size {
    every kitchen: Kitchen {
      if at <= (result else at) and @layout.is_packing(row(block.words, at), kitchen) {
        meets_a_rule(kitchen, @level, :at_any_time) == (result == at)
      }
    }
  } by {
    tests_the_rules(
      @level,
      @layout,
      row(block.words, at),
      kitchen,
      @rules_at_any_time,
      :at_any_time,
    )
  }

  simd512.enable()
  var first: Int? = none
  for index, rule in @rules_at_any_time {
    invariant if first is some(at) {
      0 <= at < block.size and passes_any(row(block.words, at), @rules_at_any_time)
    }

    invariant every at in 0..(first else block.size) {
      every done in 0..index {
        not passes_all(row(block.words, at), @rules_at_any_time[done])
      }
    }

    if mark_matches(rule, edit block)
        and block.answers[..first else block.size].find(1) is some(at) {
      first = at
    }
  }

  first
}

// Sets `block.answers` to 1 for each kitchen that passes every check. Returns false if none does.
inline fn mark_matches<n>(rule: [Check], edit block: Block<n>) -> Bool {
  claim block.size == old block.size and block.words == old block.words
  claim every at in 0..block.size {
    (result and block.answers[at] == 1) == passes_all(row(block.words, at), rule)
  }

  block.answers[..block.size].fill(1)
  for index in 0..rule.size {
    invariant every at in 0..block.size {
      (block.answers[at] == 1) == passes_all(row(block.words, at), rule[..index])
    }

    condition = rule[index]
    spec before = block.answers
    var any: u64 = 0
    for at in 0..block.size {
      invariant every i in 0..at {
        block.answers[i] == if is_passed(row(block.words, i), condition) { before[i] } else { 0 }
      }

      invariant any != 0 or every i in 0..at { block.answers[i] == 0 }

      is_met = passes(bits_at(block.words, at, condition), condition)
      block.answers[at] = if is_met { block.answers[at] } else { 0 }
      any |= block.answers[at]
    }

    if any == 0 { return false }
  }

  true
}
