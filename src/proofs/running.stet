// What running a compiled step does to the fields of a kitchen.
part of machine

// What the step leaves in its target.
spec fn written(words: [u64], op: Op) -> u64 {
  (offset(op, value_for(words, op)) +% (op >> 32)) & mask_of(target_of(op))
}

spec fn flips_for(words: [u64], step: CompiledStep) -> u64 {
  if is_passed(words, step.op) { step.jumps & 0xffff_ffff } else { step.jumps >> 32 }
}

spec fn is_made(words: [u64], step: CompiledStep) -> Bool { flips_for(words, step) < 1 << 31 }

spec fn change_for(words: [u64], op: Op) -> u64 {
  value_for(words, target_of(op)) ^ written(words, op)
}

// One word of a kitchen after a step by the cook whose place is at this position.
spec fn word_after(words: [u64], step: CompiledStep, position: u64, word: Int) -> u64 {
  opaque

  require 0 <= word < words.size

  words[word] ^ if is_made(words, step) { flips_in_word(words, step, position, word) } else { 0 }
}

spec fn flips_in_word(words: [u64], step: CompiledStep, position: u64, word: Int) -> u64 {
  flips = in_word(words.size, change_for(words, step.op), target_of(step.op), word)
    ^ in_word(words.size, flips_for(words, step), position, word)
  if word == 0 { flips ^ new_bit } else { flips }
}

spec fn is_stepped(before: [u64], after: [u64], step: CompiledStep, position: u64) -> Bool {
  after.size == before.size
    and every word in 0..before.size { after[word] == word_after(before, step, position, word) }
}

proof fn assigns_the_sum(words: [u64], op: Op, to: Field, from: Field, change: Int) {
  require is_assignment(op, to, from, change), from.word < words.size, from.read(words) <= 255
  claim is_passed(words, op) == (0 <= from.read(words) + change <= to.mask())
  claim if is_passed(words, op) { written(words, op) == from.read(words) + change }

  test = op & 0xffff_0000_0000_ffff
  prove value_for(words, op) == value_for(words, test)
  value = value_for(words, op)
  prove offset(op, value) == offset(test, value), accepts(op, value) == accepts(test, value)
  tests_the_range(words, test, from, -change, to.mask() - change)
  if is_passed(words, op) {
    checks_the_field(words, test, from)
    prove offset(op, value) == value - max(-change, 0)
    sum = offset(op, value) + ((op >> 32) & 0xff)
    prove sum == value + change
    prove (offset(op, value) +% (op >> 32)) & 0xff == sum
    prove u64(sum) & to.mask() == sum
  }
}

proof fn flips_the_field(words: [u64], field: Field, position: u64, bits: u64) {
  require is_at(position, field), field.word < words.size
  claim field.flip(words, bits).size == words.size
  claim every word in 0..words.size {
    field.flip(words, bits)[word] == words[word] ^ in_word(words.size, bits, position, word)
  }
}

// A step that's made changes its target, its cook's place and the marks, and nothing else.
proof fn changes_three_parts(
  layout: Layout,
  before: [u64],
  after: [u64],
  step: CompiledStep,
  position: u64,
  cook: CookId,
  target: Part?,
) {
  spec place = layout.cooks[cook].place

  require layout.is_sound(), before.size == layout.words, is_stepped(before, after, step, position)
  require is_made(before, step), is_at(position, place), flips_for(before, step) <= place.mask()
  require target is not some(:marks | :place(_))
  require names(
    target_of(step.op),
    if target is some(part) { layout.field(part) } else { Field {} },
  )

  claim place.read(after) == place.read(before) ^ flips_for(before, step)
  claim after[0] & mark_bits == (before[0] & mark_bits) ^ new_bit
  claim if target is some(part) { layout.field(part).read(after) == written(before, step.op) }
  claim every part: Part {
    part is :marks
      or part == :place(cook)
      or target == part
      or layout.field(part).read(after) == layout.field(part).read(before)
  }

  field = if target is some(part) { layout.field(part) } else { Field {} }
  change = change_for(before, step.op)
  prove layout.field(:marks).word < before.size, layout.field(:place(cook)).word < before.size
  checks_the_field(before, target_of(step.op), field)
  prove written(before, step.op) <= field.mask()
  prove change <= field.mask()
  prove field.read(before) ^ change == written(before, step.op)
  first = field.flip(before, change)
  flips_the_field(before, field, target_of(step.op), change)
  if target is some(part) {
    layout.flip_changes_one_part(before, part, change)
  } else {
    prove first == before
  }

  second = place.flip(first, flips_for(before, step))
  flips_the_field(first, place, position, flips_for(before, step))
  layout.flip_changes_one_part(first, :place(cook), flips_for(before, step))
  third = layout.field(:marks).flip(second, new_bit)
  flips_the_field(second, layout.field(:marks), 0, new_bit)
  layout.flip_changes_one_part(second, :marks, new_bit)
  prove every word in 0..before.size { after[word] == third[word] } by {
    in_target = in_word(before.size, change, target_of(step.op), word)
    in_place = in_word(before.size, flips_for(before, step), position, word)
    in_marks = in_word(before.size, new_bit, 0, word)
    prove in_marks == if word == 0 { u64(new_bit) } else { 0 }
    prove flips_in_word(before, step, position, word) == (in_target ^ in_place) ^ in_marks
    flips_add_up(before[word], in_target, in_place, in_marks)
  }

  prove after == third
  prove layout.field(:marks).read(after) == layout.field(:marks).read(before) ^ new_bit
}

proof fn flips_add_up(word: u64, a: u64, b: u64, c: u64) {
  claim ((word ^ a) ^ b) ^ c == word ^ ((a ^ b) ^ c)
}
