// What the bytes of a Check mean, and that a well-made one tests the field that it names.
part of machine

// One of a block's kitchens.
pub spec fn row<n>(words: [Column; n], at: Int) -> [u64] {
  require 0 <= at < block_size
  claim result.size == n and every word in 0..n { result[word] == words[word][at] }

  range_list(0, n).map(word => words[word][at])
}

spec fn word_of(count: Int, position: u64) -> Int {
  if (position >> 6) & 3 < count { Int((position >> 6) & 3) } else { 0 }
}

pub spec fn bits_from(words: [u64], position: u64) -> u64 {
  (words.get(word_of(words.size, position)) else 0) >> (position & 63)
}

pub spec fn is_at(position: u64, field: Field) -> Bool {
  (position >> 6) & 3 == field.word and position & 63 == field.shift
}

pub spec fn in_word(count: Int, bits: u64, position: u64, word: Int) -> u64 {
  if count == 1 or (position >> 6) & 3 == word { bits <<% (position & 63) } else { 0 }
}

spec fn mask_of(given: Check) -> u64 { (given >> 8) & 0xff }

spec fn names(given: Check, field: Field) -> Bool {
  is_at(given, field) and mask_of(given) == field.mask()
}

// How far a value is past the start of the range.
spec fn offset(given: Check, value: u64) -> u64 { (value -% (given >> 56)) & 0xff }

spec fn accepts(given: Check, value: u64) -> Bool { offset(given, value) <= (given >> 48) & 0xff }

spec fn value_for(words: [u64], given: Check) -> u64 { bits_from(words, given) & mask_of(given) }

spec fn is_passed(words: [u64], given: Check) -> Bool { accepts(given, value_for(words, given)) }

// As a step, it writes nothing.
spec fn only_reads(given: Check, field: Field) -> Bool {
  names(given, field) and (given >> 16) & 0xffff_ffff == 0
}

spec fn is_constant(given: Check, passing: Bool) -> Bool {
  only_reads(given, Field {}) and accepts(given, 0) == passing
}

spec fn is_between(given: Check, field: Field, low: Int, high: Int) -> Bool {
  if max(low, 0) > min(high, 255) { return is_constant(given, false) }
  only_reads(given, field)
    and given >> 56 == max(low, 0)
    and (given >> 48) & 0xff == min(high, 255) - max(low, 0)
}

spec fn is_test(given: Check, field: Field, test: Test) -> Bool {
  amount = Int(test.amount)
  match test.comparison {
    :equal => is_between(given, field, amount, amount)
    :less => is_between(given, field, 0, amount - 1)
    :greater => is_between(given, field, amount + 1, 255)
    :unequal =>
      only_reads(given, field) and given >> 56 == (amount + 1) % 256 and (given >> 48) & 0xff == 254
  }
}

pub proof fn reads_the_field(words: [u64], position: u64, field: Field) {
  require is_at(position, field), field.word < words.size
  claim bits_from(words, position) & field.mask() == field.read(words)
}

proof fn checks_the_field(words: [u64], given: Check, field: Field) {
  require names(given, field), field.word < words.size
  claim value_for(words, given) == field.read(words) and field.read(words) <= 255
}

proof fn ignores_the_kitchen(words: [u64], given: Check, passing: Bool) {
  require is_constant(given, passing)
  claim is_passed(words, given) == passing
}

proof fn tests_the_range(words: [u64], given: Check, field: Field, low: Int, high: Int) {
  require is_between(given, field, low, high), field.word < words.size, field.read(words) <= 255
  claim is_passed(words, given) == (low <= field.read(words) <= high)
}

proof fn tests_the_field(words: [u64], given: Check, field: Field, test: Test) {
  require is_test(given, field, test), field.word < words.size, field.read(words) <= 255
  claim is_passed(words, given) == is_true_of(test, field.read(words))
}
