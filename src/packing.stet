// What it means for some words to stand for a kitchen, and what a layout needs for that to work.
// How a layout is chosen isn't proved. Each one is checked before a search uses it.
part of layout

// Everything that has a field of its own.
pub type Part = marks | pot(PotId) | tool(ToolId) | place(CookId) | memory(CookId)

pub fn Layout.field(self, part: Part) -> Field {
  match part {
    :marks => Field { width: mark_width }
    :pot(pot) => @pots[pot]
    :tool(tool) => @tools[tool]
    :place(cook) => @cooks[cook].place
    :memory(cook) => @cooks[cook].memory
  }
}

pub spec fn Field.mask(self) -> u64 { ~(u64.max_value() <<% @width) }

pub spec fn Field.in_word(self, word: u64) -> u64 { (word >> @shift) & @mask() }

pub spec fn Field.read(self, words: [u64]) -> u64 {
  claim result <= @mask()

  if @word < words.size { @in_word(words[@word]) } else { 0 }
}

pub spec fn Layout.is_packing(self, words: [u64], kitchen: Kitchen) -> Bool {
  words.size == @words and every part: Part { @agrees(kitchen, part, @field(part).read(words)) }
}

pub spec fn Layout.agrees(self, kitchen: Kitchen, part: Part, value: Int) -> Bool {
  match part {
    :marks => true
    :pot(pot) => value == kitchen.pots[pot]
    :tool(tool) => value == if kitchen.is_taken(tool) { 1 } else { 0 }
    :place(cook) => @cooks[cook].places.get(value) is some(place)
      and place.step == kitchen.cooks[cook].step
      and place.tools == kitchen.cooks[cook].tools
      and place.wears_hat == kitchen.cooks[cook].wears_hat
    :memory(cook) => value == kitchen.cooks[cook].memory
  }
}

pub spec fn place_of(kitchen: Kitchen, cook: CookId) -> Place {
  record = kitchen.cooks[cook]
  Place { step: record.step, tools: record.tools, wears_hat: record.wears_hat }
}

pub spec fn are_apart(a: Field, b: Field) -> Bool {
  a.width == 0
    or b.width == 0
    or a.word != b.word
    or a.shift + a.width <= b.shift
    or b.shift + b.width <= a.shift
}

// Every field is inside the words, and no two share a bit.
pub spec fn Layout.is_sound(self) -> Bool {
  (every part: Part { @field(part).word < @words }) and every a: Part {
    every b: Part { a == b or are_apart(@field(a), @field(b)) }
  }
}

pub proof fn Layout.has_part(self, words: [u64], kitchen: Kitchen, part: Part) {
  require @is_sound(), @is_packing(words, kitchen)
  claim @field(part).word < words.size and @agrees(kitchen, part, @field(part).read(words))
}

pub fn Layout.check_fields(self) -> Bool {
  claim if result { @is_sound() }

  parts = all_parts()
  parts.all(
    a => @field(a).word < @words and parts.all(b => a == b or not @field(a).overlaps(@field(b)))
  )
}

fn Field.overlaps(self, other: Field) -> Bool {
  claim result == not are_apart(self, other)

  @word == other.word and max(@shift, other.shift) < min(@shift + @width, other.shift + other.width)
}

fn all_parts() -> List<Part> {
  claim every part: Part { result.has(part) }

  var parts: List<Part> = [:marks]
  for id in 0..max_pots { parts.push(:pot(PotId(id))) }

  for id in 0..max_tools { parts.push(:tool(ToolId(id))) }
  for id in 0..max_cooks { parts.push(:place(CookId(id))) }
  for id in 0..max_cooks { parts.push(:memory(CookId(id))) }
  parts
}

// Flipping some of a field's bits changes that field, and no other.
pub proof fn flip_in_word(word: u64, field: Field, bits: u64, other: Field) {
  require bits <= field.mask()
  claim field.in_word(word ^ (bits <<% field.shift)) == field.in_word(word) ^ bits
  claim if field.word == other.word and are_apart(field, other) {
    other.in_word(word ^ (bits <<% field.shift)) == other.in_word(word)
  }

  if field.word == other.word and are_apart(field, other) {
    flips = bits <<% field.shift
    prove other.in_word(word ^ flips) == other.in_word(word) ^ other.in_word(flips)
    if field.width > 0 and other.width > 0 and field.shift < other.shift {
      prove flips >> other.shift == 0 by {
        stays_below(bits, field.shift, field.width, other.shift)
      }
    } else {
      prove other.in_word(flips) == 0
    }
  }
}

proof fn stays_below(bits: u64, shift: Size, width: Size, end: Size) {
  require shift + width <= end < 64, bits <= ~(u64.max_value() <<% width)
  claim (bits <<% shift) >> end == 0
}

pub spec fn Field.flip(self, words: [u64], bits: u64) -> [u64] {
  if @word < words.size {
    words.with_item_at(@word, words[@word] ^ (bits <<% @shift))
  } else {
    words
  }
}

inline fn Field.value_in(self, words: [u64]) -> u64 {
  claim result == @read(words)

  (words[@word] >> @shift) & u64(@largest())
}

// Writes a value that fits, and leaves the other fields alone.
fn Field.write(self, edit words: [u64], value: u64) {
  proved require value <= @mask()
  claim words.size == old words.size and @read(words) == value
  claim every other: Field {
    if are_apart(self, other) { other.read(words) == other.read(old words) }
  }

  was = @value_in(words)
  proof flip_changes_one_field(words, self, was ^ value)
  words[@word] ^= (was ^ value) <<% @shift
  prove words == @flip(old words, was ^ value)
}

pub proof fn flip_changes_one_field(words: [u64], field: Field, bits: u64) {
  require bits <= field.mask(), field.word < words.size
  claim field.read(field.flip(words, bits)) == field.read(words) ^ bits
  claim every other: Field {
    if are_apart(field, other) { other.read(field.flip(words, bits)) == other.read(words) }
  } by {
    flip_in_word(words[field.word], field, bits, other)
  }

  flip_in_word(words[field.word], field, bits, field)
}

pub proof fn Layout.flip_changes_one_part(self, words: [u64], part: Part, bits: u64) {
  require @is_sound(), words.size == @words, bits <= @field(part).mask()

  spec flipped = @field(part).flip(words, bits)
  claim flipped.size == words.size and @field(part).read(flipped) == @field(part).read(words) ^ bits
  claim every other: Part {
    other == part or @field(other).read(flipped) == @field(other).read(words)
  }

  flip_changes_one_field(words, @field(part), bits)
}

pub proof fn Layout.marks_are_not_the_kitchen(self, before: [u64], after: [u64], kitchen: Kitchen) {
  require @is_sound(), @is_packing(before, kitchen), after.size == before.size, before.size > 0
  require after[0] ^ before[0] <= mark_bits,
    every word in 1..before.size { after[word] == before[word] }
  claim @is_packing(after, kitchen)

  @flip_changes_one_part(before, :marks, after[0] ^ before[0])
}
