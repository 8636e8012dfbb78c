// Chooses where each part of a level's kitchens goes in a few 64-bit words. Most levels need one.
//
// Nothing can tell in advance how full a pot in a loop will get, so a layout may be a guess. If a
// pot outgrows it, the search starts again with a `Room` that asks for more.
part packing

import ./kitchen { Bits, Cook, Kitchen, bit }
import ./level { Action, Amount, CookId, Level, PotId, ToolId, max_cooks, max_pots, max_tools }

// The lowest bits of the first word aren't part of the kitchen. They're its marks, which are an
// entry of the trail: a bit for each cook, and one more.
const mark_width = max_cooks + 1

pub const mark_bits: u64 = (1 << mark_width) - 1

// Four words are enough for any level, with every pot at its full width.
const word_counts = [1, 2, 4]
const full_width = 8

// Where a cook resumes, and what it holds and wears there. The step nearly always decides the rest,
// so numbering the places takes fewer bits than storing their parts.
pub data Place { step: u8, tools: Bits, wears_hat: Bool }

pub data Field { word: Size = 0, shift: Size = 0, width: Size = 0 }
  where word < 4, shift < 64, width < 32, shift + width <= 64

pub fn Field.largest(self) -> Int {
  claim result == @mask()

  (1 << @width) - 1
}

// Its lowest bit, counting through all of the words.
pub fn Field.position(self) -> Int { 64 * @word + @shift }

// Some of its bits, counted from its lowest.
fn Field.part(self, first: Size, width: Size) -> Field {
  if width == 0 { Field {} } else { Field { word: @word, shift: @shift + first, width } }
}

// A cook's record has the number of its place in the low bits, and its memory above them.
pub data CookLayout {
  places: List<Place>,
  record: Field = Field {},
  place: Field = Field {},
  memory: Field = Field {},
}

// The least that a layout has to offer: how many words, and how many bits for each pot.
pub data Room { words: Size = 1, widths: [Size; max_pots] = [0; max_pots] }

// Enough room to pack this kitchen. A cook's memory is as wide as the pots that it looks at.
pub fn Room.for_kitchen(level: Level, kitchen: Kitchen) -> Room {
  var widths = [Size(0); max_pots]
  for pot, amount in kitchen.pots { widths[pot] = bits_for(amount) }
  for cook, recipe in level.recipes {
    memory = bits_for(kitchen.cooks[cook].memory)
    for step in recipe.steps {
      if step.action is :look(pot) { widths[pot] = max(widths[pot], memory) }
    }
  }

  Room { widths }
}

pub data Layout {
  words: Size,
  cooks: List<CookLayout>,  // One who isn't in the level has no bits.
  pots: [Field; max_pots] = [Field {}; max_pots],
  tools: [Field; max_tools] = [Field {}; max_tools],  // Each has a bit that says it's in use.
} where cooks.size == max_cooks

// Uses as few words as it can, and shares their spare bits among the pots that could use them.
pub fn Layout.new(level: Level, room: Room) -> Layout {
  cooks = List.filled_by(max_cooks, cook => CookLayout { places: places_of(level, CookId(cook)) })

  var widths = room.widths
  for pot in 0..level.pots.size {
    widths[pot] = max(widths[pot], bits_for(largest_given(level, PotId(pot))))
  }

  for words in word_counts {
    var layout = Layout { words, cooks }
    if words < room.words or not layout.arrange(level, widths) { continue }
    layout.spend_spare_bits(level, widths)
    return layout
  }

  panic("four words hold any kitchen")
}

fn Layout.spend_spare_bits(edit self, level: Level, least: [Size; max_pots]) {
  wanted = List.filled_by(level.pots.size, pot => bits_for(ceiling(level, PotId(pot))))
  var widths = least
  for width in 1..=full_width {
    for pot, most in wanted {
      if widths[pot] + 1 != width or width > most { continue }
      widths[pot] += 1
      if not @arrange(level, widths) { widths[pot] -= 1 }
    }
  }

  _ = @arrange(level, widths)
}

// Puts each field in the first word that has space for it. Returns false if none has.
fn Layout.arrange(edit self, level: Level, widths: [Size; max_pots]) -> Bool {
  var used = List<Size>.filled(@words, 0)
  used[0] = mark_width
  for cook, recipe in level.recipes {
    var memory = 0
    for step in recipe.steps {
      if step.action is :look(pot) { memory = max(memory, widths[pot]) }
    }

    place = bits_for(@cooks[cook].places.size - 1)
    record = allot(edit used, place + memory) else return false
    @cooks[cook].record = record
    @cooks[cook].place = record.part(0, place)
    @cooks[cook].memory = record.part(place, memory)
  }

  for pot, width in widths { @pots[pot] = allot(edit used, width) else return false }
  tools = allot(edit used, level.tools.size) else return false
  for tool in 0..level.tools.size { @tools[tool] = tools.part(tool, 1) }
  true
}

fn allot(edit used: [Size], width: Size) -> Field? {
  if width == 0 { return Field {} }
  word = try used.find_where(bits => bits + width <= 64)
  used[word] += width
  Field { word, shift: used[word] - width, width }
}

// Returns none if a pot or a memory is too large for its field.
pub fn Layout.pack<n>(self, kitchen: Kitchen) -> [u64; n]? {
  require n == @words
  claim if @is_sound() and result is some(words) { @is_packing(words, kitchen) }

  var words = [u64(0); n]
  parts = all_parts()
  for at, part in parts {
    invariant if @is_sound() {
      every done in parts[..at] { @agrees(kitchen, done, @field(done).read(words)) }
    }

    (field, value) = (@field(part), try @value_of(kitchen, part))
    if value > field.largest() { return none }
    field.write(edit words, u64(value))
  }

  words
}

pub inline fn Layout.place_in<n>(self, words: [u64; n], id: CookId) -> Place {
  claim every kitchen: Kitchen {
    if @is_sound() and @is_packing(words, kitchen) { result == place_of(kitchen, id) }
  } by {
    @has_part(words, kitchen, :place(id))
  }

  @cooks[id].places[@cooks[id].place.value_in(words)]
}

// Unpacks just the pots and one cook's record.
pub inline fn Layout.unpack_for<n>(self, words: [u64; n], id: CookId) -> Kitchen {
  claim result.has_no_rival(id)
  claim every kitchen: Kitchen {
    if @is_sound() and @is_packing(words, kitchen) {
      result.pots == kitchen.pots and result.cooks[id] == kitchen.cooks[id]
    }
  } by {
    @has_part(words, kitchen, :memory(id))
    prove every pot in 0..max_pots { result.pots[pot] == kitchen.pots[pot] } by {
      @has_part(words, kitchen, :pot(PotId(pot)))
    }
  }

  var pots = [Amount(0); max_pots]
  for pot in 0..max_pots { pots[pot] = Amount(@pots[pot].value_in(words)) }
  Place { step, tools, wears_hat } = @place_in(words, id)
  memory = Amount(@cooks[id].memory.value_in(words))
  Kitchen.of_one_cook(pots, id, Cook { step, memory, tools, wears_hat })
}

fn Layout.value_of(self, kitchen: Kitchen, part: Part) -> Size? {
  claim if result is some(value) { @agrees(kitchen, part, value) }

  match part {
    :marks => 0
    :pot(pot) => Size(kitchen.pots[pot])
    :tool(tool) => if kitchen.cooks.any(cook => cook.tools & bit(tool) != 0) { 1 } else { 0 }
    :place(id) => try @cooks[id].places.find(Place {
      step: kitchen.cooks[id].step,
      tools: kitchen.cooks[id].tools,
      wears_hat: kitchen.cooks[id].wears_hat,
    })
    :memory(id) => Size(kitchen.cooks[id].memory)
  }
}

// The places that a cook might reach, in the order of their steps.
fn places_of(level: Level, cook: CookId) -> List<Place> {
  var places: List<Place> = [Place { step: 0, tools: 0, wears_hat: false }], index = 0
  var seen = Set.of(places)
  while index < places.size {
    place = places[index]
    index += 1
    if not level.has_step(cook, place.step) { continue }
    for next in place.next(level, cook, level.recipes[cook].steps[place.step].action) {
      if seen.add(next) { places.push(next) }
    }
  }

  places.sorted_by(place => place.step)
}

// Where a step leads. For a jump with a test, that's if it passes, and then if it fails.
pub fn Place.next(self, level: Level, cook: CookId, action: Action) -> List<Place> {
  next = @moved_to(level, cook, @step + 1)
  match action {
    :grab(tool) => [Place { ..next, tools: @tools | bit(tool) }]
    :put_back(tool) => [Place { ..next, tools: @tools & ~bit(tool) }]
    :jump(none, to) => [@moved_to(level, cook, to)]
    :jump(some(_), to) => [@moved_to(level, cook, to), next]
    else => [next]
  }
}

fn Place.moved_to(self, level: Level, cook: CookId, step: u8) -> Place {
  Place { ..self, step, wears_hat: level.needs_hat(cook, @step) and level.needs_hat(cook, step) }
}

// The most that the pot starts with, or is set to.
fn largest_given(level: Level, pot: PotId) -> Int {
  var largest = Int(level.pots[pot].start)
  for recipe in level.recipes {
    for step in recipe.steps {
      if step.action is :set(target, amount) and target == pot { largest = max(largest, amount) }
    }
  }

  largest
}

// The most that the pot could ever hold. With no loops, each step adds its amount at most once.
fn ceiling(level: Level, pot: PotId) -> Int {
  var can_grow = false, most = 0
  for other in 0..level.pots.size { most = max(most, largest_given(level, PotId(other))) }
  for recipe in level.recipes {
    for index, step in recipe.steps {
      match step.action {
        :add(target, change) | :set_from_memory(target, change) => {
          most += max(Int(change), 0)
          if target == pot and (change > 0 or step.action is not :add(_, _)) { can_grow = true }
        }
        :jump(_, to) if to <= index => most += 255
        else => {}
      }
    }
  }

  if can_grow { min(most, 255) } else { largest_given(level, pot) }
}

fn bits_for(value: Int) -> Size { u64(value).bit_width() }
