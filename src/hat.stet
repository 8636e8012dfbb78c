// The chef's hat is a lock that the player places. This says which steps are under it. What that
// does to a kitchen is in rules.stet.
import ./level { CookId, Level, max_cooks }

// Steps are counted from 0, and both ends are included.
pub data Stretch { first: u8, last: u8 } where first <= last

pub fn Stretch.between(a: u8, b: u8) -> Stretch { Stretch { first: min(a, b), last: max(a, b) } }

pub data Hat { stretches: [Stretch?; max_cooks] = [none; max_cooks] }

pub fn Hat.is_empty(self) -> Bool { @stretches.all(stretch => stretch is none) }

pub inline fn Hat.has(self, cook: CookId, step: u8) -> Bool {
  @stretches[cook] is some(stretch) and stretch.first <= step <= stretch.last
}

// How many steps are under it, summed over the cooks.
pub fn Hat.steps(self) -> Int {
  var total = 0
  for cook in 0..max_cooks { total += length(@stretches[cook]) }
  total
}

fn length(stretch: Stretch?) -> Int {
  if stretch is some(given) { Int(given.last) - given.first + 1 } else { 0 }
}

// Is every step that's under the other hat under this one too?
pub fn Hat.includes(self, other: Hat) -> Bool {
  every cook in 0..max_cooks { covers(@stretches[cook], other.stretches[cook]) }
}

pub fn Hat.includes_any(self, hats: [Hat]) -> Bool { hats.any(other => @includes(other)) }

pub fn covers(outer: Stretch?, inner: Stretch?) -> Bool {
  part = inner else return true
  outer is some(whole) and whole.first <= part.first and part.last <= whole.last
}

// The smallest hat that includes both.
pub fn Hat.joined(self, other: Hat) -> Hat {
  claim every hat: Hat {
    hat.includes(result) == (hat.includes(self) and hat.includes(other))
  }

  var both = Hat {}
  for cook in 0..max_cooks {
    both.stretches[cook] = span(@stretches[cook], other.stretches[cook])
  }

  both
}

pub fn span(one: Stretch?, other: Stretch?) -> Stretch? {
  a = one else return other
  b = other else return one
  Stretch { first: min(a.first, b.first), last: max(a.last, b.last) }
}

// Fewer steps win, and ties go by each cook's stretch in turn.
pub fn is_better(a: Hat, b: Hat) -> Bool { a.standing() < b.standing() }

pub proof fn fewer_steps_are_better(a: Hat, b: Hat) {
  claim if a.steps() < b.steps() { is_better(a, b) }
}

// Its steps and then each cook's rank, as the digits of one number.
fn Hat.standing(self) -> i128 {
  var number = i128(@steps())
  for cook in 0..max_cooks { number = number * rank_count + rank(@stretches[cook]) }
  number
}

const rank_count = 1 + 256 * 256

// Having none comes first, then the lower first step, and then the lower last.
fn rank(stretch: Stretch?) -> Int {
  if stretch is some(given) { 1 + 256 * Int(given.first) + given.last } else { 0 }
}

// Writes what `parse` reads.
pub fn Hat.text(self) -> Text {
  var parts = List<Text>()
  for cook, stretch in @stretches {
    if stretch is some(given) { parts.push("{cook + 1}:{given.first + 1}-{given.last + 1}") }
  }

  parts.join(",")
}

pub data BadHat { reason: Text }

// Reads text such as "1:1-3,2:2-2", in which cooks and steps are counted from 1.
pub fn parse(text: Str, level: Level) -> Hat {
  var hat = Hat {}
  for part in text.split(',') {
    (number, first, last) = parse_numbers(part)
      else fail BadHat { reason: "expected COOK:FIRST-LAST for each cook, as in 1:1-3,2:2-2" }

    if not 1 <= number <= level.recipes.size { fail BadHat { reason: "there's no cook {number}" } }
    cook = CookId(number - 1)
    for step in [first, last] {
      if not level.has_step(cook, step - 1) {
        fail BadHat { reason: "cook {number} has no step {step}" }
      }
    }

    if first > last {
      fail BadHat { reason: "the stretch {first}-{last} runs backward" }
    }

    if hat.stretches[cook] is not none { fail BadHat { reason: "cook {number} is named twice" } }
    hat.stretches[cook] = Stretch { first: u8(first - 1), last: u8(last - 1) }
  }

  hat
}

fn parse_numbers(part: Str) -> (Size, Size, Size)? {
  (cook, steps) = part.cut(':')
  (first, last) = (try steps).cut('-')
  (try parse_number(cook), try parse_number(first), try parse_number(try last))
}

fn parse_number(digits: Str) -> Size? { Size.of(try digits.parse_digits(10)) }
