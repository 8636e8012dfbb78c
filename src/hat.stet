// The chef's hat is a lock that the player places. This says which steps are under it. What that
// does to a kitchen is in rules.stet.
import ./level { CookId, Level, max_cooks }

// Steps are counted from 0, and both ends are included.
pub data Stretch { first: u8, last: u8 } where first <= last

pub data Hat { stretches: [Stretch?; max_cooks] = [none; max_cooks] }

pub fn Hat.is_empty(self) -> Bool { @stretches.all(stretch => stretch is none) }

pub data BadHat { reason: Text }

// Reads text such as "1:1-3,2:2-2", in which cooks and steps are counted from 1.
pub fn parse(text: Str, level: Level) -> Hat {
  var hat = Hat {}
  for part in text.split(',') {
    (number, first, last) = parse_numbers(part)
      else fail BadHat { reason: "expected COOK:FIRST-LAST for each cook, as in 1:1-3,2:2-2" }

    if not 1 <= number <= level.recipes.size { fail BadHat { reason: "there's no cook {number}" } }
    cook = CookId(number - 1)
    for step in [first, last] {
      if not level.has_step(cook, step - 1) {
        fail BadHat { reason: "cook {number} has no step {step}" }
      }
    }

    if first > last {
      fail BadHat { reason: "the stretch {first}-{last} runs backward" }
    }

    if hat.stretches[cook] is not none { fail BadHat { reason: "cook {number} is named twice" } }
    hat.stretches[cook] = Stretch { first: u8(first - 1), last: u8(last - 1) }
  }

  hat
}

fn parse_numbers(part: Str) -> (Size, Size, Size)? {
  (cook, steps) = part.cut(':')
  (first, last) = (try steps).cut('-')
  (try parse_number(cook), try parse_number(first), try parse_number(try last))
}

fn parse_number(digits: Str) -> Size? { Size.of(try digits.parse_digits(10)) }
