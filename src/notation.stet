// How a schedule is written: with a digit for each move, and its cooks counted from 1.
import ./level { CookId }

pub fn schedule_text(schedule: [CookId]) -> Text { schedule.map(cook => "{cook + 1}").join("") }

pub fn parse_schedule(text: Str) -> List<CookId>? {
  var schedule = List<CookId>()
  for digit in text.bytes { schedule.push(try CookId.of(Int(digit) - Int('1'))) }
  schedule
}
