// What a whole schedule leads to, by the rules in rules.stet. Nothing here runs. The claims about
// games and about par are made in these terms.
import ./kitchen { Kitchen, Outcome, start_of }
import ./level { CookId, Level }

pub spec data Dinner { kitchen: Kitchen, outcome: Outcome, last: CookId?, interruptions: Int }

// Returns none if one of the moves can't be made.
pub spec fn dinner_after(level: Level, schedule: [CookId]) -> Dinner? {
  cook = schedule.last() else {
    start = start_of(level)
    return Dinner { kitchen: start, outcome: start.verdict(level), last: none, interruptions: 0 }
  }

  before = try dinner_after(level, schedule[..schedule.size - 1])
  if before.outcome is not :cooking or not before.kitchen.is_ready(level, cook) { return none }
  kitchen = before.kitchen.after(level, cook)
  mishap = before.kitchen.mishap(level, cook)
  Dinner {
    kitchen,
    outcome: if mishap is some(disaster) { :ruined(disaster) } else { kitchen.verdict(level) },
    last: cook,
    interruptions: before.interruptions + cost(level, before.kitchen, before.last, cook),
  }
}

// Switching away from a cook who could carry on costs one interruption, and nothing else does.
pub spec fn cost(level: Level, kitchen: Kitchen, last: CookId?, cook: CookId) -> Int {
  if last is some(other) and other != cook and kitchen.is_ready(level, other) { 1 } else { 0 }
}

// The schedule can be played, ruins dinner, and takes exactly this many interruptions.
pub spec fn is_ruinous(level: Level, schedule: [CookId], interruptions: Int) -> Bool {
  dinner_after(level, schedule) is some(dinner)
    and dinner.outcome is :ruined(_)
    and dinner.interruptions == interruptions
}

pub proof fn a_playable_schedule_has_a_playable_start(level: Level, schedule: [CookId], size: Int) {
  require 0 <= size <= schedule.size, dinner_after(level, schedule) is not none
  claim dinner_after(level, schedule[..size]) is not none

  if size < schedule.size {
    a_playable_schedule_has_a_playable_start(level, schedule[..schedule.size - 1], size)
  }
}
