// What a whole schedule leads to, by the rules in rules.stet. Nothing here runs. The claims about
// games and about par are made in these terms.
import ./kitchen { Kitchen, Outcome, start_of }
import ./level { CookId, Level }

pub spec data Dinner { kitchen: Kitchen, outcome: Outcome, last: CookId?, interruptions: Int }

// Returns none if one of the moves can't be made.
pub spec fn dinner_after(level: Level, schedule: [CookId]) -> Dinner? {
  claim if result is some(dinner) { dinner.interruptions >= 0 }

  cook = schedule.last() else {
    start = start_of(level)
    return Dinner { kitchen: start, outcome: start.verdict(level), last: none, interruptions: 0 }
  }

  before = try dinner_after(level, schedule[..schedule.size - 1])
  if before.outcome is not :cooking or not before.kitchen.is_ready(level, cook) { return none }
  kitchen = before.kitchen.after(level, cook)
  mishap = before.kitchen.mishap(level, cook)
  Dinner {
    kitchen,
    outcome: if mishap is some(disaster) { :ruined(disaster) } else { kitchen.verdict(level) },
    last: cook,
    interruptions: before.interruptions + cost(level, before.kitchen, before.last, cook),
  }
}

// Switching away from a cook who could carry on costs one interruption, and nothing else does.
pub spec fn cost(level: Level, kitchen: Kitchen, last: CookId?, cook: CookId) -> Int {
  if last is some(other) and other != cook and kitchen.is_ready(level, other) { 1 } else { 0 }
}

// How many interruptions the schedule takes, if it can be played and ruins dinner.
pub spec fn ruin_cost(level: Level, schedule: [CookId]) -> Int? {
  dinner = try dinner_after(level, schedule)
  if dinner.outcome is :ruined(_) { dinner.interruptions } else { none }
}

// No schedule that begins with these moves, however long, ruins dinner in fewer interruptions than
// this. An empty opening covers every schedule.
pub spec fn is_floor(level: Level, opening: [CookId], floor: Int) -> Bool {
  every schedule: List<CookId> {
    if opening.is_prefix_of(schedule) and ruin_cost(level, schedule) is some(interruptions) {
      interruptions >= floor
    }
  }
}

pub spec fn is_safe(level: Level, opening: [CookId]) -> Bool {
  every schedule: List<CookId> {
    if opening.is_prefix_of(schedule) { ruin_cost(level, schedule) is none }
  }
}

pub proof fn a_playable_schedule_has_a_playable_start(level: Level, schedule: [CookId], size: Int) {
  require 0 <= size <= schedule.size, dinner_after(level, schedule) is not none
  claim dinner_after(level, schedule[..size]) is not none

  if size < schedule.size {
    a_playable_schedule_has_a_playable_start(level, schedule[..schedule.size - 1], size)
  }
}

// The kitchen if these cooks were moved in turn, with no disaster to stop them.
spec fn carried_on(level: Level, from: Kitchen, schedule: [CookId]) -> Kitchen {
  cook = schedule.last() else return from
  carried_on(level, from, schedule[..schedule.size - 1]).after(level, cook)
}

// Nobody is told of a deadlock when some schedule could still get dinner served.
pub proof fn a_deadlock_is_for_good(level: Level, from: Kitchen, schedule: [CookId]) {
  require from.verdict(level) == :ruined(:deadlock)

  spec later = carried_on(level, from, schedule)
  claim later.is_stuck(level) and not later.is_finished(level)

  if schedule.last() is some(cook) {
    earlier = schedule[..schedule.size - 1]
    a_deadlock_is_for_good(level, from, earlier)
    kitchen.no_move_ends_a_deadlock(level, carried_on(level, from, earlier), cook)
  }
}
