// Finds par, the fewest interruptions that can ruin dinner. packed_search.stet does the searching,
// and isn't proved. So its reports are checked here, and each check panics if it fails:
// - `check_budget`, that it neither gave up early nor went on too long
// - `check_by_replay`, that its schedule ruins dinner at the cost that it gives
// - `check_by_audit`, if the search was small, that no schedule is cheaper
import ./audit { audit }
import ./dinner { is_floor, is_safe, ruin_cost }
import ./game { Game }
import ./layout { Room }
import ./level { CookId, Level }
import ./packed_search

// How many different kitchens a search may look at.
pub type Budget = Int where 1 <= it <= 500_000_000

pub type Par =
  | found(interruptions: Size, schedule: List<CookId>)
  | safe                     // No schedule ruins this dinner.
  | unknown(at_least: Size)  // The budget ran out, after ruling out anything cheaper than this.

pub data Report { par: Par, states: Size }

// A search of up to this many states is audited, which adds a few milliseconds.
pub const audit_limit = 10_000

pub fn find_par(level: Level, budget: Budget) -> Report uses nothing {
  claim is_confirmed(level, [], result) and is_honest_about(budget, result)

  find_cheapest(Game.new(level), budget)
}

// Finds the cheapest schedule that begins with the game's moves and ruins dinner. Its interruptions
// include the game's own, and may be over the level's par.
pub fn find_cheapest(from: Game, budget: Budget) -> Report uses nothing {
  claim is_confirmed(from.level, from.schedule, result) and is_honest_about(budget, result)

  var room = Room.for_kitchen(from.level, from.kitchen)
  report = packed_search.run(from, budget, edit room)
  check_budget(report, budget)
  check_by_replay(from, report)
  check_by_audit(from, report)
  report
}

// For `mend`, which searches one level with many hats, and replays each schedule itself. So this
// only audits a safe kitchen, and keeps the room that the pots have needed for the next search.
pub fn attack_hat(level: Level, budget: Budget, edit room: Room) -> Report uses nothing {
  claim if result.par is :safe { is_confirmed(level, [], result) and result.states <= budget }

  start = Game.new(level)
  report = packed_search.run(start, budget, edit room)
  check_budget(report, budget)
  if report.par is :safe { check_by_audit(start, report) }
  report
}

// The report's schedule is real, and if the search was small, none with this opening beats it.
pub spec fn is_confirmed(level: Level, opening: [CookId], report: Report) -> Bool {
  is_achieved(level, opening, report.par)
    and (report.states > audit_limit or is_unbeaten(level, opening, report.par))
}

// Par is only unknown past the budget, and is only found there if the next state was the disaster.
spec fn is_honest_about(budget: Budget, report: Report) -> Bool {
  if report.states > budget {
    report.states == budget + 1 and report.par is not :safe
  } else {
    report.par is not :unknown(_)
  }
}

spec fn is_achieved(level: Level, opening: [CookId], par: Par) -> Bool {
  :found(interruptions, schedule) = par else return true
  opening.is_prefix_of(schedule) and ruin_cost(level, schedule) == interruptions
}

spec fn is_unbeaten(level: Level, opening: [CookId], par: Par) -> Bool {
  match par {
    :found(floor, _) | :unknown(floor) => is_floor(level, opening, floor)
    :safe => is_safe(level, opening)
  }
}

fn check_budget(report: Report, budget: Budget) {
  claim is_honest_about(budget, report)

  if not keeps_to_budget(report, budget) { panic("the search didn't keep to its budget") }
}

fn keeps_to_budget(report: Report, budget: Budget) -> Bool {
  match report.par {
    :found(_, _) => report.states <= budget + 1
    :safe => report.states <= budget
    :unknown(_) => report.states == budget + 1
  }
}

fn check_by_replay(from: Game, report: Report) {
  claim is_achieved(from.level, from.schedule, report.par)

  :found(par, schedule) = report.par else return
  if not schedule.starts_with(from.schedule) {
    panic("the search's schedule changes the game's moves")
  }

  if not ruins_dinner(from.level, schedule, par) {
    panic("the search's schedule doesn't ruin dinner at par")
  }
}

// Plays the schedule as a player would.
fn ruins_dinner(level: Level, schedule: [CookId], interruptions: Size) -> Bool {
  claim result == (ruin_cost(level, schedule) == interruptions)

  game = Game.replay(level, schedule) catch _ { return false }
  game.outcome is :ruined(_) and game.interruptions == interruptions
}

fn check_by_audit(from: Game, report: Report) {
  claim report.states > audit_limit or is_unbeaten(from.level, from.schedule, report.par)

  if report.states <= audit_limit and not passes_audit(from, report) {
    panic("the audit doesn't confirm the search's answer")
  }
}

// If the report is right, it counted every kitchen that the audit needs to see.
pub fn passes_audit(from: Game, report: Report) -> Bool {
  claim if result { is_unbeaten(from.level, from.schedule, report.par) }

  match report.par {
    :found(floor, _) | :unknown(floor) => audit(from, floor, report.states) == :none_below(floor)
    :safe => audit(from, none, report.states) == :safe
  }
}
