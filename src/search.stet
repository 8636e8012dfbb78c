// Finds par, the fewest interruptions that can ruin dinner. packed_search.stet does the searching,
// and this checks what it reports.
import ./audit { audit }
import ./dinner { is_floor, is_floor_after, is_safe, is_safe_after, ruin_cost }
import ./game { Game }
import ./layout { Room }
import ./level { CookId, Level }
import ./packed_search

// How many different kitchens a search may look at.
pub type Budget = Int where 1 <= it <= 500_000_000

pub type Par =
  | found(interruptions: Size, schedule: List<CookId>)
  | safe                     // No schedule ruins this dinner.
  | unknown(at_least: Size)  // The budget ran out, after ruling out anything cheaper than this.

pub data Report { par: Par, states: Size }

// A search of up to this many states is audited, which adds a few milliseconds.
pub const audit_limit = 10_000

pub fn find_par(level: Level, budget: Budget) -> Report uses nothing {
  claim is_confirmed(level, result)

  // Past its budget it only gives par, and only if the very next state was the disaster.
  claim if result.states > budget { result.states == budget + 1 and result.par is not :safe }
  claim if result.par is :unknown(_) { result.states > budget }

  find_way_on(Game.new(level), budget)
}

// Finds par among the schedules that begin with the game's moves, and counts their interruptions.
pub fn find_way_on(from: Game, budget: Budget) -> Report uses nothing {
  claim if result.par is :found(par, schedule) {
    from.schedule.is_prefix_of(schedule) and ruin_cost(from.level, schedule) == par
  }

  claim if result.states <= audit_limit { is_unbeaten_after(from, result.par) }
  claim if result.states > budget { result.states == budget + 1 and result.par is not :safe }
  claim if result.par is :unknown(_) { result.states > budget }

  var room = Room.for_kitchen(from.level, from.kitchen)
  report = packed_search.run(from, budget, edit room)
  if not keeps_to_budget(report, budget) { panic("the search didn't keep to its budget") }
  if report.par is :found(par, schedule) {
    if not schedule.starts_with(from.schedule) {
      panic("the search's schedule changes the game's moves")
    }

    if not ruins_dinner(from.level, schedule, par) {
      panic("the search's schedule doesn't ruin dinner at par")
    }
  }

  if report.states <= audit_limit and not passes_audit(from, report) {
    panic("the audit doesn't confirm the search's answer")
  }

  report
}

// The solution to show a player who has made these moves. `par` and `best` come from `find_par`.
// With no way on at par, the answer is `best`, which then doesn't begin with the player's moves.
pub fn solution_from(mine: Game, par: Size, best: [CookId], budget: Budget) -> List<CookId>
    uses nothing {
  proved require ruin_cost(mine.level, best) == par
  claim ruin_cost(mine.level, result) == par
  claim if mine.schedule.is_prefix_of(best) { result == best }
  claim result == best or mine.schedule.is_prefix_of(result)

  if best.starts_with(mine.schedule) { return best }
  :found(interruptions, schedule) = find_way_on(mine, budget).par else return best
  if interruptions < par { panic("the way on beats par") }
  if interruptions == par { schedule } else { best }
}

// For a caller who searches one level with many hats, and replays each schedule itself. So this
// only audits a safe kitchen, and keeps the room that the pots have needed for the next search.
pub fn find_ruin(level: Level, budget: Budget, edit room: Room) -> Report uses nothing {
  claim if result.par is :safe { is_confirmed(level, result) and result.states <= budget }

  start = Game.new(level)
  report = packed_search.run(start, budget, edit room)
  if not keeps_to_budget(report, budget) { panic("the search didn't keep to its budget") }
  if report.par is :safe and report.states <= audit_limit and not passes_audit(start, report) {
    panic("the audit doesn't confirm the search's answer")
  }

  report
}

fn keeps_to_budget(report: Report, budget: Budget) -> Bool {
  match report.par {
    :found(_, _) => report.states <= budget + 1
    :safe => report.states <= budget
    :unknown(_) => report.states == budget + 1
  }
}

// The solution ruins dinner in exactly par, and if the search was small, no schedule beats it.
pub spec fn is_confirmed(level: Level, report: Report) -> Bool {
  (report.states > audit_limit or is_unbeaten(level, report.par))
    and if report.par is :found(par, schedule) { ruin_cost(level, schedule) == par } else { true }
}

spec fn is_unbeaten(level: Level, par: Par) -> Bool {
  match par {
    :found(floor, _) | :unknown(floor) => is_floor(level, floor)
    :safe => is_safe(level)
  }
}

spec fn is_unbeaten_after(from: Game, par: Par) -> Bool {
  match par {
    :found(floor, _) | :unknown(floor) => is_floor_after(from.level, from.schedule, floor)
    :safe => is_safe_after(from.level, from.schedule)
  }
}

// If the report is right, it counted every kitchen that the audit needs to see.
pub fn passes_audit(from: Game, report: Report) -> Bool {
  claim if result { is_unbeaten_after(from, report.par) }

  match report.par {
    :found(floor, _) | :unknown(floor) => audit(from, floor, report.states) == :none_below(floor)
    :safe => audit(from, none, report.states) == :safe
  }
}

// Plays the schedule as a player would.
fn ruins_dinner(level: Level, schedule: [CookId], interruptions: Size) -> Bool {
  claim result == (ruin_cost(level, schedule) == interruptions)

  game = Game.replay(level, schedule) catch _ { return false }
  game.outcome is :ruined(_) and game.interruptions == interruptions
}
