// A player's sitting: which level is open, and what each key does. It knows nothing of the screen.
import ./dinner { ruin_cost }
import ./fitting { Alteration, Fitting }
import ./game { Game }
import ./hat { Hat }
import ./level { CookId }
import ./mend { Remedy }
import ./menu { Course }
import ./narration
import ./search { Budget, Par, Report, is_confirmed }
import ./solution { Solution, solution_from }

// A way on, and how many of its first moves were the player's own when it was found. If one of
// those is undone, `solve` may find another from the moves that are left, so `s` looks again too.
data WayOn { schedule: List<CookId>, moves_given: Size }

pub type App {
  pub readonly courses: List<Course>,
  pub readonly current: Size,
  pub readonly game: Game,
  pub readonly notice: Text = "",  // A reply to the last key.
  pub readonly fitting: Fitting? = none,
  budget: Budget,
  reports: Map<Size, Report> = Map(),
  remedies: Map<Size, Remedy> = Map(),
  way_on: WayOn? = none,  // This is kept, since searching again could run out of budget halfway.
}
  // The game is of the open level, and each report is of its own level.
  claim @current < @courses.size and @game.level == @courses[@current].level
  claim every index, report in @reports {
    index < @courses.size and is_confirmed(@courses[index].level, [], report)
  }

  // The way on ruins this level with this hat, at par.
  claim if @way_on is some(way) {
    @reports.get(@current)?.par is some(:found(par, _))
      and ruin_cost(@game.level, way.schedule) == par
  }

pub fn App.new(take courses: List<Course>, current: Size, budget: Budget) -> App {
  require current < courses.size

  game = Game.new(courses[current].level)
  App { courses, current, game, budget }
}

// Returns none until `find_par` has been called for this level.
pub fn App.par(self) -> Par? {
  claim if result is some(par) {
    @reports.get(@current) is some(report)
      and report.par == par
      and is_confirmed(@game.level, [], report)
  }

  @reports.get(@current)?.par
}

// A level is only searched again if its hat changes.
pub fn App.find_par(edit self) -> Par {
  claim @par() == result and @game == old @game

  if @par() is some(known) { return known }
  report = search.find_par(@game.level, @budget)
  @reports[@current] = report
  report.par
}

pub fn App.move_cook(edit self, cook: CookId) {
  @notice = ""
  @game.play(cook) catch reason { @notice = narration.refusal(@game, cook, reason) }
}

pub fn App.undo(edit self) {
  @notice = ""
  @game.undo()
}

pub fn App.restart(edit self) {
  @notice = ""
  @game = Game.new(@courses[@current].level)
}

// The first level comes after the last.
pub fn App.change_level(edit self, offset: Int) {
  next = (@current + offset).floor_mod(@courses.size)
  (@current, @game, @notice, @fitting) = (next, Game.new(@courses[next].level), "", none)
  @way_on = none
}

pub fn App.start_fitting(edit self) { @fitting = Fitting { hat: @game.level.hat } }

pub fn App.alter_hat(edit self, alteration: Alteration) {
  if edit @fitting is some(draft) { draft.alter(@game.level, alteration) }
}

pub fn App.cancel_fitting(edit self) { @fitting = none }

// The hat becomes part of the level, so it's still there when the player comes back.
pub fn App.accept_fitting(edit self) {
  draft = @fitting.take() else return
  if draft.hat != @game.level.hat { _ = @reports.swap_remove(@current) }
  @courses[@current].level.hat = draft.hat
  (@game, @notice, @way_on) = (Game.new(@courses[@current].level), "", none)
}

// The solution that the moves so far are part of, if it takes no more searching to find.
fn App.known_solution(self) -> List<CookId>? {
  some(:found(_, best)) = @par() else return none
  if best.starts_with(@game.schedule) { return best }
  way = try @way_on
  is_on_it = way.schedule.starts_with(@game.schedule) and @game.schedule.size >= way.moves_given
  if is_on_it { way.schedule } else { none }
}

// Makes the next move of a solution that carries on from the player's moves, or else starts over.
pub fn App.step_solution(edit self) {
  claim @par() is not none

  // A player who hasn't left par's solution gets its next move.
  claim if @par() is some(:found(_, best)) and (old @game.schedule).is_prefix_of(best) {
    @game.schedule == best[..min(old @game.schedule.size + 1, best.size)]
  }

  // It makes one more move of a schedule that ruins dinner at par, and the next call keeps to that.
  claim if @par() is some(:found(par, best)) {
    @known_solution() is some(solution)
      and ruin_cost(@game.level, solution) == par
      and if (old @game.schedule).is_prefix_of(solution) {
        @game.schedule == solution[..min(old @game.schedule.size + 1, solution.size)]
      } else {
        solution == best and @game.schedule == best[..min(1, best.size)]
      }
  }

  claim if (old self).known_solution() is some(solution) { @known_solution() == solution }

  // Nobody loses a move without being told.
  claim (old @game.schedule).is_prefix_of(@game.schedule)
    or @notice.starts_with(narration.starting_over)

  found = @find_par()
  :found(par, best) = found else {
    @notice = narration.par(found)
    return
  }

  chosen = @choose_solution(par, best)
  if chosen.starts_over { @restart() }
  @make_next_move_of(chosen.schedule)
  @notice = narration.solution_progress(@game, chosen)
}

// Only searches if the player has left the known solutions, and keeps any way on that it finds.
fn App.choose_solution(edit self, par: Size, best: [CookId]) -> Solution {
  proved require @par() is some(:found(known, schedule)) and known == par and schedule == best

  if @known_solution() is some(schedule) { return Solution { schedule } }
  chosen = solution_from(@game, par, best, @budget)
  if not chosen.starts_over {
    @way_on = WayOn { schedule: chosen.schedule, moves_given: @game.schedule.size }
  }

  chosen
}

// Takes a schedule that begins with the moves so far, and does nothing if they're all of it.
fn App.make_next_move_of(edit self, schedule: [CookId]) {
  proved require @game.schedule.is_prefix_of(schedule), ruin_cost(@game.level, schedule) is not none
  claim @game.schedule == schedule[..min(old @game.schedule.size + 1, schedule.size)]

  cook = schedule.get(@game.schedule.size) else return
  proof dinner.a_playable_schedule_has_a_playable_start(
    @game.level,
    schedule,
    @game.schedule.size + 1,
  )
  @move_cook(cook)
}

// Compares a ruined dinner with par.
pub fn App.score(self) -> Text? {
  if @game.outcome is not :ruined(_) { return none }
  cost = narration.interruptions(@game.interruptions)
  match try @par() {
    :found(par, _) if par == @game.interruptions =>
      "That took {cost}, and that's par. A model of efficiency."
    :found(par, _) =>
      "That took {cost}, {@game.interruptions - par} over par. A true menace needs fewer."
    :unknown(_) => "That took {cost}, and par is unknown."
    :safe => panic("a dinner that the search called safe was ruined")
  }
}

pub fn App.is_mended(self) -> Bool { not @game.level.hat.is_empty() and @par() == :safe }

pub fn App.needs_remedy(self) -> Bool { @is_mended() and not @remedies.has(@current) }

// The best hat doesn't depend on the player's, so each level's is found just once.
pub fn App.find_remedy(edit self) {
  @remedies[@current] = mend.find_remedy(@game.level.with_hat(Hat {}), @budget)
}

// Compares a hat that mends the kitchen with the best one, without saying which steps that has.
pub fn App.hat_score(self) -> Text? {
  if not @is_mended() { return none }
  steps = @game.level.hat.steps()
  comparison = match @remedies.get(@current) {
    none => "The fewest is being found"
    some(:unknown) => "The fewest is unknown"
    some(:best(best)) if best.steps() == steps => "That's the fewest"
    some(:best(best)) if best.steps() < steps => "The fewest is {best.steps()}"
    some(:best(_) | :hopeless) => panic("the player's hat beats the best one")
  }

  "This kitchen is mended, with {steps.with_noun("step", "steps")} under the hat. {comparison}."
}

// The lesson would spoil the puzzle, so it waits until there's nothing left to find out.
pub fn App.has_earned_lesson(self) -> Bool {
  @game.outcome is :ruined(_) or (@game.outcome is :served and @par() == :safe)
}
