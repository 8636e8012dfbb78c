// Chooses the solution that `solve` prints and `s` plays, which always ruins dinner at par.
//
// A *way on* is a schedule that begins with the player's moves and ruins dinner at exactly par. The
// solution is a way on if one is found within the budget, and otherwise it starts over.
import ./dinner { ruin_cost }
import ./game { Game }
import ./level { CookId }
import ./search { Budget }

pub data Solution { schedule: List<CookId>, starts_over: Bool = false }

// `par` and its schedule `best` come from `search.find_par`.
pub fn solution_from(mine: Game, par: Size, best: [CookId], budget: Budget) -> Solution
    uses nothing {
  proved require ruin_cost(mine.level, best) == par
  claim ruin_cost(mine.level, result.schedule) == par
  claim result.starts_over == not mine.schedule.is_prefix_of(result.schedule)
  claim if result.starts_over or mine.schedule.is_prefix_of(best) { result.schedule == best }

  if best.starts_with(mine.schedule) { return Solution { schedule: best } }
  if search.find_cheapest(mine, budget).par is :found(interruptions, schedule) {
    if interruptions < par { panic("the way on beats par") }
    if interruptions == par { return Solution { schedule } }
  }

  Solution { schedule: best, starts_over: true }
}
