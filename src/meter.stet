// What `mend` is charged for, and when its budget has run out.
//
// A budget is given in states. The meter counts in smaller units of work, and a unit is about one
// comparison of two hats. `mend` gives up at the first of these:
// - It's about to try a hat, and there are no `states_left`.
// - A search runs out of the states that were left when its hat's turn began.
// - It's patching a hat, and the meter `is_overdrawn`.
import ./flaw { Flaw }
import ./layout { Layout, Room }
import ./level { Level }
import ./search { Budget }

const work_per_state = 100

pub type Meter { budget: Budget, states_to_start: Size, work: Size = 0 }
  // Nothing is ever refunded.
  claim every method { @work >= old @work }

pub fn Meter.new(level: Level, budget: Budget) -> Meter {
  Meter { budget, states_to_start: states_to_start(level) }
}

// A state that's only partly spent still counts as left.
pub fn Meter.states_left(self) -> Budget? { Budget.of(@budget - @work / work_per_state) }

pub fn Meter.is_overdrawn(self) -> Bool { @work > @budget * work_per_state }

// For seeing whether a hat has this flaw, which compares it with the flaw's base and each patch.
pub fn Meter.charge_flaw_test(edit self, flaw: Flaw) { @work += 1 + flaw.patches.size }

// The search made each move of its schedule, so its states pay for replaying that too.
pub fn Meter.charge_search(edit self, states: Size) {
  @work += (@states_to_start + states) * work_per_state
}

// For adding a patch to a hat, and comparing the result both ways with those that have been kept.
pub fn Meter.charge_patch(edit self, kept: Size) { @work += 1 + 2 * kept }

// A queued hat takes about as much memory as a state.
pub fn Meter.charge_queuing(edit self, hats: Size) { @work += hats * work_per_state }

// A search copies its level, and this much of the level's text takes about as long as a state.
const bytes_per_state = 200

// Even the smallest search has to set up its tables and lanes. This price also covers copying the
// first 10 KB of text.
const least_states_to_start = 50

// About how many states a search could look at in the time that it takes to start.
fn states_to_start(level: Level) -> Size {
  max(least_states_to_start, level.text_size() / bytes_per_state)
    + Layout.new(level, Room {}).cooks.sum(cook => cook.places.size)
    + level.recipes.sum(recipe => recipe.steps.size)
    + level.rules.sum(rule => rule.conditions.size)
}
