// Finds the best hat: the one with the fewest steps under it that no schedule can ruin.
//
// There are far too many hats to try, and a larger one isn't always safer, since it may deadlock.
// So this starts with no hat, and replaces each hat that has a flaw by the smallest ones that
// patch it. Every hat that saves dinner then always includes one that's queued, and the best in the
// queue is tried first.
import ./flaw { Flaw }
import ./hat { Hat }
import ./layout { Layout, Room }
import ./level { Level }
import ./search { Budget }

pub type Remedy =
  | best(Hat)  // It's empty if the kitchen needs no hat.
  | hopeless
  | unknown

// Work is counted in comparisons of two hats, and a state of the budget pays for this many. So
// does queuing a hat, which takes about as much memory as a state.
const work_per_state = 100

pub fn find_remedy(level: Level, budget: Budget) -> Remedy uses nothing {
  setup = setup_cost(level)
  var queue = Heap<Hat>(), flaws = List<Flaw>(), room = Room {}, work = 0
  queue.push(Hat {}, hat.is_better)
  while queue.pop(hat.is_better) is some(candidate) {
    if queue.peek() == candidate { continue }
    left = Budget.of(budget - work / work_per_state) else return :unknown
    var known = find_flaw(flaws, candidate, edit work)
    if known is none {
      report = search.find_ruin(level.with_hat(candidate), left, edit room)
      work += (setup + report.states) * work_per_state
      match report.par {
        :safe => return :best(candidate)
        :unknown(_) => return :unknown
        :found(_, schedule) => flaws.push(Flaw.new(level, candidate, schedule))
      }
    }

    for larger in patched(candidate, flaws[known else flaws.size - 1], edit work) {
      queue.push(larger, hat.is_better)
      work += work_per_state
    }
  }

  :hopeless
}

// About how many states a search could look at in the time that it takes to start.
fn setup_cost(level: Level) -> Int {
  50
    + Layout.new(level, Room {}).cooks.sum(cook => cook.places.size)
    + level.recipes.sum(recipe => recipe.steps.size)
    + level.rules.sum(rule => rule.conditions.size)
}

fn find_flaw(flaws: [Flaw], candidate: Hat, edit work: Int) -> Size? {
  for index, flaw in flaws {
    work += 1 + flaw.patches.size
    if flaw.is_in(candidate) { return index }
  }

  none
}

// Adds each patch to the hat, and leaves out any result that includes another.
fn patched(candidate: Hat, flaw: Flaw, edit work: Int) -> List<Hat> {
  var smallest = List<Hat>()
  for patch in flaw.patches {
    larger = candidate.joined(patch)
    work += 1 + 2 * smallest.size
    if smallest.any(other => larger.includes(other)) { continue }
    smallest.retain(other => not other.includes(larger))
    smallest.push(larger)
  }

  smallest
}
