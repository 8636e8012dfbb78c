// Finds the best hat: the one with the fewest steps under it that no schedule can ruin.
//
// There are far too many hats to try, and a larger one isn't always safer, since it may deadlock.
// So this starts with no hat, and replaces each hat that has a flaw by the smallest ones that
// patch it. Every hat that saves dinner then always includes one that's queued, and the best in the
// queue is tried first.
part proofs/remedies

import ./flaw { Flaw, saves_dinner }
import ./hat { Hat }
import ./layout { Layout, Room }
import ./level { Level }
import ./search { Budget }

pub type Remedy =
  | best(Hat)  // It's empty if the kitchen needs no hat.
  | hopeless
  | unknown

// Work is counted in comparisons of two hats, and a state of the budget pays for this many. So
// does queuing a hat, which takes about as much memory as a state.
const work_per_state = 100

pub fn find_remedy(level: Level, budget: Budget) -> Remedy uses nothing {
  claim if result is :best(best) {
    every other: Hat {
      if other.steps() < best.steps() { not saves_dinner(level, other) }
    }
  }

  claim if result is :hopeless {
    every other: Hat { not saves_dinner(level, other) }
  }

  // A larger search isn't audited, so that the hat saves dinner is then only tested.
  claim if result is :best(best) and budget <= search.audit_limit { saves_dinner(level, best) }

  setup = setup_cost(level)
  var queue = Heap<Hat>(), flaws = List<Flaw>(), room = Room {}, work = 0
  queue.push(Hat {}, hat.is_better)
  loop {
    invariant is_heap(queue.items(), hat.is_better) and work >= 0
    invariant leads_to_every_remedy(level, queue.items())

    // A flaw that was found with one hat can be used on others, with no more searching.
    invariant every each in flaws { each.is_real(level) }

    spec queued = queue.items()
    candidate = pop_best(edit queue) else return :hopeless
    proof no_remedy_is_smaller(level, queued, candidate)
    if queue.peek() == candidate { continue }
    left = Budget.of(budget - work / work_per_state) else return :unknown
    var known = find_flaw(flaws, candidate, edit work)
    if known is none {
      report = search.attack_hat(level.with_hat(candidate), left, edit room)
      work += (setup + report.states) * work_per_state
      match report.par {
        :safe => return :best(candidate)
        :unknown(_) => return :unknown
        // The search made each of these moves, so its states pay for replaying them.
        :found(_, schedule) => flaws.push(Flaw.new(level, candidate, schedule))
      }
    }

    flaw = flaws[known else flaws.size - 1]
    larger = patched(candidate, flaw, edit work, budget * work_per_state) else return :unknown
    push_all(edit queue, larger)
    proof patching_loses_no_remedy(level, queued, candidate, flaw, larger, queue.items())
    work += larger.size * work_per_state
  }
}

fn pop_best(edit queue: Heap<Hat>) -> Hat? {
  proved require is_heap(queue.items(), hat.is_better)
  claim is_heap(queue.items(), hat.is_better)
  claim every each in (old queue).items() {
    result is some(best)
      and best.steps() <= each.steps()
      and (each == best or queue.items().has(each))
  } by {
    if result is some(best) { hat.fewer_steps_are_better(each, best) }
  }

  queue.pop(hat.is_better)
}

fn push_all(edit queue: Heap<Hat>, hats: [Hat]) {
  proved require is_heap(queue.items(), hat.is_better)
  claim is_heap(queue.items(), hat.is_better)
  claim every each in (old queue).items() { queue.items().has(each) }
  claim every each in hats { queue.items().has(each) }

  for next in hats { queue.push(next, hat.is_better) }
}

// A search copies its level, and this much of the level's text takes about as long as a state.
const bytes_per_state = 200

// About how many states a search could look at in the time that it takes to start.
fn setup_cost(level: Level) -> Int {
  max(50, level.text_size() / bytes_per_state)
    + Layout.new(level, Room {}).cooks.sum(cook => cook.places.size)
    + level.recipes.sum(recipe => recipe.steps.size)
    + level.rules.sum(rule => rule.conditions.size)
}

fn find_flaw(flaws: [Flaw], candidate: Hat, edit work: Int) -> Size? {
  claim work >= old work
  claim if result is some(index) { index < flaws.size and flaws[index].is_in(candidate) }

  for index, flaw in flaws {
    work += 1 + flaw.patches.size
    if flaw.is_in(candidate) { return index }
  }

  none
}

// Adds each patch to the hat, and leaves out any result that includes another. That can take the
// square of the number of patches, so it returns none sooner than do work that's past the limit.
fn patched(candidate: Hat, flaw: Flaw, edit work: Int, limit: Int) -> List<Hat>? {
  claim work >= old work
  claim if result is some(hats) { stand_in_for(hats, candidate, flaw.patches) }

  var smallest = List<Hat>()
  for at, patch in flaw.patches {
    invariant work >= old work
    invariant stand_in_for(smallest, candidate, flaw.patches[..at])

    larger = candidate.joined(patch)
    work += 1 + 2 * smallest.size
    if work > limit { return none }
    if smallest.any(other => larger.includes(other)) { continue }
    smallest.retain(other => not other.includes(larger))
    smallest.push(larger)
  }

  smallest
}
