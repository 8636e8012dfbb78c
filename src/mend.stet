// Finds the best hat: the one with the fewest steps under it that no schedule can ruin.
//
// There are far too many hats to try, and a larger one isn't always safer, since it may deadlock.
// So this starts with no hat, and replaces each hat that has a flaw by the smallest ones that
// patch it. Every hat that saves dinner then always includes one that's queued, and the best in the
// queue is tried first. meter.stet says what all that is charged, and when it gives up.
part proofs/remedies

import ./flaw { Flaw, saves_dinner }
import ./hat { Hat }
import ./layout { Room }
import ./level { Level }
import ./meter { Meter }
import ./search { Budget }

pub type Remedy =
  | best(Hat)  // It's empty if the kitchen needs no hat.
  | hopeless
  | unknown

pub fn find_remedy(level: Level, budget: Budget) -> Remedy uses nothing {
  claim if result is :best(best) {
    every other: Hat {
      if other.steps() < best.steps() { not saves_dinner(level, other) }
    }
  }

  claim if result is :hopeless {
    every other: Hat { not saves_dinner(level, other) }
  }

  // A larger search isn't audited, so that the hat saves dinner is then only tested.
  claim if result is :best(best) and budget <= search.audit_limit { saves_dinner(level, best) }

  var queue = Heap<Hat>(), flaws = List<Flaw>(), room = Room {}, meter = Meter.new(level, budget)
  queue.push(Hat {}, hat.is_better)
  loop {
    // The best hat comes out first, and every hat that saves dinner includes one that's queued.
    invariant is_heap(queue.items(), hat.is_better) and leads_to_every_remedy(level, queue.items())

    // A flaw that was found with one hat can be used on others, with no more searching.
    invariant every each in flaws { each.is_real(level) }

    spec queued = queue.items()
    candidate = pop_best(edit queue) else return :hopeless
    proof no_remedy_is_smaller(level, queued, candidate)
    if queue.peek() == candidate { continue }
    states_left = meter.states_left() else return :unknown
    flaw_index = find_flaw(flaws, candidate, edit meter) else {
      report = search.attack_hat(level.with_hat(candidate), states_left, edit room)
      meter.charge_search(report.states)
      match report.par {
        :safe => return :best(candidate)
        :unknown(_) => return :unknown
        :found(_, schedule) => add_flaw(edit flaws, Flaw.new(level, candidate, schedule))
      }
    }

    flaw = flaws[flaw_index]
    larger = patched(candidate, flaw, edit meter) else return :unknown
    push_all(edit queue, larger)
    proof patching_loses_no_remedy(level, queued, candidate, flaw, larger, queue.items())
    meter.charge_queuing(larger.size)
  }
}

fn pop_best(edit queue: Heap<Hat>) -> Hat? {
  proved require is_heap(queue.items(), hat.is_better)
  claim is_heap(queue.items(), hat.is_better)
  claim every each in (old queue).items() {
    result is some(best)
      and best.steps() <= each.steps()
      and (each == best or queue.items().has(each))
  } by {
    if result is some(best) { hat.fewer_steps_are_better(each, best) }
  }

  queue.pop(hat.is_better)
}

fn push_all(edit queue: Heap<Hat>, hats: [Hat]) {
  proved require is_heap(queue.items(), hat.is_better)
  claim is_heap(queue.items(), hat.is_better)
  claim every each in (old queue).items() { queue.items().has(each) }
  claim every each in hats { queue.items().has(each) }

  for next in hats { queue.push(next, hat.is_better) }
}

// Returns the index of a flaw that the hat has, among those that earlier searches found.
fn find_flaw(flaws: [Flaw], candidate: Hat, edit meter: Meter) -> Size? {
  claim if result is some(index) { index < flaws.size and flaws[index].is_in(candidate) }

  for index, flaw in flaws {
    meter.charge_flaw_test(flaw)
    if flaw.is_in(candidate) { return index }
  }

  none
}

// Returns the new flaw's index.
fn add_flaw(edit flaws: List<Flaw>, take flaw: Flaw) -> Size {
  flaws.push(flaw)
  flaws.size - 1
}

// Adds each patch to the hat, and leaves out any result that includes another. That can take the
// square of the number of patches, so it returns none sooner than do work that's past the budget.
fn patched(candidate: Hat, flaw: Flaw, edit meter: Meter) -> List<Hat>? {
  claim if result is some(hats) { stand_in_for(hats, candidate, flaw.patches) }

  var smallest = List<Hat>()
  for at, patch in flaw.patches {
    invariant stand_in_for(smallest, candidate, flaw.patches[..at])

    larger = candidate.joined(patch)
    meter.charge_patch(smallest.size)
    if meter.is_overdrawn() { return none }
    if smallest.any(other => larger.includes(other)) { continue }
    smallest.retain(other => not other.includes(larger))
    smallest.push(larger)
  }

  smallest
}
