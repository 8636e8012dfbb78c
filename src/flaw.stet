// What one ruinous schedule says about every hat.
//
// A hat only holds cooks up. So a schedule that ruins dinner also ruins it with any larger hat,
// unless that hat refuses one of its moves. That takes a cook who wears the hat between two steps,
// while another makes a step under it.
part proofs/flaws

import ./dinner { dinner_after, is_safe, ruin_cost }
import ./hat { Hat, Stretch, covers }
import ./kitchen {
  Kitchen, a_shadow_keeps_the_hat, are_alike, circles_ignore_the_others, steps_alike,
}
import ./level { CookId, Level, max_cooks }

// A hat that includes `base` can only save dinner if it also includes one of the patches.
pub data Flaw { base: Hat, patches: List<Hat> }

pub spec fn hatted(level: Level, hat: Hat) -> Level { Level { ..level, hat } }

// With this hat, no schedule of any length ruins dinner.
pub spec fn saves_dinner(level: Level, hat: Hat) -> Bool {
  opaque
  is_safe(hatted(level, hat), [])
}

pub spec fn Flaw.is_real(self, level: Level) -> Bool {
  every hat: Hat {
    if saves_dinner(level, hat) and hat.includes(@base) { hat.includes_any(@patches) }
  }
}

pub fn Flaw.is_in(self, hat: Hat) -> Bool { hat.includes(@base) and not hat.includes_any(@patches) }

// Takes a schedule that ruins dinner with this hat. Most do so with no hat too, and say more.
pub fn Flaw.new(level: Level, hat: Hat, schedule: [CookId]) -> Flaw {
  claim result.is_real(level) and hat.includes(result.base)

  expose(level, Hat {}, schedule)
    else expose(level, hat, schedule)
    else panic("the search's schedule doesn't ruin dinner")
}

// Returns none unless the schedule ruins dinner with this hat.
fn expose(bare: Level, base: Hat, schedule: [CookId]) -> Flaw? {
  claim if result is some(flaw) { flaw.is_real(bare) and flaw.base == base }

  level = bare.with_hat(base)
  var kitchen = Kitchen.new(level), patches = Set<Hat>()

  // The least that each cook needs under the hat to be wearing it now.
  var pauses: [Stretch?; max_cooks] = [none; max_cooks]
  for at, cook in schedule {
    invariant every hat: Hat {
      if is_unpatched(bare, base, patches, hat) {
        keeps_up(hatted(bare, hat), schedule[..at], kitchen, pauses)
      }
    }

    if not kitchen.can_move(level, cook) { return none }
    step = kitchen.cooks[cook].step
    add_patches(edit patches, pauses, cook, step)
    proof every_hat_allows_the_move(bare, base, patches, schedule, at, kitchen, pauses)
    if kitchen.advance(level, cook) is not none { return Flaw { base, patches: patches.keys() } }
    next = kitchen.cooks[cook].step
    pauses[cook] = if level.has_step(cook, next) { Stretch.between(step, next) } else { none }
  }

  proof every_hat_ends_alike(bare, base, patches, schedule, kitchen, pauses)
  if kitchen.outcome(level) is :ruined(_) { Flaw { base, patches: patches.keys() } } else { none }
}

// Adds the smallest hats that would stop the cook from making this step.
fn add_patches(edit patches: Set<Hat>, pauses: [Stretch?; max_cooks], cook: CookId, step: u8) {
  claim every hat: Hat {
    if has_no_patch(hat, patches) {
      has_no_patch(hat, old patches)
        and every other in 0..max_cooks { not holds_up(hat, pauses, CookId(other), cook, step) }
    }
  }

  for other in 0..max_cooks {
    invariant every hat: Hat {
      if has_no_patch(hat, patches) {
        has_no_patch(hat, old patches)
          and every done in 0..other { not holds_up(hat, pauses, CookId(done), cook, step) }
      }
    }

    if other != cook and pauses[other] is some(pause) {
      _ = patches.add(patch(CookId(other), pause, cook, step))
    }
  }
}

fn patch(wearer: CookId, pause: Stretch, cook: CookId, step: u8) -> Hat {
  claim every other: Hat {
    if covers(other.stretches[wearer], pause) and other.has(cook, step) { other.includes(result) }
  }

  var hat = Hat {}
  hat.stretches[wearer] = pause
  hat.stretches[cook] = Stretch.between(step, step)
  hat
}
