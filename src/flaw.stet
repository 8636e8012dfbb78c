// What one ruinous schedule says about every hat.
//
// A hat only holds cooks up. So a schedule that ruins dinner also ruins it with any larger hat,
// unless that hat refuses one of its moves. That takes a cook who wears the hat between two steps,
// while another makes a step under it.
import ./hat { Hat, Stretch }
import ./kitchen { Kitchen }
import ./level { CookId, Level, max_cooks }

// A hat that includes `base` can only save dinner if it also includes one of the patches.
pub data Flaw { base: Hat, patches: List<Hat> }

pub fn Flaw.is_in(self, hat: Hat) -> Bool {
  hat.includes(@base) and not @patches.any(patch => hat.includes(patch))
}

// Takes a schedule that ruins dinner with this hat. Most do so with no hat too, and say more.
pub fn Flaw.new(level: Level, hat: Hat, schedule: [CookId]) -> Flaw {
  expose(level, Hat {}, schedule)
    else expose(level, hat, schedule)
    else panic("the search's schedule doesn't ruin dinner")
}

// Returns none unless the schedule ruins dinner with this hat.
fn expose(bare: Level, base: Hat, schedule: [CookId]) -> Flaw? {
  level = bare.with_hat(base)
  var kitchen = Kitchen.new(level), patches = Set<Hat>()

  // The least that each cook needs under the hat to be wearing it now.
  var pauses: [Stretch?; max_cooks] = [none; max_cooks]
  for cook in schedule {
    if not kitchen.can_move(level, cook) { return none }
    step = kitchen.cooks[cook].step
    add_patches(edit patches, pauses, cook, step)
    if kitchen.advance(level, cook) is not none { return Flaw { base, patches: patches.keys() } }
    next = kitchen.cooks[cook].step
    pauses[cook] = if level.has_step(cook, next) { Stretch.between(step, next) } else { none }
  }

  if kitchen.outcome(level) is :ruined(_) { Flaw { base, patches: patches.keys() } } else { none }
}

// Adds the smallest hats that would stop the cook from making this step.
fn add_patches(edit patches: Set<Hat>, pauses: [Stretch?; max_cooks], cook: CookId, step: u8) {
  for other in 0..max_cooks {
    if other != cook and pauses[other] is some(pause) {
      _ = patches.add(patch(CookId(other), pause, cook, step))
    }
  }
}

fn patch(wearer: CookId, pause: Stretch, cook: CookId, step: u8) -> Hat {
  var hat = Hat {}
  hat.stretches[wearer] = pause
  hat.stretches[cook] = Stretch.between(step, step)
  hat
}
