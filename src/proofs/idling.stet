// What follows from the rules about going round in circles.
part of kitchen

// An idle step neither leads into a circle nor out of one.
proof fn idles_one_step_at_a_time(level: Level, kitchen: Kitchen, cook: CookId) {
  spec next = kitchen.after(level, cook)
  claim kitchen.idles_forever(level, cook)
    == (kitchen.idles(level, cook) and next.idles_forever(level, cook))

  unfold kitchen.idles_forever(level, cook)
  unfold next.idles_forever(level, cook)
  if kitchen.idles_forever(level, cook) {
    idles_that_long(level, kitchen, cook, Moves { count: 1 })
    prove every moves: Moves { next.idles_for(level, cook, moves.count) } by {
      idles_that_long(level, kitchen, cook, Moves { count: moves.count + 1 })
    }
  } else if kitchen.idles(level, cook) and next.idles_forever(level, cook) {
    prove every moves: Moves { kitchen.idles_for(level, cook, moves.count) } by {
      idles_that_long(level, next, cook, Moves { count: moves.count - 1 })
    }
  }
}

proof fn idles_that_long(level: Level, kitchen: Kitchen, cook: CookId, moves: Moves) {
  require kitchen.idles_forever(level, cook)
  claim kitchen.idles_for(level, cook, moves.count)
}

// However long the cook can idle in the later kitchen, it can idle so much longer in this one.
spec fn Kitchen.outlasts(self, level: Level, cook: CookId, later: Kitchen, extra: Int) -> Bool {
  every moves: Moves {
    if later.idles_for(level, cook, moves.count) { @idles_for(level, cook, moves.count + extra) }
  }
}

proof fn idling_uses_up_a_move(level: Level, earlier: Kitchen, kitchen: Kitchen, cook: CookId) {
  require earlier.outlasts(level, cook, kitchen, 0), kitchen.idles(level, cook)

  spec next = kitchen.after(level, cook)
  claim earlier.outlasts(level, cook, next, 1) and earlier.outlasts(level, cook, next, 0)

  prove every moves: Moves {
    if next.idles_for(level, cook, moves.count) {
      earlier.idles_for(level, cook, moves.count + 1)
        and earlier.idles_for(level, cook, moves.count)
    }
  } by {
    idles_for_less(level, earlier, cook, moves.count)
  }
}

proof fn idles_for_less(level: Level, kitchen: Kitchen, cook: CookId, moves: Int) {
  decreases max(moves, 0)
  claim if kitchen.idles_for(level, cook, moves + 1) { kitchen.idles_for(level, cook, moves) }

  if moves > 0 {
    idles_for_less(level, kitchen.after(level, cook), cook, moves - 1)
  }
}

proof fn coming_back_makes_a_circle(level: Level, kitchen: Kitchen, cook: CookId) {
  require kitchen.outlasts(level, cook, kitchen, 1)
  claim kitchen.idles_forever(level, cook)

  prove every moves: Moves { kitchen.idles_for(level, cook, moves.count) } by {
    goes_round_again(level, kitchen, cook, moves.count)
  }
}

proof fn goes_round_again(level: Level, kitchen: Kitchen, cook: CookId, moves: Int) {
  require kitchen.outlasts(level, cook, kitchen, 1)
  decreases max(moves, 0)
  claim kitchen.idles_for(level, cook, moves)

  if moves > 0 { goes_round_again(level, kitchen, cook, moves - 1) }
}

// Two cooks, who may be in different levels, have the same steps to make.
pub spec fn have_the_same_steps(level: Level, a: CookId, other: Level, b: CookId) -> Bool {
  if a >= level.recipes.size or b >= other.recipes.size {
    return a >= level.recipes.size and b >= other.recipes.size
  }

  level.recipes[a].steps.size == other.recipes[b].steps.size
    and every at in 0..level.recipes[a].steps.size {
      level.recipes[a].steps[at].action == other.recipes[b].steps[at].action
    }
}

pub spec fn share_a_recipe(level: Level, a: CookId, b: CookId) -> Bool {
  a < level.recipes.size
    and level.hat.stretches[a] == level.hat.stretches[b]
    and have_the_same_steps(level, a, level, b)
}

// The pots and the two cooks' records are the same, apart from the hat.
pub spec fn are_alike(first: Kitchen, a: CookId, second: Kitchen, b: CookId) -> Bool {
  first.pots == second.pots
    and first.cooks[a].step == second.cooks[b].step
    and first.cooks[a].memory == second.cooks[b].memory
    and first.cooks[a].tools == second.cooks[b].tools
}

pub spec fn Kitchen.has_no_rival(self, cook: CookId) -> Bool {
  every other in 0..max_cooks { other == cook or not @cooks[other].wears_hat }
}

// Cooks who are alike make the same step, if they can both make it.
pub proof fn steps_alike(
  level: Level,
  first: Kitchen,
  a: CookId,
  other: Level,
  second: Kitchen,
  b: CookId,
) {
  require have_the_same_steps(level, a, other, b), are_alike(first, a, second, b)
  claim first.has_work(level, a) == second.has_work(other, b)
  claim if first.has_work(level, a) { first.action_of(level, a) == second.action_of(other, b) }
  claim (first.mishap(level, a) is none) == (second.mishap(other, b) is none)
  claim if first.is_ready(level, a) == second.is_ready(other, b) {
    are_alike(first.after(level, a), a, second.after(other, b), b)
  }

  claim if not first.waits_for_hat(level, a) and not second.waits_for_hat(other, b) {
    first.idles(level, a) == second.idles(other, b)
  }
}

// Whether a cook goes round in circles depends only on the pots, and on its own steps and record.
// It doesn't depend on the hat.
pub proof fn circles_ignore_the_others(
  level: Level,
  first: Kitchen,
  a: CookId,
  other: Level,
  second: Kitchen,
  b: CookId,
) {
  require have_the_same_steps(level, a, other, b), are_alike(first, a, second, b)
  claim first.is_circling(level, a) == second.is_circling(other, b)

  both_idle_forever(level, first.bareheaded(), a, other, second.bareheaded(), b)
}

proof fn both_idle_forever(
  level: Level,
  first: Kitchen,
  a: CookId,
  other: Level,
  second: Kitchen,
  b: CookId,
) {
  require have_the_same_steps(level, a, other, b), are_alike(first, a, second, b)
  require first.has_no_rival(a), second.has_no_rival(b)
  claim first.idles_forever(level, a) == second.idles_forever(other, b)

  prove every moves: Moves {
    first.idles_for(level, a, moves.count) == second.idles_for(other, b, moves.count)
  } by {
    idle_equally_long(level, first, a, other, second, b, moves.count)
  }
}

proof fn idle_equally_long(
  level: Level,
  first: Kitchen,
  a: CookId,
  other: Level,
  second: Kitchen,
  b: CookId,
  moves: Int,
) {
  require have_the_same_steps(level, a, other, b), are_alike(first, a, second, b)
  require first.has_no_rival(a), second.has_no_rival(b)
  decreases max(moves, 0)
  claim first.idles_for(level, a, moves) == second.idles_for(other, b, moves)

  steps_alike(level, first, a, other, second, b)
  if moves > 0 and first.idles(level, a) {
    idle_equally_long(level, first.after(level, a), a, other, second.after(other, b), b, moves - 1)
  }
}

proof fn circles_one_step_at_a_time(level: Level, kitchen: Kitchen, cook: CookId) {
  require not kitchen.waits_for_hat(level, cook)

  spec next = kitchen.after(level, cook)
  claim kitchen.is_circling(level, cook)
    == (kitchen.idles(level, cook) and next.is_circling(level, cook))

  bare = kitchen.bareheaded()
  idles_one_step_at_a_time(level, bare, cook)
  steps_alike(level, kitchen, cook, level, bare, cook)
  if kitchen.idles(level, cook) {
    both_idle_forever(level, bare.after(level, cook), cook, level, next.bareheaded(), cook)
  }
}

pub proof fn a_circling_cook_can_move(level: Level, kitchen: Kitchen, cook: CookId) {
  claim if kitchen.is_circling(level, cook) { kitchen.is_ready_but_for_hat(level, cook) }

  idles_one_step_at_a_time(level, kitchen.bareheaded(), cook)
}

pub proof fn a_circle_needs_a_loop(level: Level, kitchen: Kitchen, cook: CookId) {
  claim if kitchen.is_circling(level, cook) {
    cook < level.recipes.size and level.recipes[cook].has_loop()
  }

  idling_forever_needs_a_loop(level, kitchen.bareheaded(), cook)
}

proof fn idling_forever_needs_a_loop(level: Level, kitchen: Kitchen, cook: CookId) {
  decreases 255 - kitchen.cooks[cook].step
  claim if kitchen.idles_forever(level, cook) {
    cook < level.recipes.size and level.recipes[cook].has_loop()
  }

  idles_one_step_at_a_time(level, kitchen, cook)
  next = kitchen.after(level, cook)
  if next.cooks[cook].step > kitchen.cooks[cook].step {
    idling_forever_needs_a_loop(level, next, cook)
  }
}

// If the cook can still move after an idle step, and hasn't put the hat on, the kitchen is exactly
// as stuck as it was.
pub proof fn idling_changes_nothing(level: Level, kitchen: Kitchen, cook: CookId) {
  spec next = kitchen.after(level, cook)

  require kitchen.idles(level, cook), next.is_ready(level, cook)
  require not kitchen.puts_hat_on(level, cook)

  claim next.is_stuck(level) == kitchen.is_stuck(level)

  circles_one_step_at_a_time(level, kitchen, cook)
  prove every other in 0..max_cooks {
    next.gets_nowhere(level, CookId(other)) == kitchen.gets_nowhere(level, CookId(other))
  } by {
    if other != cook { idling_helps_nobody(level, kitchen, cook, CookId(other)) }
  }
}

pub spec fn Kitchen.puts_hat_on(self, level: Level, cook: CookId) -> Bool {
  not @cooks[cook].wears_hat and @after(level, cook).cooks[cook].wears_hat
}

proof fn idling_helps_nobody(level: Level, kitchen: Kitchen, cook: CookId, other: CookId) {
  require kitchen.idles(level, cook), other != cook

  spec next = kitchen.after(level, cook)
  claim if kitchen.gets_nowhere(level, other) { next.gets_nowhere(level, other) }
  claim if next.gets_nowhere(level, other) and not kitchen.puts_hat_on(level, cook) {
    kitchen.gets_nowhere(level, other)
  }

  prove every id in 0..max_cooks { next.cooks[id].tools == kitchen.cooks[id].tools }
  circles_ignore_the_others(level, kitchen, other, level, next, other)
  prove next.is_stalled(level, other) == kitchen.is_stalled(level, other)
  prove every id in 0..max_cooks {
    (id == cook and kitchen.puts_hat_on(level, cook))
      or next.wears_hat_forever(level, CookId(id)) == kitchen.wears_hat_forever(level, CookId(id))
  } by {
    idling_leaves_the_hat_kept(level, kitchen, cook, CookId(id))
  }

  waits_for_a_keeper(level, kitchen, other)
}

pub proof fn no_move_ends_a_deadlock(level: Level, kitchen: Kitchen, cook: CookId) {
  require kitchen.is_stuck(level), not kitchen.is_finished(level)

  spec next = kitchen.after(level, cook)
  claim next.is_stuck(level) and not next.is_finished(level)

  if kitchen.is_ready(level, cook) {
    circles_one_step_at_a_time(level, kitchen, cook)
    a_circling_cook_can_move(level, next, cook)
    prove every other in 0..max_cooks { next.gets_nowhere(level, CookId(other)) } by {
      if other != cook { idling_helps_nobody(level, kitchen, cook, CookId(other)) }
    }
  }
}
