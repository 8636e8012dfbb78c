// What follows from the rules about going round in circles.
part of kitchen

// An idle step neither leads into a circle nor out of one.
proof fn circles_one_step_at_a_time(level: Level, kitchen: Kitchen, cook: CookId) {
  spec next = kitchen.after(level, cook)
  claim kitchen.is_circling(level, cook)
    == (kitchen.idles(level, cook) and next.is_circling(level, cook))

  unfold kitchen.is_circling(level, cook)
  unfold next.is_circling(level, cook)
  if kitchen.is_circling(level, cook) {
    idles_that_long(level, kitchen, cook, Moves { count: 1 })
    prove every moves: Moves { next.idles_for(level, cook, moves.count) } by {
      idles_that_long(level, kitchen, cook, Moves { count: moves.count + 1 })
    }
  } else if kitchen.idles(level, cook) and next.is_circling(level, cook) {
    prove every moves: Moves { kitchen.idles_for(level, cook, moves.count) } by {
      idles_that_long(level, next, cook, Moves { count: moves.count - 1 })
    }
  }
}

proof fn idles_that_long(level: Level, kitchen: Kitchen, cook: CookId, moves: Moves) {
  require kitchen.is_circling(level, cook)
  claim kitchen.idles_for(level, cook, moves.count)
}

// However long the cook can idle in the later kitchen, it can idle so much longer in this one.
spec fn Kitchen.outlasts(self, level: Level, cook: CookId, later: Kitchen, extra: Int) -> Bool {
  every moves: Moves {
    if later.idles_for(level, cook, moves.count) { @idles_for(level, cook, moves.count + extra) }
  }
}

proof fn idling_uses_up_a_move(level: Level, earlier: Kitchen, kitchen: Kitchen, cook: CookId) {
  require earlier.outlasts(level, cook, kitchen, 0), kitchen.idles(level, cook)

  spec next = kitchen.after(level, cook)
  claim earlier.outlasts(level, cook, next, 1) and earlier.outlasts(level, cook, next, 0)

  prove every moves: Moves {
    if next.idles_for(level, cook, moves.count) {
      earlier.idles_for(level, cook, moves.count + 1)
        and earlier.idles_for(level, cook, moves.count)
    }
  } by {
    idles_for_less(level, earlier, cook, moves.count)
  }
}

proof fn idles_for_less(level: Level, kitchen: Kitchen, cook: CookId, moves: Int) {
  decreases max(moves, 0)
  claim if kitchen.idles_for(level, cook, moves + 1) { kitchen.idles_for(level, cook, moves) }

  if moves > 0 {
    idles_for_less(level, kitchen.after(level, cook), cook, moves - 1)
  }
}

proof fn coming_back_makes_a_circle(level: Level, kitchen: Kitchen, cook: CookId) {
  require kitchen.outlasts(level, cook, kitchen, 1)
  claim kitchen.is_circling(level, cook)

  prove every moves: Moves { kitchen.idles_for(level, cook, moves.count) } by {
    goes_round_again(level, kitchen, cook, moves.count)
  }
}

proof fn goes_round_again(level: Level, kitchen: Kitchen, cook: CookId, moves: Int) {
  require kitchen.outlasts(level, cook, kitchen, 1)
  decreases max(moves, 0)
  claim kitchen.idles_for(level, cook, moves)

  if moves > 0 { goes_round_again(level, kitchen, cook, moves - 1) }
}

pub spec fn share_a_recipe(level: Level, a: CookId, b: CookId) -> Bool {
  a < level.recipes.size
    and b < level.recipes.size
    and level.hat.stretches[a] == level.hat.stretches[b]
    and level.recipes[a].steps.size == level.recipes[b].steps.size
    and every at in 0..level.recipes[a].steps.size {
      level.recipes[a].steps[at].action == level.recipes[b].steps[at].action
    }
}

// Whether a cook goes round in circles depends only on the pots, and on its own recipe and record.
pub proof fn circles_ignore_the_others(
  level: Level,
  first: Kitchen,
  a: CookId,
  second: Kitchen,
  b: CookId,
) {
  require a == b or share_a_recipe(level, a, b)
  require first.pots == second.pots, first.cooks[a] == second.cooks[b]
  claim first.idles(level, a) == second.idles(level, b)
  claim first.is_circling(level, a) == second.is_circling(level, b)

  prove every moves: Moves {
    first.idles_for(level, a, moves.count) == second.idles_for(level, b, moves.count)
  } by {
    idle_equally_long(level, first, a, second, b, moves.count)
  }
}

proof fn idle_equally_long(
  level: Level,
  first: Kitchen,
  a: CookId,
  second: Kitchen,
  b: CookId,
  moves: Int,
) {
  require a == b or share_a_recipe(level, a, b)
  require first.pots == second.pots, first.cooks[a] == second.cooks[b]
  decreases max(moves, 0)
  claim first.idles_for(level, a, moves) == second.idles_for(level, b, moves)

  if moves > 0 and first.idles(level, a) {
    idle_equally_long(level, first.after(level, a), a, second.after(level, b), b, moves - 1)
  }
}

pub proof fn a_circle_needs_a_loop(level: Level, kitchen: Kitchen, cook: CookId) {
  decreases 255 - kitchen.cooks[cook].step
  claim if kitchen.is_circling(level, cook) {
    cook < level.recipes.size and level.recipes[cook].has_loop()
  }

  circles_one_step_at_a_time(level, kitchen, cook)
  next = kitchen.after(level, cook)
  if next.cooks[cook].step > kitchen.cooks[cook].step { a_circle_needs_a_loop(level, next, cook) }
}

// If the cook can still move after an idle step, the kitchen is exactly as stuck as it was.
pub proof fn idling_changes_nothing(level: Level, kitchen: Kitchen, cook: CookId) {
  spec next = kitchen.after(level, cook)

  require kitchen.idles(level, cook), next.is_ready(level, cook)

  claim next.is_stuck(level) == kitchen.is_stuck(level)

  circles_one_step_at_a_time(level, kitchen, cook)
  prove every other in 0..max_cooks {
    next.gets_nowhere(level, CookId(other)) == kitchen.gets_nowhere(level, CookId(other))
  } by {
    if other != cook { idling_helps_nobody(level, kitchen, cook, CookId(other)) }
  }
}

proof fn idling_helps_nobody(level: Level, kitchen: Kitchen, cook: CookId, other: CookId) {
  require kitchen.idles(level, cook), other != cook

  spec next = kitchen.after(level, cook)
  claim next.gets_nowhere(level, other) == kitchen.gets_nowhere(level, other)

  circles_ignore_the_others(level, kitchen, other, next, other)
}

pub proof fn no_move_ends_a_deadlock(level: Level, kitchen: Kitchen, cook: CookId) {
  require kitchen.is_stuck(level), not kitchen.is_finished(level)

  spec next = kitchen.after(level, cook)
  claim next.is_stuck(level) and not next.is_finished(level)

  if kitchen.is_ready(level, cook) {
    circles_one_step_at_a_time(level, next, cook)
    idling_changes_nothing(level, kitchen, cook)
  }
}
