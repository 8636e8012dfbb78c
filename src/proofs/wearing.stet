// What follows from the rules about a wearer who would never take the hat off.
part of kitchen

proof fn wears_one_step_at_a_time(level: Level, kitchen: Kitchen, cook: CookId) {
  spec next = kitchen.after(level, cook)
  claim kitchen.wears_hat_forever(level, cook)
    == (kitchen.cooks[cook].wears_hat and next.wears_hat_forever(level, cook))

  unfold kitchen.wears_hat_forever(level, cook)
  unfold next.wears_hat_forever(level, cook)
  if kitchen.wears_hat_forever(level, cook) {
    wears_that_long(level, kitchen, cook, Moves { count: 0 })
    prove every moves: Moves { next.wears_hat_for(level, cook, moves.count) } by {
      wears_that_long(level, kitchen, cook, Moves { count: max(moves.count, 0) + 1 })
    }
  } else if kitchen.cooks[cook].wears_hat and next.wears_hat_forever(level, cook) {
    prove every moves: Moves { kitchen.wears_hat_for(level, cook, moves.count) } by {
      wears_that_long(level, next, cook, Moves { count: moves.count - 1 })
    }
  }
}

proof fn wears_that_long(level: Level, kitchen: Kitchen, cook: CookId, moves: Moves) {
  require kitchen.wears_hat_forever(level, cook)
  claim kitchen.wears_hat_for(level, cook, moves.count)
}

// However long the cook keeps the hat on in the later kitchen, it does so much longer in this one.
spec fn Kitchen.outwears(self, level: Level, cook: CookId, later: Kitchen, extra: Int) -> Bool {
  every moves: Moves {
    if later.wears_hat_for(level, cook, moves.count) {
      @wears_hat_for(level, cook, moves.count + extra)
    }
  }
}

proof fn wearing_uses_up_a_move(level: Level, earlier: Kitchen, kitchen: Kitchen, cook: CookId) {
  require earlier.outwears(level, cook, kitchen, 0), kitchen.cooks[cook].wears_hat

  spec next = kitchen.after(level, cook)
  claim earlier.outwears(level, cook, next, 1) and earlier.outwears(level, cook, next, 0)

  prove every moves: Moves {
    if next.wears_hat_for(level, cook, moves.count) {
      earlier.wears_hat_for(level, cook, moves.count + 1)
        and earlier.wears_hat_for(level, cook, moves.count)
    }
  } by {
    wears_for_less(level, earlier, cook, moves.count)
  }
}

proof fn wears_for_less(level: Level, kitchen: Kitchen, cook: CookId, moves: Int) {
  decreases max(moves, 0)
  claim if kitchen.wears_hat_for(level, cook, moves + 1) {
    kitchen.wears_hat_for(level, cook, moves)
  }

  if moves > 0 {
    wears_for_less(level, kitchen.after(level, cook), cook, moves - 1)
  }
}

proof fn coming_back_keeps_the_hat(level: Level, kitchen: Kitchen, cook: CookId) {
  require kitchen.outwears(level, cook, kitchen, 1), kitchen.cooks[cook].wears_hat
  claim kitchen.wears_hat_forever(level, cook)

  prove every moves: Moves { kitchen.wears_hat_for(level, cook, moves.count) } by {
    wears_it_again(level, kitchen, cook, moves.count)
  }
}

proof fn wears_it_again(level: Level, kitchen: Kitchen, cook: CookId, moves: Int) {
  require kitchen.outwears(level, cook, kitchen, 1), kitchen.cooks[cook].wears_hat
  decreases max(moves, 0)
  claim kitchen.wears_hat_for(level, cook, moves)

  if moves > 0 { wears_it_again(level, kitchen, cook, moves - 1) }
}

pub proof fn a_wearer_who_waits_keeps_the_hat(level: Level, kitchen: Kitchen, cook: CookId) {
  require kitchen.cooks[cook].wears_hat, not kitchen.is_ready(level, cook)
  claim kitchen.wears_hat_forever(level, cook)

  coming_back_keeps_the_hat(level, kitchen, cook)
}

pub proof fn waits_for_a_keeper(level: Level, kitchen: Kitchen, cook: CookId) {
  claim (kitchen.waits_for_hat(level, cook) and kitchen.is_hat_kept(level))
    == (is_under_hat(level, cook, kitchen.cooks[cook].step) and any other in 0..max_cooks {
      other != cook and kitchen.wears_hat_forever(level, CookId(other))
    })
}

// So a kitchen where nobody can move is stuck, even if some only wait for the hat.
pub proof fn waiting_is_stuck(level: Level, kitchen: Kitchen) {
  require every cook in 0..max_cooks { not kitchen.is_ready(level, CookId(cook)) }
  claim kitchen.is_stuck(level)

  if kitchen.wearer() is some(cook) { a_wearer_who_waits_keeps_the_hat(level, kitchen, cook) }
}

pub spec fn Kitchen.is_with_another(self, tool: ToolId, cook: CookId) -> Bool {
  any other in 0..max_cooks { other != cook and has_member(@cooks[other].tools, tool) }
}

// The second cook wears the hat, and moving alone would do just what the first does, with at least
// the same steps under it. Other cooks' tools don't matter to one who goes round in circles.
pub spec fn shadows(
  level: Level,
  first: Kitchen,
  a: CookId,
  other: Level,
  second: Kitchen,
  b: CookId,
) -> Bool {
  have_the_same_steps(level, a, other, b)
    and are_alike(first, a, second, b)
    and second.cooks[b].wears_hat
    and covers(other.hat.stretches[b], level.hat.stretches[a])
    and (first.is_circling(level, a) or every tool: ToolId {
      first.is_with_another(tool, a) == second.is_with_another(tool, b)
    })
}

pub proof fn a_shadow_keeps_the_hat(
  level: Level,
  first: Kitchen,
  a: CookId,
  other: Level,
  second: Kitchen,
  b: CookId,
) {
  require shadows(level, first, a, other, second, b)
  claim if first.wears_hat_forever(level, a) { second.wears_hat_forever(other, b) }

  if first.wears_hat_forever(level, a) {
    prove every moves: Moves { second.wears_hat_for(other, b, moves.count) } by {
      a_shadow_wears_it_as_long(level, first, a, other, second, b, moves.count)
    }
  }
}

proof fn a_shadow_wears_it_as_long(
  level: Level,
  first: Kitchen,
  a: CookId,
  other: Level,
  second: Kitchen,
  b: CookId,
  moves: Int,
) {
  require shadows(level, first, a, other, second, b), first.wears_hat_for(level, a, moves)
  decreases max(moves, 0)
  claim second.wears_hat_for(other, b, moves)

  if moves > 0 {
    (next, shadow) = (first.after(level, a), second.after(other, b))
    a_shadow_follows(level, first, a, other, second, b)
    a_shadow_wears_it_as_long(level, next, a, other, shadow, b, moves - 1)
  }
}

proof fn a_shadow_follows(
  level: Level,
  first: Kitchen,
  a: CookId,
  other: Level,
  second: Kitchen,
  b: CookId,
) {
  spec next = first.after(level, a)
  spec shadow = second.after(other, b)

  require shadows(level, first, a, other, second, b)
  require first.cooks[a].wears_hat, next.cooks[a].wears_hat

  claim shadows(level, next, a, other, shadow, b)

  steps_alike(level, first, a, other, second, b)
  circles_one_step_at_a_time(level, first, a)
  prove not second.waits_for_hat(other, b)
  if first.has_work(level, a) and first.action_of(level, a) is :grab(tool) {
    prove first.is_taken(tool) == second.is_taken(tool)
  }
}

// Whether the hat is kept depends on no more than that, if the stretches are the same.
pub proof fn keeping_ignores_the_others(
  level: Level,
  first: Kitchen,
  a: CookId,
  second: Kitchen,
  b: CookId,
) {
  require a == b or share_a_recipe(level, a, b)
  require first.pots == second.pots, first.cooks[a] == second.cooks[b]
  require first.is_circling(level, a) or every tool: ToolId {
    first.is_with_another(tool, a) == second.is_with_another(tool, b)
  }

  claim first.wears_hat_forever(level, a) == second.wears_hat_forever(level, b)

  if first.cooks[a].wears_hat {
    circles_ignore_the_others(level, first, a, level, second, b)
    a_shadow_keeps_the_hat(level, first, a, level, second, b)
    a_shadow_keeps_the_hat(level, second, b, level, first, a)
  }
}

proof fn idling_leaves_the_hat_kept(level: Level, kitchen: Kitchen, cook: CookId, wearer: CookId) {
  require kitchen.idles(level, cook)

  spec next = kitchen.after(level, cook)
  claim (wearer == cook and kitchen.puts_hat_on(level, cook))
    or next.wears_hat_forever(level, wearer) == kitchen.wears_hat_forever(level, wearer)

  if wearer == cook {
    wears_one_step_at_a_time(level, kitchen, cook)
  } else {
    prove every id in 0..max_cooks { next.cooks[id].tools == kitchen.cooks[id].tools }
    keeping_ignores_the_others(level, kitchen, wearer, next, wearer)
  }
}
