// Why a schedule that ruins dinner with one hat also ruins it with each larger one that has none of
// its patches. The proof supposes that such a hat saves dinner, and plays the schedule with it.
part of flaw

spec fn has_no_patch(hat: Hat, patches: Set<Hat>) -> Bool {
  every patch in patches { not hat.includes(patch) }
}

spec fn is_unpatched(bare: Level, base: Hat, patches: Set<Hat>, hat: Hat) -> Bool {
  saves_dinner(bare, hat) and hat.includes(base) and has_no_patch(hat, patches)
}

spec fn may_be_worn(hat: Hat, pauses: [Stretch?; max_cooks], cook: CookId) -> Bool {
  pauses[cook] is some(pause) and covers(hat.stretches[cook], pause)
}

spec fn holds_up(
  hat: Hat,
  pauses: [Stretch?; max_cooks],
  wearer: CookId,
  cook: CookId,
  step: u8,
) -> Bool {
  wearer != cook and may_be_worn(hat, pauses, wearer) and hat.has(cook, step)
}

// The kitchens are the same, except that the hat may be worn in the second and not the first.
spec fn resemble(first: Kitchen, second: Kitchen) -> Bool {
  every id in 0..max_cooks {
    are_alike(first, CookId(id), second, CookId(id))
      and (second.cooks[id].wears_hat or not first.cooks[id].wears_hat)
  }
}

// These moves can be made with the level's larger hat too, and lead to much the same kitchen.
spec fn keeps_up(
  larger: Level,
  moves: [CookId],
  kitchen: Kitchen,
  pauses: [Stretch?; max_cooks],
) -> Bool {
  dinner_after(larger, moves) is some(dinner)
    and dinner.outcome == dinner.kitchen.verdict(larger)
    and resemble(kitchen, dinner.kitchen)
    and every id in 0..max_cooks {
      not dinner.kitchen.cooks[id].wears_hat or may_be_worn(larger.hat, pauses, CookId(id))
    }
}

spec fn pauses_after(
  level: Level,
  kitchen: Kitchen,
  cook: CookId,
  pauses: [Stretch?; max_cooks],
) -> [Stretch?; max_cooks] {
  next = kitchen.after(level, cook).cooks[cook].step
  var later = pauses
  later[cook] = if level.has_step(cook, next) {
    Stretch.between(kitchen.cooks[cook].step, next)
  } else {
    none
  }

  later
}

proof fn every_hat_allows_the_move(
  bare: Level,
  base: Hat,
  patches: Set<Hat>,
  schedule: [CookId],
  at: Size,
  kitchen: Kitchen,
  pauses: [Stretch?; max_cooks],
) {
  require at < schedule.size <= 1 << 48

  spec level = hatted(bare, base)
  spec cook = schedule[at]

  require kitchen.is_ready(level, cook)
  require every hat: Hat {
    if is_unpatched(bare, base, patches, hat) {
      keeps_up(hatted(bare, hat), schedule[..at], kitchen, pauses) and every other in 0..max_cooks {
        not holds_up(hat, pauses, CookId(other), cook, kitchen.cooks[cook].step)
      }
    }
  }

  claim every hat: Hat {
    if is_unpatched(bare, base, patches, hat) {
      kitchen.mishap(level, cook) is none
        and keeps_up(
          hatted(bare, hat),
          schedule[..at + 1],
          kitchen.after(level, cook),
          pauses_after(level, kitchen, cook, pauses),
        )
    }
  } by {
    allows_the_move(bare, base, hat, schedule[..at + 1], kitchen, pauses)
  }
}

proof fn allows_the_move(
  bare: Level,
  base: Hat,
  hat: Hat,
  moves: [CookId],
  kitchen: Kitchen,
  pauses: [Stretch?; max_cooks],
) {
  require 0 < moves.size <= 1 << 48

  spec level = hatted(bare, base)
  spec larger = hatted(bare, hat)
  spec earlier = moves[..moves.size - 1]
  spec cook = moves[moves.size - 1]

  require saves_dinner(bare, hat), hat.includes(base)
  require kitchen.is_ready(level, cook), keeps_up(larger, earlier, kitchen, pauses)
  require every other in 0..max_cooks {
    not holds_up(hat, pauses, CookId(other), cook, kitchen.cooks[cook].step)
  }

  claim kitchen.mishap(level, cook) is none
  claim keeps_up(
    larger,
    moves,
    kitchen.after(level, cook),
    pauses_after(level, kitchen, cook, pauses),
  )

  is_never_ruined(bare, hat, moves)
  if dinner_after(larger, earlier) is some(dinner) {
    second = dinner.kitchen
    cooks_fare_alike(bare, base, hat, kitchen, second, cook)
    prove not second.waits_for_hat(larger, cook)
    still_resemble(bare, base, hat, kitchen, second, cook, pauses)
  }
}

proof fn is_never_ruined(bare: Level, hat: Hat, moves: [CookId]) {
  require saves_dinner(bare, hat), moves.size <= 1 << 48
  claim if dinner_after(hatted(bare, hat), moves) is some(dinner) {
    dinner.outcome is not :ruined(_)
  }
}

proof fn still_resemble(
  bare: Level,
  base: Hat,
  hat: Hat,
  first: Kitchen,
  second: Kitchen,
  cook: CookId,
  pauses: [Stretch?; max_cooks],
) {
  spec level = hatted(bare, base)
  spec larger = hatted(bare, hat)

  require hat.includes(base), resemble(first, second)
  require first.is_ready(level, cook), second.is_ready(larger, cook)
  require second.mishap(larger, cook) is none

  spec next = second.after(larger, cook)
  claim first.mishap(level, cook) is none and resemble(first.after(level, cook), next)
  claim if next.cooks[cook].wears_hat {
    may_be_worn(hat, pauses_after(level, first, cook, pauses), cook)
  }

  steps_alike(level, first, cook, larger, second, cook)
}

proof fn cooks_fare_alike(
  bare: Level,
  base: Hat,
  hat: Hat,
  first: Kitchen,
  second: Kitchen,
  cook: CookId,
) {
  spec level = hatted(bare, base)
  spec larger = hatted(bare, hat)

  require hat.includes(base), resemble(first, second)

  claim second.has_work(larger, cook) == first.has_work(level, cook)
  claim second.is_ready_but_for_hat(larger, cook) == first.is_ready_but_for_hat(level, cook)
  claim second.is_circling(larger, cook) == first.is_circling(level, cook)
  claim if first.waits_for_hat(level, cook) { second.waits_for_hat(larger, cook) }
  claim if first.cooks[cook].wears_hat and first.wears_hat_forever(level, cook) {
    second.cooks[cook].wears_hat and second.wears_hat_forever(larger, cook)
  }

  prove every id in 0..max_cooks { first.cooks[id].tools == second.cooks[id].tools }
  circles_ignore_the_others(level, first, cook, larger, second, cook)
  if first.cooks[cook].wears_hat {
    a_shadow_keeps_the_hat(level, first, cook, larger, second, cook)
  }
}

proof fn ruin_carries_over(bare: Level, base: Hat, hat: Hat, first: Kitchen, second: Kitchen) {
  spec level = hatted(bare, base)
  spec larger = hatted(bare, hat)

  require hat.includes(base), resemble(first, second), first.is_ruined(level)

  claim second.is_ruined(larger)

  cooks_fare_alike(bare, base, hat, first, second, 0)
  cooks_fare_alike(bare, base, hat, first, second, 1)
  cooks_fare_alike(bare, base, hat, first, second, 2)
  cooks_fare_alike(bare, base, hat, first, second, 3)
  cooks_fare_alike(bare, base, hat, first, second, 4)
  prove if first.is_stuck(level) { second.is_stuck(larger) }
  prove every rule in bare.rules { second.breaks(larger, rule) == first.breaks(level, rule) }
}

proof fn every_hat_ends_alike(
  bare: Level,
  base: Hat,
  patches: Set<Hat>,
  schedule: [CookId],
  kitchen: Kitchen,
  pauses: [Stretch?; max_cooks],
) {
  require schedule.size <= 1 << 48
  require every hat: Hat {
    if is_unpatched(bare, base, patches, hat) {
      keeps_up(hatted(bare, hat), schedule, kitchen, pauses)
    }
  }

  claim every hat: Hat {
    if is_unpatched(bare, base, patches, hat) { not kitchen.is_ruined(hatted(bare, base)) }
  } by {
    if kitchen.is_ruined(hatted(bare, base))
        and dinner_after(hatted(bare, hat), schedule) is some(dinner) {
      ruin_carries_over(bare, base, hat, kitchen, dinner.kitchen)
    }
  }
}
