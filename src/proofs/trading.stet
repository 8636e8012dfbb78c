// Why cooks who share a recipe can be searched as one. A new kind of step that told them apart
// would break this proof.
part of symmetry

pub spec fn partner(cook: CookId, a: CookId, b: CookId) -> CookId {
  if cook == a { b } else if cook == b { a } else { cook }
}

// The kitchens are alike, except that two cooks have traded records.
pub spec fn are_traded(first: Kitchen, second: Kitchen, a: CookId, b: CookId) -> Bool {
  first.pots == second.pots
    and every cook: CookId { second.cooks[partner(cook, a, b)] == first.cooks[cook] }
}

// Each move has a twin in the traded kitchen. It costs the same, goes wrong if the other does, and
// leaves the kitchens traded. So the same number of interruptions ruins both, or neither.
pub proof fn trading_changes_nothing(
  level: Level,
  first: Kitchen,
  second: Kitchen,
  a: CookId,
  b: CookId,
  last: CookId,
  cook: CookId,
) {
  require share_a_recipe(level, a, b), are_traded(first, second, a, b)

  spec twin = partner(cook, a, b)
  claim second.is_ruined(level) == first.is_ruined(level)
  claim second.is_ready(level, twin) == first.is_ready(level, cook)
  claim cost(level, second, partner(last, a, b), twin) == cost(level, first, last, cook)
  claim (second.mishap(level, twin) is none) == (first.mishap(level, cook) is none)
  claim are_traded(first.after(level, cook), second.after(level, twin), a, b)

  twins_are_alike(level, first, second, a, b, cook)
  twins_are_alike(level, first, second, a, b, last)
  traded_kitchens_end_alike(level, first, second, a, b)
}

proof fn twins_are_alike(
  level: Level,
  first: Kitchen,
  second: Kitchen,
  a: CookId,
  b: CookId,
  cook: CookId,
) {
  require share_a_recipe(level, a, b), are_traded(first, second, a, b)

  spec twin = partner(cook, a, b)
  claim second.cooks[twin] == first.cooks[cook]
    and second.has_work(level, twin) == first.has_work(level, cook)
  claim if first.has_work(level, cook) {
    second.action_of(level, twin) == first.action_of(level, cook)
  }

  claim second.is_ready(level, twin) == first.is_ready(level, cook)
  claim second.is_stalled(level, twin) == first.is_stalled(level, cook)
  claim second.waits_for_hat(level, twin) == first.waits_for_hat(level, cook)
  claim second.wears_hat_forever(level, twin) == first.wears_hat_forever(level, cook)

  circles_ignore_the_others(level, first, cook, level, second, twin)
  prove every id in 0..max_cooks {
    second.cooks[partner(CookId(id), a, b)] == first.cooks[id]
      and second.cooks[id] == first.cooks[partner(CookId(id), a, b)]
  }

  keeping_ignores_the_others(level, first, cook, second, twin)
}

proof fn traded_kitchens_end_alike(
  level: Level,
  first: Kitchen,
  second: Kitchen,
  a: CookId,
  b: CookId,
) {
  require share_a_recipe(level, a, b), are_traded(first, second, a, b)
  claim second.is_ruined(level) == first.is_ruined(level)

  twins_are_alike(level, first, second, a, b, 0)
  twins_are_alike(level, first, second, a, b, 1)
  twins_are_alike(level, first, second, a, b, 2)
  twins_are_alike(level, first, second, a, b, 3)
  twins_are_alike(level, first, second, a, b, 4)
  prove second.is_hat_kept(level) == first.is_hat_kept(level)
  prove second.is_stuck(level) == first.is_stuck(level)
}
