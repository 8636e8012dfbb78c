// That the machine's tables say which kitchens are ruined.
part of machine

spec fn is_rule(checks: [Check], layout: Layout, conditions: [Condition]) -> Bool {
  checks.size == conditions.size and every at in 0..checks.size {
    is_test(checks[at], layout.pots[conditions[at].pot], conditions[at].test)
  }
}

spec fn are_rules(compiled: [List<Check>], level: Level, layout: Layout, timing: Timing) -> Bool {
  rules = level.rules.filter(rule => rule.timing == timing)
  compiled.size == rules.size
    and every at in 0..rules.size { is_rule(compiled[at], layout, rules[at].conditions) }
}

spec fn passes_all(words: [u64], checks: [Check]) -> Bool {
  every at in 0..checks.size { is_passed(words, checks[at]) }
}

spec fn passes_any(words: [u64], rules: [List<Check>]) -> Bool {
  any at in 0..rules.size { passes_all(words, rules[at]) }
}

pub spec fn meets_a_rule(kitchen: Kitchen, level: Level, timing: Timing) -> Bool {
  any rule in level.rules {
    rule.timing == timing and kitchen.satisfies_all(rule.conditions)
  }
}

proof fn tests_the_rule(
  layout: Layout,
  words: [u64],
  kitchen: Kitchen,
  checks: [Check],
  conditions: [Condition],
) {
  require layout.is_sound(), layout.is_packing(words, kitchen), is_rule(checks, layout, conditions)
  claim passes_all(words, checks) == kitchen.satisfies_all(conditions)

  prove every at in 0..checks.size {
    is_passed(words, checks[at]) == kitchen.satisfies(conditions[at])
  } by {
    tests_the_pot(layout, words, kitchen, checks[at], conditions[at])
  }
}

proof fn tests_the_rules(
  level: Level,
  layout: Layout,
  words: [u64],
  kitchen: Kitchen,
  compiled: [List<Check>],
  timing: Timing,
) {
  require layout.is_sound(),
    layout.is_packing(words, kitchen),
    are_rules(compiled, level, layout, timing)
  claim passes_any(words, compiled) == meets_a_rule(kitchen, level, timing)

  rules = level.rules.filter(rule => rule.timing == timing)
  prove every at in 0..rules.size {
    passes_all(words, compiled[at]) == kitchen.satisfies_all(rules[at].conditions)
  } by {
    tests_the_rule(layout, words, kitchen, compiled[at], rules[at].conditions)
  }
}

// So between them, `find_broken_rule`, `ends_badly` and `has_got_stuck` see every ruined kitchen,
// and no other.
pub proof fn a_kitchen_is_ruined_in_two_ways(level: Level, kitchen: Kitchen) {
  claim kitchen.is_ruined(level)
    == (meets_a_rule(kitchen, level, :at_any_time)
      or (kitchen.is_stuck(level) and stops_badly(kitchen, level)))
}

pub spec fn stops_badly(kitchen: Kitchen, level: Level) -> Bool {
  not kitchen.is_finished(level) or meets_a_rule(kitchen, level, :at_the_end)
}

proof fn sees_how_it_ends(machine: Machine, words: [u64], kitchen: Kitchen) {
  require machine.layout.is_packing(words, kitchen)
  claim kitchen.is_finished(machine.level)
    == not any cook in machine.cooks { cook.number(words) < cook.working }
  claim passes_any(words, machine.rules_at_the_end)
    == meets_a_rule(kitchen, machine.level, :at_the_end)

  tests_the_rules(
    machine.level, machine.layout, words, kitchen, machine.rules_at_the_end, :at_the_end,
  )
  prove every id in 0..machine.cooks.size {
    (machine.cooks[id].number(words) < machine.cooks[id].working)
      == kitchen.has_work(machine.level, CookId(id))
  } by {
    finds_the_place(machine.level, machine.layout, machine.cooks[id], CookId(id), words, kitchen)
  }
}

// So a level with no loops has no need of `has_got_stuck`.
pub proof fn without_loops_only_waiting_is_stuck(machine: Machine, kitchen: Kitchen) {
  require not machine.has_loops
  claim kitchen.is_stuck(machine.level)
    == every cook in 0..max_cooks { not kitchen.is_ready(machine.level, CookId(cook)) }

  prove every cook in 0..max_cooks { not kitchen.is_circling(machine.level, CookId(cook)) } by {
    a_circle_needs_a_loop(machine.level, kitchen, CookId(cook))
  }

  if every cook in 0..max_cooks { not kitchen.is_ready(machine.level, CookId(cook)) } {
    waiting_is_stuck(machine.level, kitchen)
  }
}

proof fn the_mover_may_settle_it(
  machine: Machine,
  before: [u64],
  after: [u64],
  kitchen: Kitchen,
  cook: CookId,
) {
  spec level = machine.level
  spec next = kitchen.after(level, cook)

  require can_follow(level, machine.layout, kitchen, cook), not kitchen.is_stuck(level)
  require machine.has_moved(before, after, kitchen, cook)

  claim machine.layout.is_packing(after, next) and after.size > 0
  claim if has_bit(after[0], cook) and next.is_stuck(level) {
    next.is_circling(level, cook)
      and (kitchen.puts_hat_on(level, cook) or not kitchen.idles(level, cook))
  }

  claim machine.has_hat or not kitchen.puts_hat_on(level, cook)

  if kitchen.idles(level, cook)
      and next.is_ready(level, cook)
      and not kitchen.puts_hat_on(level, cook) {
    idling_changes_nothing(level, kitchen, cook)
  }
}
