// The kitchen's rules, as README.md gives them. Nothing here runs. It's what the code in
// kitchen.stet is proved to do, so it mustn't call any of that code.
part of kitchen

pub spec fn is_true_of(test: Test, value: Int) -> Bool {
  (test.comparison is :equal and value == test.amount)
    or (test.comparison is :unequal and value != test.amount)
    or (test.comparison is :less and value < test.amount)
    or (test.comparison is :greater and value > test.amount)
}

pub spec fn has_member(set: Bits, id: Int) -> Bool { 0 <= id < 8 and (set >> id) & 1 == 1 }

// Each pot has its starting amount. Each cook is at its first step, has seen 0 and holds nothing.
// Nobody wears the hat.
pub spec fn start_of(level: Level) -> Kitchen {
  var pots = [Amount(0); max_pots]
  for id in 0..max_pots {
    if id < level.pots.size { pots[id] = level.pots[id].start }
  }

  Kitchen { pots, cooks: [Cook { step: 0, memory: 0, tools: 0, wears_hat: false }; max_cooks] }
}

pub spec fn Kitchen.satisfies(self, condition: Condition) -> Bool {
  is_true_of(condition.test, @pots[condition.pot])
}

pub spec fn Kitchen.is_taken(self, tool: ToolId) -> Bool {
  any cook in 0..max_cooks { has_member(@cooks[cook].tools, tool) }
}

pub spec fn Kitchen.has_work(self, level: Level, cook: CookId) -> Bool {
  cook < level.recipes.size and @cooks[cook].step < level.recipes[cook].steps.size
}

pub spec fn Kitchen.action_of(self, level: Level, cook: CookId) -> Action {
  require @has_work(level, cook)

  level.recipes[cook].steps[@cooks[cook].step].action
}

// But for the hat, a cook who has work can move, unless it's waiting for a tool or a pot.
pub spec fn Kitchen.is_ready_but_for_hat(self, level: Level, cook: CookId) -> Bool {
  @has_work(level, cook) and match @action_of(level, cook) {
    :grab(tool) => not @is_taken(tool)
    :wait(condition) => @satisfies(condition)
    else => true
  }
}

pub spec fn is_under_hat(level: Level, cook: CookId, step: Int) -> Bool {
  cook < level.recipes.size
    and step < level.recipes[cook].steps.size
    and level.hat.stretches[cook] is some(stretch)
    and stretch.first <= step <= stretch.last
}

// The cook's next step is under the hat, and another cook wears it.
pub spec fn Kitchen.waits_for_hat(self, level: Level, cook: CookId) -> Bool {
  is_under_hat(level, cook, @cooks[cook].step)
    and any other in 0..max_cooks { other != cook and @cooks[other].wears_hat }
}

pub spec fn Kitchen.is_ready(self, level: Level, cook: CookId) -> Bool {
  @is_ready_but_for_hat(level, cook) and not @waits_for_hat(level, cook)
}

// How the cook's next step would go wrong by itself.
pub spec fn Kitchen.mishap(self, level: Level, cook: CookId) -> Disaster? {
  if not @has_work(level, cook) { return none }
  match @action_of(level, cook) {
    :add(pot, change) => spill(pot, Int(@pots[pot]) + change)
    :set_from_memory(pot, change) => spill(pot, Int(@cooks[cook].memory) + change)
    :put_back(tool) if not has_member(@cooks[cook].tools, tool) => :fumbled(cook, tool)
    :need(condition) if not @satisfies(condition) => :unmet_need(cook)
    else => none
  }
}

spec fn spill(pot: PotId, amount: Int) -> Disaster? {
  if amount < 0 { :burned_dry(pot) } else if amount > 255 { :boiled_over(pot) } else { none }
}

// The kitchen after the cook's next step. One that can't be made, or goes wrong, changes nothing.
pub spec fn Kitchen.after(self, level: Level, cook: CookId) -> Kitchen {
  claim every other in 0..max_cooks { other == cook or result.cooks[other] == @cooks[other] }

  if not @is_ready(level, cook) or @mishap(level, cook) is not none { return self }
  var pots = @pots, cooks = @cooks
  Cook { step, memory, tools, .. } = @cooks[cook]
  cooks[cook].step = step + 1
  match @action_of(level, cook) {
    :look(pot) => cooks[cook].memory = pots[pot]
    :add(pot, change) => pots[pot] = Amount(Int(pots[pot]) + change)
    :set(pot, amount) => pots[pot] = amount
    :set_from_memory(pot, change) => pots[pot] = Amount(Int(memory) + change)
    :grab(tool) | :put_back(tool) => cooks[cook].tools = tools ^ (u8(1) << tool)
    :jump(none, to) => cooks[cook].step = to
    :jump(some(test), to) => if is_true_of(test, memory) { cooks[cook].step = to }
    :wait(_) | :need(_) => {}
  }

  cooks[cook].wears_hat =
    is_under_hat(level, cook, step) and is_under_hat(level, cook, cooks[cook].step)

  prove every other in 0..max_cooks {
    other == cook or @cooks[other].tools & cooks[cook].tools == 0
  }

  Kitchen { pots, cooks }
}

pub spec fn Kitchen.is_finished(self, level: Level) -> Bool {
  every cook in 0..max_cooks { not @has_work(level, CookId(cook)) }
}

// The cook can make a step that doesn't go wrong, handle a tool or change what any pot holds.
pub spec fn Kitchen.idles(self, level: Level, cook: CookId) -> Bool {
  @is_ready(level, cook)
    and @mishap(level, cook) is none
    and @action_of(level, cook) is not :grab(_) | :put_back(_)
    and @after(level, cook).pots == @pots
}

// Moving alone, the cook would make at least this many such steps.
pub spec fn Kitchen.idles_for(self, level: Level, cook: CookId, moves: Int) -> Bool {
  decreases max(moves, 0)

  moves <= 0 or (@idles(level, cook) and @after(level, cook).idles_for(level, cook, moves - 1))
}

// Unlike an Int, this has no limit.
pub spec data Moves { count: Int }

pub spec fn Kitchen.idles_forever(self, level: Level, cook: CookId) -> Bool {
  opaque
  every moves: Moves { @idles_for(level, cook, moves.count) }
}

pub spec fn Kitchen.bareheaded(self) -> Kitchen {
  claim result.pots == @pots
  claim every id in 0..max_cooks { result.cooks[id] == Cook { ..@cooks[id], wears_hat: false } }

  var cooks = @cooks
  for id in 0..max_cooks { cooks[id].wears_hat = false }
  Kitchen { pots: @pots, cooks }
}

// The cook is going round in circles: moving alone, it would idle forever. Once nobody wears the
// hat, it can't hold up a cook who moves alone, so this is as if there were no hat.
pub spec fn Kitchen.is_circling(self, level: Level, cook: CookId) -> Bool {
  @bareheaded().idles_forever(level, cook)
}

// Moving alone, the cook would wear the hat through this many steps, or as many as it can make.
pub spec fn Kitchen.wears_hat_for(self, level: Level, cook: CookId, moves: Int) -> Bool {
  decreases max(moves, 0)

  @cooks[cook].wears_hat
    and (moves <= 0 or @after(level, cook).wears_hat_for(level, cook, moves - 1))
}

pub spec fn Kitchen.wears_hat_forever(self, level: Level, cook: CookId) -> Bool {
  opaque
  every moves: Moves { @wears_hat_for(level, cook, moves.count) }
}

// The hat's wearer, moving alone, would never take it off.
pub spec fn Kitchen.is_hat_kept(self, level: Level) -> Bool {
  any cook in 0..max_cooks {
    @cooks[cook].wears_hat and @wears_hat_forever(level, CookId(cook))
  }
}

// Even with no hat, the cook couldn't move or would be going round in circles.
pub spec fn Kitchen.is_stalled(self, level: Level, cook: CookId) -> Bool {
  not @is_ready_but_for_hat(level, cook) or @is_circling(level, cook)
}

pub spec fn Kitchen.gets_nowhere(self, level: Level, cook: CookId) -> Bool {
  @is_stalled(level, cook) or (@waits_for_hat(level, cook) and @is_hat_kept(level))
}

pub spec fn Kitchen.is_stuck(self, level: Level) -> Bool {
  every cook in 0..max_cooks { @gets_nowhere(level, CookId(cook)) }
}

pub spec fn Kitchen.satisfies_all(self, conditions: [Condition]) -> Bool {
  every condition in conditions { @satisfies(condition) }
}

pub spec fn Kitchen.breaks(self, level: Level, rule: Rule) -> Bool {
  (rule.timing is :at_any_time or @is_finished(level)) and @satisfies_all(rule.conditions)
}

// It breaks a rule, or somebody has work left and nobody is getting anywhere.
pub spec fn Kitchen.is_ruined(self, level: Level) -> Bool {
  (any rule in level.rules { @breaks(level, rule) })
    or (@is_stuck(level) and not @is_finished(level))
}

// The first rule that's broken is the one that counts, and it counts ahead of a deadlock.
pub spec fn Kitchen.verdict(self, level: Level) -> Outcome {
  claim (result is :ruined(_)) == @is_ruined(level)

  if level.rules.find_where(rule => @breaks(level, rule)) is some(index) {
    return :ruined(:broke_rule(index))
  }

  if @is_finished(level) {
    :served
  } else if @is_stuck(level) {
    :ruined(:deadlock)
  } else {
    :cooking
  }
}
