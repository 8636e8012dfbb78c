// The state of a kitchen, and what one move does to it. A Kitchen is 28 bytes with no pointers.
// The search packs it smaller still. Both forms are proved to follow rules.stet, so a change to the
// rules has to be made there, here and in machine.stet and its parts.
part rules, circles, proofs/idling, proofs/wearing

import ./hat { covers }
import ./level {
  Action, Amount, Condition, CookId, Level, PotId, Rule, Test, ToolId, max_cooks, max_pots,
}

// A set of cooks or of tools, with a bit for each.
pub type Bits = u8

pub inline fn bit(id: u8) -> Bits {
  require id < 8

  u8(1) << id
}

// A suspended coroutine: where it resumes, its one local variable and the locks that it holds.
pub data Cook { step: u8 = 0, memory: Amount = 0, tools: Bits = 0, wears_hat: Bool = false }

pub type Kitchen { pub readonly pots: [Amount; max_pots], pub readonly cooks: [Cook; max_cooks] }
  // Two cooks never hold the same tool.
  claim every a in 0..max_cooks {
    every b in 0..max_cooks { a == b or @cooks[a].tools & @cooks[b].tools == 0 }
  }

  // Two cooks never wear the hat.
  claim every a in 0..max_cooks {
    every b in 0..max_cooks { a == b or not (@cooks[a].wears_hat and @cooks[b].wears_hat) }
  }

pub type Disaster =
  | broke_rule(index: Size)
  | deadlock
  | boiled_over(PotId)
  | burned_dry(PotId)
  | fumbled(CookId, ToolId)  // The cook put back a tool without holding it.
  | unmet_need(CookId)

pub type Outcome = cooking | served | ruined(Disaster)

pub fn Kitchen.new(level: Level) -> Kitchen {
  claim result == start_of(level)

  var pots = [Amount(0); max_pots]
  for id, pot in level.pots { pots[id] = pot.start }
  Kitchen { pots, cooks: [Cook {}; max_cooks] }
}

// The other cooks are as they started.
pub inline fn Kitchen.of_one_cook(pots: [Amount; max_pots], id: CookId, cook: Cook) -> Kitchen {
  claim result.pots == pots and result.cooks[id] == cook and result.has_no_rival(id)

  var cooks = [Cook {}; max_cooks]
  cooks[id] = cook
  Kitchen { pots, cooks }
}

// Returns none if the cook has finished, or isn't in this level.
pub inline fn Kitchen.next_action(self, level: Level, cook: CookId) -> Action? {
  claim if @has_work(level, cook) { result == @action_of(level, cook) } else { result is none }

  recipe = try level.recipes.get(cook)
  step = try recipe.steps.get(@cooks[cook].step)
  step.action
}

pub inline fn Kitchen.can_move(self, level: Level, cook: CookId) -> Bool {
  claim result == @is_ready(level, cook)

  @can_move_but_for_hat(level, cook) and not @lacks_hat(level, cook)
}

pub inline fn Kitchen.can_move_but_for_hat(self, level: Level, cook: CookId) -> Bool {
  claim result == @is_ready_but_for_hat(level, cook)

  action = @next_action(level, cook) else return false
  match action {
    :grab(tool) => @tools_in_use() & bit(tool) == 0
    :wait(condition) => @meets(condition)
    else => true
  }
}

inline fn Kitchen.lacks_hat(self, level: Level, cook: CookId) -> Bool {
  claim result == @waits_for_hat(level, cook)

  level.needs_hat(cook, @cooks[cook].step) and @wearer() is some(other) and other != cook
}

pub inline fn Kitchen.wearer(self) -> CookId? {
  claim every cook in 0..max_cooks { @cooks[cook].wears_hat == (result == CookId(cook)) }

  CookId(try @cooks.find_where(cook => cook.wears_hat))
}

pub inline fn Kitchen.ready_cooks(self, level: Level) -> Bits {
  claim every cook in 0..max_cooks { has_member(result, cook) == @is_ready(level, CookId(cook)) }

  var ready: Bits = 0
  for cook in 0..max_cooks {
    if @can_move(level, CookId(cook)) { ready |= bit(u8(cook)) }
  }

  ready
}

// Resumes a cook for one step. If the step itself goes wrong, this returns how and changes nothing.
pub inline fn Kitchen.advance(edit self, level: Level, cook: CookId) -> Disaster? {
  proved require @can_move(level, cook)
  claim result == (old self).mishap(level, cook)
  claim self == (old self).after(level, cook)
  claim if result is not none { self == old self }
  claim every other in 0..max_cooks { other == cook or @cooks[other] == (old @cooks)[other] }
  claim never allocates

  action = @next_action(level, cook) else panic("a cook who can move has a step left")
  var next = @cooks[cook]
  next.step += 1
  match action {
    :look(pot) => next.memory = @pots[pot]
    :add(pot, change) | :set_from_memory(pot, change) => {
      amount = Int(if action is :add(_, _) { @pots[pot] } else { next.memory }) + change
      if amount < 0 { return :burned_dry(pot) }
      @pots[pot] = Amount.of(amount) else return :boiled_over(pot)
    }
    :set(pot, amount) => @pots[pot] = amount
    :grab(tool) => {
      prove every other in 0..max_cooks { @cooks[other].tools & bit(tool) == 0 }
      next.tools |= bit(tool)
    }
    :put_back(tool) => {
      if next.tools & bit(tool) == 0 { return :fumbled(cook, tool) }
      prove next.tools & ~bit(tool) == next.tools ^ (u8(1) << tool)
      next.tools &= ~bit(tool)
    }
    :wait(_) => {}
    :need(condition) => if not @meets(condition) { return :unmet_need(cook) }
    :jump(test, to) => if next.would_jump(test) { next.step = to }
  }

  next.wears_hat = level.needs_hat(cook, @cooks[cook].step) and level.needs_hat(cook, next.step)

  // Taking the record a part at a time keeps this proof quick.
  spec expected = (old self).after(level, cook).cooks[cook]
  prove next.step == expected.step, next.memory == expected.memory, next.tools == expected.tools
  @cooks[cook] = next
  none
}

// If several rules are broken, the first one counts, and it counts before a deadlock.
pub inline fn Kitchen.outcome(self, level: Level) -> Outcome {
  claim result == @verdict(level)
  claim (result is :ruined(_)) == @is_ruined(level)

  is_over = every cook in 0..max_cooks { @next_action(level, CookId(cook)) is none }
  for index, rule in level.rules {
    applies = is_over or rule.timing is :at_any_time
    if applies and rule.conditions.all(each => @meets(each)) { return :ruined(:broke_rule(index)) }
  }

  if is_over { :served } else if @is_at_a_standstill(level) { :ruined(:deadlock) } else { :cooking }
}

inline fn Kitchen.is_at_a_standstill(self, level: Level) -> Bool {
  claim result == @is_stuck(level)

  var is_hat_wanted = false
  for id in 0..level.recipes.size {
    cook = CookId(id)
    if not @can_move_but_for_hat(level, cook) or @goes_round_in_circles(level, cook) { continue }
    if not @lacks_hat(level, cook) { return false }
    is_hat_wanted = true
  }

  not is_hat_wanted or (@wearer() is some(wearer) and @never_takes_hat_off(level, wearer))
}

inline fn Cook.would_jump(self, test: Test?) -> Bool {
  if test is some(given) { given.passes(@memory) } else { true }
}

inline fn Kitchen.meets(self, condition: Condition) -> Bool {
  condition.test.passes(@pots[condition.pot])
}

inline fn Kitchen.tools_in_use(self) -> Bits {
  var tools: Bits = 0
  for cook in @cooks { tools |= cook.tools }
  tools
}
