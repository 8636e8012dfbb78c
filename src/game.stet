// One dinner, played a move at a time. The player, a replay and the check on the search's answer
// all go through `play`, so they're all charged for interruptions by the same rule.
import ./dinner { Dinner, dinner_after }
import ./kitchen { Bits, Kitchen, Outcome }
import ./level { CookId, Level, max_cooks }

pub type Game {
  pub readonly level: Level,
  pub readonly schedule: List<CookId>,
  pub readonly kitchen: Kitchen,
  pub readonly interruptions: Size,
  pub readonly outcome: Outcome,
}
  // However a game got here, it's the one dinner that the rules give for its level and schedule.
  claim dinner_after(@level, @schedule) == Dinner {
    kitchen: @kitchen,
    outcome: @outcome,
    last: @schedule.last(),
    interruptions: @interruptions,
  }

pub type Refusal = dinner_is_over | no_such_cook | finished | waiting

// The first move of a schedule that can't be made, counted from 1.
pub data IllegalMove { number: Int, cook: CookId, refusal: Refusal }

pub fn Game.new(level: Level) -> Game uses nothing {
  claim result.level == level and result.schedule.is_empty() and result.interruptions == 0

  kitchen = Kitchen.new(level)
  Game {
    level: copy level,
    schedule: [],
    kitchen,
    interruptions: 0,
    outcome: kitchen.outcome(level),
  }
}

pub fn Game.replay(level: Level, schedule: [CookId]) -> Game uses nothing {
  claim succeeds == (dinner_after(level, schedule) is not none)
  claim if succeeds { result.level == level and result.schedule == schedule }

  var game = Game.new(level)
  for index, cook in schedule {
    invariant game.level == level and game.schedule == schedule[..index]

    proof if dinner_after(level, schedule) is not none {
      dinner.a_playable_schedule_has_a_playable_start(level, schedule, index + 1)
    }

    game.play(cook) catch refusal { fail IllegalMove { number: index + 1, cook, refusal } }
  }

  game
}

// Returns the cook who would be interrupted if this one moved next.
pub fn Game.interrupted_by(self, cook: CookId) -> CookId? {
  claim (result is not none) == interrupts(self, cook)

  last = try @schedule.last()
  if last != cook and @kitchen.can_move(@level, last) { last } else { none }
}

// The cooks who can move next without an interruption.
pub fn Game.free_movers(self) -> Bits {
  if @schedule.last() is some(last) and @kitchen.can_move(@level, last) { return kitchen.bit(last) }
  @kitchen.ready_cooks(@level)
}

pub fn Game.refusal(self, cook: CookId) -> Refusal? {
  if @outcome is not :cooking { return :dinner_is_over }
  if cook >= @level.recipes.size { return :no_such_cook }
  if @kitchen.next_action(@level, cook) is none { return :finished }
  if @kitchen.can_move(@level, cook) { none } else { :waiting }
}

pub fn Game.play(edit self, cook: CookId) uses nothing {
  claim succeeds == (old @outcome == :cooking and (old @kitchen).is_ready(@level, cook))
  claim if fails { self == old self }
  claim if succeeds { @level == old @level and @schedule == old @schedule + [cook] }

  // Switching away from a cook who could carry on costs one interruption, and nothing else does.
  claim if succeeds {
    @interruptions == old @interruptions + if interrupts(old self, cook) { 1 } else { 0 }
  }

  // Nobody makes a step under the hat while another wears it.
  claim if succeeds and @level.hat.has(cook, (old @kitchen).cooks[cook].step) {
    every other in 0..max_cooks { other == cook or not (old @kitchen).cooks[other].wears_hat }
  }

  // Nobody pays for a move when there was no other to make.
  claim if (old @kitchen).ready_cooks(@level) == kitchen.bit(cook) {
    @interruptions == old @interruptions
  }

  if @refusal(cook) is some(reason) { fail reason }
  if @interrupted_by(cook) is not none { @interruptions += 1 }
  @schedule.push(cook)
  mishap = @kitchen.advance(@level, cook)
  @outcome = if mishap is some(disaster) { :ruined(disaster) } else { @kitchen.outcome(@level) }
}

// Takes back the last move, if there is one.
pub fn Game.undo(edit self) {
  claim @level == old @level and @schedule == (old @schedule)[..max(old @schedule.size - 1, 0)]

  if @schedule.is_empty() { return }
  self = Game.replay(@level, @schedule[..@schedule.size - 1]) catch _ {
    panic("moves that were made once can be made again")
  }
}

spec fn interrupts(game: Game, cook: CookId) -> Bool {
  game.schedule.last() is some(last) and last != cook and game.kitchen.is_ready(game.level, last)
}

// Two games of one level with the same schedule are alike in every way.
pub proof fn a_schedule_always_gives_the_same_dinner(first: Game, second: Game) {
  require first.level == second.level, first.schedule == second.schedule
  claim first == second
}
