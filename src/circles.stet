// Tells whether a cook is going round in circles, or would never take the hat off, by moving that
// cook alone in a copy of the kitchen.
part of kitchen

// While a cook idles, only its own record changes, so it's going round in circles once that
// repeats. Each record is compared with the one after 1, 2, 4, 8… moves, which finds a circle of
// any length.
pub fn Kitchen.goes_round_in_circles(self, level: Level, cook: CookId) -> Bool {
  claim result == @is_circling(level, cook)

  var alone = copy self
  for id in 0..max_cooks { alone.cooks[id].wears_hat = false }
  var landmark = copy alone, moves = 0
  loop {
    invariant alone.idles_forever(level, cook) == @is_circling(level, cook)
    invariant landmark.outlasts(level, cook, alone, 0) and alone.pots == landmark.pots
    invariant every id in 0..max_cooks { id == cook or alone.cooks[id] == landmark.cooks[id] }

    spec before = alone
    proof idles_one_step_at_a_time(level, alone, cook)
    if not alone.try_to_idle(level, cook) { return false }
    proof idling_uses_up_a_move(level, landmark, before, cook)
    if alone.cooks[cook] == landmark.cooks[cook] {
      proof coming_back_makes_a_circle(level, alone, cook)
      return true
    }

    moves += 1
    if moves & (moves - 1) == 0 { landmark = alone }
  }
}

// Moves the cook, and returns whether the step went well and left the pots and tools as they were.
pub inline fn Kitchen.try_to_idle(edit self, level: Level, cook: CookId) -> Bool {
  claim result == (old self).idles(level, cook)
  claim if result { self == (old self).after(level, cook) }

  if not @can_move(level, cook) { return false }
  if @next_action(level, cook) is some(:grab(_) | :put_back(_)) { return false }
  pots = @pots
  @advance(level, cook) is none and @pots == pots
}

// This looks for a repeat in the same way. It's only asked of a wearer who waits or goes round in
// circles, so one comes soon.
pub fn Kitchen.never_takes_hat_off(self, level: Level, cook: CookId) -> Bool {
  claim result == @wears_hat_forever(level, cook)

  var alone = copy self, landmark = copy self, moves = 0
  while alone.cooks[cook].wears_hat {
    invariant alone.wears_hat_forever(level, cook) == @wears_hat_forever(level, cook)

    // The cook has worn the hat all the way from the landmark to here.
    invariant landmark.outwears(level, cook, alone, 0)

    proof wears_one_step_at_a_time(level, alone, cook)
    proof wearing_uses_up_a_move(level, landmark, alone, cook)
    if alone.can_move(level, cook) { _ = alone.advance(level, cook) }
    if alone.cooks[cook].wears_hat and alone == landmark {
      proof coming_back_keeps_the_hat(level, alone, cook)
      return true
    }

    moves += 1
    if moves & (moves - 1) == 0 { landmark = alone }
  }

  false
}

// A search asks about one cook's record and pots again for every place that the others can be in.
pub type CircleCache { pub readonly level: Level, answers: Map<Question, Bool> = Map() }
  claim every asked, answer in @answers {
    answer == asked.kitchen().is_circling(@level, asked.cook)
  }

data Question { pots: [Amount; max_pots], cook: CookId, record: Cook }

spec fn Question.kitchen(self) -> Kitchen { Kitchen.of_one_cook(@pots, @cook, @record) }

// It forgets everything once it has this many answers, so that it stays within a few megabytes.
const most_answers = 32_768

pub fn CircleCache.new(level: Level) -> CircleCache { CircleCache { level } }

pub fn CircleCache.goes_round_in_circles(edit self, kitchen: Kitchen, cook: CookId) -> Bool {
  claim @level == old @level and result == kitchen.is_circling(@level, cook)

  asked = Question { pots: kitchen.pots, cook, record: kitchen.cooks[cook] }
  proof circles_ignore_the_others(@level, kitchen, cook, @level, asked.kitchen(), cook)
  if @answers.get(asked) is some(known) { return known }
  if @answers.size == most_answers { @answers.clear() }
  answer = kitchen.goes_round_in_circles(@level, cook)
  @answers[asked] = answer
  answer
}
