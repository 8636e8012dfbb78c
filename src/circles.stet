// Tells whether a cook is going round in circles, by moving that cook alone in a copy of the
// kitchen.
part of kitchen

// While a cook idles, only its own record changes, so it's going round in circles once that
// repeats. Each record is compared with the one after 1, 2, 4, 8… moves, which finds a circle of
// any length.
pub fn Kitchen.goes_round_in_circles(self, level: Level, cook: CookId) -> Bool {
  claim result == @is_circling(level, cook)

  var alone = copy self, landmark = copy self, moves = 0
  while alone.try_to_idle(level, cook) {
    if alone.cooks[cook] == landmark.cooks[cook] { return true }
    moves += 1
    if moves & (moves - 1) == 0 { landmark = alone }
  }

  false
}

// Moves the cook, and returns whether the step went well and left the pots and tools as they were.
pub inline fn Kitchen.try_to_idle(edit self, level: Level, cook: CookId) -> Bool {
  claim result == (old self).idles(level, cook)
  claim if result { self == (old self).after(level, cook) }

  if not @can_move(level, cook) { return false }
  if @next_action(level, cook) is some(:grab(_) | :put_back(_)) { return false }
  pots = @pots
  @advance(level, cook) is none and @pots == pots
}
