import random
import ./model { Model }
import ./random_levels { each_level }

const plenty = 1_000_000

test "the solution is at par, and keeps my moves if any schedule at par does" (seed: u64) {
  set_time_limit(120s)
  var rng = random.new(seed)
  level = each_level([:tiny, :spinning], edit rng)
  :found(par, best) = search.find_par(level, plenty).par else return
  opening = model.random_opening(level, 8, edit rng)
  shown = solution_from(Game.replay(level, opening), par, best, plenty)
  plain = Model.after(level, shown.schedule)
  expect plain.is_ruined(level) and plain.interruptions == par
  expect shown.starts_over == not shown.schedule.starts_with(opening)
  if model.cheapest_with_loops(level, opening) == par {
    expect not shown.starts_over
  } else {
    expect shown.schedule == best and shown.starts_over
  }
}
