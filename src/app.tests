import random
import ./level { Level }
import ./model { Model }
import ./parser
import ./random_levels { each_level }

fn app_after(name: Str, schedule: [CookId], budget: Budget = 10_000) -> App {
  courses = menu.courses()
  index = courses.find_where(course => course.name == name) else panic("there's no such level")
  var app = App.new(courses, index, budget)
  _ = app.find_par()
  for cook in schedule { app.move_cook(cook) }
  app
}

test "a ruined dinner is scored against par" {
  expect app_after("soup", [0, 1, 1, 1, 0, 0]).score()
    == "That took 1 interruption, and that's par. A model of efficiency."
  expect app_after("soup", [0, 1, 0, 1, 0, 1]).score()
    == "That took 4 interruptions, 3 over par. A true menace needs fewer."
  expect app_after("soup", [0, 1, 1, 1, 0, 0], 3).score()
    == "That took 1 interruption, and par is unknown."
  expect app_after("soup", [0, 0, 0, 1, 1]).score() is none
}

test "the solution carries on from the player's moves, or else starts over" {
  var app = app_after("soup", [0, 0])
  app.step_solution()
  expect app.game.schedule == [0, 0, 1] and app.notice == "The solution: move 3 of 6."
  app.undo()
  app.move_cook(0)
  app.step_solution()
  expect app.game.schedule == [0] and app.notice == "Starting over. The solution: move 1 of 6."
  for _ in 0..9 { app.step_solution() }
  expect app.game.outcome is :ruined(_) and app.game.interruptions == 1
}

test "the solution carries on from moves that aren't its own" {
  var app = app_after("soup", [1, 0])
  app.step_solution()
  expect app.game.schedule == [1, 0, 0] and app.notice == "The solution: move 3 of 6."
  for _ in 0..9 { app.step_solution() }
  expect app.game.schedule == [1, 0, 0, 0, 1, 1] and app.notice == ""
}

test "s starts over if the player's moves can only ruin dinner over par, or already have" {
  var app = app_after("soup", if each(false, true) { [0, 1, 0] } else { [0, 1, 0, 1, 0, 1] })
  app.step_solution()
  expect app.game.schedule == [0] and app.notice == "Starting over. The solution: move 1 of 6."
  for _ in 0..9 { app.step_solution() }
  expect app.score() == "That took 1 interruption, and that's par. A model of efficiency."
}

fn app_of(level: Level, schedule: [CookId], budget: Budget = 10_000) -> App {
  var app = App.new([Course { name: "mine", level }], 0, budget)
  for cook in schedule { app.move_cook(cook) }
  app
}

test "the player is told of starting over, even if the first move ruins dinner" {
  var app = app_of(parser.parse("pot a 0\ncook Ada\nneed a = 1\ncook Bo\na = 1"), [1])
  app.step_solution()
  expect app.game.schedule == [0] and app.notice == "Starting over."
}

test "after undoing a move that the way on was found for, s looks for one afresh" {
  var app = app_after("soup", [1, 0])
  app.step_solution()
  app.undo()
  app.undo()
  for _ in 0..5 { app.step_solution() }
  expect app.game.schedule == [1, 1, 0, 0, 0, 1]
  expect app.game.outcome is :ruined(_) and app.game.interruptions == 1
}

test "a way on isn't used for another level or another hat" {
  var app = app_after("soup", [1, 1])
  app.step_solution()
  if each(false, true) { app.change_level(1) } else { app.fit("1:2-3,2:2-3") }
  for _ in 0..2 { app.move_cook(1) }
  for _ in 0..9 { app.step_solution() }
  :found(par, best) = app.find_par() else panic("it has a par")
  mine = Game.replay(app.game.level, [1, 1])
  expect app.game.schedule == solution_from(mine, par, best, 10_000).schedule
}

test "pressing s again and again plays solve's answer, at any budget" (seed: u64) {
  var rng = random.new(seed)
  level = each_level([:busy, :spinning], edit rng)
  (opening, budget) = (model.random_opening(level, 8, edit rng), 1 + rng.below(300))
  var app = app_of(level, opening, budget)
  :found(par, best) = app.find_par() else return
  schedule = solution_from(app.game, par, best, budget).schedule
  starts_over = not schedule.starts_with(opening)
  for press in 0..=schedule.size {
    app.step_solution()
    expect app.notice.contains("Starting over.") == (starts_over and press == 0)
  }

  plain = Model.after(level, schedule)
  expect app.game.schedule == schedule and plain.is_ruined(level) and plain.interruptions == par
}

test "there's no solution to show when par is unknown" {
  var app = app_after("soup", [1], 3)
  app.step_solution()
  expect app.game.schedule == [1] and app.notice.starts_with("Par is unknown")
}

test "a refused move costs nothing, and the next key clears its notice" {
  var app = app_after("inspection", [0, 1])
  expect app.notice == "Bo waits for Ada's spoon." and app.game.interruptions == 0
  app.undo()
  expect app.notice == "" and app.game.schedule.is_empty()
}

test "each level has its own par, and they go round in a circle" {
  var app = app_after("soup", [0])
  app.change_level(-1)
  expect app.game.schedule.is_empty() and app.par() is none
  expect app.find_par() == :safe
  app.change_level(1)
  expect app.par() is some(:found(1, _))
}

test "serving dinner earns the lesson only if it can't be ruined" {
  expect not app_after("soup", [0, 0, 0, 1, 1]).has_earned_lesson()
  expect app_after("inspection", [0, 0, 0, 0, 0, 1, 1, 1, 1, 2, 2, 2, 2]).has_earned_lesson()
}

fn App.fit(edit self, stretches: Str) {
  @fitting = Fitting { hat: hat.parse(stretches, @game.level) }
  @accept_fitting()
  _ = @find_par()
  if @needs_remedy() { @find_remedy() }
}

fn hat_score(name: Str, stretches: Str, budget: Budget) -> Text? {
  var app = app_after(name, [], budget)
  app.fit(stretches)
  app.hat_score()?.trim_prefix("This kitchen is mended, with ")
}

test hat_score {
  "soup", "1:1-3,2:1-3", 10_000   => "6 steps under the hat. That's the fewest."
  "onions", "1:1-3,2:1-2", 10_000 => "5 steps under the hat. The fewest is 4."
  "inspection", "1:1-1", 10_000   => "1 step under the hat. The fewest is 0."
  "soup", "1:1-3,2:1-3", 11       => "6 steps under the hat. The fewest is unknown."
  "soup", "1:1-3,2:1-3", 10       => none
  "soup", "1:2-3,2:2-3", 10_000   => none
}

test "a kitchen that's safe with no hat isn't called mended" {
  app = app_after("inspection", [])
  expect app.par() == :safe and app.hat_score() is none and not app.needs_remedy()
}

test "each level has its own fewest steps, and a new hat is searched afresh" {
  var app = app_after("soup", [])
  app.fit("1:1-3,2:1-3")
  app.change_level(1)
  app.fit("1:1-4,2:1-4")
  expect app.hat_score() == "This kitchen is mended, with 8 steps under the hat. That's the fewest."
  app.fit("1:1-4")
  expect app.hat_score() is none and app.par() is some(:found(1, _))
}
