// What the screen shows, and which key does what. The built-in levels fit 80 columns by 24 rows.
import extra/term_ui as ui
import extra/tui { Color, Run, Style }
import ./app { App }
import ./game { Game }
import ./level { CookId, Level, max_cooks }
import ./narration

const cook_colors: [Color; max_cooks] = [:cyan, :yellow, :magenta, :green, :numbered(12)]
const min_story_rows = 3

// A cook's panel has a border and a status line, as well as the steps.
const panel_extra_rows = 3

const how_to_play = "Press a cook's number to move that cook one step. Switching away from a cook who could carry on costs an interruption."

pub fn show(edit app: App) {
  show_heading(app)
  ui.with_size((columns, rows) => show_level(app, columns, rows))
  handle_keys(edit app)

  // A large search holds up the screen for a moment, so the level is drawn first.
  if app.par() is none and ui.after("par {app.current}", 100ms) { _ = app.find_par() }
}

fn handle_keys(edit app: App) {
  cook_count = app.game.level.recipes.size
  ui.label(
    "1-{cook_count} move a cook  u undo  r restart  s solution  n next  p previous  q quit",
    style: Style { dim: true },
  )

  for cook in 0..cook_count {
    if ui.is_pressed(:char(Char(u8(cook) + '1'))) { app.move_cook(CookId(cook)) }
  }

  if ui.is_pressed(:char('u')) { app.undo() }
  if ui.is_pressed(:char('r')) { app.restart() }
  if ui.is_pressed(:char('s')) { app.step_solution() }
  if ui.is_pressed(:char('n')) { app.change_level(1) }
  if ui.is_pressed(:char('p')) { app.change_level(-1) }
  if ui.is_pressed(:char('q')) { ui.quit() }
}

fn show_heading(app: App) {
  par = match app.par() {
    none => "searching"
    some(:found(count, _)) => "{count}"
    some(:safe) => "none"
    some(:unknown(_)) => "unknown"
  }

  bar = Style { reverse: true, bold: true }
  ui.row(style: bar, () => {
    ui.label(
      " {app.current + 1}/{app.courses.size} {app.game.level.title}",
      style: bar,
      width: :fill,
    )
    ui.label("Interruptions: {app.game.interruptions}  Par: {par} ", style: bar)
  })
}

// The game gets the rows that it can't do without, and then the lesson gets all but one of the rest
// if it needs them. The level's story and rules have what's left.
fn show_level(app: App, columns: Size, rows: Size) {
  game = app.game
  counter = narration.counter(game)
  texts = [counter, narration.ending(game) else "", app.score() else "", app.notice]
  needed = texts.sum(text => rows_for(text, columns)) + least_kitchen_rows(game, columns)
  spare = max(rows - needed, 0)
  wanted = if app.has_earned_lesson() { max(rows_for(game.level.lesson, columns), 1) } else { 0 }
  lesson_rows = min(wanted, max(spare - 1, 0))

  within_rows(spare - lesson_rows, () => show_briefing(game.level, columns, spare - lesson_rows))
  ui.text(counter, style: Style { bold: true }, align: :center)
  ui.with_size((_, kitchen_rows) => show_kitchen(game, kitchen_rows))
  show_result(app, lesson_rows)
}

// If they don't fit, the story gives way, and then the rules from the last.
fn show_briefing(level: Level, columns: Size, rows: Int) {
  goals = level.rules.map(rule => narration.goal(rule))
  goal_rows = goals.sum(goal => rows_for(goal, columns))
  fits = rows_for(level.story, columns) + goal_rows <= rows
  var room = if fits { rows } else { rows - 1 }
  within_rows(room - goal_rows, () => ui.text(level.story))
  for goal in goals {
    room -= rows_for(goal, columns)
    if room < 0 { break }
    ui.text(goal, style: Style { color: :red })
  }

  if not fits {
    ui.label("No more room: ruin-dinner show has the rest.", style: Style { dim: true })
  }
}

fn rows_for(text: Str, columns: Size) -> Size { tui.wrap([Run { text }], columns).size }

// What's too tall ends in an ellipsis.
fn within_rows(rows: Int, children: fn()) {
  if rows > 0 { ui.column(height: :at_most(rows), children) }
}

// Enough for each cook's next step and status, and for the latest move or else how to make one.
fn least_kitchen_rows(game: Game, columns: Size) -> Int {
  1 + panel_extra_rows + if game.schedule.is_empty() { rows_for(how_to_play, columns) } else { 1 }
}

// The recipes get the rows that they need, and the story so far gets the rest.
fn show_kitchen(game: Game, rows: Int) {
  longest = game.level.recipes.map(recipe => recipe.steps.size).max() else 0
  step_rows = max(1, min(longest, rows - min_story_rows - panel_extra_rows))
  ui.row(height: :fixed(step_rows + panel_extra_rows), () => {
    for cook in 0..game.level.recipes.size { show_cook(game, CookId(cook), step_rows) }
  })

  lines = narration.story(game)
  if lines.is_empty() { ui.text(how_to_play, style: Style { dim: true }) }
  for line in lines.last_items(max(0, rows - step_rows - panel_extra_rows)) {
    if line.is_interruption {
      ui.label("! {line.text}", style: Style { color: :red, italic: true })
    } else {
      ui.label("{line.cook + 1} {line.text}", style: Style { color: cook_colors[line.cook] })
    }
  }
}

fn show_cook(game: Game, cook: CookId, step_rows: Int) {
  recipe = game.level.recipes[cook]
  state = game.kitchen.cooks[cook]
  color = cook_colors[cook]
  ui.panel("{cook + 1} {recipe.cook}", width: :fill, border_style: Style { color }, () => {
    // A recipe that doesn't fit scrolls, to keep its next step in the middle.
    first = max(0, min(Int(state.step) - step_rows / 2, recipe.steps.size - step_rows))
    for index in first..min(first + step_rows, recipe.steps.size) {
      text = recipe.steps[index].text
      if index == state.step {
        ui.label("{index + 1}>{text}", style: Style { color, reverse: true })
      } else {
        ui.label("{index + 1} {text}", style: Style { dim: index < state.step })
      }
    }

    ui.spacer()
    ui.row(() => {
      ui.label(status(game, cook), style: Style { color, bold: true }, width: :fill)
      if recipe.steps.any(step => step.action is :look(_)) { ui.label("seen {state.memory}") }
    })
  })
}

fn status(game: Game, cook: CookId) -> Str {
  if game.kitchen.next_action(game.level, cook) is none { return "done" }
  if not game.kitchen.can_move(game.level, cook) { return "waiting" }
  if game.outcome is not :cooking { return "aghast" }
  if game.interrupted_by(cook) is none { "free" } else { "costs 1" }
}

fn show_result(app: App, lesson_rows: Int) {
  if narration.ending(app.game) is some(ending) {
    color: Color = if app.game.outcome is :served { :green } else { :red }
    ui.text(ending, style: Style { color, bold: true })
  }

  if app.score() is some(score) { ui.text(score, style: Style { bold: true }) }
  within_rows(lesson_rows, () => ui.text(app.game.level.lesson))
  if not app.notice.is_empty() { ui.text(app.notice, style: Style { bold: true }) }
}
