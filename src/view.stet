// What the screen shows, and which key does what. The built-in levels fit 80 columns by 24 rows.
import extra/term_ui as ui
import extra/tui { Color, Run, Style }
import ./app { App }
import ./fitting { Fitting }
import ./game { Game }
import ./level { CookId, Level, max_cooks }
import ./narration

const cook_colors: [Color; max_cooks] = [:cyan, :yellow, :magenta, :green, :numbered(12)]
const min_story_rows = 3

// A cook's panel has a border and a status line, as well as the steps.
const panel_extra_rows = 3
const panel_extra_columns = 2

const how_to_play = "Press a cook's number to move that cook one step. Switching away from a cook who could carry on costs an interruption."

const how_to_fit = "Move the * to a step, and press space to stretch that cook's hat (^) to it. Only one cook at a time can be under the hat. Accepting restarts the level."

pub fn show(edit app: App) {
  show_heading(app)
  ui.with_size((columns, rows) => show_level(app, columns, rows))
  if app.fitting is none { handle_keys(edit app) } else { handle_fitting_keys(edit app) }

  // A large search holds up the screen for a moment, so the level is drawn first.
  if app.par() is none and ui.after("par {app.current} {app.game.level.hat.text()}", 100ms) {
    _ = app.find_par()
  }

  if app.needs_remedy() and ui.after("remedy {app.current}", 100ms) { app.find_remedy() }
}

fn handle_keys(edit app: App) {
  cook_count = app.game.level.recipes.size
  ui.label(
    "1-{cook_count} move a cook  u undo  r restart  s solution  h hat  n next  p prev  q quit",
    style: Style { dim: true },
  )

  if pressed_cook(cook_count) is some(cook) { app.move_cook(cook) }
  if ui.is_pressed(:char('u')) { app.undo() }
  if ui.is_pressed(:char('r')) { app.restart() }
  if ui.is_pressed(:char('s')) { app.step_solution() }
  if ui.is_pressed(:char('h')) { app.start_fitting() }
  if ui.is_pressed(:char('n')) { app.change_level(1) }
  if ui.is_pressed(:char('p')) { app.change_level(-1) }
  if ui.is_pressed(:char('q')) { ui.quit() }
}

fn handle_fitting_keys(edit app: App) {
  cook_count = app.game.level.recipes.size
  ui.label(
    "1-{cook_count} cook  up/down step  space set  c clear  enter accept  esc/h cancel  q quit",
    style: Style { dim: true },
  )

  if pressed_cook(cook_count) is some(cook) { app.alter_hat(:choose_cook(cook)) }
  if ui.is_pressed(:up) { app.alter_hat(:move_cursor(-1)) }
  if ui.is_pressed(:down) { app.alter_hat(:move_cursor(1)) }
  if ui.is_pressed(:char(' ')) { app.alter_hat(:extend) }
  if ui.is_pressed(:char('c')) { app.alter_hat(:clear) }
  if ui.is_pressed(:enter) { app.accept_fitting() }
  if ui.is_pressed(:escape) or ui.is_pressed(:char('h')) { app.cancel_fitting() }
  if ui.is_pressed(:char('q')) { ui.quit() }
}

fn pressed_cook(cook_count: Size) -> CookId? {
  for cook in 0..cook_count {
    if ui.is_pressed(:char(Char(u8(cook) + '1'))) { return CookId(cook) }
  }

  none
}

fn show_heading(app: App) {
  par = match app.par() {
    none => "searching"
    some(:found(count, _)) => "{count}"
    some(:safe) => "none"
    some(:unknown(_)) => "unknown"
  }

  bar = Style { reverse: true, bold: true }
  ui.row(style: bar, () => {
    ui.label(
      " {app.current + 1}/{app.courses.size} {app.game.level.title}",
      style: bar,
      width: :fill,
    )
    ui.label("Interruptions: {app.game.interruptions}  Par: {par} ", style: bar)
  })
}

// The game gets the rows that it can't do without, and then the lesson gets all but one of the rest
// if it needs them. The level's story and rules have what's left.
fn show_level(app: App, columns: Size, rows: Size) {
  game = app.game
  counter = narration.counter(game)
  about_hat = hat_note(app)
  texts = [counter, about_hat, narration.ending(game) else "", app.score() else "", app.notice]
  needed = texts.sum(text => rows_for(text, columns)) + least_kitchen_rows(game, columns)
  spare = max(rows - needed, 0)
  wanted = if app.has_earned_lesson() { max(rows_for(game.level.lesson, columns), 1) } else { 0 }
  lesson_rows = min(wanted, max(spare - 1, 0))

  within_rows(spare - lesson_rows, () => show_briefing(game.level, columns, spare - lesson_rows))
  ui.text(counter, style: Style { bold: true }, align: :center)
  if not about_hat.is_empty() {
    ui.text(about_hat, style: Style { bold: true }, align: :center)
  }

  ui.with_size((_, kitchen_rows) => show_kitchen(game, app.fitting, columns, kitchen_rows))
  show_result(app, lesson_rows)
}

fn hat_note(app: App) -> Text {
  level = app.game.level
  if app.fitting is not none { return how_to_fit }
  if level.hat.is_empty() { return "" }
  wearer = if app.game.kitchen.wearer() is some(cook) {
    level.recipes[cook].cook[..]
  } else {
    "Nobody"
  }

  note = "Steps marked ^ are under the hat. {wearer} wears the hat."
  if app.hat_score() is some(score) { "{note}\n{score}" } else { note }
}

// If they don't fit, the story gives way, and then the rules from the last.
fn show_briefing(level: Level, columns: Size, rows: Int) {
  goals = level.rules.map(rule => narration.goal(rule))
  goal_rows = goals.sum(goal => rows_for(goal, columns))
  fits = rows_for(level.story, columns) + goal_rows <= rows
  var room = if fits { rows } else { rows - 1 }
  within_rows(room - goal_rows, () => ui.text(level.story))
  for goal in goals {
    room -= rows_for(goal, columns)
    if room < 0 { break }
    ui.text(goal, style: Style { color: :red })
  }

  if not fits {
    ui.label("No more room: ruin-dinner show has the rest.", style: Style { dim: true })
  }
}

fn rows_for(text: Str, columns: Size) -> Size { tui.wrap([Run { text }], columns).size }

// What's too tall ends in an ellipsis.
fn within_rows(rows: Int, children: fn()) {
  if rows > 0 { ui.column(height: :at_most(rows), children) }
}

// Enough for each cook's next step and status, and for the latest move or else how to make one.
fn least_kitchen_rows(game: Game, columns: Size) -> Int {
  1 + panel_extra_rows + if game.schedule.is_empty() { rows_for(how_to_play, columns) } else { 1 }
}

// The recipes get the rows that they need, and the story so far gets the rest.
fn show_kitchen(game: Game, fitting: Fitting?, columns: Size, rows: Int) {
  longest = game.level.recipes.map(recipe => recipe.steps.size).max() else 0
  step_rows = max(1, min(longest, rows - min_story_rows - panel_extra_rows))
  step_columns = columns / game.level.recipes.size - panel_extra_columns
  ui.row(height: :fixed(step_rows + panel_extra_rows), () => {
    for cook in 0..game.level.recipes.size {
      show_cook(game, fitting, CookId(cook), step_columns, step_rows)
    }
  })

  lines = narration.story(game)
  if lines.is_empty() and fitting is none { ui.text(how_to_play, style: Style { dim: true }) }
  for line in lines.last_items(max(0, rows - step_rows - panel_extra_rows)) {
    if line.is_interruption {
      ui.label("! {line.text}", style: Style { color: :red, italic: true })
    } else {
      ui.label("{line.cook + 1} {line.text}", style: Style { color: cook_colors[line.cook] })
    }
  }
}

fn show_cook(game: Game, fitting: Fitting?, cook: CookId, step_columns: Int, step_rows: Int) {
  recipe = game.level.recipes[cook]
  state = game.kitchen.cooks[cook]
  color = cook_colors[cook]
  hat = fitting?.hat else game.level.hat
  cursor: Int? = if fitting is some(draft) and draft.cook == cook { Int(draft.step) } else { none }
  focus = cursor else Int(state.step)
  ui.panel("{cook + 1} {recipe.cook}", width: :fill, border_style: Style { color }, () => {
    // A recipe that doesn't fit scrolls, to keep the cursor or its next step in the middle.
    first = max(0, min(focus - step_rows / 2, recipe.steps.size - step_rows))
    for index in first..min(first + step_rows, recipe.steps.size) {
      pointer = if cursor == index { '*' } else if index == state.step { '>' } else { ' ' }
      text = recipe.steps[index].text
      row = step_row("{index + 1}{pointer}", text, hat.has(cook, u8(index)), step_columns)
      if index == focus and (fitting is none or cursor is not none) {
        ui.label(row, style: Style { color, reverse: true })
      } else {
        ui.label(row, style: Style { dim: index < state.step })
      }
    }

    ui.spacer()
    ui.row(() => {
      ui.label(status(game, cook), style: Style { color, bold: true }, width: :fill)
      if recipe.steps.any(step => step.action is :look(_)) { ui.label("seen {state.memory}") }
    })
  })
}

// If there's no column to spare for the hat's mark, an assignment gives up its spaces.
fn step_row(prefix: Str, text: Str, is_under_hat: Bool, columns: Int) -> Text {
  if not is_under_hat { return "{prefix}{text}" }
  row = "{prefix}^{text}"
  if row.char_count() > columns { row.replace(" = ", "=") } else { row }
}

fn status(game: Game, cook: CookId) -> Str {
  if game.kitchen.next_action(game.level, cook) is none { return "done" }
  if not game.kitchen.can_move(game.level, cook) { return "waiting" }
  if game.outcome is not :cooking { return "aghast" }
  if game.interrupted_by(cook) is none { "free" } else { "costs 1" }
}

fn show_result(app: App, lesson_rows: Int) {
  if narration.ending(app.game) is some(ending) {
    color: Color = if app.game.outcome is :served { :green } else { :red }
    ui.text(ending, style: Style { color, bold: true })
  }

  if app.score() is some(score) { ui.text(score, style: Style { bold: true }) }
  within_rows(lesson_rows, () => ui.text(app.game.level.lesson))
  if not app.notice.is_empty() { ui.text(app.notice, style: Style { bold: true }) }
}
