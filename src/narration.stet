// Puts a dinner into words. Even the jokes depend only on the schedule, so a replay tells the same
// story.
import unicode
import ./game { Game, Refusal }
import ./kitchen { Disaster, Kitchen }
import ./level { CookId, Level, Rule, Step, ToolId }
import ./search { Par }
import ./solution { Solution }

const distractions: List<Text> = [
  "is called to the phone",
  "is cornered by a man selling napkins",
  "has to look at a picture of somebody's dog",
  "stops to wonder whether cereal is a soup",
  "is asked to move a van",
  "chases a pigeon out of the pantry",
  "is pulled into a quick meeting about focus",
  "loses a contact lens, hopefully on the floor",
  "has to install an update on the toaster",
]

// A move, or else the interruption that came just before one.
pub data Line { cook: CookId, text: Text, is_interruption: Bool = false }

pub fn story(game: Game) -> List<Line> {
  var lines = List<Line>(), so_far = Game.new(game.level)
  for index, cook in game.schedule {
    if so_far.interrupted_by(cook) is some(running) {
      distraction = distractions[(index + so_far.interruptions) % distractions.size]
      text = "{game.level.recipes[running].cook} {distraction}."
      lines.push(Line { cook: running, text, is_interruption: true })
    }

    before = so_far.kitchen
    so_far.play(cook) catch _ { panic("moves that were made once can be made again") }
    lines.push(Line { cook, text: describe_move(before, so_far, cook) })
  }

  lines
}

fn describe_move(before: Kitchen, after: Game, cook: CookId) -> Text {
  level = after.level
  name = level.recipes[cook].cook
  step = next_step(level, before, cook)

  deed = match step.action {
    :jump(some(test), _) => way_taken(step.narration, test.passes(before.cooks[cook].memory))
    :need(_) => way_taken(step.narration, after.outcome is not :ruined(:unmet_need(_)))
    else => step.narration[..]
  }

  sentence = if deed.is_empty() { "{name}: {step.text}" } else { "{name} {deed}." }
  match step.action {
    :look(pot) => "{sentence} (sees {before.pots[pot]})"
    :add(pot, _) | :set(pot, _) | :set_from_memory(pot, _) =>
      "{sentence} ({level.pots[pot].name} is {after.kitchen.pots[pot]})"
    else => sentence
  }
}

// A step that can go two ways has a narration for each, on either side of a bar. With no bar, it
// only has one for when it's so.
fn way_taken(narration: Str, is_so: Bool) -> Str {
  (first, second) = narration.cut('|')
  unicode.trim(if is_so { first } else { second else "" })
}

// Returns none while dinner is still cooking.
pub fn ending(game: Game) -> Text? {
  match game.outcome {
    :cooking => none
    :served => "Dinner is served. It is, regrettably, delicious."
    :ruined(disaster) => "RUINED! {describe_disaster(game, disaster)}"
  }
}

fn describe_disaster(game: Game, disaster: Disaster) -> Text {
  level = game.level
  match disaster {
    :broke_rule(index) => {
      broken = level.rules[index]
      if broken.narration.is_empty() {
        "It has come to this: {broken.text}."
      } else {
        broken.narration
      }
    }
    :deadlock => "Deadlock: {describe_waits(game)}. The guests send out for pizza."
    :boiled_over(pot) => "The {level.pots[pot].name} pot goes past 255, and boils over."
    :burned_dry(pot) => "The {level.pots[pot].name} pot goes below 0, and the bottom burns out."
    :fumbled(cook, tool) => "{level.recipes[cook].cook} drops the {level.tools[tool]} without holding it, and falls in the trifle."
    :unmet_need(cook) =>
      "{level.recipes[cook].cook} really did {next_step(level, game.kitchen, cook).text}."
  }
}

fn describe_waits(game: Game) -> Text {
  var waits = List<Text>()
  for cook, recipe in game.level.recipes {
    if game.kitchen.goes_round_in_circles(game.level, CookId(cook)) {
      waits.push("{recipe.cook} goes round in circles")
    } else if describe_wait(game, CookId(cook)) is some(text) {
      waits.push(text)
    }
  }

  waits.join(", ")
}

// Takes a cook who can't move, and returns none if that's because the recipe is finished.
fn describe_wait(game: Game, cook: CookId) -> Text? {
  level = game.level
  wanted = match try game.kitchen.next_action(level, cook) {
    _ if game.kitchen.can_move_but_for_hat(level, cook) => {
      wearer = game.kitchen.wearer() else panic("nobody waits for a hat that's free")
      "{level.recipes[wearer].cook}'s hat"
    }
    :grab(tool) => {
      holder = holder_name(game, tool) else panic("nobody waits for a tool that's free")
      "{holder}'s {level.tools[tool]}"
    }
    :wait(condition) => "the {level.pots[condition.pot].name}"
    else => panic("no other step can wait")
  }

  "{level.recipes[cook].cook} waits for {wanted}"
}

pub fn refusal(game: Game, cook: CookId, reason: Refusal) -> Text {
  match reason {
    :dinner_is_over => "Dinner is already over."
    :no_such_cook => "There's no cook {cook + 1}."
    :finished | :waiting => {
      wait = describe_wait(game, cook) else return "{game.level.recipes[cook].cook} has finished."
      "{wait}."
    }
  }
}

pub fn goal(rule: Rule) -> Text {
  match rule.timing {
    :at_any_time => "Ruined if {rule.text}."
    :at_the_end => "Ruined if {rule.text} once everyone has finished."
  }
}

// Says what's in each pot, and who has each tool.
pub fn counter(game: Game) -> Text {
  var items = List<Text>()
  for id, pot in game.level.pots { items.push("[{pot.name} {game.kitchen.pots[id]}]") }
  for id, tool in game.level.tools {
    items.push("[{tool}: {holder_name(game, ToolId(id)) else "free"}]")
  }

  items.join(" ")
}

pub fn par(found: Par) -> Text {
  match found {
    :found(count, _) => "Par is {count}."
    :safe => "There's no par: no schedule can ruin this dinner."
    :unknown(0) => "Par is unknown: the search ran out of budget."
    :unknown(at_least) => "Par is unknown: the search ran out of budget. It isn't below {at_least}."
  }
}

// Said whenever the solution doesn't begin with the player's moves.
pub const starting_over = "Starting over."

// Takes a game that has just made one of the solution's moves.
pub fn solution_progress(game: Game, shown: Solution) -> Text {
  claim if shown.starts_over { result.starts_with(starting_over) }

  if game.outcome is not :cooking {
    return if shown.starts_over { starting_over } else { "" }
  }

  progress = "The solution: move {game.schedule.size} of {shown.schedule.size}."
  if shown.starts_over { "{starting_over} {progress}" } else { progress }
}

pub fn interruptions(count: Int) -> Text { count.with_noun("interruption", "interruptions") }

fn holder_name(game: Game, tool: ToolId) -> Text? {
  holder = try game.kitchen.cooks.find_where(cook => cook.tools & kitchen.bit(tool) != 0)
  game.level.recipes[holder].cook
}

fn next_step(level: Level, state: Kitchen, cook: CookId) -> read Step {
  level.recipes[cook].steps[state.cooks[cook].step]
}
