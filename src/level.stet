// A level is everything about a dinner that doesn't change while it's cooked: the pots, the tools,
// each cook's recipe, the steps under the hat and the rules that say when it's ruined.
import ./hat { Hat }

// These limits are what let a whole kitchen fit in 28 bytes.
pub const max_cooks = 5
pub const max_pots = 8
pub const max_tools = 8
pub const max_steps = 255

pub type CookId = u8 where it < max_cooks
pub type PotId = u8 where it < max_pots
pub type ToolId = u8 where it < max_tools

// What a pot holds, or a cook remembers.
pub type Amount = u8

pub table Comparison | symbol: Str {
  equal              | "="
  unequal            | "!="
  less               | "<"
  greater            | ">"
}

pub data Test { comparison: Comparison, amount: Amount }

pub inline fn Test.passes(self, amount: Amount) -> Bool {
  match @comparison {
    :equal => amount == @amount
    :unequal => amount != @amount
    :less => amount < @amount
    :greater => amount > @amount
  }
}

pub data Condition { pot: PotId, test: Test }

// What a cook does in one move. Nobody can get in partway through an action.
pub type Action =
  | look(PotId)              // Remember what the pot holds.
  | add(PotId, change: i16)  // Change what it holds now.
  | set(PotId, Amount)
  | set_from_memory(PotId, change: i16)  // Overwrite it with what was remembered, plus the change.
  | grab(ToolId)                         // Wait until the tool is free, and take it.
  | put_back(ToolId)
  | wait(Condition)
  | need(Condition)              // Ruin dinner unless this is so.
  | jump(memory: Test?, to: u8)  // Go to a step, counted from 0, unless the test fails.

// `text` is the action as the recipe words it, and `narration` is empty if the level gives none.
pub data Step { action: Action, text: Text = "", narration: Text = "" }

pub data Recipe { cook: Text, steps: List<Step> = [] } where steps.size <= max_steps

pub fn Recipe.has_loop(self) -> Bool {
  any index, step in @steps { step.action is :jump(_, to) and to <= index }
}

// A pot is anything shared that holds a number, such as a soup, an oven or a chalkboard.
pub data Pot { name: Text, start: Amount }

pub type Timing = at_any_time | at_the_end

// Dinner is ruined if all of a rule's conditions hold.
pub data Rule { timing: Timing, conditions: List<Condition>, text: Text = "", narration: Text = "" }

pub data Level {
  title: Text = "",
  story: Text = "",
  lesson: Text = "",
  pots: List<Pot> = [],
  tools: List<Text> = [],
  recipes: List<Recipe> = [],
  rules: List<Rule> = [],
  hat: Hat = Hat {},  // This comes from the player, and never from the level's file.
} where pots.size <= max_pots, tools.size <= max_tools, recipes.size <= max_cooks

pub fn Level.with_hat(self, hat: Hat) -> Level { Level { ..self, hat } }

// How many bytes its names and prose take.
pub fn Level.text_size(self) -> Int {
  @title.size
    + @story.size
    + @lesson.size
    + @pots.sum(pot => pot.name.size)
    + @tools.sum(tool => tool.size)
    + @recipes.sum(recipe => recipe.cook.size)
    + @recipes.sum(recipe => recipe.steps.sum(step => step.text.size + step.narration.size))
    + @rules.sum(rule => rule.text.size + rule.narration.size)
}

// A cook who has finished is at no step, and so isn't under the hat.
pub inline fn Level.needs_hat(self, cook: CookId, step: u8) -> Bool {
  @hat.has(cook, step) and @has_step(cook, step)
}

pub inline fn Level.has_step(self, cook: CookId, step: Int) -> Bool {
  cook < @recipes.size and 0 <= step < @recipes[cook].steps.size
}
