// Reads a level from its text, which has one declaration or one step on each line.
import unicode
import ./level {
  Action, Amount, Comparison, Condition, Level, Pot, PotId, Recipe, Rule, Step, Test, Timing,
  ToolId, max_cooks, max_pots, max_steps, max_tools,
}

pub data ParseError { line: Size, message: Text }

// A mistake whose line isn't known yet.
type Mistake { message: Text }

// `stop` jumps here, which is past the end of every recipe.
const past_the_end: u8 = max_steps

pub fn parse(source: Str) -> Level {
  var parser = Parser {}
  for index, line in source.lines() {
    parser.line = index + 1
    parser.read_line(line) catch Mistake(mistake) {
      fail ParseError { line: parser.line, message: mistake.message }
    }
  }

  parser.end_recipe()
  if parser.level.recipes.is_empty() {
    fail ParseError { line: parser.line, message: "a kitchen needs a cook" }
  }

  parser.level
}

type Parser {
  level: Level = Level {},
  line: Size = 1,
  // The cooks from this one on were named together, and share the recipe that's being read.
  first_sharing: Size = 0,
  // Each `go to` in that recipe, as its line and the number of the step that it names.
  jumps: List<(Size, Int)> = [],
}

fn Parser.read_line(edit self, line: Str) {
  // White space that can't be printed, such as a tab, becomes a plain space.
  spaced = unicode.split_where(line, c => c.is_space() and c.is_unsafe_to_print()).join(" ")
  content = unicode.trim(spaced)
  if content.is_empty() or content.starts_with("#") { return }
  if content.chars.any(c => c.is_unsafe_to_print()) {
    fail Mistake { message: "the line has a control character" }
  }

  (code, after_colon) = content.cut(':')
  words = unicode.words(code)
  prose = unicode.trim(after_colon else "")
  match words {
    ["title"] => add_prose(edit @level.title, prose)
    ["story"] => add_prose(edit @level.story, prose)
    ["lesson"] => add_prose(edit @level.lesson, prose)
    // A pot may be named "pot", "tool" or "cook", so look for an assignment first.
    [_, "=" | "+=" | "-=", ..] => @add_step(words, prose)
    ["pot" | "tool" | "cook", ..] if not prose.is_empty() => fail Mistake {
      message: "a {words[0]} line can't have anything after a colon",
    }
    ["pot", name, start] => @add_pot(name, parse_amount(start))
    ["tool", name] => @add_tool(name)
    ["cook", _, ..] => @start_recipe(words[1..])
    ["ruined", "if", ..] => @add_rule(:at_any_time, words[2..], prose)
    ["ruined", "at", "the", "end", "if", ..] => @add_rule(:at_the_end, words[5..], prose)
    else => @add_step(words, prose)
  }
}

fn add_prose(edit paragraph: Text, prose: Str) {
  if not paragraph.is_empty() { paragraph.add(" ") }
  paragraph.add(prose)
}

fn Parser.add_pot(edit self, name: Str, start: Amount) {
  check_new_name("pot", name, @level.pots.map(pot => pot.name), max_pots)
  @level.pots.push(Pot { name, start })
}

fn Parser.add_tool(edit self, name: Str) {
  check_new_name("tool", name, @level.tools, max_tools)
  @level.tools.push(name)
}

fn Parser.start_recipe(edit self, cooks: [Str]) {
  @end_recipe()
  @first_sharing = @level.recipes.size
  for cook in cooks {
    check_new_name("cook", cook, @level.recipes.map(recipe => recipe.cook), max_cooks)
    @level.recipes.push(Recipe { cook })
  }
}

fn check_new_name(kind: Str, name: Str, taken: [Text], limit: Int) {
  if not is_name(name) {
    fail Mistake { message: "a {kind} can't be named {spelled_out(name)}" }
  }

  if taken.any(each => each == name) {
    fail Mistake { message: "there's already a {kind} named {name}" }
  }

  if taken.size >= limit {
    fail Mistake { message: "a kitchen has room for {limit} {kind}s" }
  }
}

// Every word after `cook` is a cook, so a remark or an "and" there mustn't pass for a name.
fn is_name(word: Str) -> Bool {
  word != "and"
    and not ["-", "'", "’"].any(mark => word.starts_with(mark))
    and is_visible(word)
    and unicode.graphemes(word).all(part => is_emoji_mark(part) or part.chars.all(fits_in_a_name))
}

fn fits_in_a_name(c: Char) -> Bool {
  if c is '_' | '-' | '\'' | '’' { return true }
  if Int(c) < 0x80 { return unicode.is_letter(c) or c.is_digit() }
  not unicode.category(c).label.starts_with("P")
}

// Unicode files these four emoji under punctuation, which is how they look without the U+FE0F.
fn is_emoji_mark(grapheme: Str) -> Bool {
  grapheme is "‼\u{fe0f}" | "⁉\u{fe0f}" | "〰\u{fe0f}" | "〽\u{fe0f}"
}

const braille_blank: Char = '\u{2800}'

// An accent doesn't count, since it needs something to go on.
fn is_visible(word: Str) -> Bool {
  word.chars.any(c => {
    unicode.category(c) is not :format | :nonspacing_mark | :enclosing_mark
      and not unicode.is_default_ignorable(c)
      and c != braille_blank
  })
}

// A message has to give an invisible word by its code points.
fn spelled_out(word: Str) -> Text {
  if is_visible(word) { return word }
  word.char_list().map(c => "U+{Int(c).hex(4).upper_ascii()}").join(" ")
}

fn Parser.end_recipe(edit self) {
  for (line, number) in @jumps {
    if number > @level.recipes[@first_sharing].steps.size {
      fail ParseError { line, message: "this recipe has no step {number}" }
    }
  }

  @jumps.clear()
}

fn Parser.add_rule(edit self, timing: Timing, words: [Str], narration: Str) {
  var conditions = List<Condition>()
  for part in words.split_where(word => word == "and") { conditions.push(@condition(part)) }
  @level.rules.push(Rule { timing, conditions, text: words.join(" "), narration })
}

fn Parser.add_step(edit self, words: [Str], narration: Str) {
  step = Step { action: @action(words), text: words.join(" "), narration }
  recipe = @level.recipes.last() else fail Mistake { message: "name a cook before the first step" }
  if recipe.steps.size == max_steps {
    fail Mistake { message: "a recipe has room for {max_steps} steps" }
  }

  for cook in @first_sharing..@level.recipes.size { @level.recipes[cook].steps.push(step) }
}

fn Parser.action(edit self, words: [Str]) -> Action {
  match words {
    [pot, "+=", amount] => :add(@pot(pot), parse_amount(amount))
    [pot, "-=", amount] => :add(@pot(pot), -i16(parse_amount(amount)))
    [pot, "=", "seen"] => :set_from_memory(@pot(pot), 0)
    [pot, "=", "seen", "+", amount] => :set_from_memory(@pot(pot), parse_amount(amount))
    [pot, "=", "seen", "-", amount] => :set_from_memory(@pot(pot), -i16(parse_amount(amount)))
    [pot, "=", amount] => :set(@pot(pot), parse_amount(amount))
    ["taste" | "check", pot] => :look(@pot(pot))
    ["grab", tool] => :grab(@tool(tool))
    ["drop", tool] => :put_back(@tool(tool))
    ["await", ..] => :wait(@condition(words[1..]))
    ["need", ..] => :need(@condition(words[1..]))
    ["if", "seen", symbol, amount, ..] => :jump(parse_test(symbol, amount), @target(words[4..]))
    ["stop" | "go", ..] => :jump(none, @target(words))
    else => fail Mistake { message: "no cook knows how to \"{words.join(" ")}\"" }
  }
}

fn Parser.target(edit self, words: [Str]) -> u8 {
  if words is ["stop"] { return past_the_end }
  ["go", "to", digits] = words else fail Mistake { message: "expected \"stop\" or \"go to STEP\"" }
  if digits.to_int() is some(number) and 1 <= number <= max_steps {
    @jumps.push((@line, number))
    return u8(number - 1)
  }

  fail Mistake { message: "this recipe has no step {digits}" }
}

fn Parser.condition(self, words: [Str]) -> Condition {
  [pot, symbol, amount] = words
    else fail Mistake { message: "expected a condition, such as \"salt > 1\"" }

  Condition { pot: @pot(pot), test: parse_test(symbol, amount) }
}

fn Parser.pot(self, name: Str) -> PotId {
  id = @level.pots.find_where(pot => pot.name == name)
  PotId(id else fail Mistake { message: "there's no pot named {name}" })
}

fn Parser.tool(self, name: Str) -> ToolId {
  id = @level.tools.find_where(tool => tool == name)
  ToolId(id else fail Mistake { message: "there's no tool named {name}" })
}

fn parse_test(symbol: Str, amount: Str) -> Test {
  comparison = Comparison.all.first_where(each => each.symbol == symbol)
    else fail Mistake { message: "expected =, !=, < or >, but found {symbol}" }

  Test { comparison, amount: parse_amount(amount) }
}

fn parse_amount(digits: Str) -> Amount {
  if digits.to_int() is some(number) and Amount.of(number) is some(amount) { return amount }
  fail Mistake { message: "expected a number from 0 to 255, but found {digits}" }
}
