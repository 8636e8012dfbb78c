import random
import unicode

const opening = "pot oven 200\npot salt 0\ntool whisk\ntool knife\ncook Ada\n"

fn action_of(line: Str) -> Action { parse("{opening}{line}").recipes[0].steps[0].action }

test action_of {
  "taste salt"               => :look(1)
  "\tcheck  oven : peers in" => :look(0)
  "salt += 255"              => :add(1, 255)
  "salt -= 255"              => :add(1, -255)
  "salt = 3"                 => :set(1, 3)
  "salt = seen"              => :set_from_memory(1, 0)
  "salt = seen + 2"          => :set_from_memory(1, 2)
  "salt = seen - 2"          => :set_from_memory(1, -2)
  "grab knife"               => :grab(1)
  "drop whisk"               => :put_back(0)
  "await salt != 4"          => :wait(Condition { pot: 1, test: Test { comparison: :unequal, amount: 4 } })
  "need oven < 9"            => :need(Condition { pot: 0, test: Test { comparison: :less, amount: 9 } })
  "if seen > 0 stop"         => :jump(Test { comparison: :greater, amount: 0 }, 255)
  "if seen = 7 go to 1"      => :jump(Test { comparison: :equal, amount: 7 }, 0)
  "go to 1"                  => :jump(none, 0)
}

test "a whole level" {
  level = parse("""
    # A comment.
    title: Soup
    story: One line,
    story: and another: with a colon.
    pot pot 1
    pot salt 0
    ruined if salt > 1 and pot = 1: Brine.
    ruined at the end if salt = 0

    cook Ada Bo
      taste salt: sips
      pot += 1
    cook Cy
      stop
    """)
  expect level.title == "Soup" and level.story == "One line, and another: with a colon."
  expect level.pots == [Pot { name: "pot", start: 1 }, Pot { name: "salt", start: 0 }]
  expect level.rules.map(rule => "{rule.timing.name} {rule.conditions.size} {rule.narration}")
    == ["at_any_time 2 Brine.", "at_the_end 1 "]
  expect level.recipes.map(recipe => "{recipe.cook} {recipe.steps.size}")
    == ["Ada 2", "Bo 2", "Cy 1"]
  expect level.recipes[1].steps[0]
    == Step { action: :look(1), text: "taste salt", narration: "sips" }
}

fn complaint(lines: Str) -> Text {
  _ = parse("{opening}{lines}") catch e { return "{e.line}: {e.message}" }
  "accepted"
}

test complaint {
  "juggle eggs"                  => "6: no cook knows how to \"juggle eggs\""
  "taste knife"                  => "6: there's no pot named knife"
  "grab salt"                    => "6: there's no tool named salt"
  "salt += 256"                  => "6: expected a number from 0 to 255, but found 256"
  "pot jam -1"                   => "6: expected a number from 0 to 255, but found -1"
  "await salt >= 1"              => "6: expected =, !=, < or >, but found >="
  "ruined if"                    => "6: expected a condition, such as \"salt > 1\""
  "ruined if salt > 1 and"       => "6: expected a condition, such as \"salt > 1\""
  "if seen = 1"                  => "6: expected \"stop\" or \"go to STEP\""
  "go to 0"                      => "6: this recipe has no step 0"
  "go to 2\nstop"                => "accepted"
  "go to 2\ncook Bo\nstop\nstop" => "6: this recipe has no step 2"
  "pot salt 1"                   => "6: there's already a pot named salt"
  "cook Bo Cy Di Ed"             => "accepted"
  "cook Bo Cy Di Ed Flo"         => "6: a kitchen has room for 5 cooks"
  "stop: \x1b[2J"                => "6: the line has a control character"
}

test "the largest kitchen is accepted, and a larger one isn't" {
  pots = List.filled_by(7, i => "pot p{i} 0")
  tools = List.filled_by(7, i => "tool t{i}")
  expect complaint(pots[..6].join("\n")) == "accepted"
  expect complaint(pots.join("\n")) == "12: a kitchen has room for 8 pots"
  expect complaint(tools[..6].join("\n")) == "accepted"
  expect complaint(tools.join("\n")) == "12: a kitchen has room for 8 tools"
  expect complaint("stop\n".repeat(255)) == "accepted"
  expect complaint("stop\n".repeat(256)) == "261: a recipe has room for 255 steps"
}

expect parse("") fails ParseError { line: 1, message: "a kitchen needs a cook" }
expect parse("stop") fails ParseError { line: 1, message: "name a cook before the first step" }

const every_kind_of_line = """
  pot POT 1
  tool TOOL
  ruined if POT > 3 and POT < 9
  ruined at the end if POT = 0
  cook Ada COOK
    grab TOOL
    taste POT
    if seen > 2 stop
    POT = seen + 1
    POT += 1
    POT = 2
    drop TOOL
    await POT > 0
    need POT != 5
    go to 2
  """

fn lines_with(pot: Str = "salt", tool: Str = "spoon", cook: Str = "Bo") -> List<Text> {
  source = every_kind_of_line.replace("POT", pot).replace("TOOL", tool).replace("COOK", cook)
  source.lines().map(line => "{line}")
}

// All of a level that its par depends on.
data Puzzle {
  pots: List<Amount>,
  tool_count: Size,
  recipes: List<List<Action>>,
  rules: List<(Timing, List<Condition>)>,
}

// Returns none if the level is refused.
fn puzzle_in(lines: [Text]) -> Puzzle? {
  level = parse(lines.join("\n")) catch _ { return none }
  Puzzle {
    pots: level.pots.map(pot => pot.start),
    tool_count: level.tools.size,
    recipes: level.recipes.map(recipe => recipe.steps.map(step => step.action)),
    rules: level.rules.map(rule => (rule.timing, rule.conditions)),
  }
}

fn expect_same_puzzle_or_refusal(lines: [Text]) {
  plain = puzzle_in(lines_with()) else panic("the plain level is accepted")
  expect (puzzle_in(lines) else plain) == plain
}

const punctuation = `!"#$%&'()*+,-./:;<=>?@[\]^{|}~`

test "a remark at the end of a line never changes the puzzle" {
  var lines = lines_with()
  at = each(0..lines.size)
  for mark in punctuation.chars {
    for remark in [" {mark} so there", " {mark}{mark} so", " {mark}so"] {
      lines[at] = lines_with()[at] + remark
      expect_same_puzzle_or_refusal(lines)
    }
  }
}

test "what follows a colon is kept, or the level is refused" {
  var lines = lines_with()
  at = each(0..lines.size)
  plain = parse(lines.join("\n"))
  lines[at] += ":"
  expect parse(lines.join("\n")) == plain

  lines[at] += " salt += 1"
  level = parse(lines.join("\n")) catch _ { return }
  expect level != plain
}

test "a way of listing two cooks never makes a third" {
  expect_same_puzzle_or_refusal(lines_with(cook: each("and Bo", "& Bo", "Mr. Bo", "Bo# note")))
}

test "what a pot, a tool or a cook is called never changes the puzzle" {
  words = "title story pot tool cook ruined at end if and seen taste grab await need go to stop 7"
  for name in words.words().map(word => "{word}") + punctuation.char_list().map(c => "{c}1") {
    expect_same_puzzle_or_refusal(lines_with(pot: name))
    expect_same_puzzle_or_refusal(lines_with(tool: name))
    expect_same_puzzle_or_refusal(lines_with(cook: name))
  }
}

test "ordinary names are accepted" {
  name = each("pot", "2nd", "_left_pan", "Jean-Luc", "O'Neil", "crème", "鍋", "🍅")
  expect puzzle_in(lines_with(name, name, name)) == puzzle_in(lines_with())
}

// Every character that has this Unicode property.
fn chars_with(property: Str) -> List<Char> {
  ranges = unicode.property_ranges(property) else panic("Unicode has no such property")
  var chars = List<Char>()
  for range in ranges.chunks(2) {
    for code in range[0]..=range[1] { chars.push(Char.of(u32(code)) else panic("it's a Char")) }
  }

  chars
}

// Each `~` is somewhere that a space may go.
const roomy_level = """
  ~#~A~comment.
  ~title~:~Soup~
  ~story:~Two~cooks.~
  ~
  ~pot~salt~0~
  ~tool~spoon~:~
  ~ruined~at~the~end~if~salt~>~1~and~salt~<~9~:~Sea~water.~
  ~cook~Ada~Bo~
  ~grab~spoon~:~takes~it~
  ~if~seen~>~0~go~to~1~:~nods~|~frowns~
  ~salt~=~seen~+~1~
  """

fn with_plain_spaces(prose: Str) -> Text { unicode.split_where(prose, c => c.is_space()).join(" ") }

// Prose keeps the spaces that it has between its words.
fn parse_with_plain_prose(source: Str) -> Level {
  var level = parse(source)
  level.story = with_plain_spaces(level.story)
  for edit rule in level.rules { rule.narration = with_plain_spaces(rule.narration) }
  for cook in 0..level.recipes.size {
    for at, step in copy level.recipes[cook].steps {
      level.recipes[cook].steps[at].narration = with_plain_spaces(step.narration)
    }
  }

  level
}

fn spaces_in_a_line() -> List<Char> { chars_with("White_Space").filter(c => c != '\n') }

test "any kind of white space does all that a plain space does" {
  plain = parse(roomy_level.replace("~", " "))
  for space in spaces_in_a_line() {
    expect parse_with_plain_prose(roomy_level.replace("~", "{space}")) == plain
  }
}

test "no mixture of spaces changes the puzzle" (seed: u64) {
  var rng = random.new(seed), lines = List<Text>()
  spaces = spaces_in_a_line()
  for line in lines_with() {
    var spaced = ""
    for word in "{line} ".split(' ') {
      for _ in 0..1 + rng.below(2) { spaced.push_char(spaces[rng.below(spaces.size)]) }
      spaced.add(word)
    }

    lines.push(spaced)
  }

  expect puzzle_in(lines) == puzzle_in(lines_with())
}

test "a story keeps the spaces that it was written with" {
  expect parse("story: Oui\u{a0}! 味\u{3000}塩\ncook Ada").story == "Oui\u{a0}! 味\u{3000}塩"
}

// Whether a cook, a pot and a tool may have this name, on which they have to agree.
fn is_accepted(name: Str) -> Bool {
  answers = [complaint("cook {name}"), complaint("pot {name} 0"), complaint("tool {name}")]
  expect answers.count(answer => answer == "accepted") is 0 | 3
  answers[0] == "accepted"
}

test "no punctuation of any script gets into a name, but for the few marks that README.md lists" {
  for mark in chars_with("Punctuation") {
    if mark == ':' { continue }  // This ends the name.
    expect is_accepted("Cy{mark}Di") == "_-'’".chars.has(mark)
    expect is_accepted("{mark}") == (mark == '_') and is_accepted("{mark}Di") == (mark == '_')
  }
}

test "a name has something to see" {
  blanks = chars_with("Default_Ignorable_Code_Point") + ['\u{301}', '\u{2800}', '\u{fff9}']
  for blank in blanks {
    expect not is_accepted("{blank}") and not is_accepted("{blank}\u{200d}")
  }
}

test "any letter may be a name, and any accent or emoji may be in one" {
  set_time_limit(120s)
  for letter in chars_with("Letter") {
    if unicode.is_default_ignorable(letter) { continue }
    expect is_name("{letter}")
  }

  for accent in chars_with("Mark") { expect is_name("e{accent}") }
  for emoji in chars_with("Emoji") { expect is_name("{emoji}\u{fe0f}") or Int(emoji) < 128 }
  for name in [
    "👩\u{200d}🍳",
    "🇯🇵",
    "1\u{fe0f}\u{20e3}",
    "علی\u{200c}رضا",
    "प्रिया",
    "ルーシー",
    "°C",
  ] {
    expect is_accepted(name)
  }
}
