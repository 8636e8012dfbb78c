import random
import ./menu { Course }
import ./parser

type Screen { app: App, session: ui.Session }

fn Screen.new(size: (Int, Int) = (80, 24), level: Size = 0) -> Screen {
  Screen { app: App.new(menu.courses(), level, 2000), session: ui.Session.new(size) }
}

fn Screen.of(source: Str, size: (Int, Int) = (80, 24)) -> Screen {
  course = Course { name: "mine", level: parser.parse(source) }
  Screen { app: App.new([course], 0, 2000), session: ui.Session.new(size) }
}

// Types the keys, gives the search time to start, and returns what's on the screen.
fn Screen.press(edit self, keys: Str) -> Text {
  @session.send_keys(keys)
  _ = @draw()
  @wait()
}

fn Screen.wait(edit self) -> Text {
  @session.advance(1s)
  @draw()
}

fn Screen.draw(edit self) -> Text {
  @session.render((edit provider) => with ui.View = edit provider { show(edit @app) }).text()
}

test "a level is drawn before its par is found" {
  var screen = Screen.new()
  expect screen.draw().contains("Par: searching")
  expect screen.press("").contains("Interruptions: 0  Par: 1")
  expect screen.press("p").contains("Par: none")
  expect screen.press("p").contains("Par: unknown")
  expect screen.press("nnn").contains("2/12 Counting Eggs")
}

test "the screen warns of an interruption, and u and r take it back" {
  var screen = Screen.new()
  expect not screen.press("").contains("costs 1")
  expect screen.press("1").count("costs 1") == 1
  expect screen.press("21").contains("Interruptions: 2")
  expect screen.press("u").contains("Interruptions: 1")
  expect screen.press("r").contains("Interruptions: 0")
}

test "a ruined dinner shows the last move, the disaster, the score and the lesson" {
  var screen = Screen.new()
  text = screen.press(each("122211", "ssssss"))
  expect ["(salt is 2)", "legally a sea", "that's par", "Check, then act"].all(
    part => text.contains(part)
  )
}

test "s carries on from the player's moves, and the screen says if it starts over" {
  var screen = Screen.new()
  expect screen.press("21s").contains("The solution: move 3 of 6.")
  end = screen.press("sss")
  expect end.contains("that's par") and screen.app.game.schedule == [1, 0, 0, 0, 1, 1]
  expect screen.press("r111s").contains("Starting over.")
  expect not screen.press("s").contains("Starting over.")
}

fn is_cut_off(screen: Str) -> Bool { screen.contains("…") or screen.contains("show has the rest") }

test "nothing in a built-in level is cut off at 80 by 24, all through its solution" {
  var screen = Screen.new(level: each(0..12))
  expect not is_cut_off(screen.draw())
  for _ in 0..20 { expect not is_cut_off(screen.press("s")) }
}

// The test above has too small a budget to solve the banquet, and a player can leave the solution.
test "nothing in a built-in level is cut off at 80 by 24, whoever is moved" {
  var screen = Screen.new(level: each(0..12)), rng = random.new(1)
  for _ in 0..150 {
    was_over = screen.app.game.outcome is not :cooking
    expect not is_cut_off(screen.press("{1 + rng.below(screen.app.game.level.recipes.size)}"))
    if was_over { _ = screen.press("r") }
  }
}

table Key  | typed: Str {
  one      | "1"
  two      | "2"
  three    | "3"
  five     | "5"
  undo     | "u"
  solution | "s"
  next     | "n"
  hat      | "h"
  down     | "\u{1b}[B"
  extend   | " "
  clear    | "c"
  accept   | "\r"
}

type Keys = List<Key> where it.size <= 30

test "any keys at any size leave a game that replays" (keys: Keys, columns: u8, rows: u8) {
  var screen = Screen.new((columns, rows))
  _ = screen.press(keys.map(key => key.typed).join(""))
  expect Game.replay(screen.app.game.level, screen.app.game.schedule) == screen.app.game
}

const soup: [u8] = embed "../levels/01-soup.kitchen"

fn soup_with_rules(count: Int) -> Text {
  soup.utf8_lossy() + List.filled_by(count, at => "ruined if salt = {11 + at}\n").join("")
}

test "more rules for the soup don't hide the cooks, the ending or the keys" {
  var screen = Screen.of(soup_with_rules(each(14, 20)))
  start = screen.press("")
  expect start.count("1>taste salt") == 2 and start.count("free") == 2 and start.contains("q quit")

  end = screen.press("112221")
  expect end.count("done") == 2
  for part in ["[salt 2]", "(salt is 2)", "RUINED!", "that's par", "q quit"] {
    expect end.contains(part)
  }
}

fn random_prose(edit rng: random.Rng, first_word: Str) -> Text {
  words = ["a", "pinch", "of", "well-seasoned", "味噌汁", "bouillabaisse,", "m".repeat(90)]
  count = rng.below([1, 10, 60, 400][rng.below(4)])
  if count == 0 { return "" }
  "{first_word} {List.filled_by(count, _ => words[rng.below(words.size)]).join(" ")}"
}

// A level with any amount of story, rules and lesson, whose dinner may end in any way.
fn wordy_source(edit rng: random.Rng) -> Text {
  var source = "story: {random_prose(edit rng, "Once")}\nlesson: {random_prose(edit rng, "So")}\n"
  for id in 0..1 + rng.below(8) { source.add("pot p{id} 0\ntool t{id}\n") }
  for index in 0..rng.below([3, 20, 60][rng.below(3)]) {
    source.add("ruined if p0 = {2 + index}{" and p0 > 0".repeat([0, 0, 0, 6, 20][rng.below(5)])}\n")
  }

  steps = ["p0 += 1", "p0 = 0", "grab t0", "grab t0\ndrop t0", "await p0 < 9\n".repeat(12)]
  for cook in 0..1 + rng.below(max_cooks) {
    source.add("cook c{cook}\n")
    for _ in 0..1 + rng.below(3) { source.add("{steps[rng.below(steps.size)]}\n") }
  }

  source
}

// Is all of this on the screen, however it's wrapped?
fn has_whole(screen: Str, text: Str) -> Bool {
  screen.replace("\n", "").replace(" ", "").contains(text.replace(" ", ""))
}

fn expect_the_game(screen: Str, app: App) {
  game = app.game
  latest = narration.story(game).last()?.text
  for part in [narration.counter(game), latest else "", narration.ending(game) else ""] {
    expect has_whole(screen, part)
  }

  for part in [app.score() else "", app.notice, "q quit"] { expect has_whole(screen, part) }
  rows = screen.lines().filter(row => row.starts_with("│"))
  for cook in 0..game.level.recipes.size {
    panel: List<Text> = rows.map(row => row.split_text("│").list()[2 * cook + 1])
    expect panel.last() is some(row) and row.starts_with(status(game, CookId(cook)))
    if game.kitchen.next_action(game.level, CookId(cook)) is none { continue }
    expect panel.any(row => row.starts_with("{game.kitchen.cooks[cook].step + 1}>"))
  }
}

fn expect_what_gave_way(screen: Str, app: App) {
  level = app.game.level
  shown = screen.count("Ruined if")
  for rule in level.rules[..shown] { expect has_whole(screen, narration.goal(rule)) }
  if shown < level.rules.size { expect not screen.contains("Once") }
  has_all = shown == level.rules.size and has_whole(screen, level.story)
  expect screen.count("show has the rest") == if has_all { 0 } else { 1 }
}

test "no story, rules or lesson hide the game, and the story gives way first" (seed: u64) {
  set_time_limit(120s)
  var rng = random.new(seed)
  var screen = Screen.of(wordy_source(edit rng)), key = ""
  for _ in 0..8 {
    text = screen.press(key)
    expect_the_game(text, screen.app)
    expect_what_gave_way(text, screen.app)
    key = ["1", "1", "2", "3", "4", "5", "s", "u"][rng.below(8)]
  }
}

// Once it's ruined, the soup has 12 rows for its rules and its story, which takes two.
fn what_stays(extra_rules: Int, rows: Int) -> (Bool, Int, Bool) {
  var screen = Screen.of(soup_with_rules(extra_rules), (80, rows))
  text = screen.press("112221")
  (text.contains("The soup needs"), text.count("Ruined if"), text.contains("show has the rest"))
}

test what_stays {
  9, 24  => (true, 10, false)
  10, 24 => (false, 11, true)
  11, 24 => (false, 11, true)
  20, 24 => (false, 11, true)
  20, 35 => (true, 21, false)
}

const up = "\u{1b}[A"
const down = "\u{1b}[B"
const escape = "\u{1b}"

// The keys that give a cook this stretch. All three are counted from 1.
fn stretch_keys(cook: Int, first: Int, last: Int) -> Text {
  "{cook}c{down.repeat(first - 1)} {down.repeat(last - first)} "
}

fn whole_recipes(level: Level) -> Text {
  recipes = level.recipes
  List.filled_by(recipes.size, cook => stretch_keys(cook + 1, 1, recipes[cook].steps.size)).join("")
}

fn hat_after(keys: Str) -> Text {
  var screen = Screen.of("cook Ada Bo\nstop\nstop\nstop\ncook Cy")
  _ = screen.press("h{keys.replace("v", down).replace("^", up)}\r")
  screen.app.game.level.hat.text()
}

test hat_after {
  ""         => ""
  "v "       => "1:2-2"
  " vv 2v "  => "1:1-3,2:2-2"
  "vvvvv ^ " => "1:2-3"
  "^^ "      => "1:1-1"
  " 2 1c"    => "2:1-1"
  " \rh2 "   => "1:1-1,2:1-1"
  "3 v "     => ""
  "5nsur "   => "1:1-1"
}

test "accepting a hat restarts the level, marks its steps and shows who wears it" {
  var screen = Screen.new()
  start = screen.press("12")
  expect start.contains("h hat") and not start.contains("^")
  expect has_whole(screen.press("h"), how_to_fit)
  text = screen.press("{whole_recipes(screen.app.game.level)}\r")
  expect text.contains("Interruptions: 0  Par: none") and text.contains("Nobody wears the hat")
  expect text.count("1>^taste salt") == 2 and text.count("3 ^salt += 1") == 2
  expect screen.press("1").contains("Ada wears the hat")
  expect screen.press("2").contains("Bo waits for Ada's hat.")
}

test "while the numbers choose a cook, the screen doesn't say that they move one" {
  var screen = Screen.new()
  expect has_whole(screen.press(""), how_to_play) and not has_whole(screen.press("h"), how_to_play)
}

test "s follows the solution for the hat" {
  var screen = Screen.new()
  _ = screen.press("")
  _ = screen.press("h{stretch_keys(1, 2, 3)}{stretch_keys(2, 2, 3)}\r")
  expect screen.press("ssssss").contains("that's par")
  expect screen.app.game.schedule == [0, 0, 1, 0, 1, 1]  // With no hat, Bo would salt first.
}

test "a mended kitchen is drawn before the fewest steps are found, and doesn't give them away" {
  var screen = Screen.new(level: 3)
  _ = screen.press("")
  expect screen.press("h{stretch_keys(1, 1, 3)}{stretch_keys(2, 1, 2)}\r")
    .contains("This kitchen is mended, with 5 steps under the hat. The fewest is being found.")

  text = screen.wait()
  expect text.contains("This kitchen is mended, with 5 steps under the hat. The fewest is 4.")
  expect text.count("^") == 1 + 5 and not text.contains("1-2,")
  expect not screen.press("h2c\r").contains("mended")
}

test "cancelling leaves the game as it was" {
  var screen = Screen.new()
  before = screen.press("h \r12")
  _ = screen.press("h{whole_recipes(screen.app.game.level)}")
  _ = screen.press(each("h", escape))
  expect screen.draw() == before
}

test "each level keeps its own hat" {
  var screen = Screen.new()
  expect screen.press("").contains("Par: 1")
  _ = screen.press("h{whole_recipes(screen.app.game.level)}\r")
  before = screen.wait()
  expect not screen.press("n").contains("^")
  expect screen.press("p") == before and screen.press("1r") == before
  cleared = screen.press("hc2c\r")
  expect cleared.contains("Par: 1") and not cleared.contains("the hat")
}

test "nothing in a built-in level is cut off at 80 by 24, with every step under the hat" {
  set_time_limit(120s)
  var screen = Screen.new(level: each(0..12)), rng = random.new(1)
  expect not is_cut_off(screen.press("h{whole_recipes(screen.app.game.level)}"))
  expect not is_cut_off(screen.press("\r"))
  for _ in 0..150 {
    expect not is_cut_off(screen.press("{1 + rng.below(screen.app.game.level.recipes.size)}"))
  }

  expect not is_cut_off(screen.press("h"))
}

test "no story, rules or lesson hide the game or the hat" (seed: u64) {
  set_time_limit(120s)
  var rng = random.new(seed)
  var screen = Screen.of(wordy_source(edit rng))
  for keys in ["h {down} 2 ", "\r", "1", "2", "ssss", "h"] {
    text = screen.press(keys)
    for line in hat_note(screen.app).lines() { expect has_whole(text, line) }
    expect text.contains("q quit")
    expect_what_gave_way(text, screen.app)
    if screen.app.fitting is none {
      expect_the_game(text, screen.app)
    } else {
      expect text.count("*") == 2
    }
  }
}
