import random
import ./menu { Course }
import ./parser

type Screen { app: App, session: ui.Session }

fn Screen.new(size: (Int, Int) = (80, 24), level: Size = 0) -> Screen {
  Screen { app: App.new(menu.courses(), level, 2000), session: ui.Session.new(size) }
}

fn Screen.of(source: Str, size: (Int, Int) = (80, 24)) -> Screen {
  course = Course { name: "mine", level: parser.parse(source) }
  Screen { app: App.new([course], 0, 2000), session: ui.Session.new(size) }
}

// Types the keys, gives the search time to start, and returns what's on the screen.
fn Screen.press(edit self, keys: Str) -> Text {
  @session.send_keys(keys)
  _ = @draw()
  @session.advance(1s)
  @draw()
}

fn Screen.draw(edit self) -> Text {
  @session.render((edit provider) => with ui.View = edit provider { show(edit @app) }).text()
}

test "a level is drawn before its par is found" {
  var screen = Screen.new()
  expect screen.draw().contains("Par: searching")
  expect screen.press("").contains("Interruptions: 0  Par: 1")
  expect screen.press("p").contains("Par: none")
  expect screen.press("p").contains("Par: unknown")
  expect screen.press("nnn").contains("2/12 Counting Eggs")
}

test "the screen warns of an interruption, and u and r take it back" {
  var screen = Screen.new()
  expect not screen.press("").contains("costs 1")
  expect screen.press("1").count("costs 1") == 1
  expect screen.press("21").contains("Interruptions: 2")
  expect screen.press("u").contains("Interruptions: 1")
  expect screen.press("r").contains("Interruptions: 0")
}

test "a ruined dinner shows the last move, the disaster, the score and the lesson" {
  var screen = Screen.new()
  text = screen.press(each("122211", "ssssss"))
  expect ["(salt is 2)", "legally a sea", "that's par", "Check, then act"].all(
    part => text.contains(part)
  )
}

test "nothing in a built-in level is cut off at 80 by 24, all through its solution" {
  var screen = Screen.new(level: each(0..12))
  expect not screen.draw().contains("…")
  for _ in 0..20 { expect not screen.press("s").contains("…") }
}

// The test above has too small a budget to solve the banquet, and a player can leave the solution.
test "nothing in a built-in level is cut off at 80 by 24, whoever is moved" {
  var screen = Screen.new(level: each(0..12)), rng = random.new(1)
  for _ in 0..150 {
    was_over = screen.app.game.outcome is not :cooking
    expect not screen.press("{1 + rng.below(screen.app.game.level.recipes.size)}").contains("…")
    if was_over { _ = screen.press("r") }
  }
}

table Key  | typed: Str {
  one      | "1"
  two      | "2"
  three    | "3"
  five     | "5"
  undo     | "u"
  solution | "s"
  next     | "n"
}

type Keys = List<Key> where it.size <= 30

test "any keys at any size leave a game that replays" (keys: Keys, columns: u8, rows: u8) {
  var screen = Screen.new((columns, rows))
  _ = screen.press(keys.map(key => key.typed).join(""))
  expect Game.replay(screen.app.game.level, screen.app.game.schedule) == screen.app.game
}

const soup: [u8] = embed "../levels/01-soup.kitchen"

fn soup_with_rules(count: Int) -> Text {
  soup.utf8_lossy() + List.filled_by(count, at => "ruined if salt = {11 + at}\n").join("")
}

test "more rules for the soup don't hide the cooks, the ending or the keys" {
  var screen = Screen.of(soup_with_rules(each(14, 20)))
  start = screen.press("")
  expect start.count("1>taste salt") == 2 and start.count("free") == 2 and start.contains("q quit")

  end = screen.press("112221")
  expect end.count("done") == 2
  for part in ["[salt 2]", "(salt is 2)", "RUINED!", "that's par", "q quit"] {
    expect end.contains(part)
  }
}
