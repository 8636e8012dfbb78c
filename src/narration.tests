import ./hat { Stretch }
import ./parser

fn played(source: Str, schedule: [CookId]) -> Game {
  Game.replay(parser.parse("pot salt 0\ntool knife\n{source}"), schedule)
}

test "the story tells each move, which way it went, and who was interrupted" {
  source = "cook Ada Bo\ntaste salt: sips\nif seen > 0 stop: nods | frowns\nsalt += 1"
  expect story(played(source, [0, 0, 0, 1, 1])).map(line => line.text) == [
    "Ada sips. (sees 0)",
    "Ada frowns.",
    "Ada: salt += 1 (salt is 1)",
    "Bo sips. (sees 1)",
    "Bo nods.",
  ]
  expect story(played(source, [0, 1]))[1]
    == Line { cook: 0, text: "Ada is cornered by a man selling napkins.", is_interruption: true }
}

fn after_one_move(source: Str) -> Text? { ending(played(source, [0])) }

test after_one_move {
  "cook Ada Bo\nstop"                              => none
  "cook Ada\nstop"                                 => "Dinner is served. It is, regrettably, delicious."
  "ruined if salt = 1: Brine.\ncook Ada\nsalt = 1" => "RUINED! Brine."
  "ruined if salt = 1\ncook Ada\nsalt = 1"         => "RUINED! It has come to this: salt = 1."
  "cook Ada\nsalt -= 1"                            => "RUINED! The salt pot goes below 0, and the bottom burns out."
  "pot jam 255\ncook Ada\njam += 1"                => "RUINED! The jam pot goes past 255, and boils over."
  "cook Ada\nneed salt > 0"                        => "RUINED! Ada really did need salt > 0."
  "cook Ada\ndrop knife"                           => "RUINED! Ada drops the knife without holding it, and falls in the trifle."
}

test "a deadlock names everyone who's waiting" {
  expect after_one_move("cook Ada Bo\ngrab knife\ncook Cy\nawait salt = 1")
    == "RUINED! Deadlock: Bo waits for Ada's knife, Cy waits for the salt. The guests send out for pizza."
}

test "a broken rule is reported ahead of a cook who goes round in circles" {
  expect after_one_move("ruined if salt = 1: Brine.\ncook Ada\nsalt = 1\ngo to 1")
    == "RUINED! Brine."
}

test "a refusal says why" {
  game = played("cook Ada Bo\ngrab knife\ncook Cy\nstop", [0])
  expect refusal(game, 0, :finished) == "Ada has finished."
  expect refusal(game, 1, :waiting) == "Bo waits for Ada's knife."
  expect refusal(game, 3, :no_such_cook) == "There's no cook 4."
  expect counter(game) == "[salt 0] [knife: Ada]"
}

fn first_line(step: Str) -> Text { story(played("cook Ada\n{step}", [0]))[0].text }

test first_line {
  "need salt = 0: beams | faints"  => "Ada beams."
  "need salt = 1: beams | faints"  => "Ada faints."
  "need salt = 0: hums\u{a0}|"     => "Ada hums."
  "need salt = 1: |\u{3000}sighs"  => "Ada sighs."
  "if seen = 1 stop: ponders"      => "Ada: if seen = 1 stop"
  "salt = 1: picks the S|P shaker" => "Ada picks the S|P shaker. (salt is 1)"
}

test "whatever the step, no part of its narration goes untold" {
  step = each(
    "taste salt",
    "salt += 1",
    "salt = 1",
    "salt = seen",
    "grab fork",
    "drop knife",
    "await salt < 2",
    "need salt = 1",
    "if seen = 1 stop",
    "go to 1",
    "stop",
  )

  var told = ""
  for salt in 0..2 {
    source = "tool fork\ncook Ada\ngrab knife\nsalt = {salt}\ntaste salt\n{step}: hums | whistles"
    told.add(story(played(source, [0, 0, 0, 0]))[3].text)
  }

  expect told.contains("hums") and told.contains("whistles")
}

// Ada tastes a pot of this much salt, and then makes the step.
fn told_of(step: Str, salt: Int) -> Text {
  story(played("cook Ada\nsalt = {salt}\ntaste salt\n{step}\nsalt = 9", [0, 0, 0]))[2].text
}

test "an if or a need is only told in the words for the way that it went" {
  salt = each(0..3)
  (check, is_so) =
    each(("= 1", salt == 1), ("!= 1", salt != 1), ("< 1", salt < 1), ("> 1", salt > 1))
  step = each("if seen {check} stop", "if seen {check} go to 4", "need salt {check}")
  (yes, no, plain) = ("Ada nods.", "Ada frowns.", "Ada: {step}")
  for (narration, when_so, otherwise) in [
    ("", plain, plain),
    (": nods", yes, plain),
    (": nods |", yes, plain),
    (": | frowns", plain, no),
    (": nods | frowns", yes, no),
  ] {
    expect told_of(step + narration, salt) == if is_so { when_so } else { otherwise }
  }
}

// Ada makes one move, with every step of both recipes under the hat.
fn under_the_hat(ada: Str, bo: Str) -> Game {
  var level = parser.parse("pot salt 0\ntool knife\ncook Ada\n{ada}\ncook Bo\n{bo}")
  for cook in 0..2 {
    level.hat.stretches[cook] = Stretch { first: 0, last: u8(level.recipes[cook].steps.size - 1) }
  }

  Game.replay(level, [0])
}

fn why_bo_cannot_move(bo: Str) -> Text {
  refusal(under_the_hat("grab knife\ndrop knife", bo), 1, :waiting)
}

test why_bo_cannot_move {
  "salt = 1"       => "Bo waits for Ada's hat."
  "await salt = 0" => "Bo waits for Ada's hat."
  "go to 1"        => "Bo waits for Ada's hat."
  "await salt = 1" => "Bo waits for the salt."
  "grab knife"     => "Bo waits for Ada's knife."
}

fn deadlock(ada: Str, bo: Str) -> Text? {
  game = under_the_hat(ada, bo)
  if game.outcome == :ruined(:deadlock) { describe_waits(game) } else { none }
}

test deadlock {
  "salt = 1\nawait salt = 0", "grab knife"  => "Ada waits for the salt, Bo waits for Ada's hat"
  "salt = 1\nawait salt = 0", "go to 1"     => "Ada waits for the salt, Bo goes round in circles"
  "grab knife\ngo to 2", "grab knife"       => "Ada goes round in circles, Bo waits for Ada's knife"
  "go to 1", "salt = 1"                     => "Ada goes round in circles, Bo waits for Ada's hat"
  "salt = 1\nsalt = 0\ngo to 1", "salt = 1" => none
  "stop\nsalt = 1", "salt = 1"              => none
}
