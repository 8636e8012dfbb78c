// These tests run the real main on a simulated machine. They're grouped by subject.
import server/scenarios { CommandResult }

// Runs the command on a new machine, where the file `mine` holds this level.
fn run_main(command: Str, mine: Str = "") -> CommandResult {
  var outcome = CommandResult {}
  scenarios.run(main, autostart: false, files: [("mine", mine)], () => {
    outcome = scenarios.run_command(command)
  })

  outcome
}

fn printed(lines: [Str]) -> CommandResult { CommandResult { stdout: "{lines.join("\n")}\n" } }

fn failed(exit_code: u8, message: Str) -> CommandResult {
  CommandResult { exit_code, stderr: "ruin-dinner: {message}\n" }
}

// ## Levels that several groups use

const toast = """
  title: Toast
  pot slices 0
  tool tongs
  ruined at the end if slices < 2: Somebody goes hungry.
  cook Ada Bo
    grab tongs: takes the tongs
    check slices
    slices = seen + 1
    drop tongs
  """

const toast_with_story = """
  title: Toast
  story: Two cooks,
  story: one count of slices.
  lesson: This is not shown.
  pot slices 0
  tool tongs
  ruined if slices > 4 and slices < 9: Too much toast.
  ruined at the end if slices < 2
  cook Ada Bo
    grab tongs: takes the tongs
    check slices
    slices = seen + 1
    drop tongs
  """

const flags = """
  pot a 0
  pot b 0
  cook Ada
    a = 1
    check b
    if seen = 1 go to 2
    a = 0
  cook Bo
    b = 1
    check a
    if seen = 1 go to 2
    b = 0
  """

// ## The command line

test "each failure has a message and an exit code" with scenarios {
  expect run_main("replay mine 12", toast)
    == failed(1, "move 2 can't be made. Bo waits for Ada's tongs.")
  expect run_main("replay soup 3") == failed(1, "move 1 can't be made. There's no cook 3.")
  expect run_main("replay soup 10") == failed(2, "a schedule has a digit from 1 to 5 for each move")
  expect run_main("solve gruel") == failed(2, "there's no level or file named gruel")
  expect run_main("show mine", "cook Ada\nsulk")
    == failed(2, "mine:2: no cook knows how to \"sulk\"")
}

test "no help says that an option can be repeated" with scenarios {
  command = each("--help", "-h", "help", "solve --help", "help replay", "mend --help")
  help = run_main(command)
  expect help.exit_code == 0 and help.stderr == "" and help.stdout.starts_with("usage: ruin-dinner")
  expect not help.stdout.contains("repeat")
  expect help.stdout.contains("as in 1:1-3,2:2-2\n") and help.stdout.contains("as for replay\n")
}

test "the last --budget counts" with scenarios {
  expect run_main("solve soup --budget 1 --budget 100") == run_main("solve soup")
}

test "a second or misplaced --from is refused" with scenarios {
  expect run_main("solve soup --from 2 --from 1") == failed(2, "--from can only be given once")
  for command in ["", "play soup ", "levels ", "show soup ", "replay soup 1 ", "mend soup "] {
    expect run_main("{command}--from 1") == failed(2, "--from is only for solve")
  }
}

test "a bad, second or misplaced --hat is refused" with scenarios {
  expect run_main("solve soup --hat 3:1-1") == failed(2, "--hat: there's no cook 3")
  expect run_main("replay soup 1 --hat 1:1-4") == failed(2, "--hat: cook 1 has no step 4")
  expect run_main("solve soup --hat 1:1-3 --hat 2:1-3") == failed(2, "--hat can only be given once")
  for command in ["", "play soup ", "levels ", "show soup ", "mend soup "] {
    expect run_main("{command}--hat 1:1-1") == failed(2, "--hat is only for solve and replay")
  }
}

// ## Reading a level

test "a remark after the cooks' names doesn't hire more cooks" with scenarios {
  level = "pot salt 0\nruined at the end if salt = 2\ncook Ada Bo # two cooks\nsalt += 1"
  expect run_main("solve mine", level) == failed(2, "mine:3: a cook can't be named #")
}

test "a step on a cook's own line isn't thrown away" with scenarios {
  level = "pot salt 0\nruined if salt > 1\ncook Ada: salt += 1\ncook Bo: salt += 1"
  expect run_main("solve mine", level)
    == failed(2, "mine:3: a cook line can't have anything after a colon")
}

test "a pasted level has the cooks that it seems to have" with scenarios {
  level =
    "pot salt 0\nruined if salt > 1\ncook Ada\u{a0}Bo \u{3000}\n\u{a0}\u{a0}salt\u{3000}+= 1\n"
  expect run_main("solve mine", level) == printed([
    "Par is 0. States searched: 4.",
    "Schedule: 12",
    "  1 Ada: salt += 1 (salt is 1)",
    "  2 Bo: salt += 1 (salt is 2)",
    "RUINED! It has come to this: salt > 1.",
    "That took 0 interruptions.",
  ])
}

test "non-ASCII punctuation, or an invisible word, doesn't pass for a cook" with scenarios {
  (cooks, name) =
    each(("Ada，Bo", "Ada，Bo"), ("Ada Bo — twins", "—"), ("Ada Bo \u{200b}", "U+200B"))
  level = "pot salt 0\nruined if salt > 1\ncook {cooks}\nsalt += 1\n"
  expect run_main("solve mine", level) == failed(2, "mine:3: a cook can't be named {name}")
}

test "names may be in any script" with scenarios {
  level = "pot 塩 0\nruined if 塩 > 3\ncook Zoë 花子 🐙 O’Neil\n塩 += 1\n"
  expect run_main("replay mine 1234", level) == printed([
    "  1 Zoë: 塩 += 1 (塩 is 1)",
    "  2 花子: 塩 += 1 (塩 is 2)",
    "  3 🐙: 塩 += 1 (塩 is 3)",
    "  4 O’Neil: 塩 += 1 (塩 is 4)",
    "RUINED! It has come to this: 塩 > 3.",
    "That took 0 interruptions.",
  ])
}

test "a jump past the end of a recipe is refused, though another recipe is longer" with scenarios {
  level = "pot salt 0\ncook Ada\nsalt += 1\ngo to 3\ncook Bo\nsalt += 1\nsalt += 1\nsalt += 1\n"
  expect run_main("solve mine", level) == failed(2, "mine:4: this recipe has no step 3")
}

// ## levels and show

test "levels and show describe the puzzles" with scenarios {
  expect run_main("levels").stdout.lines()[0].words().list() == ["soup", "Too", "Many", "Cooks"]
  expect run_main("show mine", toast).stdout.starts_with("""
    Toast

    [slices 0] [tongs: free]
    Ruined if slices < 2 once everyone has finished.

    Cook 1, Ada
      1 grab tongs
    """)
}

test "show prints the story, the rules and every recipe, but not the lesson" with scenarios {
  expect run_main("show mine", toast_with_story) == printed([
    "Toast",
    "",
    "Two cooks, one count of slices.",
    "",
    "[slices 0] [tongs: free]",
    "Ruined if slices > 4 and slices < 9.",
    "Ruined if slices < 2 once everyone has finished.",
    "",
    "Cook 1, Ada",
    "  1 grab tongs",
    "  2 check slices",
    "  3 slices = seen + 1",
    "  4 drop tongs",
    "",
    "Cook 2, Bo",
    "  1 grab tongs",
    "  2 check slices",
    "  3 slices = seen + 1",
    "  4 drop tongs",
  ])
}

// ## replay

test "a replay may end well, or not end" with scenarios {
  expect run_main("replay soup 11122").stdout.ends_with("delicious.\nThat took 0 interruptions.\n")
  expect run_main("replay soup 12").stdout.ends_with("cooking.\nThat took 1 interruption.\n")
}

test "a replay may break a rule for the end" with scenarios {
  expect run_main("replay eggs 12222111") == printed([
    "  1 Ada cracks an egg and reads the board. (sees 0)",
    "  ! Ada is cornered by a man selling napkins.",
    "  2 Bo cracks an egg and reads the board. (sees 0)",
    "  2 Bo chalks up one more. (tally is 1)",
    "  2 Bo cracks another, one-handed, and reads the board. (sees 1)",
    "  2 Bo chalks it up with a flourish. (tally is 2)",
    "  1 Ada chalks up one more. (tally is 1)",
    "  1 Ada cracks another, one-handed, and reads the board. (sees 1)",
    "  1 Ada chalks it up with a flourish. (tally is 2)",
    "RUINED! The chef adds two more eggs. The custard curdles into breakfast.",
    "That took 1 interruption.",
  ])
}

test "a pot may hold 255, and boils over past that" with scenarios {
  expect run_main("replay mine 123", "pot jam 249\ncook Ada Bo Cy\njam += 3\n") == printed([
    "  1 Ada: jam += 3 (jam is 252)",
    "  2 Bo: jam += 3 (jam is 255)",
    "  3 Cy: jam += 3 (jam is 255)",
    "RUINED! The jam pot goes past 255, and boils over.",
    "That took 0 interruptions.",
  ])
}

test "dropping another cook's tool ruins dinner" with scenarios {
  level = "tool knife\ncook Ada\ngrab knife\ndrop knife\ncook Bo\ndrop knife\n"
  expect run_main("replay mine 12", level) == printed([
    "  1 Ada: grab knife",
    "  ! Ada is cornered by a man selling napkins.",
    "  2 Bo: drop knife",
    "RUINED! Bo drops the knife without holding it, and falls in the trifle.",
    "That took 1 interruption.",
  ])
}

test "the story doesn't tell of an if or a need that wasn't so" with scenarios {
  level = """
    pot eggs 1
    cook Ada Bo
      check eggs
      if seen = 0 stop: finds no eggs, and goes home
      need eggs > 0: picks up an egg
      eggs -= 1
    """
  expect run_main("replay mine 1221112", level) == printed([
    "  1 Ada: check eggs (sees 1)",
    "  ! Ada is cornered by a man selling napkins.",
    "  2 Bo: check eggs (sees 1)",
    "  2 Bo: if seen = 0 stop",
    "  ! Bo is asked to move a van.",
    "  1 Ada: if seen = 0 stop",
    "  1 Ada picks up an egg.",
    "  1 Ada: eggs -= 1 (eggs is 0)",
    "  2 Bo: need eggs > 0",
    "RUINED! Bo really did need eggs > 0.",
    "That took 2 interruptions.",
  ])
}

// ## solve

test "solve shows par, and its schedule replays to the same dinner" with scenarios {
  dinner = """
      1 Ada tastes the soup. (sees 0)
      1 Ada finds it bland, and gets the salt.
      ! Ada has to look at a picture of somebody's dog.
      2 Bo tastes the soup. (sees 0)
      2 Bo finds it bland, and gets the salt.
      2 Bo salts it from a great height. (salt is 1)
      1 Ada salts it from a great height. (salt is 2)
    RUINED! The soup is now legally a sea. A gull lands on it.
    That took 1 interruption.

    """
  solved = run_main("solve soup").stdout
  expect solved.starts_with("Par is 1.") and solved.ends_with("\nSchedule: 112221\n{dinner}")
  expect run_main("replay soup 112221") == CommandResult { stdout: dinner }
}

test "solve tells a safe kitchen from one that it gave up on" with scenarios {
  expect run_main("solve mine", toast).stdout
    == "There's no par: no schedule can ruin this dinner. States searched: 17.\n"
  expect run_main("solve mine --budget 5", toast).stdout
    == "Par is unknown: the search ran out of budget. States searched: 6.\n"
}

test "an unknown par says how many interruptions were ruled out" with scenarios {
  level = "pot salt 0\ncook Ada Bo\nsalt += 1\nsalt += 1\n"
  expect run_main("solve mine --budget 8", level) == printed([
    "Par is unknown: the search ran out of budget. It isn't below 1. States searched: 9.",
  ])
}

// ## Going round in circles

const both_circle = "RUINED! Deadlock: Ada goes round in circles, Bo goes round in circles. The guests send out for pizza."
const ada_circles = "RUINED! Deadlock: Ada goes round in circles. The guests send out for pizza."

test "cooks who each wait in a loop for the other's flag deadlock at par 1" with scenarios {
  solved = run_main("solve mine", flags).stdout
  expect solved.starts_with("Par is 1.") and solved.contains("\nSchedule: 12\n")
}

test "a replay ends once both flags are up" with scenarios {
  expect run_main("replay mine 12", flags) == printed([
    "  1 Ada: a = 1 (a is 1)",
    "  ! Ada is cornered by a man selling napkins.",
    "  2 Bo: b = 1 (b is 1)",
    both_circle,
    "That took 1 interruption.",
  ])
}

test "a cook who remembers that the flag was down gets out of the loop" with scenarios {
  expect run_main("replay mine 11211222", flags) == printed([
    "  1 Ada: a = 1 (a is 1)",
    "  1 Ada: check b (sees 0)",
    "  ! Ada has to look at a picture of somebody's dog.",
    "  2 Bo: b = 1 (b is 1)",
    "  ! Bo is asked to move a van.",
    "  1 Ada: if seen = 1 go to 2",
    "  1 Ada: a = 0 (a is 0)",
    "  2 Bo: check a (sees 0)",
    "  2 Bo: if seen = 1 go to 2",
    "  2 Bo: b = 0 (b is 0)",
    "Dinner is served. It is, regrettably, delicious.",
    "That took 2 interruptions.",
  ])
}

test "one cook may go round in circles while another waits" with scenarios {
  ada = "cook Ada\ngrab knife\ncheck a\nif seen = 0 go to 2\ndrop knife"
  bo = "cook Bo\ngrab knife\na = 1\ndrop knife"
  expect run_main("replay mine 1", "pot a 0\ntool knife\n{ada}\n{bo}") == printed([
    "  1 Ada: grab knife",
    "RUINED! Deadlock: Ada goes round in circles, Bo waits for Ada's knife. The guests send out for pizza.",
    "That took 0 interruptions.",
  ])
}

test "a cook may go round in circles from the start" with scenarios {
  expect run_main("solve mine", "pot a 0\ncook Ada\ncheck a\nif seen = 0 go to 1") == printed([
    "Par is 0. States searched: 0.",
    "Schedule: ",
    ada_circles,
    "That took 0 interruptions.",
  ])
}

test "writing what a pot already holds changes nothing" with scenarios {
  expect run_main("replay mine 1", "pot a 0\ncook Ada\na = 1\ngo to 1")
    == printed(["  1 Ada: a = 1 (a is 1)", ada_circles, "That took 0 interruptions."])
}

test "a cook who has finished has no part in a deadlock" with scenarios {
  level = "pot a 0\ncook Ada Bo Cy\na += 1\ncheck a\nif seen > 1 go to 2\na -= 1"
  expect run_main("replay mine 333312", level) == printed([
    "  3 Cy: a += 1 (a is 1)",
    "  3 Cy: check a (sees 1)",
    "  3 Cy: if seen > 1 go to 2",
    "  3 Cy: a -= 1 (a is 0)",
    "  1 Ada: a += 1 (a is 1)",
    "  ! Ada chases a pigeon out of the pantry.",
    "  2 Bo: a += 1 (a is 2)",
    both_circle,
    "That took 1 interruption.",
  ])
}

test "Peterson's lock waits in a loop, and is safe" with scenarios {
  var level = "pot a 0\npot b 0\npot turn 0\npot pans 0\nruined if pans > 1\n"
  for (cook, own, other, turn) in [("Ada", "a", "b", 2), ("Bo", "b", "a", 1)] {
    level.add("cook {cook}\n{own} = 1\nturn = {turn}\ncheck {other}\nif seen = 0 go to 7\n")
    level.add("check turn\nif seen = {turn} go to 3\npans += 1\npans -= 1\n{own} = 0\n")
  }

  expect run_main("solve mine", level)
    == printed(["There's no par: no schedule can ruin this dinner. States searched: 206."])
}

test "a loop that keeps changing a pot is no disaster" with scenarios {
  expect run_main("solve mine", "pot a 0\ncook Ada\na = 1\na = 0\ngo to 1")
    == printed(["There's no par: no schedule can ruin this dinner. States searched: 3."])
}

// ## --hat

test "a hat that leaves out the tasting doesn't save the soup, and waiting for it is free"
    with scenarios {
  expect run_main("replay soup 112122 --hat 2:2-3,1:2-3") == printed([
    "  1 Ada tastes the soup. (sees 0)",
    "  1 Ada finds it bland, and gets the salt.",
    "  ! Ada has to look at a picture of somebody's dog.",
    "  2 Bo tastes the soup. (sees 0)",
    "  1 Ada salts it from a great height. (salt is 1)",
    "  2 Bo finds it bland, and gets the salt.",
    "  2 Bo salts it from a great height. (salt is 2)",
    "RUINED! The soup is now legally a sea. A gull lands on it.",
    "That took 1 interruption.",
  ])
}

test "solve attacks the hat" with scenarios {
  expect run_main("solve soup --hat 1:2-3,2:2-3").stdout.starts_with("Par is 1.")
  expect run_main("solve soup --hat 1:1-3,2:1-3").stdout
    == "There's no par: no schedule can ruin this dinner. States searched: 11.\n"
}

test "a move under another's hat is refused" with scenarios {
  expect run_main("replay soup 12 --hat 1:1-3,2:1-1")
    == failed(1, "move 2 can't be made. Bo waits for Ada's hat.")
}

const bell = "pot bell 0\ncook Ada\ncheck bell\nif seen = 1 stop\ngo to 1\ncook Bo\nbell = 1"

test "waiting for a hat that goes round in circles is a deadlock" with scenarios {
  expect run_main("replay mine 1 --hat 1:1-3,2:1-1", bell) == printed([
    "  1 Ada: check bell (sees 0)",
    "RUINED! Deadlock: Ada goes round in circles, Bo waits for Ada's hat. The guests send out for pizza.",
    "That took 0 interruptions.",
  ])
}

test "it's no deadlock if the hat comes off on the way round" with scenarios {
  expect run_main("replay mine 112111 --hat 1:1-2,2:1-1", bell) == printed([
    "  1 Ada: check bell (sees 0)",
    "  1 Ada: if seen = 1 stop",
    "  ! Ada has to look at a picture of somebody's dog.",
    "  2 Bo: bell = 1 (bell is 1)",
    "  1 Ada: go to 1",
    "  1 Ada: check bell (sees 1)",
    "  1 Ada: if seen = 1 stop",
    "Dinner is served. It is, regrettably, delicious.",
    "That took 1 interruption.",
  ])
}

// ## --from

test "the solution carries on from my moves" with scenarios {
  expect run_main("solve soup --from 21") == printed([
    "Par is 1. States searched: 20.",
    "Schedule: 211122",
    "  2 Bo tastes the soup. (sees 0)",
    "  ! Bo is cornered by a man selling napkins.",
    "  1 Ada tastes the soup. (sees 0)",
    "  1 Ada finds it bland, and gets the salt.",
    "  1 Ada salts it from a great height. (salt is 1)",
    "  2 Bo finds it bland, and gets the salt.",
    "  2 Bo salts it from a great height. (salt is 2)",
    "RUINED! The soup is now legally a sea. A gull lands on it.",
    "That took 1 interruption.",
  ])
}

test "a solution that carries on may end in a step that goes wrong" with scenarios {
  expect run_main("solve gravy --from 132") == printed([
    "Par is 2. States searched: 56.",
    "Schedule: 13222233",
    "  1 Ada makes some gravy. (gravy is 1)",
    "  ! Ada is cornered by a man selling napkins.",
    "  3 Cy smells gravy.",
    "  ! Cy stops to wonder whether cereal is a soup.",
    "  2 Bo smells gravy.",
    "  2 Bo takes the ladle.",
    "  2 Bo scoops without looking. (gravy is 0)",
    "  2 Bo puts the ladle back.",
    "  3 Cy takes the ladle.",
    "  3 Cy scoops without looking. (gravy is 0)",
    "RUINED! The gravy pot goes below 0, and the bottom burns out.",
    "That took 2 interruptions.",
  ])
}

test "the solution carries on under a hat" with scenarios {
  expect run_main("solve soup --from 22 --hat 1:2-3,2:2-3") == printed([
    "Par is 1. States searched: 19.",
    "Schedule: 221211",
    "  2 Bo tastes the soup. (sees 0)",
    "  2 Bo finds it bland, and gets the salt.",
    "  ! Bo has to look at a picture of somebody's dog.",
    "  1 Ada tastes the soup. (sees 0)",
    "  2 Bo salts it from a great height. (salt is 1)",
    "  1 Ada finds it bland, and gets the salt.",
    "  1 Ada salts it from a great height. (salt is 2)",
    "RUINED! The soup is now legally a sea. A gull lands on it.",
    "That took 1 interruption.",
  ])
}

test "the last line counts my interruptions too" with scenarios {
  solved = run_main("solve soup --from 12").stdout
  expect solved.starts_with("Par is 1. States searched: 20.\nSchedule: 122211\n")
  expect solved.ends_with("\nThat took 1 interruption.\n")
}

test "no moves, or the start of the solution, change nothing" with scenarios {
  plain = run_main("solve gravy")
  schedule = plain.stdout.lines()[1].trim_prefix("Schedule: ")
  for size in 0..=schedule.size {
    expect run_main("solve gravy --from={schedule[..size]}") == plain
  }
}

test "moves that already ruin dinner need nothing added" with scenarios {
  expect run_main("solve onions --from 21") == printed([
    "Par is 1. States searched: 21.",
    "Schedule: 21",
    "  2 Bo takes the board.",
    "  ! Bo is cornered by a man selling napkins.",
    "  1 Ada takes the good knife.",
    "RUINED! Deadlock: Ada waits for Bo's board, Bo waits for Ada's knife. The guests send out for pizza.",
    "That took 1 interruption.",
  ])
}

test "moves that ruined dinner at par are the solution, though they aren't par's own"
    with scenarios {
  expect run_main("solve soup --from 122211") == printed([
    "Par is 1. States searched: 20.",
    "Schedule: 122211",
    "  1 Ada tastes the soup. (sees 0)",
    "  ! Ada is cornered by a man selling napkins.",
    "  2 Bo tastes the soup. (sees 0)",
    "  2 Bo finds it bland, and gets the salt.",
    "  2 Bo salts it from a great height. (salt is 1)",
    "  1 Ada finds it bland, and gets the salt.",
    "  1 Ada salts it from a great height. (salt is 2)",
    "RUINED! The soup is now legally a sea. A gull lands on it.",
    "That took 1 interruption.",
  ])
}

test "the solution starts over once dinner can't be ruined" with scenarios {
  expect run_main("solve soup --from 111") == printed([
    "Par is 1. States searched: 20.",
    "Starting over.",
    "Schedule: 112221",
    "  1 Ada tastes the soup. (sees 0)",
    "  1 Ada finds it bland, and gets the salt.",
    "  ! Ada has to look at a picture of somebody's dog.",
    "  2 Bo tastes the soup. (sees 0)",
    "  2 Bo finds it bland, and gets the salt.",
    "  2 Bo salts it from a great height. (salt is 1)",
    "  1 Ada salts it from a great height. (salt is 2)",
    "RUINED! The soup is now legally a sea. A gull lands on it.",
    "That took 1 interruption.",
  ])
}

test "the solution starts over if my moves can only ruin dinner over par, or already have"
    with scenarios {
  moves = each("121", "1212", "121212")
  expect run_main("solve soup --from {moves}") == run_main("solve soup --from 111")
}

test "the solution starts over after a dinner that was served" with scenarios {
  expect run_main("solve soup --from 11122") == run_main("solve soup --from 111")
}

// Ada ruins this at once. After Bo's first move, the disaster is the eighth kitchen of the way on.
const detour = "pot a 0\nruined if a = 8\ncook Ada\na += 8\ncook Bo\n" + "a += 1\n".repeat(8)

test "the way on has a budget of its own, and starts over if that runs out" with scenarios {
  (budget, answer) = each((7, "Schedule: 22222222\n"), (6, "Starting over.\nSchedule: 1\n"))
  expect run_main("solve mine --from 2 --budget {budget}", detour).stdout
    .starts_with("Par is 0. States searched: 2.\n{answer}")
}

test "with no par, or an unknown one, that's the whole answer" with scenarios {
  expect run_main("solve inspection --from 11").stdout
    == "There's no par: no schedule can ruin this dinner. States searched: 61.\n"
  expect run_main("solve soup --budget 3 --from 122211") == run_main("solve soup --budget 3")
}

test "--from refuses what replay does, whatever par is" with scenarios {
  expect run_main("solve soup --from 1111") == failed(1, "move 4 can't be made. Ada has finished.")
  for (level, moves) in [
    ("soup", "3"),
    ("soup", "10"),
    ("soup", "1122211"),
    ("soup --budget 1", "1111"),
    ("soup --hat 1:1-3,2:1-3", "12"),
    ("mine", "12"),
  ] {
    refused = run_main("replay {level} {moves}", toast)
    expect refused.exit_code != 0 and run_main("solve {level} --from {moves}", toast) == refused
  }
}

// ## mend

test "mend gives the best hat, or says why there's none" with scenarios {
  (command, answer) = each(
    ("mend soup", "Fewest steps under the hat: 6.\n--hat 1:1-3,2:1-3"),
    ("mend salad", "Fewest steps under the hat: 4.\n--hat 4:1-2,5:1-2"),
    ("mend mine", "Fewest steps under the hat: 4.\n--hat 1:1-2,2:1-2"),
    ("mend inspection", "This kitchen needs no hat."),
    ("mend souffle", "No hat can save this dinner."),
    ("mend soup --budget 5", "The best hat is unknown: the search ran out of budget."),
  )

  expect run_main(command, flags) == printed([answer])
}

test "a kitchen that a tool already guards needs no hat" with scenarios {
  expect run_main("mend mine", toast_with_story) == printed(["This kitchen needs no hat."])
}

test "mend gives up on a ring of cooks, whether or not the budget covers its first search"
    with scenarios {
  var ring = "pot turn 0\npot laps 0\nruined if laps = 70\n"
  for cook, turns in [60, 59, 61, 53, 49] {
    ring.add("cook c{cook + 1}\n{"await turn = {cook}\nturn = {(cook + 1) % 5}\n".repeat(turns)}")
    ring.add(if cook == 0 { "laps += 1\ngo to 1\n" } else { "go to 1\n" })
  }

  expect run_main("mend mine --budget {each(40_000, 50_000)}", ring)
    == printed(["The best hat is unknown: the search ran out of budget."])
}
