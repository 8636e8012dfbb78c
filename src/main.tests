// These tests run the real main on a simulated machine.
import server/scenarios { CommandResult, run_command }

const toast = """
  title: Toast
  pot slices 0
  tool tongs
  ruined at the end if slices < 2: Somebody goes hungry.
  cook Ada Bo
    grab tongs: takes the tongs
    check slices
    slices = seen + 1
    drop tongs
  """

fn with_tool(scene: fn()) {
  scenarios.run(main, autostart: false, files: [("toast", toast), ("bad", "cook Ada\nsulk")], scene)
}

test "solve shows par, and its schedule replays to the same dinner" with scenarios {
  dinner = """
      1 Ada tastes the soup. (sees 0)
      1 Ada finds it bland, and gets the salt.
      ! Ada has to look at a picture of somebody's dog.
      2 Bo tastes the soup. (sees 0)
      2 Bo finds it bland, and gets the salt.
      2 Bo salts it from a great height. (salt is 1)
      1 Ada salts it from a great height. (salt is 2)
    RUINED! The soup is now legally a sea. A gull lands on it.
    That took 1 interruption.

    """
  with_tool(() => {
    solved = run_command("solve soup").stdout
    expect solved.starts_with("Par is 1.") and solved.ends_with("\nSchedule: 112221\n{dinner}")
    expect run_command("replay soup 112221") == CommandResult { stdout: dinner }
  })
}

test "a replay may end well, or not end" with scenarios {
  with_tool(() => {
    expect run_command("replay soup 11122").stdout
      .ends_with("delicious.\nThat took 0 interruptions.\n")
    expect run_command("replay soup 12").stdout.ends_with("cooking.\nThat took 1 interruption.\n")
  })
}

test "solve tells a safe kitchen from one that it gave up on" with scenarios {
  with_tool(() => {
    expect run_command("solve toast").stdout
      == "There's no par: no schedule can ruin this dinner. States searched: 17.\n"
    expect run_command("solve toast --budget 5").stdout
      == "Par is unknown: the search ran out of budget. States searched: 6.\n"
  })
}

test "levels and show describe the puzzles" with scenarios {
  with_tool(() => {
    expect run_command("levels").stdout.lines()[0].words().list()
      == ["soup", "Too", "Many", "Cooks"]
    expect run_command("show toast").stdout.starts_with("""
      Toast

      [slices 0] [tongs: free]
      Ruined if slices < 2 once everyone has finished.

      Cook 1, Ada
        1 grab tongs
      """)
  })
}

fn failed(exit_code: u8, message: Str) -> CommandResult {
  CommandResult { exit_code, stderr: "ruin-dinner: {message}\n" }
}

test "each failure has a message and an exit code" with scenarios {
  with_tool(() => {
    expect run_command("replay toast 12")
      == failed(1, "move 2 can't be made. Bo waits for Ada's tongs.")
    expect run_command("replay soup 3") == failed(1, "move 1 can't be made. There's no cook 3.")
    expect run_command("replay soup 10")
      == failed(2, "a schedule has a digit from 1 to 5 for each move")
    expect run_command("solve gruel") == failed(2, "there's no level or file named gruel")
    expect run_command("show bad") == failed(2, "bad:2: no cook knows how to \"sulk\"")
  })
}

test "a remark after the cooks' names doesn't hire more cooks" with scenarios {
  level = "pot salt 0\nruined at the end if salt = 2\ncook Ada Bo # two cooks\nsalt += 1"
  scenarios.run(main, autostart: false, files: [("pair", level)], () => {
    expect run_command("solve pair") == failed(2, "pair:3: a cook can't be named #")
  })
}

test "a step on a cook's own line isn't thrown away" with scenarios {
  level = "pot salt 0\nruined if salt > 1\ncook Ada: salt += 1\ncook Bo: salt += 1"
  scenarios.run(main, autostart: false, files: [("pair", level)], () => {
    expect run_command("solve pair")
      == failed(2, "pair:3: a cook line can't have anything after a colon")
  })
}
