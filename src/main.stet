// ruin-dinner COMMAND
//
// Reads the command line, finds the level that it names, and runs the command.
import cli
import cores
import io
import screen_io { ScreenIo }
import system
import terminal
import extra/term_ui as ui
import ./app { App }
import ./dinner { ruin_cost }
import ./game { Game }
import ./hat
import ./level { Level, max_cooks }
import ./mend
import ./menu { Course }
import ./narration
import ./notation
import ./parser
import ./printout
import ./search { Budget }
import ./solution { solution_from }
import ./view

// Schedule the cooks so as to ruin dinner in few interruptions. LEVEL is a built-in level's name,
// or else a file. With no command, the game starts at the first level.
data Options {
  budget: Budget = 10_000_000,  // give up on par or the best hat after N kitchen states
  hat: List<Text>,              // for solve and replay, put steps under the hat, as in 1:1-3,2:2-2
  from: List<Text>,             // for solve, carry on from these moves, written as for replay
  command: Command?,
}

type Command =
  | play(level: cli.File?)                   // play, starting at this level
  | levels                                   // list the built-in levels
  | show(level: cli.File)                    // print a level's recipes
  | solve(level: cli.File)                   // find par, and a schedule that makes it
  | replay(level: cli.File, schedule: Text)  // cook a schedule, which has a digit for each move
  | mend(level: cli.File)                    // find the fewest steps under the hat that save dinner

Options is cli.Cli {
  hat as "--hat STRETCHES", from as "--from MOVES", command as "COMMAND"
}

// Each case holds the message for the user.
type Failure = illegal_move(Text) | no_terminal(Text) | bad_input(Text)

// Whatever prints a solution, it ruins dinner in exactly the par that was printed last.
claim before printout.solution(played, shown) {
  last printout.par(report) returned _
    and report.par is :found(par, _)
    and ruin_cost(played, shown.schedule) == par
}

// How long the game has to put the terminal back after a signal such as SIGTERM.
const time_to_stop = 5s

fn main() -> u8 {
  cores.use_huge_pages()  // The search reads its table at random.
  options = cli.read<Options>("ruin-dinner", prints_help: false) catch e {
    if e.reason is not :help { return cli.report(e) }
    print_help(e.help)
    return 0
  }

  run(options) catch failure {
    return match failure {
      :illegal_move(message) | :no_terminal(message) => report_error(1, message)
      :bad_input(message) => report_error(2, message)
    }
  }

  0
}

// std/cli says that any List can be repeated, but --hat and --from are Lists only so that a second
// one can be refused. Its `reject_repeats` would refuse a second --budget too.
fn print_help(lines: [LogLine]) {
  for line in lines { Console.print("{line}".trim_suffix(" (can be repeated)")) }
}

fn run(options: Options) {
  command = options.command else :play(none)
  takes_hat = command is :solve(_) | :replay(_, _)
  stretches = only_value("--hat", options.hat, "solve and replay", takes_hat)
  moves = only_value("--from", options.from, "solve", command is :solve(_))
  match command {
    :play(name) => play(new_app(name, options.budget))
    :levels => print(printout.level_list(menu.courses()))
    :show(name) => print(printout.puzzle(load(name)))
    :solve(name) => {
      mine = replay(load_with_hat(name, stretches), moves else "")
      print(solve(mine, options.budget))
    }
    :replay(name, schedule) =>
      print(printout.dinner(replay(load_with_hat(name, stretches), schedule)))
    :mend(name) => print(printout.remedy(mend.find_remedy(load(name), options.budget)))
  }
}

// Refuses an option that's given twice, or to a command other than the `commands` that it's for.
fn only_value(option: Str, values: [Text], commands: Str, is_allowed: Bool) -> Text? {
  if values.size > 1 { fail Failure.bad_input("{option} can only be given once") }
  value = try values.first()
  if not is_allowed { fail Failure.bad_input("{option} is only for {commands}") }
  value
}

fn new_app(name: cli.File?, budget: Budget) -> App {
  (courses, index) = if name is some(given) { find_course(given) } else { (menu.courses(), 0) }
  App.new(courses, index, budget)
}

fn play(take app: App) {
  (_, received) = terminal.full_screen(time_to_stop, screen => with ScreenIo = screen.io() {
    ui.run(edit app, (edit draft, edit provider) => with ui.View = edit provider {
      view.show(edit draft)
    })
  }) catch e {
    fail Failure.no_terminal("can't use the terminal: {e}")
  }

  if received is some(signal) { Signals.exit_with_signal(signal) }
}

fn solve(mine: Game, budget: Budget) -> Text {
  report = search.find_par(mine.level, budget)
  :found(par, best) = report.par else return printout.par(report)
  printout.par(report) + printout.solution(mine.level, solution_from(mine, par, best, budget))
}

// Returns the menu that has the named level, and its index there. A file is a menu of its own.
fn find_course(name: cli.File) -> (List<Course>, Size) {
  built_in = menu.courses()
  if built_in.find_where(course => course.name == name.text()) is some(index) {
    return (built_in, index)
  }

  ([Course { name: name.text(), level: read_level(name) }], 0)
}

fn read_level(name: cli.File) -> Level {
  source = io.read_text(name.path()) catch e {
    if e.reason is :missing {
      fail Failure.bad_input("there's no level or file named {name.text()}")
    }

    fail Failure.bad_input("{e}")
  }

  parser.parse(source) catch e {
    fail Failure.bad_input("{name.text()}:{e.line}: {e.message}")
  }
}

fn load(name: cli.File) -> Level {
  var (courses, index) = find_course(name)
  courses.swap_remove(index).level
}

fn load_with_hat(name: cli.File, stretches: Text?) -> Level {
  level = load(name)
  text = stretches else return level
  level.with_hat(hat.parse(text, level)) catch e { fail Failure.bad_input("--hat: {e.reason}") }
}

fn replay(level: Level, digits: Str) -> Game {
  schedule = notation.parse_schedule(digits)
    else fail Failure.bad_input("a schedule has a digit from 1 to {max_cooks} for each move")

  Game.replay(level, schedule) catch illegal {
    before = Game.replay(level, schedule[..illegal.number - 1]) catch _ {
      panic("the moves before the first illegal one are legal")
    }

    reason = narration.refusal(before, illegal.cook, illegal.refusal)
    fail Failure.illegal_move("move {illegal.number} can't be made. {reason}")
  }
}

fn print(lines: Str) { Console.print(lines.trim_end()) }

fn report_error(exit_code: u8, message: Str) -> u8 {
  io.report(exit_code, "ruin-dinner: {system.unquoted_line(message)}")
}
