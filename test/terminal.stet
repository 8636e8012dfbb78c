// Ruins the soup, mends it and asks for the banquet's solution in the built program, PROGRAM, on a
// terminal of its own.
import exec
import net
import settings
import tasks
import extra/tui

// A search of the banquet takes under a second, but ten times as long in the unoptimized build that
// scripts get without --thorough. This is large.sh's limit for one.
const search_limit = 30s

// Plays the program's output on `screen`, which is a terminal emulator, until that shows `text`.
fn wait_for(terminal: net.Conn, edit screen: tui.Pane, text: Str, limit: Duration = 10s) {
  while not screen.frame(0).text().contains(text) {
    output = tasks.limit_waits(limit, () => terminal.next()) catch _ { none }
    _ = screen.push(output else panic("it didn't show {text}, but {screen.frame(0).text()}"))
  }
}

fn main() {
  program = settings.program("PROGRAM") else panic("PROGRAM isn't set")
  options = exec.Start {
    input: :terminal,
    output: :terminal,
    rows: 24,
    columns: 80,
    input_permit: exec.any_input(),
  }

  :started(child) = exec.start(program, options) else panic("it didn't start")
  terminal = Exec.stream(child, :input) else panic("it has no terminal")
  var screen = tui.Pane.new(80, 24, 0)
  wait_for(terminal, edit screen, "Par: 1")
  terminal.add("122211".bytes)
  wait_for(terminal, edit screen, "that's par")
  terminal.add("h \u{1b}[B\u{1b}[B 2 \u{1b}[B\u{1b}[B \r".bytes)
  wait_for(terminal, edit screen, "mended, with 6 steps under the hat. That's the fewest.")
  terminal.add("pp".bytes)
  wait_for(terminal, edit screen, "Par: 5", search_limit)
  terminal.add("11422223s".bytes)
  wait_for(terminal, edit screen, "The solution: move 9 of 28.", search_limit)
  terminal.add("s".repeat(19).bytes)
  wait_for(terminal, edit screen, "That took 5 interruptions, and that's par.")
  terminal.add("r4s".bytes)
  wait_for(terminal, edit screen, "Starting over.", search_limit)
  terminal.add("q".bytes)

  // Read to the end, since it can't end while the terminal's buffer is full.
  while tasks.limit_waits(10s, () => terminal.next()) is not none {}
  if not exec.wait_for_end(child) is :exited(0) { panic("it didn't end cleanly") }
}
