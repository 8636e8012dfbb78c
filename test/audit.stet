// The program only audits small searches. This has the proved audit confirm some large ones: the
// banquet, and one for each of the search's shortcuts.
import /src/layout { Layout, Room }
import /src/level { Level }
import /src/menu
import /src/parser
import /src/search { Budget, Par }

fn confirmed_par(level: Level, budget: Budget = 10_000_000) -> Par {
  report = search.find_par(level, budget)
  check(report.states > search.audit_limit, "{level.title} to be too large for the program's audit")
  check(search.passes_audit(level, report), "the audit to confirm {level.title}")
  report.par
}

fn check(is_so: Bool, what: Str) {
  if not is_so { panic("expected {what}") }
}

const tally = "taste a\na = seen + 1\n"

fn main() {
  courses = menu.courses()
  banquet = courses.first_where(course => course.name == "banquet") else panic("it's built in")
  check(confirmed_par(banquet.level) is :found(5, _), "a par of 5 for the banquet")
  check(confirmed_par(banquet.level, 500_000) == :unknown(3), "a floor of 3 for the banquet")

  // Cooks who share a recipe are searched as one.
  team = "pot a 0\ncook Ada Bo Cy Di\n{tally.repeat(3)}"
  lossy = parser.parse("title: lossy\n{team}ruined at the end if a < 3")
  check(confirmed_par(lossy) is :found(4, _), "a par of 4 for the team")
  safe = parser.parse("title: safe\n{team}ruined at the end if a < 2")
  check(confirmed_par(safe) == :safe, "the team never to end on 1")

  // The search has to start again, with more bits for a pot.
  growing = parser.parse("""
    title: growing
    pot a 0
    pot b 0
    ruined at the end if b = 100 and a = 250
    cook Ada Bo Cy
      taste b
      taste a
      b = seen
      a += 25
      a += 25
      if seen = 255 go to 1
    cook Di Ed
      taste a
      a += 25
      b = seen
      a += 25
      if seen = 255 go to 1
    """)

  check(Layout.new(growing, Room {}).pots[0].largest() < 250, "the first layout to be too small")
  check(confirmed_par(growing) is :found(1, _), "a par of 1 once the pot has grown")
}
