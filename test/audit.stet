// The program only audits small searches. This has the proved audit confirm some large ones: the
// banquet, from its start and partway through, one for each of the search's shortcuts, and some
// with a hat.
import /src/game { Game }
import /src/hat
import /src/layout { Layout, Room }
import /src/level { Level }
import /src/mend
import /src/menu
import /src/parser
import /src/search { Budget, Par }

fn confirmed_par(level: Level, budget: Budget = 10_000_000) -> Par {
  report = search.find_par(level, budget)
  check(report.states > search.audit_limit, "{level.title} to be too large for the program's audit")
  check(search.passes_audit(Game.new(level), report), "the audit to confirm {level.title}")
  report.par
}

fn check(is_so: Bool, what: Str) {
  if not is_so { panic("expected {what}") }
}

const tally = "taste a\na = seen + 1\n"

fn main() {
  courses = menu.courses()
  banquet = courses.first_where(course => course.name == "banquet") else panic("it's built in")
  check(confirmed_par(banquet.level) is :found(5, _), "a par of 5 for the banquet")
  check(confirmed_par(banquet.level, 500_000) == :unknown(3), "a floor of 3 for the banquet")
  mine = Game.replay(banquet.level, [1, 0])
  report = search.find_cheapest(mine, 10_000_000)
  check(report.par is :found(6, _) and report.states > search.audit_limit, "a large search, to 6")
  check(search.passes_audit(mine, report), "the audit to confirm the search from partway through")

  // Cooks who share a recipe are searched as one.
  team = "pot a 0\ncook Ada Bo Cy Di\n{tally.repeat(3)}"
  lossy = parser.parse("title: lossy\n{team}ruined at the end if a < 3")
  check(confirmed_par(lossy) is :found(4, _), "a par of 4 for the team")
  safe = parser.parse("title: safe\n{team}ruined at the end if a < 2")
  check(confirmed_par(safe) == :safe, "the team never to end on 1")

  // The search has to start again, with more bits for a pot.
  growing = parser.parse("""
    title: growing
    pot a 0
    pot b 0
    ruined at the end if b = 100 and a = 250
    cook Ada Bo Cy
      taste b
      taste a
      b = seen
      a += 25
      a += 25
      if seen = 255 go to 1
    cook Di Ed
      taste a
      a += 25
      b = seen
      a += 25
      if seen = 255 go to 1
    """)

  check(Layout.new(growing, Room {}).pots[0].largest() < 250, "the first layout to be too small")
  check(confirmed_par(growing) is :found(1, _), "a par of 1 once the pot has grown")

  // A hat that covers only part of the team's work still leaves it to be ruined.
  partly = lossy.with_hat(hat.parse("1:1-2,2:1-2,3:5-6", lossy))
  check(confirmed_par(partly) is :found(4, _), "a par of 4 for the team with a hat")

  // Each cook spins while another is at the stove, and two at the stove would spin forever.
  spinning = parser.parse("""
    title: spinning
    pot stove 0
    pot a 0
    cook Ada Bo Cy Di
      stove += 1
      check stove
      if seen > 1 go to 2
      stove -= 1
      taste a
      a = seen + 1
      taste a
    """)

  :best(best) = mend.find_remedy(spinning, 10_000_000) else panic("expected a hat for the stove")
  check(confirmed_par(spinning.with_hat(best)) == :safe, "the best hat to save the spinning cooks")
}
