// What the commands other than `play` print.
import unicode
import ./game { Game }
import ./level { Level }
import ./mend { Remedy }
import ./menu { Course }
import ./narration
import ./notation
import ./search { Report }
import ./solution { Solution }

pub fn level_list(courses: [Course]) -> Text {
  unicode.format_table(courses.map(course => [course.name, course.level.title]), [:left, :left])
}

pub fn puzzle(level: Level) -> Text {
  var out = ""
  for paragraph in [level.title, level.story] {
    if not paragraph.is_empty() { out.add("{paragraph}\n\n") }
  }

  out.add("{narration.counter(Game.new(level))}\n")
  for rule in level.rules { out.add("{narration.goal(rule)}\n") }
  for cook, recipe in level.recipes {
    out.add("\nCook {cook + 1}, {recipe.cook}\n")
    for index, step in recipe.steps { out.add("{"{index + 1}".pad_start(3)} {step.text}\n") }
  }

  out
}

pub fn dinner(game: Game) -> Text {
  var out = ""
  for line in narration.story(game) {
    out.add(
      if line.is_interruption { "  ! {line.text}\n" } else { "  {line.cook + 1} {line.text}\n" }
    )
  }

  out.add("{narration.ending(game) else "Dinner is still cooking."}\n")
  out.add("That took {narration.interruptions(game.interruptions)}.\n")
  out
}

pub fn par(report: Report) -> Text {
  "{narration.par(report.par)} States searched: {report.states.with_commas()}.\n"
}

pub fn solution(level: Level, shown: Solution) -> Text {
  game = Game.replay(level, shown.schedule) catch _ {
    panic("the search has replayed this already")
  }

  warning = if shown.starts_over { "{narration.starting_over}\n" } else { "" }
  "{warning}Schedule: {notation.schedule_text(shown.schedule)}\n{dinner(game)}"
}

pub fn remedy(found: Remedy) -> Text {
  match found {
    :best(hat) if hat.is_empty() => "This kitchen needs no hat."
    :best(hat) => "Fewest steps under the hat: {hat.steps()}.\n--hat {hat.text()}"
    :hopeless => "No hat can save this dinner."
    :unknown => "The best hat is unknown: the search ran out of budget."
  }
}
