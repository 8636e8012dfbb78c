// Why trying the queue's best hat first never passes over a smaller one that saves dinner.
part of mend

spec fn leads_to_every_remedy(level: Level, queued: [Hat]) -> Bool {
  every other: Hat {
    if saves_dinner(level, other) {
      any each in queued { other.includes(each) }
    }
  }
}

// A hat that includes the candidate and one of the patches includes one of these.
spec fn stand_in_for(hats: [Hat], candidate: Hat, patches: [Hat]) -> Bool {
  every other: Hat {
    if other.includes(candidate) and other.includes_any(patches) { other.includes_any(hats) }
  }
}

proof fn no_remedy_is_smaller(level: Level, queued: [Hat], best: Hat) {
  require leads_to_every_remedy(level, queued),
    every each in queued { best.steps() <= each.steps() }
  claim every other: Hat {
    if saves_dinner(level, other) { best.steps() <= other.steps() }
  } by {
    if queued.first_where(each => other.includes(each)) is some(part) {
      a_part_has_no_more_steps(other, part)
    }
  }
}

proof fn a_part_has_no_more_steps(whole: Hat, part: Hat) {
  require whole.includes(part)
  claim part.steps() <= whole.steps()
}

proof fn patching_loses_no_remedy(
  level: Level,
  before: [Hat],
  candidate: Hat,
  flaw: Flaw,
  larger: [Hat],
  after: [Hat],
) {
  require larger.size <= 1 << 48, stand_in_for(larger, candidate, flaw.patches)
  require leads_to_every_remedy(level, before), flaw.is_real(level), candidate.includes(flaw.base)
  require every each in before { each == candidate or after.has(each) }
  require every each in larger { after.has(each) }
  claim leads_to_every_remedy(level, after)
}
