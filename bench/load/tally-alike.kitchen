# Lost updates, by cooks who share a recipe.
pot tally 0
ruined at the end if tally < 3
cook Ada Bo Cy Di
  check tally
  tally = seen + 1
  check tally
  tally = seen + 1
  check tally
  tally = seen + 1
  check tally
  tally = seen + 1
