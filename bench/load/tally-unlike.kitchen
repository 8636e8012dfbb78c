# Lost updates, by cooks who each add a different amount.
pot tally 0
ruined at the end if tally < 3
cook Ada
  check tally
  tally = seen + 1
  check tally
  tally = seen + 1
  check tally
  tally = seen + 1
  check tally
  tally = seen + 1
  check tally
  tally = seen + 1
cook Bo
  check tally
  tally = seen + 2
  check tally
  tally = seen + 2
  check tally
  tally = seen + 2
  check tally
  tally = seen + 2
  check tally
  tally = seen + 2
cook Cy
  check tally
  tally = seen + 3
  check tally
  tally = seen + 3
  check tally
  tally = seen + 3
  check tally
  tally = seen + 3
  check tally
  tally = seen + 3
