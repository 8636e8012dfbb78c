title: Nobody Touched the Jug
story: Ada sniffs the cream before she pours it. To be sure that nobody has meddled since, she holds
story: the jug and checks that it still has three cups in it.
lesson: The ABA problem. A value that looks the same may have changed, and changed back.

pot cups 3
pot sour 0
pot pouring 0
tool jug
ruined if pouring = 1 and sour = 1: The bisque curdles so fast that it makes a noise.

cook Ada
  taste sour: sniffs the jug
  if seen > 0 stop: recoils, and serves the bisque plain | smells only cream
  grab jug: picks up the jug
  check cups: checks the level
  if seen != 3 go to 8: suspects foul play | is sure that nobody has touched it
  pouring = 1: tips it into the bisque
  pouring = 0: finishes with a little swirl
  drop jug: puts the jug down
cook Bo
  grab jug: borrows the jug
  cups = 0: makes himself an enormous coffee
  drop jug: puts it back empty
cook Cy
  await cups = 0: spots a nice empty jug
  grab jug: takes it
  sour = 1: finds a home for the spare vinegar
  cups = 3: fills it to the line
  drop jug: leaves it just where it was
