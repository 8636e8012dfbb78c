title: After You
story: There's room for one pan over the flame. Ada and Bo have no lock, but they have manners: put
story: up a hand, and if it isn't your turn, wait for the other hand to drop before you take the turn.
lesson: Homemade locks. This one is Hyman's, and was published in 1966 before anyone saw the hole.

pot ada 0
pot bo 0
pot turn 1
pot pans 0
ruined if pans > 1: Two flambes meet. Dinner burns, and so do four eyebrows.

cook Ada
  ada = 1: puts up her hand
  check turn: checks whose turn it is
  if seen = 1 go to 7: sees that it's hers | sees that it's Bo's
  await bo = 0: notes that Bo's hand is down
  turn = 1: awards herself the turn
  go to 2: goes back to make quite sure
  pans += 1: sets fire to some bananas
  pans -= 1: takes a bow
  ada = 0: lowers her hand
cook Bo
  bo = 1: puts up his hand
  check turn: checks whose turn it is
  if seen = 2 go to 7: sees that it's his | sees that it's Ada's
  await ada = 0: notes that Ada's hand is down
  turn = 2: awards himself the turn
  go to 2: goes back to make quite sure
  pans += 1: sets fire to some crepes
  pans -= 1: takes a bow
  bo = 0: lowers his hand
