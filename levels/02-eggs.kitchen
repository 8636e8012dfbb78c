title: Counting Eggs
story: Each cook cracks two eggs, and keeps the tally on a chalkboard. The chef will top the custard
story: up to four eggs by whatever the board says. One spare egg would do no harm.
lesson: Lost update. Reading a number and writing it back are two steps, and whatever is written
lesson: between them is wiped out.

pot tally 0
ruined at the end if tally < 3: The chef adds two more eggs. The custard curdles into breakfast.

cook Ada Bo
  check tally: cracks an egg and reads the board
  tally = seen + 1: chalks up one more
  check tally: cracks another, one-handed, and reads the board
  tally = seen + 1: chalks it up with a flourish
