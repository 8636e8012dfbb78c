title: Eight Dumplings
story: Ada and Bo each steam four dumplings, and count them on the chalkboard. The chef knows about
story: lost updates by now, and says that the worst the board could show is four.
lesson: Races are worse than they look. However many times two cooks each add one, the total can be
lesson: as low as two.

pot count 0
ruined at the end if count < 3: The chef crams in six more. The steamer burns dry and takes off.

cook Ada Bo
  check count: folds a dumpling and reads the board
  count = seen + 1: chalks it up
  check count: folds a neater one and reads the board
  count = seen + 1: chalks it up
  check count: folds one like a swan and reads the board
  count = seen + 1: chalks it up
  check count: folds one like a sock and reads the board
  count = seen + 1: chalks it up anyway
