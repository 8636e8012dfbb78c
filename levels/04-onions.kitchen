title: The Knife and the Board
story: After the trouble with the soup, the kitchen has bought locks. A cook who grabs a tool keeps
story: it until it's dropped, and anyone else who wants it waits. Get everybody stuck.
lesson: Lock order. Two cooks who take the same locks in opposite orders can wait for each other
lesson: forever.

pot onions 0
tool knife
tool board

cook Ada
  grab knife: takes the good knife
  grab board: takes the board
  onions += 1: dices an onion, weeping
  drop board: wipes the board
  drop knife: hangs up the knife
cook Bo
  grab board: takes the board
  grab knife: takes the good knife
  onions += 1: dices an onion, and blames hay fever
  drop knife: hangs up the knife
  drop board: wipes the board, mostly
