# This uses up the budget, and its values take more than 64 bits.
pot a 0
pot b 0
pot c 0
pot d 0
ruined at the end if a = 250
cook Ada
  taste a
  b = seen + 1
  taste c
  d = seen + 1
  taste b
  c = seen + 2
  taste d
  a = seen + 1
  taste a
  b = seen + 1
  taste c
  d = seen + 1
  taste b
  c = seen + 2
  taste d
  a = seen + 1
cook Bo
  taste a
  b = seen + 2
  taste c
  d = seen + 1
  taste b
  c = seen + 2
  taste d
  a = seen + 1
  taste a
  b = seen + 2
  taste c
  d = seen + 1
  taste b
  c = seen + 2
  taste d
  a = seen + 1
cook Cy
  taste a
  b = seen + 3
  taste c
  d = seen + 1
  taste b
  c = seen + 2
  taste d
  a = seen + 1
  taste a
  b = seen + 3
  taste c
  d = seen + 1
  taste b
  c = seen + 2
  taste d
  a = seen + 1
cook Di
  taste a
  b = seen + 4
  taste c
  d = seen + 1
  taste b
  c = seen + 2
  taste d
  a = seen + 1
  taste a
  b = seen + 4
  taste c
  d = seen + 1
  taste b
  c = seen + 2
  taste d
  a = seen + 1
cook Ed
  taste a
  b = seen + 5
  taste c
  d = seen + 1
  taste b
  c = seen + 2
  taste d
  a = seen + 1
  taste a
  b = seen + 5
  taste c
  d = seen + 1
  taste b
  c = seen + 2
  taste d
  a = seen + 1
