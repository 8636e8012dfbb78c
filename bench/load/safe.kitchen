# Every state has to be searched.
pot heat 0
ruined if heat > 150
cook Ada
  heat += 1
  heat += 1
  heat += 1
  heat += 1
  heat += 1
  heat += 1
  heat += 1
  heat += 1
  heat += 1
  heat += 1
  heat -= 1
  heat -= 1
  heat -= 1
  heat -= 1
  heat -= 1
  heat -= 1
  heat -= 1
  heat -= 1
  heat -= 1
  heat -= 1
cook Bo
  heat += 2
  heat += 2
  heat += 2
  heat += 2
  heat += 2
  heat += 2
  heat += 2
  heat += 2
  heat += 2
  heat += 2
  heat -= 2
  heat -= 2
  heat -= 2
  heat -= 2
  heat -= 2
  heat -= 2
  heat -= 2
  heat -= 2
  heat -= 2
  heat -= 2
cook Cy
  heat += 3
  heat += 3
  heat += 3
  heat += 3
  heat += 3
  heat += 3
  heat += 3
  heat += 3
  heat += 3
  heat += 3
  heat -= 3
  heat -= 3
  heat -= 3
  heat -= 3
  heat -= 3
  heat -= 3
  heat -= 3
  heat -= 3
  heat -= 3
  heat -= 3
cook Di
  heat += 4
  heat += 4
  heat += 4
  heat += 4
  heat += 4
  heat += 4
  heat += 4
  heat += 4
  heat += 4
  heat += 4
  heat -= 4
  heat -= 4
  heat -= 4
  heat -= 4
  heat -= 4
  heat -= 4
  heat -= 4
  heat -= 4
  heat -= 4
  heat -= 4
cook Ed
  heat += 5
  heat += 5
  heat += 5
  heat += 5
  heat += 5
  heat += 5
  heat += 5
  heat += 5
  heat += 5
  heat += 5
  heat -= 5
  heat -= 5
  heat -= 5
  heat -= 5
  heat -= 5
  heat -= 5
  heat -= 5
  heat -= 5
  heat -= 5
  heat -= 5
