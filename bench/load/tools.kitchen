# Pots under three tools, with waits and retry loops.
pot stock 2
pot plates 0
pot orders 0
tool ladle
tool pan
tool whisk
ruined at the end if plates = 2 and orders = 1
cook Ada
  await stock > 0
  grab ladle
  check stock
  if seen > 0 go to 7
  drop ladle
  go to 1
  stock = seen - 1
  drop ladle
  grab pan
  check plates
  plates = seen + 1
  drop pan
  check orders
  orders = seen + 1
  grab ladle
  stock += 1
  drop ladle
  if seen < 2 go to 1
cook Bo
  await stock > 0
  grab ladle
  check stock
  if seen > 0 go to 7
  drop ladle
  go to 1
  stock = seen - 1
  drop ladle
  grab pan
  check plates
  plates = seen + 2
  drop pan
  check orders
  orders = seen + 1
  grab ladle
  stock += 1
  drop ladle
  if seen < 1 go to 1
cook Cy
  await stock > 0
  grab ladle
  check stock
  if seen > 0 go to 7
  drop ladle
  go to 1
  stock = seen - 1
  drop ladle
  grab whisk
  check plates
  plates = seen + 2
  drop whisk
  check orders
  orders = seen + 1
  grab ladle
  stock += 1
  drop ladle
  if seen < 2 go to 1
cook Di
  await stock > 0
  grab ladle
  check stock
  if seen > 0 go to 7
  drop ladle
  go to 1
  stock = seen - 1
  drop ladle
  grab whisk
  check plates
  plates = seen + 1
  drop whisk
  check orders
  orders = seen + 1
  grab ladle
  stock += 1
  drop ladle
  if seen < 1 go to 1
