title: The Last Ladle
story: Ada makes two helpings of gravy. Bo and Cy each wait until there's some in the pan, and take
story: just one. There's enough for both, so how could the pan go below empty?
lesson: Stale wakeup. What you waited for may be gone by the time you hold the lock, so test it
lesson: again once you do.

pot gravy 0
tool ladle

cook Ada
  gravy += 1: makes some gravy
  grab ladle: takes the ladle
  gravy += 1: stretches it with tap water
  drop ladle: licks the ladle and puts it back
cook Bo Cy
  await gravy > 0: smells gravy
  grab ladle: takes the ladle
  gravy -= 1: scoops without looking
  drop ladle: puts the ladle back
