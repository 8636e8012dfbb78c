title: Perfectly Safe Hollandaise
story: Nobody may touch the sauce without holding the whisk, so the chef has declared it thread
story: safe. It needs warming once. It would survive twice.
lesson: Atomicity. A lock around each step doesn't protect a decision that spans two of them.

pot heat 0
tool whisk
ruined if heat > 2: The hollandaise curdles, in full compliance with the locking policy.

cook Ada Bo Cy
  grab whisk: signs out the whisk
  check heat: dips a knuckle in the sauce
  drop whisk: returns the whisk, so as not to hog it
  if seen > 0 stop: is content | decides that it's cold
  grab whisk: signs out the whisk again
  heat += 1: turns up the flame
  drop whisk: returns the whisk
