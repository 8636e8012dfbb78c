title: The Inspector Calls
story: It's the soup again, but now a cook holds on to the only spoon from the tasting until after
story: the salting. Do your worst.
lesson: This is the cure. One lock covers both the check and the act, and the search has tried every
lesson: schedule to be sure.

pot salt 0
tool spoon
ruined if salt > 1: The soup is a sea again.
ruined at the end if salt = 0: The soup tastes of warm.

cook Ada Bo Cy
  grab spoon: takes the spoon
  taste salt: tastes the soup
  if seen > 0 go to 5: finds it perfect | finds it bland, and keeps a firm grip on the spoon
  salt += 1: salts it
  drop spoon: puts the spoon back, smugly
