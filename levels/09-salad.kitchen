title: The Philosophers Do the Catering
story: Five philosophers stand round a salad, with one utensil between each pair. It takes two to
story: toss it. Getting them all stuck is easy, but can you do it cheaply?
lesson: Circular wait. Once one cook is held up, each of the others can block in turn with no help.

tool fork
tool spoon
tool tongs
tool ladle
tool spork

cook Plato
  grab fork: contemplates the fork, and takes it
  grab spoon: takes the spoon and tosses a mere shadow of the ideal salad
  drop spoon: renounces the spoon
  drop fork: lets go of the fork
cook Hume
  grab spoon: contemplates the spoon, and takes it
  grab tongs: takes the tongs and tosses it, but denies causing anything
  drop tongs: renounces the tongs
  drop spoon: lets go of the spoon
cook Kant
  grab tongs: contemplates the tongs, and takes it
  grab ladle: takes the ladle and tosses as he would have everyone toss
  drop ladle: renounces the ladle
  drop tongs: lets go of the tongs
cook Zeno
  grab ladle: contemplates the ladle, and takes it
  grab spork: takes the spork and tosses half of it, then half of the rest
  drop spork: renounces the spork
  drop ladle: lets go of the ladle
cook Arendt
  grab spork: contemplates the spork, and takes it
  grab fork: takes the fork and tosses it, and finds it banal
  drop fork: renounces the fork
  drop spork: lets go of the spork
