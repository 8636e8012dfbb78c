# Ruin Dinner in Few Interruptions

This is a terminal puzzle for people who are learning about race conditions. Several cooks share a
kitchen, and each follows a recipe. You decide who makes the next step, and you want dinner to burn,
curdle or deadlock.

Switching away from a cook who could carry on costs an *interruption*, and other switches are free.
*Par* is the fewest interruptions that will ruin dinner. The program finds it by searching every
schedule with none, then one, then two. You can also mend the kitchen with a lock, which is a
chef's *hat*, and have the search attack that.

## A ruined dinner
Build the program with `stet build -o tmp/ruin-dinner`. In the first level, two cooks each taste the
soup, and salt it if it's bland. `solve` finds par, and tells the story of a dinner that makes it:

    $ tmp/ruin-dinner solve soup
    Par is 1. States searched: 20.
    Schedule: 112221
      1 Ada tastes the soup. (sees 0)
      1 Ada finds it bland, and gets the salt.
      ! Ada has to look at a picture of somebody's dog.
      2 Bo tastes the soup. (sees 0)
      2 Bo finds it bland, and gets the salt.
      2 Bo salts it from a great height. (salt is 1)
      1 Ada salts it from a great height. (salt is 2)
    RUINED! The soup is now legally a sea. A gull lands on it.
    That took 1 interruption.

A *schedule* has a digit for each move, which says whose step it is. Here Ada is interrupted after
she has decided to salt the soup, so Bo finds it bland too. A *state* is one way that the kitchen
can be, with its pots, its tools and each cook's progress.

These are the other ways to run it. Wherever a level is named, a file of your own will do too.

| Command | What it does |
|-|-|
| `tmp/ruin-dinner` | Starts the game at the first of its twelve levels |
| `tmp/ruin-dinner play salad` | Starts the game at another level |
| `tmp/ruin-dinner levels` | Lists the built-in levels |
| `tmp/ruin-dinner show soup` | Prints a level's story, rules and recipes |
| `tmp/ruin-dinner replay soup 122211` | Tells the story of your own schedule |
| `tmp/ruin-dinner solve soup --from 21` | Finds a solution that begins with your moves |
| `tmp/ruin-dinner mend soup` | Finds the fewest steps that have to be under the hat |

## Playing
In the game, `1` to `5` move a cook, `u` undoes a move, `r` restarts, `s` plays the solution's next
move, `h` fits the hat, `n` and `p` change level, and `q` quits. The built-in levels fit a terminal
of 80 by 24. One of your own may need a larger one, and `show` prints its story, rules and recipes
in full.

When room is short the story gives way, and then the rules, from the last, and one line says that
`show` has the rest. So they never hide the pots, a cook's next step and status, the latest move,
the ending and score, or the keys. A lesson that still doesn't fit ends in an ellipsis, and so does
a step that's too wide. An ending is never shortened, so one of more than a dozen rows may need a
taller terminal. A long recipe follows its cook, but you can't scroll anything.

## Carrying on from your moves
A *way on* is a schedule that begins with your moves and goes on to ruin dinner at exactly par.
`--from` gives `solve` your moves, written as for `replay`, and it shows a way on if there is one.
Moves that ruined dinner at par need nothing added. The story and the last line cover the whole
dinner. It works with `--hat` and `--budget`.

    $ tmp/ruin-dinner solve soup --from 21 | head -n 2
    Par is 1. States searched: 20.
    Schedule: 211122
    $ tmp/ruin-dinner solve soup --from 121 | head -n 3
    Par is 1. States searched: 20.
    Starting over.
    Schedule: 112221

If there's no way on, it says `Starting over.` and gives par's solution, even if your moves have
already ruined dinner over par. In the game, `s` does the same with the moves that you've made, one
move for each press.

## Mending the soup
There's one chef's hat, and each cook may have one stretch of steps under it. A cook can't make such
a step while another wears the hat. That's a wait, so switching away is free. Making such a step
puts the hat on, and it comes off in the same move unless the cook's next step is under it too.

`--hat` gives `solve` or `replay` a stretch for each cook that it names, so `1:2-3` is cook 1's
steps 2 to 3. If only the deciding and the salting are under the hat, both cooks can still taste
first. With the tasting too, they can't:

    $ tmp/ruin-dinner solve soup --hat 1:2-3,2:2-3 | head -n 1
    Par is 1. States searched: 19.
    $ tmp/ruin-dinner solve soup --hat 1:1-3,2:1-3
    There's no par: no schedule can ruin this dinner. States searched: 11.
    $ tmp/ruin-dinner mend soup
    Fewest steps under the hat: 6.
    --hat 1:1-3,2:1-3

`mend` may also say that the kitchen needs no hat, that no hat can save it, or that the best hat is
unknown, as the banquet's is. Ties go by cook 1's stretch, then cook 2's, and so on: having none
wins, then the lower first step, then the lower last.

In the game, press `h`. A number chooses a cook, up and down move the `*`, space stretches that
cook's hat as far as the `*`, and `c` clears it. Enter accepts and restarts the level, and Esc or
`h` cancels. So for the soup, press `h`, then `1`, space, down, down and space, then the same with
`2`, and then Enter. Steps under the hat are marked `^`. If no schedule can ruin dinner, the screen
says that the kitchen is mended, and how your count of steps compares with the fewest.

A hat can cause a deadlock of its own. A wait for it counts toward one only if its wearer, moving
alone, would never take it off. Going round in circles is judged as if there were no hat.

## The budget
A search gives up after 10 million states, unless `--budget` says otherwise. It then says that par
is unknown, and how many interruptions it has ruled out. That isn't the same as "no par", which
means that it tried every schedule and none ruins dinner.

    $ tmp/ruin-dinner solve banquet --budget 500000
    Par is unknown: the search ran out of budget. It isn't below 3. States searched: 500,001.

The banquet is the largest built-in level. Its 5.6 million states take about 0.1 seconds on four
cores, or 0.25 on one, and 135 MB. `STET_CORES=1` keeps the program to one core. The budget counts
states, and limits neither time nor memory, so a large one can ask for more than the machine has. In
the game, every key waits while par, a way on or the best hat is being found, even `q` and Ctrl-C.

Looking for a way on has a budget of its own, as large as par's, and the solution starts over if
that runs out. On the banquet, a press of `s` that has to search takes under a second.

One budget covers all of `mend`'s work, so a small one means a short wait, and the default takes a
few seconds at most on ordinary levels. A state costs `mend` what it costs `solve`, which is more on
a level with thousands of rules or very long idle loops.

## Writing a level
Name a file in place of a built-in level. The files in levels/ are more examples.

    title: Toast
    story: Two cooks, one count of slices.
    lesson: This is shown once dinner is ruined.
    pot slices 0
    ruined at the end if slices < 2: Somebody makes more, and it burns.

    cook Ada Bo
      check slices: counts the toast
      slices = seen + 1: makes it one more

A level has up to 5 cooks, 8 pots, 8 tools (`tool knife`) and 255 steps in a recipe. Declare pots
and tools before you use them. `ruined if …` is tested at the start and after every move, and
`ruined at the end if …` when every cook has finished. A condition uses `=`, `!=`, `<` or `>`, and a
rule can join several with `and`. A line that begins with `#` is a comment.

`cook Ada Bo` is two cooks who share a recipe. Any Unicode white space separates words or indents a
line, as a plain space does, and only LF or CR LF ends one. A comment needs a line of its own.

A name is one word other than `and`, with something visible in it. Letters and digits of any script,
accents and emoji are all allowed. It may have `_` in it, and `-`, `'` or `’` after its first
character, but no other ASCII symbol and no other punctuation of any script, such as `，`, `—` or `・`.

That rule goes by Unicode's categories, and not by how a line looks. What Unicode calls a symbol,
such as `→` or `＋`, passes for a name, so `cook Ada ＋ Bo` is three cooks. A zero-width space isn't
white space, so it doesn't separate two names. `show` lists the cooks that a level really has.

| Step | What the cook does |
|-|-|
| `taste salt`, `check salt` | Remembers what the pot holds, as `seen` |
| `salt += 1`, `salt -= 1`, `salt = 3` | Changes the pot in one move |
| `salt = seen`, `salt = seen + 1`, `salt = seen - 1` | Overwrites it from memory |
| `grab knife`, `drop knife` | Waits for a tool and takes it, or puts it back |
| `await salt > 0` | Waits until that's so |
| `need salt > 0` | Ruins dinner unless that's so |
| `go to 2`, `stop`, `if seen > 0 go to 2`, `if seen > 0 stop` | Jumps to a step, or finishes |

A step's or a rule's narration follows a colon. Pots, tools and cooks have none. For an `if` or a
`need`, write `when it's so | when it isn't`. With no `|`, the narration is for when it's so, and
when it isn't, the step is told as one with no narration is, as in `Bo: need eggs > 0`.

Dinner is also ruined by a deadlock, by a pot that would go outside 0 to 255, and by dropping a tool
that the cook doesn't hold.

It's a deadlock when somebody has work left, and every such cook either can't move or is *going
round in circles*. That means that, moving alone from here, the cook would go on forever without
changing what any pot holds, and without grabbing or dropping a tool. Writing the amount that a pot
already holds changes nothing. A loop that keeps changing a pot or handling a tool is no disaster,
so a kitchen may be called safe though its dinner is never served. While dinner is cooking, a cook
who's going round in circles can still be moved, and switching away still costs an interruption.

## What's proved, and what's only tested
In short, the rules of play are proved, and every solution is replayed before you see it. That
nothing beats par is confirmed by a proved check on a small search, and only tested on a large one.

The proofs are about the rules as src/rules.stet and src/dinner.stet write them down. They start
from a level that has been read, and stop short of the words on the screen.

"Safe", "mended" and "saves dinner" all mean that no schedule ruins dinner. They don't promise that
it gets served: a cook who keeps changing a pot or handling a tool can hold the others up forever.

**Proved, for every level and hat, of a player's moves and a replay's:**
- Who can move, what each step does and what counts as a disaster all follow the rules. That
  includes going round in circles, however long the circle.
- After a deadlock, no schedule of any length could have got dinner served.
- A move costs one interruption if the cook who moved last is somebody else and can still move, and
  otherwise nothing.
- A move is accepted exactly when dinner is still cooking and that cook can move. One that's refused
  changes nothing.
- Two cooks never hold the same tool.
- Two cooks never wear the hat, and nobody makes a step under it while another wears it.
- A step never changes where another cook is, or what that cook remembers, holds or wears.
- A level and a schedule always give the same dinner, whether it was played, replayed or undone to.
- The game's par is right for the level that's open and its hat, as far as the checks below go.
- If there's a par, pressing `s` again and again plays one schedule to its end, a move at a time. If
  your moves are the start of par's solution, it's that one.
- That schedule, and the one that `solve` prints, ruin dinner in exactly par interruptions, whatever
  moves you've made. That's because every search's schedule is checked by a replay, as below.
- `s` never changes or drops a move unless its notice begins with "Starting over."

**Proved of `mend`, for every level and budget,** even if the fast search were wrong:
- Every hat of fewer steps than the one that it gives can be ruined by some schedule.
- If it says that no hat can save a dinner, then every hat can be ruined.

It isn't proved that its own hat saves dinner. Like any safe kitchen, that's audited on a small
search and only tested on a large one.

**Checked as the program runs,** which panics sooner than give an answer that fails:
- Every solution is replayed, and has to ruin dinner in exactly par interruptions. A way on also has
  to begin with your moves. `mend` replays the schedules that it uses, too.
- On every search, a kitchen is called safe only if its count of states is within the budget, and
  par is called unknown only if the count is past it. The counting itself is only tested.
- A search of up to 10,000 states, as on every built-in level but the banquet, has to be confirmed
  by the *audit*, which is a second and slower search. Of `mend`'s searches, only the one that finds
  its hat safe is audited. It's proved that if the audit agrees, then no schedule of any length:
  - beats par, or the *floor* of an unknown par, which is the N in "It isn't below N"
  - ruins a kitchen that's called safe or mended
  - ruins dinner from your moves more cheaply than the search for a way on says, or at all if it
    says that none does

**Only tested,** and not proved:
- On a search of more than 10,000 states, no schedule beats par or the floor, none ruins a safe or
  mended kitchen, and no way on is missed. The tests have the audit confirm the banquet's par and
  seven other large answers, and have more that were worked out by hand.
- A search ends, passes the checks above, and rules out all that its budget allows. On tiny
  kitchens, the tests compare par, the floor, the way on and the audit with trying every
  interleaving on a separate model of the game.
- `solve` and `s` carry on whenever the search finds a way on, and `s` looks afresh after you undo a
  move of your own.
- `mend` counts a hat's steps and breaks ties as described, and reaches an answer. On small kitchens
  and the built-in ones but the banquet, the tests compare it with trying every hat on the model.
- One budget covers all of `mend`'s work. The tests compare its time with the budget on levels with
  long recipes, long schedules, many rules or much prose.
- Following a cook, to see whether it goes round in circles or keeps the hat, comes to an end.
- Millions of states take only seconds, with loops, a hat or neither.
- Levels, `--hat` and `--from` are read correctly, and each key does what it should. The scores, the
  narration, what `solve` prints and the screen are right.

## For programmers
A change has to pass `stet prove --thorough` and `stet test --thorough --scripts`. NOTES.md has the
rules that it must keep. To read a file without its proofs, run `stet doc src/search.stet --code`.

src/search.stet checks the answers of the fast search, which is in src/packed_search.stet, and the
audit is in src/audit.stet. src/solution.stet chooses between a way on and starting over. A player's
moves are made by src/kitchen.stet, where a step is proved to allocate no memory.

### How the search is fast
- It packs a kitchen into one 64-bit word if it can, and otherwise two or four (src/layout.stet). A
  search then needs roughly 25, 50 or 100 bytes for each state.
- It makes moves a block at a time in vector loops (src/machine/vector_loops.stet), and on all
  cores, in an order that doesn't depend on how many there are (src/explorer.stet).
- It keeps one byte for each move, and works the schedule out by counting (src/trail.stet).
- Where cooks share a recipe, it follows one kitchen for all the ways to swap them, and still counts
  each (src/symmetry.stet). If a step itself goes wrong there, it has to search again without that.
  A search for a way on does without it too, so there it may take more time and memory than par's.
- It only looks for cooks who go round in circles if the level has a loop, and only after a move
  that could have left everyone stuck. That usually doubles or triples such a search's time.
- `mend` doesn't try every hat. Each ruinous schedule rules out all the hats that would allow it
  (src/flaw.stet), and only the smallest that are left get searched (src/mend.stet).
  src/meter.stet says what its budget is charged for.

`bench/time.sh tmp/ruin-dinner` times it on the banquet and the levels in bench/load/.

### What's proved of the fast search
- Its packed kitchens follow the same rules, in one, two or four words: who can move, what a step
  does, which next moves are free, and which kitchens are ruined. So there too, no tool or hat is
  shared and a step changes no other cook. A deadlock with cooks who go round in circles is
  recognized at the move that leads into it, and a level with no loop can't have one.
- A pot that outgrows its bits never wraps around, and is never mistaken for a disaster.
- A bucket of the hash table never takes one kitchen for another.
- The cooks that it picks to treat as one have the same steps and the same stretch, and when such
  cooks trade records, each move has a twin with the same cost and the same result.

Before each search, the program also checks that its layout has room for each step, in fields that
don't overlap.

These don't add up to a proof of the whole search. The rest is only tested: its queues, lanes and
trail, probing and growing the hash table, sorting cooks' records, and starting again with more
bits. It reports the same par, schedule and count of states as src/plain_search.tests on random
levels, opening moves and budgets. test/audit.stet has the audit confirm some large answers, and
test/large.sh pins three large reports and a way on, on 1, 3 and 8 cores.
