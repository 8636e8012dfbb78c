# Ruin Dinner in Few Interruptions

A terminal puzzle about race conditions. Two cooks each taste the soup, find it bland and salt it.
You decide who moves next, and you want dinner to burn, curdle or deadlock. Switching away from a
cook who could carry on costs an interruption, and other switches are free. Par is the fewest
interruptions that will do it, which the game finds by searching every schedule with none, then
one, then two. You can also mend the kitchen with a lock, and have the search attack that.

    stet build -o tmp/ruin-dinner

    tmp/ruin-dinner                              # play, from the first of twelve levels
    tmp/ruin-dinner play salad                   # or from another
    tmp/ruin-dinner levels
    tmp/ruin-dinner show soup                    # print the recipes
    tmp/ruin-dinner solve soup                   # find par, and tell the story
    tmp/ruin-dinner replay soup 122211           # each digit moves that cook one step
    tmp/ruin-dinner solve soup --from 21         # carry on from your own moves
    tmp/ruin-dinner solve banquet --budget 1000  # par is unknown
    tmp/ruin-dinner mend soup                    # find the fewest steps to put under the hat

In the game, `1` to `5` move a cook, `u` undoes a move, `r` restarts, `s` plays the solution's next
move, `h` fits the hat, `n` and `p` change level, and `q` quits. The built-in levels fit a terminal
of 80 by 24. One of your own may need a larger one, and `show` prints its story, rules and recipes
in full.

When room is short the story gives way, and then the rules, from the last, and one line says that
`show` has the rest. So they never hide the pots, a cook's next step and status, the latest move,
the ending and score, or the keys. A lesson that still doesn't fit ends in an ellipsis, and so does
a step that's too wide. An ending is never shortened, so one of more than a dozen rows may need a
taller terminal. A long recipe follows its cook, but you can't scroll anything.

The budget is 10 million kitchen states unless you say otherwise. The banquet's 5.6 million take
about 0.1 seconds on four cores, or 0.25 on one, and 135 MB. `STET_CORES=1` keeps it to one core.
The budget counts states, and limits neither time nor memory, so a large one can ask for more than
the machine has. In the game, every key waits while par, a way on or the best hat is being found,
even `q` and Ctrl-C.

## Carrying on from your moves
`--from` gives `solve` your moves, written as for `replay`. The schedule begins with them, and goes
on to ruin dinner at exactly par, if it still can. Moves that ruined it at par need nothing added.
The story and the last line cover the whole dinner. It works with `--hat` and `--budget`.

    $ tmp/ruin-dinner solve soup --from 21
    Par is 1. States searched: 20.
    Schedule: 211122
    …
    $ tmp/ruin-dinner solve soup --from 121
    Par is 1. States searched: 20.
    Starting over.
    Schedule: 112221
    …

If your moves can no longer end in ruin at par, it says `Starting over.` and gives par's solution,
even if they've already ruined dinner over par. Looking for a way on has a budget of its own, as
large as par's, and it also starts over if that runs out. In the game, `s` does the same with the
moves that you've made, one move for each press. On the banquet, a press that has to search takes
under a second.

## Mending the soup
There's one chef's hat, and each cook may have one stretch of steps under it. A cook can't make such
a step while another wears the hat. That's a wait, so switching away is free. Making such a step
puts the hat on, and it comes off in the same move unless the cook's next step is under it too.

`--hat` gives `solve` or `replay` a stretch for each cook that it names. If only the deciding and
the salting are under the hat, both cooks can still taste first. With the tasting too, they can't:

    $ tmp/ruin-dinner solve soup --hat 1:2-3,2:2-3
    Par is 1. States searched: 19.
    …
    $ tmp/ruin-dinner solve soup --hat 1:1-3,2:1-3
    There's no par: no schedule can ruin this dinner. States searched: 11.
    $ tmp/ruin-dinner mend soup
    Fewest steps under the hat: 6.
    --hat 1:1-3,2:1-3

`mend` may also say that the kitchen needs no hat, that no hat can save it, or that the best hat is
unknown, as the banquet's is. Ties go by cook 1's stretch, then cook 2's, and so on: having none
wins, then the lower first step, then the lower last.

One budget covers all of its work, so a small one means a short wait, and the default takes a few
seconds at most on ordinary levels. A state costs `mend` what it costs `solve`, which is more on a
level with thousands of rules or very long idle loops.

In the game, press `h`. A number chooses a cook, up and down move the `*`, space stretches that
cook's hat as far as the `*`, and `c` clears it. Enter accepts and restarts the level, and Esc or
`h` cancels. So for the soup, press `h`, then `1`, space, down, down and space, then the same with
`2`, and then Enter. Steps under the hat are marked `^`. If no schedule can ruin dinner, the screen
says that the kitchen is mended, and how your count of steps compares with the fewest.

A hat can cause a deadlock of its own. A wait for it counts toward one only if its wearer, moving
alone, would never take it off. Going round in circles is judged as if there were no hat.

## How the search is fast
- It packs a kitchen into one 64-bit word if it can, and otherwise two or four (src/layout.stet). A
  search then needs roughly 25, 50 or 100 bytes for each state.
- It makes moves a block at a time in vector loops (src/machine.stet), and on all cores, in an order
  that doesn't depend on how many there are (src/explorer.stet).
- It keeps one byte for each move, and works the schedule out by counting (src/trail.stet).
- Where cooks share a recipe, it follows one kitchen for all the ways to swap them, and still counts
  each (src/symmetry.stet). If a step itself goes wrong there, it has to search again without that.
  A search for a way on does without it too, so there it may take more time and memory than par's.
- It only looks for cooks who go round in circles if the level has a loop, and only after a move
  that could have left everyone stuck. That usually doubles or triples such a search's time.
- `mend` doesn't try every hat. Each ruinous schedule rules out all the hats that would allow it
  (src/flaw.stet), and only the smallest that are left get searched (src/mend.stet).

`bench/time.sh tmp/ruin-dinner` times it on the banquet and the levels in bench/load/.

## Writing a level
Name a file in place of a built-in level. The files in levels/ are more examples.

    title: Toast
    story: Two cooks, one count of slices.
    lesson: This is shown once dinner is ruined.
    pot slices 0
    ruined at the end if slices < 2: Somebody makes more, and it burns.

    cook Ada Bo
      check slices: counts the toast
      slices = seen + 1: makes it one more

A level has up to 5 cooks, 8 pots, 8 tools (`tool knife`) and 255 steps in a recipe. Declare pots
and tools before you use them. `ruined if …` is tested at the start and after every move, and
`ruined at the end if …` when every cook has finished. A condition uses `=`, `!=`, `<` or `>`, and a
rule can join several with `and`. A line that begins with `#` is a comment.

`cook Ada Bo` is two cooks who share a recipe. Any Unicode white space separates words or indents a
line, as a plain space does, and only LF or CR LF ends one. A comment needs a line of its own.

A name is one word other than `and`, with something visible in it. Letters and digits of any script,
accents and emoji are all allowed. It may have `_` in it, and `-`, `'` or `’` after its first
character, but no other ASCII symbol and no other punctuation of any script, such as `，`, `—` or `・`.

That rule goes by Unicode's categories, and not by how a line looks. What Unicode calls a symbol,
such as `→` or `＋`, passes for a name, so `cook Ada ＋ Bo` is three cooks. A zero-width space isn't
white space, so it doesn't separate two names. `show` lists the cooks that a level really has.

| Step | What the cook does |
|-|-|
| `taste salt`, `check salt` | Remembers what the pot holds, as `seen` |
| `salt += 1`, `salt -= 1`, `salt = 3` | Changes the pot in one move |
| `salt = seen`, `salt = seen + 1`, `salt = seen - 1` | Overwrites it from memory |
| `grab knife`, `drop knife` | Waits for a tool and takes it, or puts it back |
| `await salt > 0` | Waits until that's so |
| `need salt > 0` | Ruins dinner unless that's so |
| `go to 2`, `stop`, `if seen > 0 go to 2`, `if seen > 0 stop` | Jumps to a step, or finishes |

A step's or a rule's narration follows a colon. Pots, tools and cooks have none. For an `if` or a
`need`, write `when it's so | when it isn't`. With no `|`, the narration is for when it's so, and
when it isn't, the step is told as one with no narration is, as in `Bo: need eggs > 0`.

Dinner is also ruined by a deadlock, by a pot that would go outside 0 to 255, and by dropping a tool
that the cook doesn't hold.

It's a deadlock when somebody has work left, and every such cook either can't move or is *going
round in circles*. That means that, moving alone from here, the cook would go on forever without
changing what any pot holds, and without grabbing or dropping a tool. Writing the amount that a pot
already holds changes nothing. A loop that keeps changing a pot or handling a tool is no disaster,
so a kitchen may be called safe though its dinner is never served. While dinner is cooking, a cook
who's going round in circles can still be moved, and switching away still costs an interruption.

## What's proved, and what isn't
The proofs are about the rules as src/rules.stet and src/dinner.stet write them down. They start
from a level that has been read, and stop short of the words on the screen.

"Safe", "mended" and "saves dinner" all mean that no schedule ruins dinner. They don't promise that
it gets served: a cook who keeps changing a pot or handling a tool can hold the others up forever.

**Proved, for every level and hat, of a player's moves and a replay's:**
- Who can move, what each step does and what counts as a disaster all follow the rules. That
  includes going round in circles, however long the circle.
- After a deadlock, no schedule of any length could have got dinner served.
- A move costs one interruption if the cook who moved last is somebody else and can still move, and
  otherwise nothing.
- A move is accepted exactly when dinner is still cooking and that cook can move. One that's refused
  changes nothing.
- Two cooks never hold the same tool.
- Two cooks never wear the hat, and nobody makes a step under it while another wears it.
- A step changes no other cook's record, and stepping a kitchen allocates no memory.
- A level and a schedule always give the same dinner, whether it was played, replayed or undone to.
- The game's par is right for the level that's open and its hat, as far as the checks below go.
- If there's a par, pressing `s` again and again plays one schedule to its end, a move at a time. If
  your moves are the start of par's solution, it's that one.
- That schedule, and the one that `solve` prints, ruin dinner in exactly par interruptions, whatever
  moves you've made. That's because every search's schedule is checked by a replay, as below.
- `s` never changes or drops a move unless its notice begins with "Starting over."

**Proved of `mend`, for every level and budget,** even if the fast search were wrong:
- Every hat of fewer steps than the one that it gives can be ruined by some schedule.
- If it says that no hat can save a dinner, then every hat can be ruined.

It isn't proved that its own hat saves dinner. Like any safe kitchen, that's audited on a small
search and only tested on a large one.

**Proved of parts of the fast search:**
- Its packed kitchens follow the same rules, in one, two or four words: who can move, what a step
  does, which next moves are free, and which kitchens are ruined. So there too, no tool or hat is
  shared and a step changes no other cook. A deadlock with cooks who go round in circles is
  recognized at the move that leads into it, and a level with no loop can't have one.
- A pot that outgrows its bits never wraps around, and is never mistaken for a disaster.
- A bucket of the hash table never takes one kitchen for another.
- The cooks that it picks to treat as one have the same steps and the same stretch, and when such
  cooks trade records, each move has a twin with the same cost and the same result.

These don't add up to a proof of the whole search. The code that joins them is only tested.

**Checked as the program runs,** which panics sooner than give an answer that fails:
- Every solution is replayed, and has to ruin dinner. Par's has to take exactly par interruptions.
  A way on has to begin with your moves, and take as many interruptions as its search said, which
  can't be fewer than par. `mend` replays the schedules that it uses, too.
- On every search, a kitchen is called safe only if its count of states is within the budget, and
  par is called unknown only if the count is past it. The counting itself is only tested.
- A search of up to 10,000 states, as on every built-in level but the banquet, has to be confirmed
  by the *audit*, a second and slower search (src/audit.stet). Of `mend`'s searches, only the one
  that finds its hat safe is audited. It's proved that if the audit agrees, then no schedule of any
  length:
  - beats par, or the *floor* of an unknown par, which is the N in "It isn't below N"
  - ruins a kitchen that's called safe or mended
  - ruins dinner from your moves more cheaply than the way on
  - ruins dinner from your moves when the search, within its budget, found that none does
- Before each search, its layout has to have room for each step, in fields that don't overlap.

**Only tested:**
- On a search of more than 10,000 states, that no schedule beats par or the floor, or ruins a safe
  or mended kitchen, and that no way on is cheaper or was missed. test/audit.stet has the proved
  audit confirm the banquet's par and seven other large answers, and test/large.sh has some that
  were worked out by hand.
- That `solve` and `s` carry on whenever the search finds a way at par, and that `s` looks afresh
  after you undo a move of your own.
- How `mend` counts a hat's steps and breaks ties, and that it reaches an answer. On small kitchens
  and the built-in ones but the banquet, it's compared with trying every hat on a separate model.
- That one budget covers all of `mend`'s work. Its time is tested against the budget on levels with
  long recipes, long schedules, many rules or much prose.
- The rest of the fast search: its queues, lanes and trail, probing and growing the hash table,
  sorting cooks' records, and starting again with more bits. It reports the same par, schedule and
  count of states as src/plain_search.tests on random levels, opening moves and budgets. Three large
  reports and a way on are pinned on 1, 3 and 8 cores.
- That a search ends, passes those checks, and rules out all that its budget allows. On tiny
  kitchens, par, the floor, the way on and the audit are compared with trying every interleaving on
  a separate model.
- That following a cook, to see whether it goes round in circles or keeps the hat, comes to an end.
- That millions of states take only seconds, with loops, a hat or neither.
- Reading levels, `--hat` and `--from`, which key does what, the score against par or the fewest
  steps, the narration, what `solve` prints and the screen.

To read a file without its proofs, run `stet doc src/machine.stet --code`.
