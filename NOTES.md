# Notes

## Open questions
None.

## Rules that must always hold
They hold with or without a hat.

1. Replaying a schedule always gives the same dinner. The same level, hat, budget and moves always
   give the same answer from `solve`, down to its count of states, on any number of cores.
2. I pay one interruption when I switch away from a cook who could carry on, and never otherwise.
3. The solution that I'm shown always ruins dinner in exactly par interruptions, and pressing `s`
   again and again reaches that disaster. None of my moves is changed or dropped, unless I'm told
   that the solution is starting over.
4. No schedule beats par, or ruins a kitchen that's called safe or mended, or one with the hat that
   `mend` gives. Leaving all the unfinished cooks waiting or going round in circles counts as ruin.
   A wait for the hat counts only if its wearer, moving alone, would never take it off.
5. I'm never told of a deadlock when some schedule could still get dinner served.
6. A search that runs out of budget says that par is unknown. It never guesses.
7. Two cooks never hold the same tool or both wear the hat, and nobody makes a step under the hat
   while another wears it.
8. No hat of fewer steps than `mend`'s would do, and it never says that no hat can save a dinner
   when one can.
9. `mend`'s budget covers all of its work, so a small budget means a short wait.
10. A level with a few cooks and a few million states is solved in seconds, even if it has loops.
11. A long story or many rules never hide the cooks or the ending.
12. Changing the kind of space between a level's words never changes its cooks, its par or its hat.

## Other rules

### Cooking
- Every line of a recipe is one move, even an `if`. `seen` starts at 0.
- Only the cook who moved last can be interrupted, so the first move is free.
- An `await` that's already so isn't a wait, so a cook can go round in circles through one.
- A cook who finishes while holding a tool keeps it.
- Dinner ends at the first disaster. A step that goes wrong leaves the kitchen as it was, hat and
  all. If several rules break at once the first is reported, and a broken rule is reported ahead of
  a deadlock.
- In a deadlock, a cook who waits for the hat but would go round in circles without it is said to go
  round in circles. A move by that cook is refused as a wait for the hat.

### Searches and budgets
- A search stops at the first state past its budget. If that state is a disaster, it still gives par.
- A search takes its queue up to 32 entries at a time. A step that goes wrong comes ahead of a broken
  rule, a deadlock or the budget in the same 32, and the states that those reach aren't counted.
- The budget for a way on counts kitchens from the one that my moves lead to.
- `mend`'s budget pays for starting each search and for comparing hats, as well as for states. A
  search costs more to start on a level with over 10 KB of text. The game gives `mend` a budget
  apart from par's, so the fewest steps there are the same as `mend`'s.

### The game
- `s` keeps to the way on that it has found, and only looks for another if I leave that one, undo a
  move that it was found for, or change the level or the hat.
- When `s` starts over, the same press makes the solution's first move. It does that after a dinner
  that was served, too. It makes no move if dinner is already ruined at par, or if par is none or
  unknown.
- The game only calls a kitchen mended if it has a stretch. If it needed none, the fewest is 0.
- Serving a dinner that can't be ruined shows the lesson, even if it's the hat that made it safe.
- While the hat is being fitted, the only keys that work are those on the bottom line.
- The story and the rules only give way once the recipes are down to one step each, and the moves
  to the latest. A rule is shown whole or not at all.
- Nothing is saved between runs.

### The command line
- A second `--hat` or `--from` is refused. So is an empty `--hat`, but an empty `--from` is no moves.
- A built-in level's name wins over a file's. Write `./soup` for the file.
- The exit code is 1 for a move that can't be made or for playing with no terminal, and 2 for a bad
  level or command line. It's 101 for a panic or output that can't be written, and 102 if memory
  runs out. Otherwise it's 0, even if par is unknown or the player leaves by Ctrl-C.

### Reading a level
- `seen` in an `if` or after `=` is always the cook's memory, even if a pot has that name.
- Prose keeps the spaces between its words, such as no-break ones. White space that can't be
  printed, such as a tab, a lone CR or U+2028, becomes a plain space.
- A name of only accents or blank braille has nothing visible in it. Its refusal gives code points.
- `‼`, `⁉`, `〰` and `〽` are punctuation in a name, unless U+FE0F follows and makes them emoji.
