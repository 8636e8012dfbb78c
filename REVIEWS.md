# Reviews

## 2027-01-07, at 666bb8d

### What I tried
- I compared the built program with a separate model on several thousand random levels, with hats,
  loops, shared recipes, budgets and `--from`, on 1, 2 and 4 cores. Over 2,000 of those searches
  were too large for the audit. Every par, floor, way on and safe kitchen's count agreed.
- `mend` agreed with trying every hat on 36,000 small levels, of which 520 needed one.
- All 84 openings of up to three moves on the banquet took under half a second each, par included.
- Levels with a par of 8,999, a solution of millions of moves, no steps, or ruin before any move.
- Files with a byte-order mark, CR LF, emoji and odd spaces, a link, a pipe, a level given twice,
  and one replaced during a game. Bad `--from`, `--hat` and `--budget` values.
- The game in a real terminal: `s` after my own moves, starting over, fitting and clearing a hat,
  changing level, and resizing down to 1 by 1.

### Bugs
**1. A level that can be ruined is called safe if a non-ASCII space separates its cooks.** That can
be a no-break space (U+00A0), as in text copied from a web page, or the space that a Japanese
keyboard types (U+3000).

    printf 'pot salt 0\nruined if salt > 1\ncook Ada\302\240Bo\nsalt += 1\n' > pasted.kitchen
    ruin-dinner solve pasted.kitchen

- Right answer: `Par is 0.`, or else a refusal of line 3. README.md says that a name is one word,
  and that `cook Ada Bo`, which is how the line looks, is two cooks.
- What it did: `There's no par: no schedule can ruin this dinner.`, with exit code 0 and no warning.
  `mend` says `This kitchen needs no hat.`, and `show` has one cook, named `Ada Bo`.
- It goes the other way too. With `ruined if salt > 2`, and `cook Ada Bo` followed by a space and a
  no-break space, a third cook with an invisible name ruins a safe dinner at par 0.

**2. `mend` can work for many minutes on a budget that should last under a second.** It takes an
unusual level, though one within the limits: cooks who take turns, in long loops of unequal length.

    {
      printf 'pot turn 0\npot laps 0\nruined if laps = 130\n'
      i=0
      for k in 126 125 127 121 113; do
        echo "cook c$((i + 1))"
        for _ in $(seq $k); do printf 'await turn = %s\nturn = %s\n' $i $(((i + 1) % 5)); done
        [ $i = 0 ] && echo 'laps += 1'
        echo 'go to 1'; i=$((i + 1))
      done
    } > ring.kitchen
    ruin-dinner mend ring.kitchen --budget 200000

- Right answer: any true one within seconds, even that the best hat is unknown. README.md says that
  one budget covers all of `mend`'s work, and NOTES.md that it pays for comparing hats too. `solve`
  takes 0.2 s on this level, for 164,590 states, and `mend --budget 160000` gives up in 0.1 s.
- What it did: it had printed nothing when I stopped it after 9 minutes. With the default budget,
  I stopped it after more than 6.
- A shorter case has `60 59 61 53 49` and `laps = 70`. It says unknown after 0.03 s with
  `--budget 40000`, and after 51 s with `--budget 50000`.

### For the owner to decide
These look deliberate, but could mislead or hold up a player.

- **A mended kitchen can hang for good.** For the level below, `mend` gives `--hat 1:1-5,2:1-1`, and
  the game says "This kitchen is mended". If Ada moves first, she polls forever while Bo waits for
  her hat. That's no deadlock only because her loop handles a tool: without the spoon, `mend` says
  that no hat can save it. Should it be a disaster when dinner can no longer be served?

      pot started 0
      pot stock 0
      tool spoon
      cook Ada
        started = 1
        grab spoon
        check stock
        drop spoon
        if seen = 0 go to 2
      cook Bo
        need started = 0
        stock = 1

- **`Starting over.` doesn't say why.** `solve banquet --from 14` says it because no way on exists.
  `solve banquet --from 4 --budget 5590000` says the same, though one does. A learner may conclude
  that a good start was wrong.
- **The game can't be left during a search.** With `play bench/load/endless.kitchen --budget
  100000000`, Ctrl-C took 11 s to work. That search needs 3.5 GB, and five times the budget is
  allowed.
- **A status can be cut short.** With five cooks in 80 columns, one who has seen 100 or more shows
  `waiti…seen 180`. No built-in level does.

## 2027-01-07, at 64e60d5

The code is the same as at the review above, so its two bugs are still open. This one looked
elsewhere, and found no wrong par, schedule or hat.

### What I tried
- About 3,500 random levels, each written four ways that mean the same: with shared recipes or ones
  that differ only in unreachable steps, and with or without unused pots and tools that widen a
  kitchen. The output was always identical, including on 177 searches of over a million states.
- Another 177 searches gave the same output under valgrind, which hides AVX-512.
- `mend` on 962 levels of three to five cooks took 1.2 s at most. On 52 of them, `solve` ruined every
  hat that would have won the tie, and couldn't ruin `mend`'s. It also takes under a second on lost
  updates of up to five cooks and 20 steps.
- Every hat on `after-you`, the one built-in level with a loop, against a separate model. The 214
  that are called safe are safe, and with none of them can dinner hang for good.
- The banquet with 250 random hats and openings, which took under a second each.
- 121 games of 30 random actions in an 80 by 24 terminal, with hats, Japanese text, emoji, and long
  names, stories and rules. After each action the screen agreed with `replay` and `solve --from`,
  and showed every cook's status, the ending and the keys.
- SIGTERM, SIGHUP and SIGINT in the game, and SIGTERM during a search. Each restored the terminal.
- Half-written rules, odd numbers, text that isn't UTF-8, a folder as the level, and unwritable output.

### Bugs
**3. `--help` says that `--hat` and `--from` "can be repeated", and they can't.** It's a small one,
but it invites a `--hat` for each cook.

    ruin-dinner --help
    ruin-dinner solve soup --hat 1:1-3 --hat 2:1-3

- Right answer: help that doesn't say so, since NOTES.md says that a second one is refused.
- What it did: both options' lines end in `(can be repeated)`. The second command says `--hat can
  only be given once`, with exit code 2.

**More cases of bug 1.** Non-ASCII punctuation does the same as a non-ASCII space. In that bug's
level, `cook Ada，Bo` with a full-width comma is one cook, and dinner is called safe. With `ruined if
salt > 2`, `cook Ada Bo — twins` is four cooks, who ruin it. README.md allows such names, but both
lines are refused if they have `,` or `-`.

### For the owner to decide
- **A story can tell of something that didn't happen.** An `if` or a `need` whose narration has no
  `|` is told the same either way, and nothing warns the level's author. Take the soup, with just
  `finds it perfect, and leaves` on its `if`. Then `replay` of `111` has Ada taste 0, find it perfect
  and leave, and then salt it. Should the other way show the step's own text?
- **Long idle loops can cost far more than README.md's "doubles or triples".** The level below has
  4,533,563 states, and takes 16 s on four cores. With `seq 1` it has just as many, and takes 2 s.
  Circles of several laps made it 48 s. Another level, with no hat and 5.4 million states, took 13 s
  on four cores and 47 s on one. All were built to be slow. Is that still "seconds" for rule 7?

      {
        printf 'pot %s 0\n' open turn a b c
        echo 'cook Ada Bo Cy'
        for _ in $(seq 250); do echo 'await open = 1'; done
        printf '%s\n' 'go to 1' 'cook Di' 'open = 1'
        for p in a b c; do
          printf '%s\n' "$p += 1" 'turn = 1' 'await turn = 0' "check $p" 'if seen < 70 go to 2' "$p = 0"
        done
        printf '%s\n' 'go to 2' 'cook Ed' 'await turn = 1' 'turn = 0' 'go to 1'
      } > idle.kitchen
      ruin-dinner solve idle.kitchen --hat 1:1-1,2:1-1,3:1-1,4:1-20

- **A level can't be piped into the game, and the reason given is unclear.** In a working terminal,
  `cat my.kitchen | ruin-dinner play /dev/stdin` says `can't use the terminal: the path or the
  operation is invalid`.
