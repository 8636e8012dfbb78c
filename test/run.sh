#!/bin/sh
# Tests the output and exit codes of the built program, $PROGRAM. It runs in an empty folder.
set -eu

# Each built-in level's solution replays to the same dinner in another process, at par.
for level in $("$PROGRAM" levels | cut -d ' ' -f 1); do
  "$PROGRAM" solve "$level" > solved
  if grep -q 'no schedule can ruin' solved; then continue; fi
  par=$(sed -n 's/^Par is \([0-9]*\)\..*/\1/p' solved)
  "$PROGRAM" replay "$level" "$(sed -n 's/^Schedule: //p' solved)" > replayed
  tail -n +3 solved | diff - replayed
  grep -q '^RUINED!' replayed
  grep -q "^That took $par interruption" replayed
done

# Only the banquet's best hat may be unknown, and solve can't ruin one that mend gives.
for level in $("$PROGRAM" levels | cut -d ' ' -f 1); do
  timeout 30 "$PROGRAM" mend "$level" > mended
  if grep -q unknown mended; then [ "$level" = banquet ]; fi
  if ! grep -q '^Fewest' mended; then continue; fi
  "$PROGRAM" solve "$level" --hat "$(sed -n 's/^--hat //p' mended)" > solved
  grep -q 'no schedule can ruin' solved
done

printf 'tool knife\ncook Ada Bo\ngrab knife\n' > mine.kitchen
"$PROGRAM" solve mine.kitchen > solved
grep -q "Deadlock: Bo waits for Ada's knife" solved

code=0
"$PROGRAM" solve missing 2> err || code=$?
[ "$code" = 2 ]
grep -q 'no level or file named missing' err

code=0
"$PROGRAM" play < /dev/null > out 2> err || code=$?
[ "$code" = 1 ]
grep -q "can't use the terminal" err
