#!/bin/sh
# Solves a level with four cooks and millions of states. That takes a second or two, and the time
# limit leaves room for a slow, busy machine.
set -eu

timeout 30 "$PROGRAM" solve banquet > solved
grep -q '^Par is 5\. States searched: [3-9],...,...\.$' solved

timeout 30 "$PROGRAM" solve banquet --budget 2000000 > solved
grep -q '^Par is unknown' solved

# Five cooks who each add ten and then take ten away have answers that can be worked out by hand.
up_and_down() {
  printf 'pot heat 0\nruined if heat = %s\ncook Ada Bo Cy Di Ed\n' "$1"
  for _ in $(seq 10); do echo 'heat += 1'; done
  for _ in $(seq 10); do echo 'heat -= 1'; done
}

# To reach 50, four of them have to be stopped at the top.
up_and_down 50 > peak.kitchen
timeout 30 "$PROGRAM" solve peak.kitchen > solved
grep -q '^Par is 4\.' solved

# Nothing reaches 51, so the search has to count each of the 21^5 states exactly once.
up_and_down 51 > safe.kitchen
timeout 30 "$PROGRAM" solve safe.kitchen > solved
grep -q 'no schedule can ruin this dinner. States searched: 4,084,101\.$' solved

# The largest kitchen that the language allows uses up the whole default budget.
{
  for n in $(seq 8); do printf 'pot p%s 0\ntool t%s\n' "$n" "$n"; done
  echo 'cook Ada Bo Cy Di Ed'
  for n in $(seq 85); do
    id=$((n % 8 + 1))
    printf 'grab t%s\ndrop t%s\ntaste p%s\n' "$id" "$id" "$id"
  done
} > largest.kitchen
timeout 60 "$PROGRAM" solve largest.kitchen > solved
grep -q '^Par is unknown' solved
schedule=$(for cook in 1 2 3 4 5; do for _ in $(seq 255); do printf %s "$cook"; done; done)
"$PROGRAM" replay largest.kitchen "$schedule" > replayed
grep -q '^Dinner is served' replayed
