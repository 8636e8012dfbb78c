#!/bin/sh
# Solves a level with four cooks and millions of states. That takes under a second, and the time
# limit leaves room for a slow, busy machine.
set -eu

timeout 30 "$PROGRAM" solve banquet > solved
grep -q '^Par is 5\. States searched: [3-9],...,...\.$' solved

timeout 30 "$PROGRAM" solve banquet --budget 2000000 > solved
grep -q '^Par is unknown' solved

# Five cooks who each add ten and then take ten away have answers that can be worked out by hand.
up_and_down() {
  printf 'pot heat 0\nruined if heat = %s\ncook Ada Bo Cy Di Ed\n' "$1"
  for _ in $(seq 10); do echo 'heat += 1'; done
  for _ in $(seq 10); do echo 'heat -= 1'; done
}

# To reach 50, four of them have to be stopped at the top.
up_and_down 50 > peak.kitchen
timeout 30 "$PROGRAM" solve peak.kitchen > solved
grep -q '^Par is 4\.' solved

# Bo may go first as well as Ada.
timeout 30 "$PROGRAM" solve peak.kitchen --from 2 > solved
grep -q '^Schedule: 2' solved
grep -q '^That took 4 interruptions' solved

# Stopping Ada on her way up wastes one interruption, and once she's on her way down it's too late.
for moves in 12 11111111111; do
  timeout 30 "$PROGRAM" solve peak.kitchen --from $moves > solved
  grep -q '^Starting over\.$' solved
  grep -q '^That took 4 interruptions' solved
done

# Nothing reaches 51, so the search has to count each of the 21^5 states exactly once.
up_and_down 51 > safe.kitchen
timeout 30 "$PROGRAM" solve safe.kitchen > solved
grep -q 'no schedule can ruin this dinner. States searched: 4,084,101\.$' solved

# Cooks who each add a different amount can't stand in for each other, so this visits them all.
unlike() {
  printf 'pot heat 0\nruined if heat > %s\n' $((15 * $1))
  for n in $(seq 5); do
    echo "cook c$n"
    for _ in $(seq "$1"); do echo "heat += $n"; done
    for _ in $(seq "$1"); do echo "heat -= $n"; done
  done
}

unlike 10 > unlike.kitchen
timeout 30 "$PROGRAM" solve unlike.kitchen > solved
grep -q 'no schedule can ruin this dinner. States searched: 4,084,101\.$' solved

# With 25^5 states, the hash table passes the size at which it starts to grow in smaller steps.
unlike 12 > unlike.kitchen
timeout 30 "$PROGRAM" solve unlike.kitchen > solved
grep -q 'no schedule can ruin this dinner. States searched: 9,765,625\.$' solved

# These reports came from a search that made one move at a time. They hold on any number of cores.
expect_report() {
  for cores in 1 3 8; do
    STET_CORES=$cores timeout 30 "$PROGRAM" solve "$1" > solved
    [ "$(head -n 2 solved | tr '\n' ' ')" = "$2 " ]
  done
}

expect_report banquet 'Par is 5. States searched: 5,585,701. Schedule: 1142222223331111112444443332'

# So does a way on.
for cores in 1 3 8; do
  STET_CORES=$cores timeout 30 "$PROGRAM" solve banquet --from 11422223 > solved
  [ "$(head -n 2 solved | tr '\n' ' ')" = \
    'Par is 5. States searched: 5,585,701. Schedule: 1142222333111111222444443332 ' ]
done

{
  printf 'pot tally 0\nruined at the end if tally < 3\ncook Ada Bo Cy Di\n'
  for _ in $(seq 4); do printf 'check tally\ntally = seen + 1\n'; done
} > tally.kitchen
expect_report tally.kitchen \
  'Par is 4. States searched: 6,916,825. Schedule: 12222222233333333444444114111114'

# This one's kitchens take two words, and it ends with a step that goes wrong.
{
  printf 'pot a 0\npot b 0\npot c 0\npot d 100\n'
  for n in $(seq 5); do
    printf 'cook c%s\ntaste d\ntaste a\nb = seen + %s\ntaste c\nd = seen + 1\n' "$n" "$n"
    printf 'taste b\nc = seen + 2\ntaste d\na = seen + 1\n'
    printf 'if seen != 18 stop\nneed b != 1\n'
  done
} > wide.kitchen
expect_report wide.kitchen \
  'Par is 1. States searched: 162,219. Schedule: 112222222222444444444433333333335555555555111111111'

# Two cooks go round long circles, and two more take turns, each of which ends in a wait. So the
# search has to rule out a deadlock at every turn. The count came from a search that didn't look
# for circles.
circlers() {
  printf 'pot a 0\npot turn 0\n'
  for size in 249 250; do
    echo "cook c$size"
    for _ in $(seq "$size"); do echo 'taste a'; done
    echo 'go to 1'
  done
  for n in 0 1; do
    echo "cook c$n"
    for _ in $(seq 22); do printf 'await turn = %s\nturn = %s\n' "$n" $((1 - n)); done
    echo "$1"
  done
}

circlers 'go to 1' > circlers.kitchen
timeout 30 "$PROGRAM" solve circlers.kitchen > solved
grep -q 'no schedule can ruin this dinner. States searched: 5,961,250\.$' solved

# If those two finish, the first two are left going round.
circlers stop > circlers.kitchen
timeout 30 "$PROGRAM" solve circlers.kitchen > solved
grep -q '^Par is 0\.' solved
grep -q 'Deadlock: c249 goes round in circles, c250 goes round in circles\.' solved

# The largest kitchen that the language allows uses up the whole default budget.
{
  for n in $(seq 8); do printf 'pot p%s 0\ntool t%s\n' "$n" "$n"; done
  echo 'cook Ada Bo Cy Di Ed'
  for n in $(seq 85); do
    id=$((n % 8 + 1))
    printf 'grab t%s\ndrop t%s\ntaste p%s\n' "$id" "$id" "$id"
  done
} > largest.kitchen
timeout 60 "$PROGRAM" solve largest.kitchen > solved
grep -q '^Par is unknown' solved
schedule=$(for cook in 1 2 3 4 5; do for _ in $(seq 255); do printf %s "$cook"; done; done)
"$PROGRAM" replay largest.kitchen "$schedule" > replayed
grep -q '^Dinner is served' replayed
timeout 60 "$PROGRAM" solve largest.kitchen --hat 1:1-2,2:4-5,3:1-6,4:7-9,5:250-255 > solved
grep -q '^Par is unknown' solved
timeout 60 "$PROGRAM" mend largest.kitchen > mended
grep -q '^The best hat is unknown' mended

# Here Flo ruins dinner at once unless Bo moves first. The way on then uses up the whole budget.
sed -e 's/^cook Ada Bo Cy Di Ed$/cook Flo\nneed p1 = 1\ncook Bo\np1 = 1\ncook Cy Di Ed/' \
  largest.kitchen > late.kitchen
timeout 60 "$PROGRAM" solve late.kitchen --from 2 --hat 3:1-6,4:7-9 > solved
grep -q '^Starting over\.$' solved

# With two steps each under the hat, at most one cook is between them. That's 20^5 + 5 * 20^4 states.
unlike 10 > unlike.kitchen
timeout 30 "$PROGRAM" solve unlike.kitchen --hat 1:1-2,2:3-4,3:5-6,4:7-8,5:19-20 > solved
grep -q 'no schedule can ruin this dinner. States searched: 4,000,000\.$' solved

# The circlers put the hat on and take it off on every lap, while the others wait for it.
circlers 'go to 1' > circlers.kitchen
timeout 30 "$PROGRAM" solve circlers.kitchen --hat 1:1-100,2:1-100,3:1-1,4:1-1 > solved
grep -q 'no schedule can ruin this dinner. States searched: [3-9],...,...\.$' solved

# Five recipes of 255 steps have some 10^22 hats.
long_recipes() {
  printf 'pot a 0\nruined if a > 1\ncook Ada Bo Cy Di Ed\na += 1\n'
  for _ in $(seq 252); do echo 'taste a'; done
  printf '%s\n%s\n' "$1" "$2"
}

long_recipes 'a -= 1' 'go to 1' > long.kitchen
timeout 60 "$PROGRAM" mend long.kitchen > mended
grep -q '^--hat 1:1-254,2:1-254,3:1-254,4:1-254,5:1-254$' mended

long_recipes 'taste a' stop > long.kitchen
timeout 60 "$PROGRAM" mend long.kitchen > mended
grep -q '^No hat can save' mended

# Five cooks take turns, each so many times a lap. Their laps drift apart, so the one schedule has
# tens of thousands of patches, which mend has to compare.
ring() {
  printf 'pot turn 0\npot laps 0\nruined if laps = %s\n' "$1"
  shift
  n=0
  for turns in "$@"; do
    echo "cook c$((n + 1))"
    for _ in $(seq "$turns"); do printf 'await turn = %s\nturn = %s\n' $n $(((n + 1) % 5)); done
    if [ $n = 0 ]; then echo 'laps += 1'; fi
    echo 'go to 1'
    n=$((n + 1))
  done
}

expect_unknown_within() {
  seconds=$1
  shift
  timeout "$seconds" "$PROGRAM" mend "$@" > mended
  grep -q '^The best hat is unknown' mended
}

ring 70 60 59 61 53 49 > ring.kitchen
expect_unknown_within 10 ring.kitchen --budget 40000
expect_unknown_within 10 ring.kitchen --budget 50000
ring 130 126 125 127 121 113 > ring.kitchen
expect_unknown_within 10 ring.kitchen --budget 200000
expect_unknown_within 100 ring.kitchen

# Each of mend's searches copies the level, and here that has 25 MB of narration.
long_recipes 'a -= 1' 'go to 1' | sed "s/^taste a$/&: $(printf 'tastes %.0s' $(seq 3000))/" \
  > wordy.kitchen
expect_unknown_within 10 wordy.kitchen --budget 1000000

timeout 300 "$PROGRAM" mend banquet --budget 200000000 > mended
grep -q '^--hat 2:3-4,3:2-2,4:1-2$' mended
