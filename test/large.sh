#!/bin/sh
# Runs solve, --from, --hat, replay and mend on large levels: ones with millions of states, and ones
# at the limits of the language. Most runs take about a second, and their time limits leave room for
# a slow, busy machine. Each level is written once, to a file of its own.
set -eu

## Helpers

# run SECONDS ARGUMENT... runs the program, and the expect_ functions then look at what it printed.
run() {
  seconds=$1
  shift
  command=$*
  timeout "$seconds" "$PROGRAM" "$@" > output || fail "it to succeed within $seconds seconds"
}

fail() {
  echo "$command: expected $1. It printed:" >&2
  head -n 5 output >&2
  exit 1
}

expect_line() { grep -q -e "$1" output || fail "a line that matches $1"; }

expect_safe() { expect_line "no schedule can ruin this dinner. States searched: $1\.\$"; }

# solve_on_any_cores PAR STATES SCHEDULE ARGUMENT... expects exactly that report.
solve_on_any_cores() (
  report=$(printf 'Par is %s. States searched: %s.\nSchedule: %s' "$1" "$2" "$3")
  shift 3
  for cores in 1 3 8; do
    export STET_CORES=$cores
    run 30 solve "$@"
    [ "$(head -n 2 output)" = "$report" ] || fail "$report, on $cores cores"
  done
)

# repeat COUNT LINE... prints the lines that many times.
repeat() {
  count=$1
  shift
  for _ in $(seq "$count"); do printf '%s\n' "$@"; done
}

## Levels

# Five cooks who each add ten and then take ten away have answers that can be worked out by hand.
up_and_down() {
  printf 'pot heat 0\nruined if heat = %s\ncook Ada Bo Cy Di Ed\n' "$1"
  repeat 10 'heat += 1'
  repeat 10 'heat -= 1'
}

up_and_down 50 > peak.kitchen
up_and_down 51 > past-peak.kitchen

# Cooks who each add a different amount can't stand in for each other, so a search visits them all.
unlike() {
  printf 'pot heat 0\nruined if heat > %s\n' $((15 * $1))
  for n in $(seq 5); do
    echo "cook c$n"
    repeat "$1" "heat += $n"
    repeat "$1" "heat -= $n"
  done
}

unlike 10 > unlike-10.kitchen
unlike 12 > unlike-12.kitchen

{
  printf 'pot tally 0\nruined at the end if tally < 3\ncook Ada Bo Cy Di\n'
  repeat 4 'check tally' 'tally = seen + 1'
} > tally.kitchen

# This one's kitchens take two words, and it ends with a step that goes wrong.
{
  printf 'pot a 0\npot b 0\npot c 0\npot d 100\n'
  for n in $(seq 5); do
    printf 'cook c%s\ntaste d\ntaste a\nb = seen + %s\ntaste c\nd = seen + 1\n' "$n" "$n"
    printf 'taste b\nc = seen + 2\ntaste d\na = seen + 1\n'
    printf 'if seen != 18 stop\nneed b != 1\n'
  done
} > wide.kitchen

# Two cooks go round long circles, and two more take turns, each of which ends in a wait. So the
# search has to rule out a deadlock at every turn. The argument is those two's last step.
circlers() {
  printf 'pot a 0\npot turn 0\n'
  for size in 249 250; do
    echo "cook c$size"
    repeat "$size" 'taste a'
    echo 'go to 1'
  done
  for n in 0 1; do
    echo "cook c$n"
    repeat 22 "await turn = $n" "turn = $((1 - n))"
    echo "$1"
  done
}

circlers 'go to 1' > circlers.kitchen
circlers stop > deserted-circlers.kitchen

# This is the largest kitchen that the language allows.
{
  for n in $(seq 8); do printf 'pot p%s 0\ntool t%s\n' "$n" "$n"; done
  echo 'cook Ada Bo Cy Di Ed'
  for n in $(seq 85); do
    id=$((n % 8 + 1))
    printf 'grab t%s\ndrop t%s\ntaste p%s\n' "$id" "$id" "$id"
  done
} > largest.kitchen

# Here Flo ruins dinner at once, unless Bo moves first.
sed -e 's/^cook Ada Bo Cy Di Ed$/cook Flo\nneed p1 = 1\ncook Bo\np1 = 1\ncook Cy Di Ed/' \
  largest.kitchen > late.kitchen

# Five recipes of 255 steps have some 10^22 hats. The arguments are the last two steps.
long_recipes() {
  printf 'pot a 0\nruined if a > 1\ncook Ada Bo Cy Di Ed\na += 1\n'
  repeat 252 'taste a'
  printf '%s\n' "$1" "$2"
}

long_recipes 'a -= 1' 'go to 1' > long.kitchen
long_recipes 'taste a' stop > long-hopeless.kitchen

# This has 25 MB of narration.
sed "s/^taste a$/&: $(printf 'tastes %.0s' $(seq 3000))/" long.kitchen > wordy.kitchen

# ring LAPS TURNS... has five cooks take turns, each so many times a lap. Their laps drift apart, so
# the one schedule has tens of thousands of patches, which mend has to compare.
ring() {
  printf 'pot turn 0\npot laps 0\nruined if laps = %s\n' "$1"
  shift
  n=0
  for turns in "$@"; do
    echo "cook c$((n + 1))"
    repeat "$turns" "await turn = $n" "turn = $(((n + 1) % 5))"
    if [ $n = 0 ]; then echo 'laps += 1'; fi
    echo 'go to 1'
    n=$((n + 1))
  done
}

ring 70 60 59 61 53 49 > ring.kitchen
ring 130 126 125 127 121 113 > long-ring.kitchen

## solve

run 30 solve banquet
expect_line '^Par is 5\. States searched: [3-9],...,...\.$'

run 30 solve banquet --budget 2000000
expect_line '^Par is unknown'

# To reach 50, four of the cooks have to be stopped at the top.
run 30 solve peak.kitchen
expect_line '^Par is 4\.'

# Nothing reaches 51, so the search has to count each of the 21^5 states exactly once.
run 30 solve past-peak.kitchen
expect_safe 4,084,101

run 30 solve unlike-10.kitchen
expect_safe 4,084,101

# With 25^5 states, the hash table passes the size at which it starts to grow in smaller steps.
run 30 solve unlike-12.kitchen
expect_safe 9,765,625

# These reports came from a search that made one move at a time.
solve_on_any_cores 5 5,585,701 1142222223331111112444443332 banquet
solve_on_any_cores 4 6,916,825 12222222233333333444444114111114 tally.kitchen
solve_on_any_cores 1 162,219 112222222222444444444433333333335555555555111111111 wide.kitchen

# This count came from a search that didn't look for circles.
run 30 solve circlers.kitchen
expect_safe 5,961,250

# If the two who take turns finish, the first two are left going round.
run 30 solve deserted-circlers.kitchen
expect_line '^Par is 0\.'
expect_line 'Deadlock: c249 goes round in circles, c250 goes round in circles\.'

run 60 solve largest.kitchen
expect_line '^Par is unknown'

## solve --from

# Bo may go first as well as Ada.
run 30 solve peak.kitchen --from 2
expect_line '^Schedule: 2'
expect_line '^That took 4 interruptions'

# Stopping Ada on her way up wastes one interruption, and once she's on her way down it's too late.
for moves in 12 11111111111; do
  run 30 solve peak.kitchen --from $moves
  expect_line '^Starting over\.$'
  expect_line '^That took 4 interruptions'
done

solve_on_any_cores 5 5,585,701 1142222333111111222444443332 banquet --from 11422223

# Looking for a way on uses up the whole budget.
run 60 solve late.kitchen --from 2 --hat 3:1-6,4:7-9
expect_line '^Starting over\.$'

## solve --hat

# With two steps each under the hat, at most one cook is between them. That's 20^5 + 5 * 20^4 states.
run 30 solve unlike-10.kitchen --hat 1:1-2,2:3-4,3:5-6,4:7-8,5:19-20
expect_safe 4,000,000

# The circlers put the hat on and take it off on every lap, while the others wait for it.
run 30 solve circlers.kitchen --hat 1:1-100,2:1-100,3:1-1,4:1-1
expect_safe '[3-9],...,...'

run 60 solve largest.kitchen --hat 1:1-2,2:4-5,3:1-6,4:7-9,5:250-255
expect_line '^Par is unknown'

## replay

one_cook_at_a_time=$(for cook in 1 2 3 4 5; do repeat 255 "$cook"; done | tr -d '\n')
run 30 replay largest.kitchen "$one_cook_at_a_time"
expect_line '^Dinner is served'

## mend

run 60 mend long.kitchen
expect_line '^--hat 1:1-254,2:1-254,3:1-254,4:1-254,5:1-254$'

run 60 mend long-hopeless.kitchen
expect_line '^No hat can save'

run 300 mend banquet --budget 200000000
expect_line '^--hat 2:3-4,3:2-2,4:1-2$'

# mend_gives_up SECONDS ARGUMENT...
mend_gives_up() {
  limit=$1
  shift
  run "$limit" mend "$@"
  expect_line '^The best hat is unknown'
}

mend_gives_up 60 largest.kitchen
mend_gives_up 10 ring.kitchen --budget 40000
mend_gives_up 10 ring.kitchen --budget 50000
mend_gives_up 10 long-ring.kitchen --budget 200000
mend_gives_up 100 long-ring.kitchen

# Each of mend's searches copies the level, narration and all.
mend_gives_up 10 wordy.kitchen --budget 1000000
