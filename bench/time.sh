#!/bin/sh
# time.sh PROGRAM [LEVEL...]
#
# Prints the best of five times, the peak memory and the answer for each level. With no levels, it
# solves the banquet and the ones in load/.
set -eu

program=$1
shift
if [ $# = 0 ]; then set -- banquet "$(dirname "$0")"/load/*.kitchen; fi

for level; do
  best=$(for _ in 1 2 3 4 5; do
    start=$(date +%s%N)
    "$program" solve "$level" > /dev/null
    echo $((($(date +%s%N) - start) / 1000000))
  done | sort -n | head -n 1)
  report=$(/usr/bin/time -f %M "$program" solve "$level" 2>&1)
  printf '%-14s %5s ms %5s MB  %s\n' "$(basename "$level" .kitchen)" "$best" \
    $(($(echo "$report" | tail -n 1) / 1024)) "$(echo "$report" | head -n 1)"
done
