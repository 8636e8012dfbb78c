#!/bin/sh
# Solves a level with four cooks and millions of states. That takes a second or two, and the time
# limit leaves room for a slow, busy machine.
set -eu

timeout 30 "$PROGRAM" solve banquet > solved
grep -q '^Par is 5\. States searched: [3-9],...,...\.$' solved

timeout 30 "$PROGRAM" solve banquet --budget 2000000 > solved
grep -q '^Par is unknown' solved
