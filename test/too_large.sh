#!/bin/sh
# A study that's too large for the default limit is refused, and doesn't take all of the memory.
set -eu

example="$(dirname "$0")/../examples/school.txt"

awk '/^stop:/ && !changed++ { $0 = "stop: 3 of 5 ascending" } 1' "$example" |
  sed 's/^cap: 30$/cap: 40/' > large

# Running all of these would take many minutes, so the refusal mustn't wait for them.
for n in $(seq 2000); do
  printf '[listener Extra %s]\nshould: pass\nguess: 5%%\nhears from 0: 50%%\n' "$n"
done >> large

code=0
"$PROGRAM" large > out 2> err || code=$?
test "$code" = 4
test ! -s out
grep -qF '[procedure Standard] with [listener Attentive]' err
