#!/bin/sh
# Runs the README's example, and then the same with the standard procedure's cap raised to 40 tones,
# which is about as long as a real test gets.
set -eu

example="$(dirname "$0")/../examples/school.txt"

"$PROGRAM" --rounded "$example" > out
grep -qx 'Recommended: Raised floor, with 8.327 tones on average.' out

sed 's/^cap: 30$/cap: 40/' "$example" > long
grep -qx 'cap: 40' long
"$PROGRAM" long > out
test "$(grep -c '^  total  *100.000%  1$' out)" = 16
