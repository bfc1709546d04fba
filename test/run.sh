#!/bin/sh
# Tests the output and exit codes of the built program, $PROGRAM. It runs in an empty folder.
set -eu
. "$(dirname "$0")/helpers.sh"

cat > study <<'END'
[limits]
wrong referral: 5%
wrong pass: 1%
inconclusive: 5%

[procedure Standard]
levels: 0 to 60
start: 30
down: 10
up: 5
stop: 2 of 3 ascending
cap: 20
pass: 20

[listener Reliable]
should: be referred
hears up to 20: 0%
hears from 25: 100%
END

expect_exit 0 "$PROGRAM" study
expect_text out 'Recommended: Standard, with 6.000 tones on average.'

sed 's/cap: 20/cap: 5/' study > short
expect_exit 1 "$PROGRAM" - < short
expect_text out 'No procedure meets the limits'

expect_exit 2 "$PROGRAM" missing
expect_text err 'no such file or folder'

if [ -e /dev/full ]; then
  expect_exit 3 sh -c '"$PROGRAM" study > /dev/full'
  expect_text err 'the output is incomplete'
fi

expect_exit 0 "$PROGRAM" --help
expect_text out usage
