#!/bin/sh
# A refusal doesn't wait for the procedures and listeners that come later in the report's order.
set -eu

# Runs the program on the file `study`, and expects exit code $1 and the message $2 without delay.
expect_refusal() {
  code=0
  timeout 30 "$PROGRAM" --rounded study > out 2> err || code=$?
  if [ "$code" != "$1" ] || [ -s out ] || ! grep -qF -- "$2" err; then
    echo "expected exit code $1 and '$2', but got $code: $(cat err)"
    exit 1
  fi
}

limits='[limits]\nwrong referral: 5%%\nwrong pass: 2%%\ninconclusive: 5%%\n'

# Each listener after the first would take a core for many seconds.
{
  printf "$limits"
  printf '[procedure Long]\nlevels: 0 to 70\nstart: 30\ndown: 10\nup: 5\n'
  printf 'stop: 2 ascending\ncap: 100\npass: 20\n'
  printf '[listener Forgot]\nshould: pass\nguess: 5%%\nlapse: 15%%\n'
  printf 'hears up to 10: 5%%\nhears 15 to 45: 95%%\nhears from 55: 100%%\n'
  for n in $(seq 23); do
    printf '[listener L%s]\nshould: pass\nguess: 5%%\nlapse: 15%%\nspell: 3\n' "$n"
    printf 'lapse from tone 11: 30%%\nhears up to 10: %s%%\nhears from 15: 95%%\n' "$n"
  done
} > study

expect_refusal 2 '[procedure Long] can play 50 dB, but [listener Forgot] has no "hears" line'
