#!/bin/sh
# A refusal doesn't wait for the procedures and listeners that come later in the report's order.
set -eu
. "$(dirname "$0")/helpers.sh"

limits='[limits]\nwrong referral: 5%%\nwrong pass: 2%%\ninconclusive: 5%%\n'

# Each listener after the first would take a core for many seconds.
{
  printf "$limits"
  printf '[procedure Long]\nlevels: 0 to 70\nstart: 30\ndown: 10\nup: 5\n'
  printf 'stop: 2 ascending\ncap: 100\npass: 20\n'
  printf '[listener Forgot]\nshould: pass\nguess: 5%%\nlapse: 15%%\n'
  printf 'hears up to 10: 5%%\nhears 15 to 45: 95%%\nhears from 55: 100%%\n'
  for n in $(seq 23); do
    printf '[listener L%s]\nshould: pass\nguess: 5%%\nlapse: 15%%\nspell: 3\n' "$n"
    printf 'lapse from tone 11: 30%%\nhears up to 10: %s%%\nhears from 15: 95%%\n' "$n"
  done
} > study

expect_exit 2 timeout 30 "$PROGRAM" study
expect_only_error '[procedure Long] can play 50 dB, but [listener Forgot] has no "hears" line'

# The first listener takes some seconds to pass the default limit, and all of the others would take
# many minutes.
{
  too_large_study
  for n in $(seq 2000); do
    printf '[listener Extra %s]\nshould: pass\nguess: 5%%\nhears from 0: 50%%\n' "$n"
  done
} > study

expect_exit 4 timeout 120 "$PROGRAM" study
expect_only_error 'too large: [procedure Standard] with [listener Attentive]'

# Under these procedures, a child who hears just from 5 dB goes up and down for two billion tones.
endless_procedure() {
  printf '[procedure %s]\nlevels: 0 to 10\nstart: 5\ndown: 5\nup: 5\n' "$1"
  printf 'stop: 2147483647 reversals\ncap: 2147483647\npass: 5\n'
}

listener() { printf '[listener %s]\nshould: pass\n%b\n' "$1" "$2"; }

# Prints a study whose faulty listener has the lines $2, and comes after $1 that end at once.
study_with() {
  printf "$limits"
  endless_procedure First
  endless_procedure Second
  for n in $(seq "$1"); do listener "Quick $n" 'hears from 0: 100%'; done
  listener Faulty "hears 0: 0%\nhears 5: 100%\n$2"
  for n in $(seq 2); do listener "Endless $n" 'hears 0: 0%\nhears from 5: 100%'; done
  listener 'Also faulty' 'hears 0: 0%'
}

# Either fault, wherever it is, and whether it's met at once or after the later trials have begun.
for STET_CORES in 1 2 6; do
  export STET_CORES
  for earlier in 0 1 5 23 24 100; do
    for tone in 2 100000; do
      study_with $earlier "lapse from tone $tone: 100%" > study
      expect_exit 2 timeout 30 "$PROGRAM" study
      expect_only_error '[procedure First] can play 10 dB, but [listener Faulty] has no'

      study_with $earlier "lapse from tone $tone: 50%\nhears 10: 100%" > study
      expect_exit 4 timeout 30 "$PROGRAM" --max-histories=1 study
      expect_only_error 'too large: [procedure First] with [listener Faulty]'
    done
  done
done
