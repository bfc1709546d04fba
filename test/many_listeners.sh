#!/bin/sh
# A study of many listeners, whose chances have 15 places, takes about as long as its parts do.
set -eu
. "$(dirname "$0")/helpers.sh"

# Prints a study of the listeners from $2 up to $3. $1 is its kind:
#   plain     their denominators have the same prime factors
#   children  the same, and they count unequally
#   spells    their denominators have little in common
#   tie       two procedures are exactly as short, which only every digit can show
#   over      every listener is over a limit
study() {
  awk -v kind="$1" -v first="$2" -v end="$3" 'BEGIN {
    print "[limits]\nwrong pass: 100%\ninconclusive: 100%"
    print "wrong referral: " (kind == "over" ? "0%" : "100%")
    for (n = 1; n <= (kind == "tie" ? 2 : 1); n++) {
      printf "[procedure P%d]\nlevels: 0 to 70\nstart: 30\ndown: 10\nup: 5\n", n
      print "stop: 3 reversals, average last 2\ncap: 40\npass: 20"
    }

    for (i = first; i < end; i++) {
      printf "[listener L%d]\nshould: pass\nguess: 2%%\n", i
      if (kind == "children") printf "children: %d\n", 7919 * i
      if (kind == "spells") printf "spell: 3\nlapse: %.15f\n", 1 / sqrt(i + 100)
      else print "lapse: 5%"
      for (db = 0; db <= 70; db += 5) {
        printf "hears %d: %.15f\n", db, 1 / (1 + exp((i / 60 - db) / 3))
      }
    }
  }'
}

# seconds_for CODE FILE...
# Prints the processor time that these studies take on one core, which other work barely affects.
# Each has to exit with CODE. The body is a subshell, so that `times` counts only these runs.
seconds_for() (
  study_code=$1
  shift
  export STET_CORES=1
  for file in "$@"; do expect_exit "$study_code" "$PROGRAM" --rounded "$file"; done

  times > spent
  awk -F '[ms ]' 'NR == 2 { print 60 * $1 + $2 }' spent
)

for kind in plain children spells tie over; do
  if [ $kind = over ]; then exit_code=1; else exit_code=0; fi
  study $kind 0 3000 > whole
  for first in $(seq 0 100 2900); do study $kind "$first" $((first + 100)) > "part$first"; done

  parts=$(seconds_for $exit_code part*)
  whole=$(seconds_for $exit_code whole)
  echo "$kind: the whole took $whole s, and its parts $parts s"
  awk -v whole="$whole" -v parts="$parts" 'BEGIN { exit !(whole < 3 * parts) }'
done
