#!/bin/sh
# A study of many listeners, whose chances have 15 places, takes about as long as its parts do.
set -eu

# Prints a study of the listeners from $1 up to $2.
study() {
  awk -v first="$1" -v end="$2" 'BEGIN {
    print "[limits]\nwrong referral: 100%\nwrong pass: 100%\ninconclusive: 100%"
    print "[procedure Short]\nlevels: 0 to 70\nstart: 30\ndown: 10\nup: 5"
    print "stop: 3 reversals, average last 2\ncap: 40\npass: 20"
    for (i = first; i < end; i++) {
      printf "[listener L%d]\nshould: pass\nguess: 2%%\nlapse: 5%%\n", i
      for (db = 0; db <= 70; db += 5) {
        printf "hears %d: %.15f\n", db, 1 / (1 + exp((i / 60 - db) / 3))
      }
    }
  }'
}

# Prints the processor time that these studies take on one core, which other work barely affects.
seconds_for() {
  for file in "$@"; do
    STET_CORES=1 "$PROGRAM" --rounded "$file" > out || exit
  done

  times > spent
  awk -F '[ms ]' 'NR == 2 { print 60 * $1 + $2 }' spent
}

study 0 3000 > whole
for first in $(seq 0 100 2900); do study "$first" $((first + 100)) > "part$first"; done

parts=$(seconds_for part*)
whole=$(seconds_for whole)
echo "the whole took $whole s, and its parts $parts s"
awk -v whole="$whole" -v parts="$parts" 'BEGIN { exit !(whole < 3 * parts) }'
