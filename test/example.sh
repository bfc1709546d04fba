#!/bin/sh
# Runs the README's examples, and then the school's with the standard procedure's cap raised to 40
# tones, which is about as long as a real test gets.
set -eu
. "$(dirname "$0")/helpers.sh"

# Checks that README.md has the whole of standard input as an indented block.
expect_in_readme() {
  block=$(sed 's/^./    &/')
  test -n "$block"
  case $(cat "$examples/../README.md") in
    *"$block"*) ;;
    *) fail "README.md doesn't show: $block" ;;
  esac
}

expect_in_readme < "$examples/first.txt"
expect_exit 0 "$PROGRAM" --rounded "$examples/first.txt"
sed '/^$/,$d' out | expect_in_readme
sed -n '/^Each rate below/,$p' out | expect_in_readme

example="$examples/school.txt"

expect_exit 0 "$PROGRAM" --rounded "$example"
grep -qx 'Recommended: Raised floor, with 8.327 tones on average.' out

# Most of a school's children hear normally.
awk 'BEGIN { split("320 60 12 8", children) } 1; /^should:/ { print "children: " children[++n] }' \
  "$example" > school
expect_exit 0 "$PROGRAM" --rounded school
grep -qx 'Recommended: Raised floor, with 4.899 tones on average.' out

sed 's/^cap: 30$/cap: 40/' "$example" > long
grep -qx 'cap: 40' long
expect_exit 0 "$PROGRAM" long
test "$(grep -c '^  total  *100.000%  1$' out)" = 16

# The same lapses in spells of three tones nearly triple a wrong referral rate.
awk '1; /^lapse: 15%$/ { print "spell: 3" }' "$example" > spells
expect_exit 0 "$PROGRAM" --rounded spells
grep -q '^Raised floor  *[0-9.]*  *3.281% ' out

# The long study still finishes if every child is restless, though no procedure then suits them all.
awk '1; /^lapse:/ {
  print "lapse from tone 11: 30%\nspell: 3\nguess in lapse: 20%\ngives up from tone 16: 5%"
}' long > restless
expect_exit 1 "$PROGRAM" restless
test "$(grep -c '^  total  *100.000%  1$' out)" = 16

# Only First response is always over before tone 16.
test "$(grep -c '^  gave up ' out)" = 12
