# What the scripts here share. Each runs in an empty folder, with the built program as $PROGRAM.

examples="$(dirname "$0")/../examples"

fail() {
  echo "$1" >&2
  exit 1
}

# expect_exit CODE COMMAND...
# Runs the command, saves what it prints in the files out and err, and checks its exit code.
expect_exit() {
  expected_code=$1
  shift
  code=0
  "$@" > out 2> err || code=$?
  if [ "$code" != "$expected_code" ]; then
    fail "$*: expected exit code $expected_code, but got $code: $(cat err)"
  fi
}

# expect_text FILE TEXT
expect_text() {
  grep -qF -- "$2" "$1" || fail "expected '$2' in $1, but got: $(cat "$1")"
}

# expect_only_error MESSAGE
# Checks that the last command of expect_exit printed this message, and no results.
expect_only_error() {
  expect_text err "$1"
  if [ -s out ]; then fail "expected no results, but got: $(cat out)"; fi
}

# Prints the school's study, with Standard made too large for the default --max-histories.
too_large_study() {
  awk '/^stop:/ && !changed++ { $0 = "stop: 3 of 5 ascending" } 1' "$examples/school.txt" |
    sed 's/^cap: 30$/cap: 40/'
}
