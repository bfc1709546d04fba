#!/bin/sh
# A study that's too large for the default limit is refused, and doesn't take all of the memory.
set -eu
. "$(dirname "$0")/helpers.sh"

too_large_study > study
expect_exit 4 "$PROGRAM" study
expect_only_error 'too large: [procedure Standard] with [listener Attentive] has more than 500000'
