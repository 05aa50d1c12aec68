#!/bin/sh
# A plan that's very large in one respect is still drawn promptly. Each takes under a second.
set -eu

repeat() { awk -v count="$1" -v text="$2" 'BEGIN { while (count-- > 0) printf "%s", text }'; }

status=0
expect_prompt() {
  timeout 20 "$PROGRAM" plan > out.svg || { echo "$1: not drawn within 20 s"; status=1; }
}

no_width=$(printf '\342\200\213')  # U+200B, a space of no width

{ printf 'event: E\ncause: C'; repeat 150000 "$no_width"; } > plan
expect_prompt "a cause with many characters on one line"

exit "$status"
