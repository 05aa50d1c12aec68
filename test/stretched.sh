#!/bin/sh
# A plan that's very large in one respect is still drawn promptly. Each takes under a second.
set -eu

repeat() { awk -v count="$1" -v text="$2" 'BEGIN { while (count-- > 0) printf "%s", text }'; }

status=0
expect_prompt() {
  timeout 20 "$PROGRAM" plan > out.svg || { echo "$1: not drawn within 20 s"; status=1; }
}

no_width=$(printf '\342\200\213')  # U+200B, a space of no width

{ printf 'event: E\ncause: C'; repeat 150000 "$no_width"; } > plan
expect_prompt "a cause with many characters on one line"

for filler in 'door ' W "$no_width" "$(printf '\314\201')"; do  # The last is a combining accent.
  for keyword in title: event: services: safeguard: 'relies on:' consequence: -; do
    printf '\n%s A' "$keyword"
    repeat 50000 "$filler"
  done > plan
  expect_prompt "long names of '$filler'"
done

{
  printf 'event: E\nsafeguard: S\n'
  seq -f 'relies on: s%g' 5000
  seq -f 'services: s%g' 5000
  printf 'cause: C\n- S\n'
} > plan
expect_prompt "many services"

{ echo 'event: E'; seq -f 'safeguard: S%g' 50000; } > plan
expect_prompt "many safeguards on no path"

{
  echo 'event: E'
  seq -f 'safeguard: S%g' 3000
  for name in A B; do echo "cause: $name"; seq -f '- S%g' 3000; done
  repeat 6000 'cause: Bare\n'
} > plan
expect_prompt "two long paths among many"

{
  echo 'event: E'
  seq -f 'safeguard: S%g' 40
  for family in $(seq 40); do repeat 16 "cause: C\n- S$family\n"; done
} > plan
expect_prompt "many families that are just small enough for the exact search"

exit "$status"
