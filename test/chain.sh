#!/bin/sh
# A loss is followed to the end of a long chain, and a long loop is refused.
set -eu
. "$(dirname "$0")/helpers.sh"

# Each service has a backup, but at the far end both rely on the switchboard.
awk 'BEGIN {
  print "event: E\nservices: switchboard\nsafeguard: Valve\nrelies on: a0\ncause: Leak\n- Valve"
  for (step = 0; step <= 20000; step++) for (side = 0; side < 2; side++) {
    print "service: " (side ? "b" : "a") step
    if (step < 20000) print "relies on any of: a" (step + 1) ", b" (step + 1)
    else print "relies on: switchboard"
  }
}' > plan
"$PROGRAM" plan --report -o out
expect_text out 'cause: Leak: fails with switchboard, a0'
expect_text out 'losing a1: takes down nothing; disables nothing; leaves 0 unprotected'

# Writes that many services, of which each relies on the next.
chain() {
  awk -v count="$1" 'BEGIN {
    print "event: E\nsafeguard: Valve\nrelies on: s1"
    for (path = 0; path < 1000; path++) print "cause: Leak\n- Valve"
    for (id = 1; id < count; id++) print "service: s" id "\nrelies on: s" (id + 1)
    print "service: s" count
  }'
}

chain 2000 | "$PROGRAM" --report > out
expect_text out '1,000 of 1,000 paths flagged'
expect_text out \
  "losing s2000: takes down $(seq -s ', ' -f 's%g' 1999); disables 1; leaves 1,000 unprotected"

{ chain 100000; echo 'relies on: s1'; } | expect_exit 1 "$PROGRAM"
expect_text err '"s100000", which relies on "s1"'
