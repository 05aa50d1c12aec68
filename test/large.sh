#!/bin/sh
# Draws a plan with 2,000 paths on each side, in which paths that share safeguards are far apart.
set -eu
. "$(dirname "$0")/helpers.sh"

# There are 100 kinds of path, each with three safeguards of its own. Half the kinds rely wholly on
# power.
awk 'BEGIN {
  print "event: Large"
  print "services: power"
  for (kind = 0; kind < 100; kind++) for (step = 0; step < 3; step++) {
    print "safeguard: Guard " kind "." step
    if (step < 2 || kind % 2 == 0) print "relies on: power"
  }
  for (path = 0; path < 4000; path++) {
    keyword = path < 2000 ? "cause" : "consequence"
    print keyword ": Path " path
    for (step = 0; step < 3; step++) print "- Guard " (path % 100) "." step
  }
}' > plan

expect_count() {
  count=$(grep -c "class='$1'" large.svg)
  [ "$count" = "$2" ] || { echo "expected $2 of $1, but got $count"; exit 1; }
}

for option in '' --flagged-first; do
  "$PROGRAM" plan $option -o large.svg

  expect_count path 4000
  expect_count flag 2000
  expect_count safeguard 600

  expect_text large.svg '>2,000 of 4,000 paths flagged<'
  expect_text large.svg '>and leaves 2,000 paths unprotected<'
done

# In the last picture, each side has 1,000 thick lines for the flagged paths, and then 1,000 thin.
runs=$(sed -n "s/.*class='path'><path [^>]*stroke-width='\(.\)'.*/\1/p" large.svg | uniq -c)
runs=$(echo $runs)
[ "$runs" = '1000 4 1000 2 1000 4 1000 2' ] || { echo "the lines' widths come as $runs"; exit 1; }
