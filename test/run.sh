#!/bin/sh
# Tests the output and exit codes of the built program, $PROGRAM. It runs in an empty folder.
set -eu
. "$(dirname "$0")/helpers.sh"

printf 'event: Shut in\nsafeguard: Crash bar\ncause: Jam\n- Crash bar\n' > plan
expect_exit 0 "$PROGRAM" plan -o saved.svg
expect_exit 0 "$PROGRAM" < plan
expect_text out '>Crash bar</text>'
cmp saved.svg out

expect_exit 2 "$PROGRAM" -o plan < plan
expect_text plan 'event: Shut in'

echo '- Crash bat' >> plan
expect_exit 1 "$PROGRAM" plan
expect_text err 'line 5'

expect_exit 2 "$PROGRAM" missing
expect_text err 'no such file or folder'

expect_exit 0 "$PROGRAM" --help
expect_text out usage
expect_text out --flagged-first
expect_text out 'more boxes'

# Pipes and devices are written to without being searched for a plan.
printf 'event: Flood\n' > plan
"$PROGRAM" plan > flood.svg
"$PROGRAM" plan -o /dev/null
"$PROGRAM" plan -o /dev/stdout | cmp - flood.svg
expect_exit 0 "$PROGRAM" plan -o /dev/stdout
cmp out flood.svg
{ echo Before; "$PROGRAM" plan -o /dev/stdout; } > out
expect_text out '</svg>'
mkfifo pipe
timeout 20 "$PROGRAM" plan -o pipe &
timeout 20 cmp pipe flood.svg
wait $!
