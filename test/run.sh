#!/bin/sh
# Tests the output and exit codes of the built program, $PROGRAM. It runs in an empty folder.
set -eu

# Runs a command, saves what it prints in the files out and err, and checks its exit code.
expect_exit() {
  expected_code=$1
  shift
  code=0
  "$@" > out 2> err || code=$?
  if [ "$code" != "$expected_code" ]; then
    echo "$*: expected exit code $expected_code, but got $code: $(cat err)"
    exit 1
  fi
}

expect_text() {
  grep -qF -- "$2" "$1" || { echo "expected '$2' in $1, but got: $(cat "$1")"; exit 1; }
}

printf 'event: Shut in\nsafeguard: Crash bar\ncause: Jam\n- Crash bar\n' > plan
expect_exit 0 "$PROGRAM" plan -o saved.svg
expect_exit 0 "$PROGRAM" < plan
expect_text out '>Crash bar</text>'
cmp saved.svg out

expect_exit 2 "$PROGRAM" -o plan < plan
expect_text plan 'event: Shut in'

echo '- Crash bat' >> plan
expect_exit 1 "$PROGRAM" plan
expect_text err 'line 5'

expect_exit 2 "$PROGRAM" missing
expect_text err 'no such file or folder'

expect_exit 0 "$PROGRAM" --help
expect_text out usage
expect_text out --flagged-first
expect_text out 'more boxes'

# Pipes and devices are written to without being searched for a plan.
printf 'event: Flood\n' > plan
"$PROGRAM" plan > flood.svg
"$PROGRAM" plan -o /dev/null
"$PROGRAM" plan -o /dev/stdout | cmp - flood.svg
expect_exit 0 "$PROGRAM" plan -o /dev/stdout
cmp out flood.svg
{ echo Before; "$PROGRAM" plan -o /dev/stdout; } > out
expect_text out '</svg>'
mkfifo pipe
timeout 20 "$PROGRAM" plan -o pipe &
timeout 20 cmp pipe flood.svg
wait $!
