#!/bin/sh
# However the plan reaches the program, and whatever --out calls it, it's never overwritten.
set -eu

by_name() { "$PROGRAM" plan -o "$1"; }
by_link() { "$PROGRAM" link -o "$1"; }
by_redirect() { "$PROGRAM" -o "$1" < plan; }
by_dash() { "$PROGRAM" - -o "$1" < plan; }
by_writable_redirect() { "$PROGRAM" -o "$1" <> plan; }
by_pipe() { cat plan | "$PROGRAM" -o "$1"; }
by_device() { cat plan | "$PROGRAM" /dev/stdin -o "$1"; }

printf 'event: Shut in\r\ncause: Jam\r\n' > original
ln -s plan link
refusal='bowtie: --out would overwrite the plan'
status=0

# Runs a command, which has to be refused and leave the plan intact.
expect_refusal() {
  code=0
  "$@" 2> err || code=$?
  if [ "$code: $(cat err)" != "2: $refusal" ] || ! cmp -s original plan; then
    echo "$*: wasn't refused with the plan intact"
    status=1
  fi
}

for route in by_name by_link by_redirect by_dash by_writable_redirect by_pipe by_device; do
  for name in plan ./plan "$PWD/plan" link; do
    cp original plan
    expect_refusal "$route" "$name"
  done
done

# The names are compared before the input is read, or this would wait forever.
mkfifo pipe
expect_refusal timeout 20 "$PROGRAM" pipe -o pipe

# The contents are looked at after the input has ended, so a plan that was saved meanwhile is seen.
by_slow_tee() { { sleep 0.2; cat original; } | tee plan | "$PROGRAM" -o plan; }
expect_refusal by_slow_tee

exit "$status"
