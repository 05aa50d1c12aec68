#!/bin/sh
# However the plan reaches the program, and whatever --out calls it, it's never overwritten.
set -eu

by_name() { "$PROGRAM" plan -o "$1"; }
by_link() { "$PROGRAM" link -o "$1"; }
by_redirect() { "$PROGRAM" -o "$1" < plan; }
by_dash() { "$PROGRAM" - -o "$1" < plan; }
by_writable_redirect() { "$PROGRAM" -o "$1" <> plan; }
by_pipe() { cat plan | "$PROGRAM" -o "$1"; }
by_device() { cat plan | "$PROGRAM" /dev/stdin -o "$1"; }

printf 'event: Shut in\r\ncause: Jam\r\n' > original
ln -s plan link
refusal='bowtie: --out would overwrite the plan'
status=0
for route in by_name by_link by_redirect by_dash by_writable_redirect by_pipe by_device; do
  for name in plan ./plan "$PWD/plan" link; do
    cp original plan
    code=0
    "$route" "$name" 2> err || code=$?
    if [ "$code: $(cat err)" != "2: $refusal" ] || ! cmp -s original plan; then
      echo "$route, with --out $name: wasn't refused with the plan intact"
      status=1
    fi
  done
done

exit "$status"
