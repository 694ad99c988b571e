#!/bin/sh
# Runs the built program, $PROGRAM, with the sample solver, as README.md does.
set -eu
top="$(dirname "$0")/.."
solver="$top/examples/primes.py"

"$PROGRAM" init prime '1000003 is prime'
"$PROGRAM" work prime --solver "$solver" > outline 2> log
sed -n '/^    Proved: 1000003/,/^[^ ]/p' "$top/README.md" | sed -n 's/^    //p' > shown
grep . outline | diff shown -

"$PROGRAM" init shared '1000003 is prime'
"$PROGRAM" work shared --solver "$solver" > first 2> first.log &
"$PROGRAM" work shared --solver "$solver" > second 2> second.log
wait $!
grep -qxF 'Proved: 1000003 is prime' first
grep -qxF 'Proved: 1000003 is prime' second

"$PROGRAM" init composite '1001 is prime'
code=0
"$PROGRAM" work composite --solver "$solver" > blockers 2> log || code=$?
[ "$code" = 1 ]
grep -qF 'it gave up: 7 divides it' blockers
