#!/bin/sh
# Runs the built program, $PROGRAM, with the sample solver, as README.md does.
set -eu
solver="$(dirname "$0")/../examples/primes.py"

"$PROGRAM" init prime '1000003 is prime'
"$PROGRAM" work prime --solver "$solver" > first 2> first.log &
"$PROGRAM" work prime --solver "$solver" > second 2> second.log
wait $!
grep -qxF 'Proved: 1000003 is prime' first
grep -qxF 'Proved: 1000003 is prime' second

"$PROGRAM" init composite '1001 is prime'
code=0
"$PROGRAM" work composite --solver "$solver" > blockers 2> log || code=$?
[ "$code" = 1 ]
grep -qF 'it gave up: 7 divides it' blockers
