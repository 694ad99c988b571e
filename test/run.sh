#!/bin/sh
# Tries the built program, $PROGRAM, in an empty folder.
set -eu

"$PROGRAM" init w T
"$PROGRAM" route w T A B
"$PROGRAM" report w > out || [ $? = 3 ]
grep -qF '2. [ready] B' out
