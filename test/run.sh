#!/bin/sh
# Tests the built program, $PROGRAM. It runs in an empty folder.
set -e

"$PROGRAM" > out
grep -q 'THE DAY THE ANTS FLY' out
