#!/bin/sh
# Tries the built program, $PROGRAM, in an empty folder.
set -eu

"$PROGRAM" --help | grep -q usage

code=0
echo '{}' | "$PROGRAM" - 2> err || code=$?
test "$code" = 1
grep -q rules err
