#!/bin/sh
# Tries the built program, $PROGRAM, in an empty folder.
set -eu

scratch=$(mktemp -d)
trap 'rm -rf "$scratch"' EXIT
cd "$scratch"

"$PROGRAM" --help | grep -q usage

code=0
echo '{}' | "$PROGRAM" - 2> err || code=$?
test "$code" = 1
grep -q rules err
