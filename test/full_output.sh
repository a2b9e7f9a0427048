#!/bin/sh
# The built program, $PROGRAM, mustn't pass off a draft that it couldn't write as a whole one.
set -eu

if [ ! -c /dev/full ]; then
  echo "this system has no device that's always full" > "$SKIP_FILE"
  exit 0
fi

example=$(cd "$(dirname "$0")/.." && pwd)/examples/weekend.json
code=0
message=$("$PROGRAM" "$example" 2>&1 > /dev/full) || code=$?
test "$code" = 3
echo "$message" | grep -q 'the output is incomplete'
