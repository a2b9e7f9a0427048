#!/bin/sh
# Sixty small brigades get a draft from the built program, $PROGRAM, in seconds however their
# stations are listed, and each order gives the same Befores.
set -eu

make_scattered=$(cd "$(dirname "$0")" && pwd)/make_scattered.awk
scratch=$(mktemp -d)
trap 'rm -rf "$scratch"' EXIT
cd "$scratch"

# Takes a seed, how many of each kind a town needs, and within how many minutes.
plan_in_each_order() {
  for stride in 1 7 23; do
    awk -v seed="$1" -v needed="$2" -v within="$3" -v stride=$stride \
      -f "$make_scattered" > group.json
    if ! timeout 10 "$PROGRAM" group.json --effort 0 --json > draft; then
      echo "no draft in 10 seconds: seed $1, $2 within $3 minutes, stride $stride"
      exit 1
    fi

    grep -o '"before": [0-9]*' draft > befores$stride
    diff befores1 befores$stride
  done
}

for seed in 1 2 3 4 5 6 7 8 9 10 11 12; do plan_in_each_order $seed 2 20; done
for seed in 13 14 15 16; do plan_in_each_order $seed 3 25; done
