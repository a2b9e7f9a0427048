#!/bin/sh
# Plans large groups with the built program, $PROGRAM, which checks each draft before printing it.
set -eu

make_group=$(cd "$(dirname "$0")" && pwd)/make_group.awk
scratch=$(mktemp -d)
trap 'rm -rf "$scratch"' EXIT
cd "$scratch"

# Takes the number of stations, the number of requests, a seed, and 1 for further needs.
plan() {
  awk -v stations="$1" -v requests="$2" -v seed="$3" -v further="${4:-0}" \
    -f "$make_group" > group.json
  "$PROGRAM" group.json > draft
}

# A big group that's asked for more than it has. Each refusal is certain, and the draft repeats.
plan 20 15 1
grep -q 'would leave short of cover' draft
if grep 'not certain' draft; then exit 1; fi
"$PROGRAM" group.json | diff draft -

# A whole region, with some 800 vehicles and 5,000 volunteers.
plan 400 20 1
grep -q '^20 of 20 requests met' draft

# Of its teams, just those that are marked have no driver whose name is numbered as their truck's.
awk '
  /^Loans/ { is_lent = 1 }
  /^$/ { is_lent = 0 }
  is_lent && $1 == "Truck" { split($2, number, "-"); own = "Person " number[1] "-[0-9]+ .driver" }
  ($0 == "      no driver from its own brigade") != is_lacking { exit 1 }
  { is_lacking = is_lent && $1 == "crew:" && $0 !~ own }
' draft
test "$(grep -c 'no driver from its own brigade' draft)" = 1

# The same two, where each town also needs a tanker and a second vehicle.
plan 20 15 1 1
grep -q 'would leave short of cover: .*(tanker)' draft
plan 400 20 1 1
grep -q '^20 of 20 requests met' draft
test "$(grep -c '^  Town [0-9]* (backup) ' draft)" = 400
