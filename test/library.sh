#!/bin/sh
# Adds this package to another project, as a user would, and runs README.md's sample there.
set -eu

package=$(cd "$(dirname "$0")/.." && pwd)
project=$(mktemp -d)
trap 'rm -rf "$project"' EXIT
cd "$project"
stet new . tool empty > /dev/null
stet add "$package" local/tankers

cat > src/user.stet <<'END'
import local/tankers { Group }

pub fn towns_with_gaps(source: Str) -> List<Text> {
  draft = tankers.plan(Group.from_json(source))
  draft.cover.filter(cover => cover.status is :gap).map(cover => "{cover.town}")
}
END

cp "$package/examples/weekend.json" src
cat > src/user.tests <<'END'
const example: Str = embed "weekend.json"

expect towns_with_gaps(example) == ["Stony Creek"]
END

stet test src/user.tests
