#!/bin/sh
# Releases and runs README.md's example in a project of its own, with `must not panic` and without.
# An importer has neither the saved proofs nor this folder's cache, and proves the package's guards
# by stricter rules, so a proof that passes here can still fail there.
set -e
package=$(cd "$(dirname "$0")/.." && pwd)
scratch=$(mktemp -d)
trap 'rm -rf "$scratch"' EXIT
export STET_CACHE="$scratch/cache"

stet new "$scratch/plotter" tool empty
cd "$scratch/plotter"
stet add "$package" harbor/harborlines
rm -f src/*.tests

for first_line in 'must not panic' ''; do
  echo "$first_line" > src/main.stet
  sed -n '/^```stet/,/^```$/p' "$package/README.md" | grep -v '^```' >> src/main.stet
  stet release
  out/main > printed.txt
  diff printed.txt - <<END
crosses [0]
string 0 is 0 away
string 1 is 10 away
move 25 east and 0 north, to starboard
move 30 east and 0 north, to starboard
start at (120, -10)
END
done
