#!/bin/sh
# Releases and runs README.md's example in a project of its own, with `must not panic` and without,
# and then ashore.stet and aboard.stet, which have that line.
# An importer has neither the saved proofs nor this folder's cache, and proves the package's guards
# by stricter rules, so a proof that passes here can still fail there. The top of harborlines.stet
# says when to run this.
set -e
package=$(cd "$(dirname "$0")/.." && pwd)
scratch=$(mktemp -d)
trap 'rm -rf "$scratch"' EXIT
export STET_CACHE="$scratch/cache"

stet new "$scratch/plotter" tool empty
cd "$scratch/plotter"
stet add "$package" harbor/harborlines
rm -f src/*.tests

for first_line in 'must not panic' ''; do
  echo "$first_line" > src/main.stet
  sed -n '/^```stet/,/^```$/p' "$package/README.md" | grep -v '^```' >> src/main.stet
  stet release
  out/main > printed.txt
  diff printed.txt - <<END
crosses [0]
string 0 is 0 away
string 1 is 10 away
move 25 east and 0 north, to starboard
move 30 east and 0 north, to starboard
start at (120, -10)
END
done

for program in ashore aboard; do
  sed 's|^import harborlines|import harbor/harborlines|' "$package/slow/$program.stet" > src/main.stet
  stet release
  cp out/main "$scratch/$program"
done

cd "$scratch"
./ashore 4096 > chart
./aboard 3 2 7 2 20 10 < chart > printed.txt
./aboard 0 0 7 5 500 1 < chart >> printed.txt
head -c 50 chart | ./aboard 0 0 7 5 500 1 >> printed.txt
./aboard 0 0 7 5 500 1 < /dev/null >> printed.txt
diff printed.txt - <<END
2 strings in 1 square
crosses [], clear: true
keeps its berth: false
Neighbor { number: 0, gap: 2, crosses: false }: false, true
4: Move { east: -3, north: 8, side: port }
4: Move { east: -3, north: 8, side: port }
2 strings in 1 square
crosses [0], clear: false
keeps its berth: false
Neighbor { number: 0, gap: 0, crosses: true }: true, true
5: Move { east: 0, north: 5, side: along }
10: Move { east: 0, north: 10, side: along }
refused: the index isn't the size that its header gives
refused: this isn't an index, or is in another version of the format
END
