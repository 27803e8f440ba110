#!/bin/sh
# Runs the program under "Restarting" in README.md, as an outside program.
set -e

package=$PWD
program=$(mktemp -d)
trap 'rm -rf "$program"' EXIT
cd "$program"

stet new . tool empty
echo '  may edit campaign.save, candidates.csv' >> package.stet
stet add "$package" lab/triangle
sed -n '/^## Restarting/,/^### /s/^    //p' "$package/README.md" > src/main.stet

cat > expected.txt <<'END'
3
candidate 2 has been retired
2
END

stet build -o tmp/built
tmp/built | diff expected.txt -
