#!/bin/sh
# Merges families among 10,000 candidates, and checks each record. One of 100 has under a second.
set -e

mkdir -p tmp
stet build bench/family.stet -o tmp/family
tmp/family 100 > tmp/family.txt
grep -qx "[0-9]\{1,3\} ms" tmp/family.txt
grep -qx "980100 calls, 9900 outsiders, 0 missing" tmp/family.txt

# Half of the candidates take the most calls, and all of them make the longest list.
tmp/family 5000 > tmp/family.txt
grep -qx "24995000 calls, 5000 outsiders, 0 missing" tmp/family.txt
tmp/family 10000 > tmp/family.txt
grep -qx "0 calls, 0 outsiders, 0 missing" tmp/family.txt
