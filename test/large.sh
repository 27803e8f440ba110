#!/bin/sh
# Runs every operation on 10,000 candidates, which have 50 million pairs, and checks each record.
set -e

mkdir -p tmp
stet build bench/main.stet -o tmp/bench
tmp/bench 10000 > tmp/bench.txt
grep -qx "every record is right" tmp/bench.txt
