#!/bin/sh
# Runs the campaign at two sizes, and compares its answers with those of the package before it was
# tuned. The last digest covers every round.
set -e

mkdir -p tmp
stet build bench/campaign.stet -o tmp/campaign
test "$(tmp/campaign 333 | tail -n 1)" = "round 10: 809413478432849634"
test "$(tmp/campaign 10000 | tail -n 1)" = "round 10: 8791248721783460786"
