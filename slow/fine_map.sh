#!/bin/sh
# Checks the counts of a map of 400 million boxes. That takes half a minute in the build that
# `stet test --scripts` makes, so run it on what `stet build` makes:
#
#     stet build -o tmp/reachmap && PROGRAM=tmp/reachmap slow/fine_map.sh
set -eu

platform=$(dirname "$0")/../examples/trainer.json

counts=$("$PROGRAM" "$platform" --x -1200:1200:25 --y -1200:1200:25 --z -700:700:25 \
  --roll -30:30:1 --pitch -30:30:1 --yaw -35:35:1 | head -n 5)

# Plain splitting found these.
expected="\
                     boxes                     poses    share
reachable      174,291,050             1,083,384,379    0.76%
impossible     226,243,096           140,605,642,034   99.24%
uncertain           41,370                    41,370   <0.01%
total          400,575,516           141,689,067,783  100.00%"

[ "$counts" = "$expected" ] || { echo "$counts"; exit 1; }
