#!/bin/sh
# Checks the built program's counts, which come from blocks, on grids too large for the other tests.
set -eu

platform=$(dirname "$0")/../examples/trainer.json

# With --boxes, every box is made and counted one by one.
expect_same_counts() {
  "$PROGRAM" "$platform" "$@" > counted
  "$PROGRAM" "$platform" "$@" --boxes /dev/null | cmp counted -
}

across="--x -1200:1200:40 --y -1200:1200:40"
angles="--roll -30:30:2 --pitch -30:30:2 --yaw -30:30:2"
expect_same_counts $across --z -720:720:40 $angles
expect_same_counts $across --z -720:720:40 $angles --resolution 3
expect_same_counts $across --z -5000:1000:80 $angles
expect_same_counts $across --z 100 $angles
expect_same_counts --x -1200:1200:10 --z -700:700:10 --pitch -30:30:0.5 --yaw 0:5:0.5
expect_same_counts --x 0:30:1 --y 0:30:1 --z 500:600:1 --roll -1:1:0.05 --pitch -1:1:0.05
