#!/bin/sh
# Runs the built program, $PROGRAM, on the largest ranges and the largest grid that it accepts.
set -eu

platform=$(dirname "$0")/../examples/trainer.json

expect_total() {
  poses=$1
  shift
  "$PROGRAM" "$platform" "$@" > printed
  grep -q "^total .* $poses  100.00%\$" printed || { cat printed; exit 1; }
}

expect_total 200,000,001 --x -100000:100000:0.001

circle=-180:180:0.001
expect_total 46,656,388,801,080,001 --roll $circle --pitch $circle --yaw $circle --resolution 50

million=-100000:99999.8:0.2
expect_total 1,000,000,000,000,000,000 --x $million --y $million --z $million --resolution 4
