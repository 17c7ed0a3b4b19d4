#!/bin/sh
# Runs the built program, $PROGRAM, with many held combinations. It runs in an empty folder.
set -eu

platform=$(dirname "$0")/../examples/trainer.json

# STET_CORES lets it start more threads than the machine has cores.
export STET_CORES=8

# Trying each combination would take far longer than this allows.
expect_quick_and_same() {
  timeout 30 "$PROGRAM" "$platform" "$@" --threads 1 > expected
  for threads in 2 3 8; do
    timeout 30 "$PROGRAM" "$platform" "$@" --threads $threads | cmp expected -
  done
}

held=roll=-8:8,pitch=-8:8,yaw=-8:8
for resolution in 1 3; do
  expect_quick_and_same --x -600:600:200 --z -200:200:100 --resolution $resolution \
    --roll -8:8:0.1 --pitch -8:8:0.1 --yaw -8:8:0.1 --slice x,z,$held --travel x,y,z,$held
done

held=x=-100:100,y=-100:100,z=-100:100
expect_quick_and_same --x -100:100:1 --y -100:100:1 --z -100:100:1 --resolution 8 \
  --roll -30:30:1.5 --pitch -30:30:1.5 --slice roll,pitch,$held --travel roll,pitch,yaw,$held

# This holds all of the largest grid, so each way has far more poses than a grid may.
wide=-250:249.999
expect_quick_and_same --x $wide:0.001 --y $wide:0.001 --z -50:49.999:0.001 --roll -2:1.9:0.1 \
  --resolution 1000000 --travel pitch,yaw,x=$wide,y=$wide,z=-50:49.999,roll=-2:1.9
grep -q '^total .* 1,000,000,000,000,000,000 ' expected
grep -q '^yaw (deg) ' expected
