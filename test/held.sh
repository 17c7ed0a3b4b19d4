#!/bin/sh
# Runs the built program, $PROGRAM, with many held combinations. It runs in an empty folder.
set -eu

platform=$(dirname "$0")/../examples/trainer.json

# STET_CORES lets it start more threads than the machine has cores.
export STET_CORES=8

# Trying each combination would take far longer than this allows.
expect_quick_and_same() {
  timeout 30 "$PROGRAM" "$platform" "$@" --threads 1 > expected
  for threads in 2 3 8; do
    timeout 30 "$PROGRAM" "$platform" "$@" --threads $threads | cmp expected -
  done
}

held=roll=-8:8,pitch=-8:8,yaw=-8:8
for resolution in 1 3; do
  expect_quick_and_same --x -600:600:200 --z -200:200:100 --resolution $resolution \
    --roll -8:8:0.1 --pitch -8:8:0.1 --yaw -8:8:0.1 --slice x,z,$held --travel x,y,z,$held
done

held=x=-100:100,y=-100:100,z=-100:100
expect_quick_and_same --x -100:100:1 --y -100:100:1 --z -100:100:1 --resolution 8 \
  --roll -30:30:1.5 --pitch -30:30:1.5 --slice roll,pitch,$held --travel roll,pitch,yaw,$held

# This holds all of the largest grid, so each way has far more poses than a grid may.
wide=-250:249.999
expect_quick_and_same --x $wide:0.001 --y $wide:0.001 --z -50:49.999:0.001 --roll -2:1.9:0.1 \
  --resolution 1000000 --travel pitch,yaw,x=$wide,y=$wide,z=-50:49.999,roll=-2:1.9
grep -q '^total .* 1,000,000,000,000,000,000 ' expected
grep -q '^yaw (deg) ' expected

# Prints the tables that the last run made.
tables() { sed -n '/^travel from/,$p' expected; }

# A moving axis's range has over a million values, and ends within a millimeter of a limit.
expect_quick_and_same --z -600:600:0.001 --travel z,z=-597:582 --travel z,z=-597:582.3
tables > found
cmp found - <<END
travel from x=0 y=0 z=-597:582 roll=0 pitch=0 yaw=0
z (mm)            -0.0 2-       +0.2 1+

travel from x=0 y=0 z=-597:582.3 roll=0 pitch=0 yaw=0
out of reach: 1+
END

# All six axes move from ranges. The fine grid is nearly the largest, and its worst poses are the
# coarse one's, so the table is the same for both, at any resolution.
all=x,y,z,roll,pitch,yaw,x=-100:100,y=-100:100,z=-100:100,roll=-5:5,pitch=-5:5,yaw=-5:5
cat > six_rows <<END
travel from x=-100:100 y=-100:100 z=-100:100 roll=-5:5 pitch=-5:5 yaw=-5:5
x (mm)          -310.6 1+     +310.9 2+
y (mm)          -327.1 3+     +327.1 4+
z (mm)          -141.6 1-     +168.4 1+
roll (deg)        -6.7 2-       +6.7 5-
pitch (deg)       -7.8 3-       +9.5 3+
yaw (deg)        -10.4 6+      +10.4 1+
END
for resolution in 1 3 1000000; do
  for step in 100 0.001; do
    expect_quick_and_same --x -100:100:$step --y -100:100:$step --z -100:100:$step \
      --roll -5:5:2.5 --pitch -5:5:2.5 --yaw -5:5:5 --resolution $resolution --travel $all
    tables | cmp six_rows -
  done
done

# This is the longest range that an axis can have.
expect_quick_and_same --x -100000:100000:0.001 --travel x,x=-100000:100000
grep -qx 'out of reach: 1+' expected

# Leg 3's length hardly changes along a ridge through these angles. At 247.6 mm down, it is within
# rounding of its limit all along that ridge, which is the hardest case for the search.
platform=$(dirname "$0")/../examples/tall.json
held=y=-100.001:100.001,z=-50:50,roll=-15:15,pitch=-5:5,yaw=-15:15
for resolution in 1000000 5000; do
  expect_quick_and_same --y -100.001:100.001:100.001 --z -50:50:50 --roll -15:15:0.001 \
    --pitch -5:5:0.001 --yaw -15:15:0.001 --resolution $resolution --travel z,$held
  grep -qx 'z (mm)          -247.5 3-     +128.3 3+' expected
done
