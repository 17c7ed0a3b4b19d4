#!/bin/sh
# Maps a large grid with the built program, $PROGRAM, on real threads. It runs in an empty folder.
set -eu

platform=$(dirname "$0")/../examples/trainer.json
large="--x -900:900:60 --y -900:900:60 --z -600:600:60 --roll -30:30:3 --pitch -30:30:3 --yaw -30:30:3"

# STET_CORES lets it start more threads than the machine has cores.
export STET_CORES=8

"$PROGRAM" "$platform" $large --threads 1 --boxes expected.csv > expected
grep -q '^total .* 186,896,241 ' expected
for threads in 2 3 8; do
  "$PROGRAM" "$platform" $large --threads $threads --boxes saved.csv > printed
  cmp expected printed
  cmp expected.csv saved.csv
done

# A link and a pipe are written to in another way than a file, and get the same rows.
ln -s target.csv link.csv
"$PROGRAM" "$platform" $large --boxes link.csv > printed
test -L link.csv
cmp expected printed
cmp expected.csv target.csv
"$PROGRAM" "$platform" $large --boxes /dev/stdout | cat > piped
cat expected.csv expected | cmp - piped

# A link to standard output only looks like a file, and has no hidden files to clear.
ln -s /dev/stdout stdout.csv
"$PROGRAM" "$platform" --boxes stdout.csv > printed 2> errors
grep -q '^x_from,' printed
cmp /dev/null errors

# The boxes are counted in another way when they aren't saved.
for threads in 1 2 3 8; do
  "$PROGRAM" "$platform" $large --threads $threads | cmp expected -
done
