#!/bin/sh
# Stops the built program, $PROGRAM, while it saves a large map. It runs in an empty folder.
set -eu

platform=$(dirname "$0")/../examples/trainer.json
large="--x -1200:1200:40 --y -1200:1200:40 --z -720:720:40 --roll -30:30:2 --pitch -30:30:2 --yaw -30:30:2"

mkdir saved
echo old > saved/boxes.csv
ln -s saved/boxes.csv link.csv

for name in saved/boxes.csv link.csv; do
  "$PROGRAM" "$platform" $large --threads 1 --boxes $name > printed 2>&1 &

  # It has begun to save once there's a second file.
  while [ "$(ls -A saved)" = boxes.csv ] && [ ! -s printed ]; do sleep 0.01; done
  kill -TERM $!
  status=0
  wait $! || status=$?
  [ $status = 143 ] && [ ! -s printed ] || { echo "it exited with $status"; cat printed; exit 1; }
  [ "$(ls -A saved)" = boxes.csv ] || { ls -lA saved; exit 1; }
  echo old | cmp - saved/boxes.csv
done

# A reader of the rows that goes away ends it quietly.
{ "$PROGRAM" "$platform" $large --boxes /dev/stdout || echo $? >&2; } 2> printed | head -n 1 > header
echo 141 | cmp - printed
