#!/bin/sh
# Kills the built program, $PROGRAM, while its saves overlap. It runs in an empty folder.
set -eu

platform=$(dirname "$0")/../examples/trainer.json
large="--x -1200:1200:40 --y -1200:1200:40 --z -720:720:40 --roll -30:30:2 --pitch -30:30:2 --yaw -30:30:2"

mkdir saved
ln -s saved/boxes.csv link.csv
started=
trap 'kill -KILL $started 2> /dev/null || true' EXIT

count_unfinished() { find saved -name '*.saving~' -size +0 | wc -l; }

# Starts a long save, and suspends it once it has written something.
start_save() {
  before=$(count_unfinished)
  "$PROGRAM" "$platform" $large --threads 1 --boxes "$1" > /dev/null &
  started="$started $!"
  while [ "$(count_unfinished)" = "$before" ] && kill -0 $!; do sleep 0.01; done
  kill -STOP $!
}

expect_files() { [ "$(ls -A saved)" = "$1" ] || { ls -lA saved; exit 1; }; }

for name in saved/boxes.csv link.csv; do
  start_save $name
  start_save $name
  set -- $started
  kill -KILL $2
  wait $2 || true

  # This ends the first save, and frees its hidden file's name.
  kill -TERM $1
  kill -CONT $1
  wait $1 || true
  started=

  "$PROGRAM" "$platform" --boxes $name > /dev/null
  expect_files boxes.csv
done
