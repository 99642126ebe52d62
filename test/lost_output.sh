#!/bin/sh
# Runs the built program with its output on a full disk, where it has to say so and exit with 3.
set -eu

if [ ! -w /dev/full ]; then
  echo "there's no /dev/full here" > "$SKIP_FILE"
  exit 0
fi

term="$(dirname "$0")/../terms/first-week.json"
for command in compare calendar; do
  code=0
  "$PROGRAM" "$command" "$term" > /dev/full 2> errors || code=$?
  cat errors
  test "$code" = 3
  test "$(cat errors)" = 'fair-turns: the output is incomplete: "standard output": the disk is full'
done
