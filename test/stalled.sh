#!/bin/sh
# A command whose output nobody is reading mustn't keep other commands out of the store.
set -eu

# The pipe is full, and stays open, so the first write to it blocks.
mkfifo full
exec 3<> full
yes >&3 &
filler=$!
stalled=
trap 'kill $filler $stalled' EXIT

# Runs a command that prints to the pipe, and expects an add to get its turn meanwhile.
expect_no_hold_up() {
  "$PROGRAM" db "$@" < input >&3 2>&3 &
  stalled=$!
  sleep 0.2
  timeout 10 "$PROGRAM" db add B2 filled 30d > /dev/null 2>&1 ||
    { echo "an add was held up by: $*"; exit 1; }
  kill $stalled
  wait $stalled 2> /dev/null || true
  stalled=
}

"$PROGRAM" db init
echo 'A1 filled 1d' > input
"$PROGRAM" db load < input > /dev/null

try_each_command() {
  expect_no_hold_up add A1 filled 1d
  expect_no_hold_up add A1 filled 9000y
  expect_no_hold_up load
  expect_no_hold_up history A1
  expect_no_hold_up bays
  expect_no_hold_up bays --at 9000-01-01T00:00:00Z
  expect_no_hold_up stays
  expect_no_hold_up use --from 2020-01-01T00:00:00Z
  expect_no_hold_up purge
  expect_no_hold_up restored
  expect_no_hold_up purge --max-leap 0s
}

try_each_command

# With the clock behind the horizon, there's a warning to print.
mv db/horizon.* "db/horizon.$(($(date +%s) + 3600))000000"
try_each_command

# With a bucket lost, there's damage to report.
rm "db/buckets/$(ls db/buckets | head -n 1)"
expect_no_hold_up history A1
expect_no_hold_up bays
