#!/bin/sh
# Runs each report on two million events in 2,000 bays, and checks what it prints.
set -eu

expect_equal() {
  [ "$1" = "$2" ] || { echo "expected '$2', but got '$1'"; exit 1; }
}

# Each takes about a second. The limit leaves room for a busy machine.
report() { timeout 30 "$PROGRAM" db "$@" > out; }

# Bay N fills N seconds after each of 500 hours, 20 on each day, and empties half an hour later.
"$PROGRAM" db init
awk 'function time(hour, second) {
  second += hour % 20 * 3600
  return sprintf("2020-01-%02dT%02d:%02d:%02dZ", 1 + hour / 20, second / 3600, second / 60 % 60, second % 60)
}
BEGIN {
  for (bay = 0; bay < 2000; bay++) for (hour = 0; hour < 500; hour++) {
    print "L" bay " filled 100y " time(hour, bay)
    print "L" bay " emptied 100y " time(hour, bay + 1800)
  }
}' | "$PROGRAM" db load > out
grep -q '^added 2000000 events' out

report bays --at 2020-01-25T00:10:00Z
expect_equal "$(tail -n 1 out)" "601 filled, 1399 empty, 0 unknown"
sed '$d' out | LC_ALL=C sort -c

report stays
expect_equal "$(grep -c ' 1800s$' out)" 1000000
LC_ALL=C sort -c -k 2,2 -k 1,1 out

report stays L7
expect_equal "$(grep -c '^L7 ' out)" 500

report use --from 2020-01-01T00:00:00Z --to 2020-01-26T00:00:00Z
expect_equal "$(tail -n 2 out)" "all bays: stays 1000000 filled 1800000000s empty 2518001000s unknown 1999000s
peak 1800 at 2020-01-01T00:29:59.000Z"
