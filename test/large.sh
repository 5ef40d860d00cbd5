#!/bin/sh
# Loads a million events for 2,000 bays, which expire over a month, and looks one bay up.
set -eu

"$PROGRAM" db init
awk 'BEGIN { for (i = 0; i < 1000000; i++) print "L" i % 2000 " filled " 60 + i % 43201 "m" }' |
  "$PROGRAM" db load > out
grep -q '^added 1000000 events' out
"$PROGRAM" db history L7 > out
[ "$(wc -l < out)" -eq 500 ]

# Each of those has begun by now, and none lasts to the year 9999. Asking about that loses none.
"$PROGRAM" db history L7 --as-of "$(date -u +%Y-%m-%dT%H:%M:%S).999999Z" > as-of
cmp out as-of
"$PROGRAM" db history L7 --as-of 9999-01-01T00:00:00Z > as-of
[ ! -s as-of ]
"$PROGRAM" db history L7 | cmp out -
"$PROGRAM" db purge | grep -q '^purged 0 buckets'

# A lookup whose reader has stalled doesn't keep other commands out.
yes 'BUSY filled 1d' | head -n 20000 | "$PROGRAM" db load > /dev/null
"$PROGRAM" db history BUSY | { read -r _; timeout 30 "$PROGRAM" db add L7 emptied 1d > out; }
grep -q '^added' out
