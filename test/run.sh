#!/bin/sh
# Tries the built program, $PROGRAM, on a real disk with the real clock.
set -eu

"$PROGRAM" db init
"$PROGRAM" db purge | grep -q 'purged 0 buckets'
