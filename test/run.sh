#!/bin/sh
# Tries the built program, $PROGRAM, on a real disk with the real clock.
set -eu

expect_equal() {
  [ "$1" = "$2" ] || { echo "expected '$2', but got '$1'"; exit 1; }
}

count() {
  "$PROGRAM" db history "$1" > out
  echo $(($(wc -l < out)))
}

"$PROGRAM" db init

# An event expires by the real clock.
"$PROGRAM" db add A1 filled 1s > /dev/null
kept=$("$PROGRAM" db add A1 emptied 30d)
sleep 1.1
expect_equal "added $("$PROGRAM" db history A1)" "$kept"

# Adds at the same time are all kept.
for i in $(seq 20); do "$PROGRAM" db add B2 filled 30d > /dev/null & done
wait
expect_equal "$(count B2)" 20

# Adds that wait for a backup are dated when they were sent.
exec 3< db
flock 3
"$PROGRAM" db add D4 filled 30d > /dev/null &
sleep 3
"$PROGRAM" db add D4 emptied 30d > /dev/null &
flock -u 3
wait
"$PROGRAM" db stays D4 | grep -q 'Z [1-9][0-9.]*s$'

# A load that's killed stores all of its events or none, and all if it was acknowledged.
awk 'BEGIN { for (i = 0; i < 2000; i++) print "C3-killed filled " 24 + i % 50 "h" }' > batch
before=0
for delay in 0.001 0.003 0.005 0.01 0.02 0.04 0.08 1; do
  timeout -s KILL "$delay" "$PROGRAM" db load < batch > acknowledged || true
  after=$(count C3-killed)
  if [ -s acknowledged ] || [ "$after" != "$before" ]; then
    expect_equal "$after" $((before + 2000))
  fi
  before=$after
done

# A purge frees the temporary file of an add that was killed while it saved the catalog.
cp db/catalog db/.catalog.0123456789abcdef.saving~
"$PROGRAM" db purge > /dev/null
expect_equal "$(ls -A db | grep -c saving || true)" 0

# A horizon that's five days ahead is what a clock rollback of five days leaves.
mv db/horizon.* "db/horizon.$(($(date +%s) + 5 * 86400))000000"
expect_equal "$(count C3-killed)" 0
"$PROGRAM" db purge > /dev/null
expect_equal "$(cat db/buckets/* | grep -ac C3-killed || true)" 0
expect_equal "added $("$PROGRAM" db history A1)" "$kept"

# A backup that's copied over the store is refused until it's accepted.
cp -a db backup
"$PROGRAM" db add A1 filled 30d > /dev/null
cp -a backup/. db
status=0
"$PROGRAM" db purge || status=$?
expect_equal "$status" 4
expect_equal "$("$PROGRAM" db restored)" "accepted the older catalog"
expect_equal "added $("$PROGRAM" db history A1)" "$kept"

# So is a larger store that's copied over it, though that was used last and has as many restores.
cp -a db annex
"$PROGRAM" db add A1 filled 30d > /dev/null
"$PROGRAM" annex load < batch > /dev/null
cp -a annex/. db
status=0
"$PROGRAM" db purge || status=$?
expect_equal "$status" 4
expect_equal "$("$PROGRAM" db restored)" "accepted the older catalog"

# A flipped top bit leaves a name that isn't UTF-8. The older horizon beside it isn't used instead.
name=$(cd db && echo horizon.*)
mv "db/$name" "db/horizon.$(printf '\261')${name#horizon.?}"
touch db/horizon.1
status=0
"$PROGRAM" db history A1 || status=$?
expect_equal "$status" 4
