#!/bin/sh
# Follows README.md's advice on backups and recovery, on a store that's a symbolic link.
set -eu

readme="$(dirname "$0")/../README.md"
baystore() { "$PROGRAM" "$@"; }

expect_equal() {
  [ "$1" = "$2" ] || { echo "expected '$2', but got '$1'"; exit 1; }
}

# Runs the one indented command in README.md that begins with this text.
follow() {
  expect_equal "$(grep -c "^    $1" "$readme")" 1
  eval "$(grep "^    $1" "$readme")"
}

baystore real init
ln -s real garage

# Each backup is a whole copy of its own.
baystore garage add A1 filled 30d > /dev/null
follow backup=
first_backup=$backup
first=$(baystore garage history A1)
baystore garage add A1 emptied 30d > /dev/null
follow backup=
second=$(baystore garage history A1)
baystore garage add A1 filled 30d > /dev/null
third=$(baystore garage history A1)
expect_equal "$(baystore "$first_backup" history A1)" "$first"
expect_equal "$(baystore "$backup" history A1)" "$second"

# A horizon that's made by hand keeps every add, whether the old one was damaged or lost.
damaged=horizon.1.crc-0.mark
mv garage/horizon.* "garage/$damaged"
baystore garage history A1 2>&1 | grep -q "file $damaged is missing or damaged"
follow mv
expect_equal "$(baystore garage history A1)" "$third"

rm garage/horizon.*
baystore garage history A1 2>&1 | grep -q "file horizon is missing or damaged"
follow touch
expect_equal "$(baystore garage history A1)" "$third"

# A restore mends a lost catalog, and gives up the later add.
rm garage/catalog
follow flock
expect_equal "$(follow baystore)" "accepted the older catalog"
expect_equal "$(baystore garage history A1)" "$second"

# A store that's gone is restored to a new folder.
rm -r garage real
mkdir garage
backup=$first_backup
follow flock
expect_equal "$(follow baystore)" "nothing to accept"
expect_equal "$(baystore garage history A1)" "$first"
