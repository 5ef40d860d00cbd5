#!/bin/sh
# Runs the examples in README.md, and expects the output that it shows.
set -eu

baystore() { "$PROGRAM" "$@"; }

# An example is an indented block that begins with "$ ".
awk '/^    \$ /, /^$/ { if ($0 != "") print substr($0, 5) }' "$(dirname "$0")/../README.md" > shown
[ -s shown ]

sed -n 's/^\$ //p' shown | while read -r command; do
  printf '$ %s\n' "$command"
  eval "$command" < /dev/null 2>&1 || echo "exit code $?"
done > printed
diff shown printed
