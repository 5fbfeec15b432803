#!/bin/sh
# Runs each command that README.md shows after a $, and compares what it prints with what's shown.
set -eu

project=$(dirname "$0")/..
cp -R "$project/examples" examples
mkdir tmp
ln -s "$PROGRAM" tmp/checkouts

# A transcript is an indented block that starts with a command. Blank lines at its end are dropped.
awk '/^    \$ / { is_inside = 1 }
     /^[^ ]/ { is_inside = 0; blanks = "" }
     is_inside && /^$/ { blanks = blanks "\n"; next }
     is_inside { print blanks substr($0, 5); blanks = "" }' "$project/README.md" > shown
grep -q -e '--results' shown

sed -n 's/^\$ //p' shown | while read -r command; do
  echo "\$ $command"
  sh -c "$command" 2>&1 < /dev/null
done > printed
diff shown printed
