#!/bin/sh
# Runs the example in README.md with the built program, $PROGRAM, and checks that it prints just
# what the page shows.
set -eu

project=$(dirname "$0")/..
sed -n '/^```console$/,/^```$/p' "$project/README.md" | grep -v '^```' > shown
grep -q '^\$ coffee plan' shown

mkdir office
cp "$project"/example/*.csv office
cd office

coffee() { "$PROGRAM" "$@"; }

sed -n 's/^\$ //p' ../shown | while read -r command; do
  echo "\$ $command"
  eval "$command"
done > ../printed

diff ../shown ../printed
