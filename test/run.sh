#!/bin/sh
# Takes the example office through a round with the built program, $PROGRAM.
set -eu

cp "$(dirname "$0")"/../example/*.csv .

# Runs a command at a given time, and keeps what it prints in the file out.
coffee() {
  now=$1
  shift
  "$PROGRAM" --now "${now}T09:00:00Z" "$@" > out
}

expect_text() {
  grep -qF -- "$2" "$1" || { echo "expected '$2' in $1, but got: $(cat "$1")"; exit 1; }
}

coffee 2027-01-08 plan
expect_text out 'Round of 2027-01-11 to 2027-01-24'
expect_text out 'kai  shares no half hour'
expect_text invitations/2027-01-11/eve.txt 'Hello Eve Müller,'
test ! -e invitations/2027-01-11/fay.txt
