#!/bin/sh
# Takes the example office through a round with the built program, $PROGRAM.
set -eu

mkdir office
cp "$(dirname "$0")"/../example/*.csv office
cd office

# Runs a command at a given time, and keeps what it prints in the file out.
coffee() {
  now=$1
  shift
  "$PROGRAM" --now "${now}T09:00:00Z" "$@" > out
}

expect_text() {
  grep -qF -- "$2" "$1" || { echo "expected '$2' in $1, but got: $(cat "$1")"; exit 1; }
}

coffee 2027-01-08 plan
expect_text out 'Round of 2027-01-11 to 2027-01-24'
expect_text out 'kai  has no half hour'
expect_text invitations/2027-01-11/eve.txt 'Hello Eve Müller,'
test ! -e invitations/2027-01-11/fay.txt

# The sheet may be kept outside the office's folder.
coffee 2027-01-08 outbox
expect_text out 'Hello Eve Müller,'
mv out ../mail.csv
coffee 2027-01-08 sent ../mail.csv
expect_text out 'Recorded as sent: 8'
coffee 2027-01-08 outbox
test "$(cat out)" = round,id,time,with,to,subject,body

coffee 2027-01-08 drop ann
expect_text out 'Dropped out: ann'
test ! -e invitations/2027-01-11/ann.txt

coffee 2027-01-23 attendance missed bob
coffee 2027-01-23 attendance met --rest
expect_text out '  missed'
expect_text out '  met'

# With every chat over and Kai out, there's nobody left to write to.
coffee 2027-01-23 drop kai
expect_text out 'Nobody needs a new message.'
test "$(ls -A invitations)" = 2027-01-11
test -z "$(ls -A invitations/2027-01-11)"
