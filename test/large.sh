#!/bin/sh
# Takes a large company through several rounds, and checks the results without the program's help.
# PEOPLE and ROUNDS change the size.
set -eu

people=${PEOPLE:-2001}
rounds=${ROUNDS:-4}

# The offices share little time, a third of the staff are on one team, and most have an exclusion.
awk -v people="$people" 'BEGIN {
  split("Europe/London America/Los_Angeles Asia/Tokyo Asia/Kolkata America/New_York", zones, " ")
  split("mon-fri,mon-wed,thu fri,sun-thu", days, ",")
  print "id,name,email,team,timezone,hours,days,away" > "roster.csv"
  print "person,avoid" > "exclusions.csv"
  for (n = 0; n < people; n++) {
    team = n % 3 ? n % 40 : "big"
    printf "p%d,Person %d,p%d@example.com,%s,%s,09:00-17:00,%s,\n", n, n, n, team, zones[n % 5 + 1],
      days[n % 4 + 1] > "roster.csv"
    if (n >= 20) printf "p%d,p%d\n", n, n - 20 > "exclusions.csv"
  }
}'

# Reads a report, and prints each two people who share a group.
pairs() {
  sed -n 's/^  \(p[p0-9, ]*[0-9]\)  .* UTC.*/\1/p' "$1" |
    awk -F', ' '{ for (a = 1; a <= NF; a++) for (b = 1; b <= NF; b++) if (a != b) print $a "," $b }'
}

# Checks that this many people are in groups, with a message each, and that none is excluded.
check_round() {
  test "$(pairs report | cut -d, -f1 | sort -u | wc -l)" -eq "$1"
  test "$(ls "invitations/$first" | wc -l)" -eq "$1"
  test -z "$(pairs report | grep -Fxf exclusions.csv)"
}

coffee() { "$PROGRAM" --now 2027-01-01T09:00:00Z "$@" > report; }

# Sends and records the whole outbox, and checks that it's then empty.
send_all() {
  coffee outbox
  mv report mail.csv
  rows=$(grep -c "^$first\.\." mail.csv)
  coffee sent mail.csv
  test "$(cat report)" = "Recorded as sent: $rows"
  coffee outbox
  test "$(wc -l < report)" -eq 1
}

: > met
for round in $(seq "$rounds"); do
  first=$(awk -v n="$round" 'BEGIN { printf "%d-%02d-04", 2027 + (n - 1) / 12, (n - 1) % 12 + 1 }')
  coffee plan "$first"
  check_round "$people"

  # A plan has strangers enough. A repair may repeat a pair, to leave other groups alone.
  test -z "$(pairs report | grep -Fxf met)"
  send_all
  test "$rows" -eq "$people"

  coffee drop --round "$first" p1 p2 p3
  check_round $((people - 3))

  # Those whom the repair listed get a row, and so do the three who dropped out.
  listed=$(sed -n 's/^Send the new messages .* to: //p' report | wc -w)
  send_all
  test "$rows" -eq $((listed + 3))
  test "$(grep -c 'is off, sorry' mail.csv)" -eq 3

  # The first chat is put off by a minute, and only its members hear of that.
  coffee show --round "$first"
  id=$(sed -n '3s/^  \(p[0-9]*\),.*/\1/p' report)
  start=$(sed -n '3s/.* \([0-9-]*\) \([0-9:]*\)0 UTC$/\1T\21:00Z/p' report)
  coffee move "$id" "$start" --round "$first"
  check_round $((people - 3))
  members=$(($(pairs report | grep -c "^$id,") + 1))
  send_all
  test "$rows" -eq "$members"
  test "$(grep -c ",$start," mail.csv)" -eq "$members"

  "$PROGRAM" --now 2099-01-01T00:00:00Z attendance met --rest > report
  pairs report >> met
done

coffee history p0
test "$(grep -c ' met ' report)" -eq "$rounds"
