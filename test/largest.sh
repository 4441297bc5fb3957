#!/bin/sh
# Runs the built server through a clerk's day, and then on the largest inputs.
set -e
ADMIN_NAME=admin ADMIN_PASSWORD=admin-password-1 "$PROGRAM" > server.log 2>&1 &
server=$!
trap 'kill $server' EXIT

get() { curl --silent --show-error --fail "$@"; }
post() { get --cookie jar --cookie-jar jar --output /dev/null "$@"; }
has() { grep -qF "$2" "$1" || { echo "$1 doesn't have $2"; tail server.log; exit 1; }; }

get --retry 60 --retry-delay 1 --retry-connrefused "$URL/healthz" > /dev/null 2>&1
post "$URL/sign-in" -d name=admin -d password=admin-password-1

# The largest fine, on every day that a new schedule can cover.
post "$URL/ordinances" -d code=1 -d title=Largest
post "$URL/ordinances/1/schedules" -d "effective_on=1600-01-01&fine=1000000000&step=publish"
get "$URL/ordinances/1?days=0000-01-01+to+9999-12-31" > page.html
has page.html 'Not priced: 584,388 days'
has page.html '$3,068,037,000,000,000.00'

# A schedule for each of 1,000 years, whose fine in dollars is the year. Four go at once.
post "$URL/ordinances" -d code=2 -d title=Longest
seq 2001 3000 | xargs -P 4 -I YEAR curl --silent --show-error --fail --cookie jar \
  "$URL/ordinances/2/schedules" -d "effective_on=YEAR-01-01&fine=YEAR&step=publish"
get "$URL/ordinances/2/history.csv" > history.csv
[ "$(wc -l < history.csv)" -eq 1001 ]

# Two days in each of those years, which is about as many as an address has room for.
days=$(for year in $(seq 2001 3000); do printf '%s-03-01%%0D%%0A%s-09-01%%0D%%0A' "$year" "$year"; done)
get "$URL/ordinances/2?days=$days" > page.html
has page.html '$5,001,000.00'
