#!/bin/sh
# Runs the built server through a clerk's day, and then on the largest inputs.
. "$(dirname "$0")/helpers.sh"
start_server
sign_in admin

# The largest fine, on every day that a new schedule can cover.
as_clerk "$URL/ordinances" -d code=1 -d title=Largest
as_clerk "$URL/ordinances/1/schedules" -d "effective_on=1600-01-01&fine=1000000000&step=publish"
get "$URL/ordinances/1?days=0000-01-01+to+9999-12-31" > page.html
has page.html 'Not priced: 584,388 days'
has page.html '$3,068,037,000,000,000.00'

# A schedule for each of 1,000 years, whose fine in dollars is the year. Four go at once.
as_clerk "$URL/ordinances" -d code=2 -d title=Longest
seq 2001 3000 | xargs -P 4 -I YEAR curl --silent --show-error --fail --cookie jar \
  "$URL/ordinances/2/schedules" -d "effective_on=YEAR-01-01&fine=YEAR&step=publish"
get "$URL/ordinances/2/history.csv" > history.csv
[ "$(wc -l < history.csv)" -eq 1001 ]

get "$URL/ordinances/2?days=$(two_days_a_year)" > page.html
has page.html '$5,001,000.00'
