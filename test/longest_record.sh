#!/bin/sh
# Runs the built server on a record of 3,000 entries: 1,000 schedules, each corrected twice with the
# longest reason. They go straight into the database, since posting them would take minutes.
set -e
command -v psql > /dev/null || { echo "psql isn't on the PATH" > "$SKIP_FILE"; exit 0; }
ADMIN_NAME=admin ADMIN_PASSWORD=admin-password-1 "$PROGRAM" > server.log 2>&1 &
server=$!
trap 'kill $server' EXIT

get() { curl --silent --show-error --fail "$@"; }
post() { get --cookie jar --cookie-jar jar "$@"; }
has() { grep -qF "$2" "$1" || { echo "$1 doesn't have $2"; tail server.log; exit 1; }; }

get --retry 60 --retry-delay 1 --retry-connrefused "$URL/healthz" > /dev/null 2>&1
post "$URL/sign-in" -d name=admin -d password=admin-password-1
post "$URL/ordinances" -d code=1 -d title=Longest

# Every year from 2001 to 3000 has a fine of $1 in edition 1,000, then $2, and $3 in edition 3,000.
psql --quiet --set ON_ERROR_STOP=1 "$DATABASE_URL" <<'END'
insert into entry (ordinance_id, number, replaces, effective_on, fine_cents, reason)
select 1, 1000 * round + year, case when round > 0 then 1000 * (round - 1) + year end,
  make_date(2000 + year, 1, 1), 100 * (round + 1), case when round > 0 then repeat('"', 500) end
from generate_series(0, 2) round, generate_series(1, 1000) year
END

# The first schedule moves past all the others.
post "$URL/ordinances/1/schedules/2001/correct" -d "effective_on=9999-12-31&fine=9&reason=Far" > review.html
has review.html 'On 2001-01-01 to 2001-12-31, the price of a day goes from $3.00 to not priced.'
has review.html 'From 9999-12-31 on, the price of a day goes from $3.00 to $9.00.'
post "$URL/ordinances/1/schedules/2001/correct" -d "effective_on=9999-12-31&fine=9&reason=Far&step=publish"
post "$URL/ordinances/1/schedules/2002/withdraw" -d "reason=Gone&step=publish"

post "$URL/ordinances/1/record" > record.html
[ "$(grep -c '>Edition ' record.html)" -eq 3002 ]
get "$URL/ordinances/1/record.csv" > record.csv
[ "$(wc -l < record.csv)" -eq 3003 ]

# Two days in each of those years, which is about as many as an address has room for.
days=$(for year in $(seq 2001 3000); do printf '%s-03-01%%0D%%0A%s-09-01%%0D%%0A' "$year" "$year"; done)
get "$URL/ordinances/1?edition=2000&days=$days" > page.html
get "$URL$(grep -o '/ordinances/1?edition=2000&amp;days=[^"]*' page.html | sed 's/&amp;/\&/')" > cited.html
for page in page.html cited.html; do
  has $page '$4,000.00'
  has $page 'a total of $5,988.00 for the priced days only'
done

# Another ordinance has been renamed 1,000 times, with the longest code and title.
post "$URL/ordinances" -d code=2 -d title=Renamed
psql --quiet --set ON_ERROR_STOP=1 "$DATABASE_URL" <<'END'
insert into renaming (ordinance_id, number, made_at, clerk_name, old_code, old_title, new_code, new_title)
select 2, number, now(), 'admin', repeat('"', 100), repeat('"', 500), repeat('"', 100), repeat('"', 500)
from generate_series(1, 1000) number
END

post "$URL/ordinances/2" -d "code=2&title=Again&renamed_count=1000"
post "$URL/ordinances/2/record" > renamings.html
[ "$(grep -c '<td>admin</td>' renamings.html)" -eq 1001 ]
has renamings.html '>2 Again<'
