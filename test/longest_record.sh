#!/bin/sh
# Runs the built server on a record of 3,000 entries: 1,000 schedules, each corrected twice with the
# longest reason. They go straight into the database, since posting them would take minutes.
. "$(dirname "$0")/helpers.sh"
skip_without_psql
start_server
sign_in admin
as_clerk "$URL/ordinances" -d code=1 -d title=Longest

# Every year from 2001 to 3000 has a fine of $1 in edition 1,000, then $2, and $3 in edition 3,000.
sql <<'END'
insert into entry (ordinance_id, number, replaces, effective_on, fine_cents, reason)
select 1, 1000 * round + year, case when round > 0 then 1000 * (round - 1) + year end,
  make_date(2000 + year, 1, 1), 100 * (round + 1), case when round > 0 then repeat('"', 500) end
from generate_series(0, 2) round, generate_series(1, 1000) year
END

# The first schedule moves past all the others.
as_clerk "$URL/ordinances/1/schedules/2001/correct" -d "effective_on=9999-12-31&fine=9&reason=Far" > review.html
has review.html 'On 2001-01-01 to 2001-12-31, the price of a day goes from $3.00 to not priced.'
has review.html 'From 9999-12-31 on, the price of a day goes from $3.00 to $9.00.'
as_clerk "$URL/ordinances/1/schedules/2001/correct" -d "effective_on=9999-12-31&fine=9&reason=Far&step=publish"
as_clerk "$URL/ordinances/1/schedules/2002/withdraw" -d "reason=Gone&step=publish"

as_clerk "$URL/ordinances/1/record" > record.html
[ "$(grep -c '>Edition ' record.html)" -eq 3002 ]
get "$URL/ordinances/1/record.csv" > record.csv
[ "$(wc -l < record.csv)" -eq 3003 ]

get "$URL/ordinances/1?edition=2000&days=$(two_days_a_year)" > page.html
follow_citation page.html 2000 > cited.html
for page in page.html cited.html; do
  has $page '$4,000.00'
  has $page 'a total of $5,988.00 for the priced days only'
done

# Another ordinance has been renamed 1,000 times, with the longest code and title.
as_clerk "$URL/ordinances" -d code=2 -d title=Renamed
sql <<'END'
insert into renaming (ordinance_id, number, made_at, clerk_name, old_code, old_title, new_code, new_title)
select 2, number, now(), 'admin', repeat('"', 100), repeat('"', 500), repeat('"', 100), repeat('"', 500)
from generate_series(1, 1000) number
END

as_clerk "$URL/ordinances/2" -d "code=2&title=Again&renamed_count=1000"
as_clerk "$URL/ordinances/2/record" > renamings.html
[ "$(grep -c '<td>admin</td>' renamings.html)" -eq 1001 ]
has renamings.html '>2 Again<'
