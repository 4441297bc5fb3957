#!/bin/sh
# Runs the built server on as many dates and ranges as an address has room for, and an ordinance
# with thousands of schedules. They go straight into the database, since posting would take minutes.
. "$(dirname "$0")/helpers.sh"
skip_without_psql
start_server

item_table() { sed -n '/By date or range/,/<\/table>/p' "$1"; }

# check DAYS ITEMS TOTAL prices the days in an earlier edition, and follows the link to cite.
check() {
  get "$URL/ordinances/1?edition=3000&days=$1" > page.html
  follow_citation page.html 3000 > cited.html
  item_table page.html > items.html
  [ "$(grep -c '<tr><td>' items.html)" -eq "$2" ]
  has items.html "Total</th><td class=\"amount\">$3<"
  item_table cited.html | cmp - items.html
}

# Each day from 2027-01-01 on has its own schedule of $10.
sql <<END
insert into ordinance (code, title) values ('1', 'Daily');
insert into entry (ordinance_id, number, effective_on, fine_cents)
select 1, number, date '2026-12-31' + number, 1000 from generate_series(1, 3001) number
END

# Prints every second day from 2027-01-01, latest first.
dates() {
  sql <<END
select string_agg(to_char(date '2027-01-01' + 2 * at, 'YYYY-MM-DD'), ',' order by at desc)
from generate_series(0, $1 - 1) at
END
}

# Prints one range many times. It has 4,000 days, and every schedule prices one of them.
ranges() { for _ in $(seq "$1"); do printf ',2027-01-01+to+2037-12-13'; done; }

check "$(dates 2900)" 2900 '$29,000.00'
check "$(ranges 1280)" 1280 '$40,000.00'
check "$(dates 1500)$(ranges 620)" 2120 '$40,000.00'

# With twice the schedules, eight callers at once each get their price every time.
sql <<END
insert into entry (ordinance_id, number, effective_on, fine_cents)
select 1, number, date '2026-12-31' + number, 1000 from generate_series(3002, 6001) number
END
address="$URL/ordinances/1?edition=6000&days=$(dates 2900)"
get "$address" > page.html
item_table page.html > items.html
[ "$(grep -c '>$10.00<' items.html)" -eq 2900 ]
has items.html 'Total</th><td class="amount">$29,000.00<'
seq 320 | xargs -P 8 -n 1 sh -c 'curl --silent --show-error --fail "$0" | cmp - page.html' "$address" \
  || give_up "a caller didn't get that page"
