# Fine Schedule Site

An HTTP service that publishes a town's ordinance penalty schedules as pages, and keeps them in Postgres.

- **Anyone** can read an ordinance's history, download it as a CSV sheet, and price a violation. The calculator takes dates and ranges, prices each day by the schedule in force that day, and breaks the total down by schedule.
- **Clerks** sign in to add ordinances and publish schedules. A schedule has an effective date, a fine per day and an optional cap per day, and is in force until the next one's date.
- **The admin** is a clerk who also adds and removes the others.

## Running it
Build it with `stet build`. With Postgres 14 or later installed, this runs it at http://127.0.0.1:8080, on a development database:

    export ADMIN_NAME=admin ADMIN_PASSWORD=choose-a-long-secret
    kit/bin/with-database tmp/main

Sign in under "For clerks", and add an ordinance and a schedule. Then these work too:

    curl 'http://127.0.0.1:8080/ordinances/1?days=2027-03-01+to+2027-03-14,2027-04-02'
    curl http://127.0.0.1:8080/ordinances/1/history.csv

For production, `stet release` writes the program to out/. Put it behind a proxy that serves HTTPS.

| Setting | Meaning |
|-|-|
| `DATABASE_URL` | The Postgres database. The server creates its own tables |
| `ADMIN_NAME`, `ADMIN_PASSWORD` | The admin's account, which is added the first time that the name is seen |
| `HOST`, `PORT` | Where to listen, by default 127.0.0.1 and 8080 |
| `HOSTS` | The names that the site answers to |
| `STET_BEHIND_PROXY` | Set it to `https` behind that proxy, which also marks the sign-in cookie as Secure |

## What's proved
For any history and any days:
- The total is the sum, over the distinct days entered, of the fine in force on each, with that day's cap applied. A day never costs more than its fine or its cap.
- Each priced day is in the breakdown under the schedule in force on it, and the breakdown adds up to the total.
- The days reported as not priced are exactly those entered that come before the first schedule. If no day is priced there's no total, and not a total of zero.
- No day has two schedules in force.
- Adding a schedule to a history changes no total for days before its effective date.

For every change that the server makes to an ordinance:
- It needs a signed-in clerk.
- It doesn't edit or remove a published schedule, or put two on one date.

## What's checked as it runs
The database also refuses to update or delete a schedule, or to hold two for one date, whichever program asks. A history is checked to be in date order each time it's loaded.

## What's only tested
Reading typed dates and amounts, loading and saving rows, what the pages and the sheet show, signing in, managing clerks, and clerks publishing at the same time. test/largest.sh runs the built server on the largest fine over the whole calendar, and on 1,000 schedules with 2,000 separate days.

NOTES.md has the open questions about the spec, and the smaller rules.
