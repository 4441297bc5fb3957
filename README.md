# Fine Schedule Site

An HTTP service that publishes a town's ordinance penalty schedules as pages, and keeps them in Postgres.

- **Anyone** can read an ordinance's history, download it as a CSV sheet, and price a violation. The calculator takes dates and ranges, prices each day by the schedule in force that day, and breaks the total down by schedule.
- **Clerks** sign in to add ordinances and publish schedules. A schedule has an effective date, a fine per day and an optional cap per day, and is in force until the next one's date.
- **Admins** are clerks who also add and remove clerks. An admin may remove any admin who was added before them.

## Running it
Build it with `stet build`. With Postgres 14 or later installed, this runs it at http://127.0.0.1:8080, on a development database:

    export ADMIN_NAME=admin ADMIN_PASSWORD=choose-a-long-secret
    kit/bin/with-database tmp/main

Sign in under "For clerks", and add an ordinance and a schedule. Then these work too:

    curl 'http://127.0.0.1:8080/ordinances/1?days=2027-03-01+to+2027-03-14,2027-04-02'
    curl http://127.0.0.1:8080/ordinances/1/history.csv

For production, `stet release` writes the program to out/. Put it behind a proxy that serves HTTPS.

| Setting | Meaning |
|-|-|
| `DATABASE_URL` | The Postgres database. The server creates its own tables |
| `ADMIN_NAME`, `ADMIN_PASSWORD` | An admin's account, which is added the first time that the name is seen, unless a clerk has that name. Changing these later doesn't reset its password or remove it |
| `HOST`, `PORT` | Where to listen, by default 127.0.0.1 and 8080 |
| `HOSTS` | The names that the site answers to |
| `STET_BEHIND_PROXY` | Set it to `https` behind that proxy, which also marks the sign-in cookie as Secure |

### Replacing an admin
Do this when an admin leaves, or their password is lost or stolen.
1. Set `ADMIN_NAME` to a name that nobody has and that has never been in the settings, and `ADMIN_PASSWORD` to a new password. Any other name adds nobody.
2. Restart the site, and sign in as the new admin under "For clerks". If you can't, the name was in use or the password was refused, so look at the log and try again.
3. Open "Manage clerks", and press Remove beside the old admin. Until then they keep their access.
4. The clerks whom they added stay, so remove any that you don't know. If the old admin may still know a clerk's password, remove that clerk and add them again.

What the old admin published stays. Starting with their name in the settings doesn't bring them back.

## What's proved
For any history and any days:
- The total is the sum, over the distinct days entered, of the fine in force on each, with that day's cap applied. A day never costs more than its fine or its cap, and no total overflows.
- The breakdown has one line for each schedule that prices a day, and no other, oldest first. Each priced day is under the schedule in force on it, and the lines add up to the total.
- The days reported as not priced are exactly those entered that come before the first schedule. If no day is priced there's no total, and not a total of zero.
- No day has two schedules in force.
- Adding a schedule to a history changes no total for days before its effective date.
- The calculator skips no entry: each one that isn't blank is read as a date or a range, or nothing is priced.

For every change that the server makes to an ordinance:
- It needs a signed-in clerk.
- It doesn't edit or remove a published schedule, put two on one date, or remove the ordinance.
- Only publishing changes a history. Adding or renaming an ordinance leaves its schedules alone.

For publishing:
- It adds the form's schedule to the ordinance's history, and nothing else, so earlier totals stand.
- It leaves the history that a review of that schedule shows. The dates and the price in the review's opening sentence are only tested.
- It never adds a schedule that takes effect before 1600-01-01.
- A valid schedule is turned down only if its date is taken, or the ordinance no longer has as many schedules as it had at the review. If it has as many, and has lost none, its history is the one that was reviewed.

For the routes:
- Every one that saves needs a sign-in, apart from signing in itself. Those on the page of clerks need an admin.

### Where the proofs stop
They're about histories, days and amounts as values, and about what a change does to one ordinance's rows once they're loaded. They don't reach the SQL, which dates and amounts a typed text stands for, or the text of a page or a sheet. So it's only tested that a page is given its own ordinance's schedules, and that the Publish button sends back what was reviewed. A schedule that's posted without a review is published without one. The proofs assume that a request doesn't run out of time, which publishing does at about 10,000 schedules for one ordinance. The server library is trusted to say who is signed in, and to lock, load and save the rows.

## What's checked as it runs
The database also refuses to update or delete a schedule, to hold two for one date, to delete an ordinance or to empty either table, whichever program asks. A history is checked to be in date order each time it's loaded.

## What's only tested
- **From the forms to the figures.** src/public_pages.tests has a clerk review and publish generated schedules for three ordinances, through the real server and database. After each one, it compares every ordinance's history, breakdown, unpriced days and sheet with a model. That uses eight days around a leap day, and five amounts from $0 to the largest.
- **Reading dates and amounts,** on generated years and amounts from their whole range, and on bad entries.
- **Ordinances' codes:** their order in the list, and that no two differ only in case, spacing or unseen characters, even if they're added at once.
- **Clerks publishing at the same time,** a review that's been overtaken, and a form that's sent twice.
- **Signing in and managing clerks,** including that a refused sign-in's page doesn't tell who has an account.
- **Which admin may remove which.** src/clerks.tests compares generated restarts, additions and removals with a model. It also tests that the newest admin stays, that a removal changes no schedule, and that someone who is removed saves nothing, even by a post that's under way. test/admins.sh starts four copies at once, each with its own admin.
- **Size.** test/largest.sh runs the built server on the largest fine from 1600 to 9999, and on 1,000 schedules with 2,000 separate days.

NOTES.md has the open questions about the spec, and the smaller rules.
