# Fine Schedule Site

An HTTP service that publishes a town's ordinance penalty schedules as pages, and keeps them in Postgres.

- **Anyone** can read an ordinance's history, download it as a CSV sheet, and price a violation. The calculator takes dates and ranges, prices each day by the schedule in force that day, and breaks the total down by schedule, and by each date or range that was typed. They can also read the record of every change, and price days in any earlier edition.
- **Clerks** sign in to add and rename ordinances, and to publish, correct and withdraw schedules. A schedule has an effective date, a fine per day and an optional cap per day, and is in force until the next one's date.
- **Admins** are clerks who also add and remove clerks. An admin may remove any admin who was added before them.

## Running it
Build it with `stet build`. With Postgres 14 or later installed, this runs it at http://127.0.0.1:8080, on a development database:

    export ADMIN_NAME=admin ADMIN_PASSWORD=choose-a-long-secret
    kit/bin/with-database tmp/main

Sign in under "For clerks", and add an ordinance and a schedule. Then these work too:

    curl 'http://127.0.0.1:8080/ordinances/1?days=2027-03-01+to+2027-03-14,2027-04-02'
    curl http://127.0.0.1:8080/ordinances/1/history.csv
    curl http://127.0.0.1:8080/ordinances/1/record.csv

For production, `stet release` writes the program to out/. Put it behind a proxy that serves HTTPS.

| Setting | Meaning |
|-|-|
| `DATABASE_URL` | The Postgres database. The server creates its own tables |
| `ADMIN_NAME`, `ADMIN_PASSWORD` | An admin's account, which is added the first time that the name is seen, unless a clerk or an admin has that name, or one that looks just like it. Changing these later doesn't reset its password or remove it |
| `HOST`, `PORT` | Where to listen, by default 127.0.0.1 and 8080 |
| `HOSTS` | The names that the site answers to |
| `STET_BEHIND_PROXY` | Set it to `https` behind that proxy, which also marks the sign-in cookie as Secure |

### Upgrading from a build that had no record
The first start makes a database's schedules the first entries of their records. Stop the old copies then. One that's still running can't publish, and goes on showing the schedules as they were. It won't start again on that database, so take a backup if you may want to go back. The table `schedule` keeps its rows, but nothing reads it any more.

### Upgrading from a build that kept no renamings
The list of renamings starts empty. An old copy that's still running can't rename an ordinance, since the database refuses a change of name that isn't on the list.

### Replacing an admin
Do this when an admin leaves, or their password is lost or stolen.
1. Set `ADMIN_NAME` to a name that doesn't look like anyone's and that has never been in the settings, and `ADMIN_PASSWORD` to a new password. Any other name adds nobody.
2. Restart the site, and sign in as the new admin under "For clerks". If you can't, the name was in use or the password was refused, so look at the log and try again.
3. Open "Manage clerks", and press Remove beside the old admin. Until then they keep their access.
4. The clerks whom they added stay, so remove any that you don't know. If the old admin may still know a clerk's password, remove that clerk and add them again.

What the old admin published stays. Starting with their name in the settings doesn't bring them back.

## Putting a mistake right
Say that you published $750 for $75.
1. Sign in, open the ordinance, and press Correct beside that schedule. If it shouldn't be there at all, press Withdraw, which leaves its days to the schedule before it.
2. Change the date, the fine or the cap, and give a reason. Anyone can read the reason, and it can't be taken back.
3. Press Review, and check the days whose price changes and the history as it will be. Then publish it.

That adds an entry to the ordinance's record, which is linked from its page. The wrong schedule stays there, and in the editions that had it.

A script can skip the review. It names a schedule by the number of the entry that published it, or that last corrected it:

    curl --cookie-jar jar http://127.0.0.1:8080/sign-in -d name=admin -d password=choose-a-long-secret
    curl --cookie jar http://127.0.0.1:8080/ordinances/1/schedules/2/correct \
      -d 'effective_on=2027-03-01&fine=75&cap=&reason=Typed+750+for+75&step=publish'
    curl --cookie jar http://127.0.0.1:8080/ordinances/1/schedules/1/withdraw -d 'reason=Never+passed&step=publish'

## Renaming an ordinance
Press "Correct its name" on its page. Every edition then shows the new name, and the record's page lists the renaming under the entries, with the old name. It isn't an entry, and makes no edition.

If someone else has renamed it since you opened the form, nothing is saved. You get the form again, with what you typed and the present name, and can save it then. A script that posts only a code and a title isn't stopped in that way:

    curl --cookie jar http://127.0.0.1:8080/ordinances/1 -d 'code=8.05&title=Noise'

## An amount for each citation
Type each citation's date or range on its own line. With two or more, a second table, "By date or range", has a row for each in the order typed, and the rows add up to the total. Under $50 a day from January and $75 from March:

| No. | Date or range | Days | Amount |
|-|-|-:|-:|
| 1 | 2027-03-02 | 1 | $75.00 |
| 2 | 2027-02-27 to 2027-03-03 | 5 | $250.00<br>1 day charged above |
| 3 | 2026-12-31 | 1 | not priced |
| | Total for the priced days only | | $325.00 |

No day is charged twice, so a day that's in several rows is charged in the first. A row says how many of its days its amount leaves out, and why.

## Citing a price
Edition N is the schedules that stood just after entry N. Every price says which edition it's from, and has a link to the same days in that edition. Copy that link into the notice or the decision, and not the address in your browser's bar, which may follow the latest edition:

    http://127.0.0.1:8080/ordinances/1?edition=2&days=2027-02-27+to+2027-03-03

It always gives the same breakdown and total, and keeps the dates and ranges apart, in the order typed. If there's a later edition by then, the page says so, and gives that one's total too. The history's sheet takes `edition=2` in the same way, and each entry in the record links to its edition.

## What's proved
For any edition's history and any days:
- The total is the sum, over the distinct days entered, of the fine in force on each, with that day's cap applied. A day never costs more than its fine or its cap, and no total overflows.
- The breakdown has one line for each schedule that prices a day, and no other, oldest first. Each priced day is under the schedule in force on it, and the lines add up to the total.
- The days reported as not priced are exactly those entered that come before the first schedule. If no day is priced there's no total, and not a total of zero.
- "By date or range" has one row for each date or range. A row charges each of its priced days at that day's price, unless a row above has that day. A row with no day to charge has no amount, and not an amount of zero. The days that it reports as not priced are its days before the first schedule.
- The rows' amounts add up to the total.
- No day has two schedules in force.
- Adding a schedule to a history changes no total for days before its effective date.
- A correction or a withdrawal changes the price only of days on which the old schedule was in force, or the new one is.
- Comparing two histories, as a review does, finds every day whose price changes and no other, with its price before and after.
- The calculator skips no entry: each one that isn't blank is read as a date or a range, or nothing is priced.

For any record:
- Edition N has just the schedules that entries 1 to N published, and that none of those entries corrected or withdrew.
- Later entries never change an edition's history, and so never change a price in it.

For every change that the server makes to an ordinance:
- It needs a signed-in clerk.
- It doesn't edit or remove an entry, leave two standing schedules on one date, or remove the ordinance. New entries go at the end.
- Only publishing, correcting and withdrawing change a record's entries. Adding or renaming an ordinance leaves them alone, and so changes no price and no edition.
- If it changes the code or the title, it adds exactly one renaming, which has the old name and the new. Nothing else adds one, and none is edited or removed.

For renaming:
- One that succeeds leaves the name that was asked for.
- The name doesn't change if the form's count of renamings isn't the present count.

For publishing, correcting and withdrawing:
- Each adds exactly one entry. The next edition differs from the last only by the schedule that was published, corrected or withdrawn.
- Each leaves the history that its review shows.
- None adds a schedule that takes effect before 1600-01-01.
- A change is refused if the old schedule no longer stands, the new one is the same as the old, another standing schedule has its date, or the record has gained an entry since the review. The rules on schedules refuse nothing else, though a bad form or a lost sign-in can.

For the routes:
- Every one that saves needs a sign-in, apart from signing in itself. Those on the page of clerks need an admin.

### Where the proofs stop
The proofs cover working out prices and editions, and what a change does to an ordinance once it's loaded. These steps around them are only tested:
- **Reading what's typed:** which dates and amounts a text stands for, that the rows keep the order typed, and that a form corrects or withdraws the schedule that the clerk chose.
- **Loading:** the SQL, and that a page gets its own ordinance's entries and the edition that its address names.
- **Showing:** the text of every page and sheet. That includes the link to cite, the latest edition's total under an earlier price, and the sentence in a review that says what a new schedule will cost and when.
- **Renaming:** that the form carries the count from when the clerk saw the name, that a good renaming is accepted, and its time and clerk.
- **Reviewing:** that a review compares the latest history with the new one, and that its button sends back what was reviewed. A change that's posted without a review is saved without one.

The proofs don't say that a request finishes. From about 7,000 standing schedules in one ordinance, a change can run out of time and fail. The proofs assume that the stored entries are numbered from 1 with no gap, and that no two standing schedules share a date, which the database checks. The server library is trusted to say who is signed in, and to lock, load and save the rows.

## What's checked as it runs
Whichever program asks, the database also refuses to update or delete an entry, to skip a number, to replace a schedule that doesn't stand or without a reason, to let two stand on one date, to delete an ordinance, to change its name without a renaming that says so, to update or delete a renaming, or to empty any of those tables. A history is checked to be in date order each time it's worked out.

## What's only tested
- **From the forms to the figures.** src/public_pages.tests has a clerk review and publish generated schedules for three ordinances, through the real server and database. After each one, it compares every ordinance's history, breakdown, rows by date or range, unpriced days and sheet with a model. That uses eight days around a leap day, and five amounts from $0 to the largest. A second model adds corrections and withdrawals. It compares each refusal, each review's runs of days and the record's sheet, and then every edition's page, sheet, link to cite and latest total.
- **The table "By date or range":** when it's shown, its numbering and counts of days, and that the link to cite opens the same rows in the same order.
- **Pressing Calculate again** gives what the address gives afresh. src/calculator.tests has a small model of what a browser does with the form, and no test uses a real one.
- **Renaming.** src/ordinance_forms.tests compares generated saves, open forms and scripts' posts with a model, and has several clerks save at once.
- **The record's page and sheet:** times, reasons, and that only a signed-in clerk sees clerks' names, even a removed one's.
- **Upgrading** a database that has schedules and no record.
- **Reading dates and amounts,** on generated years and amounts from their whole range, and on bad entries. Reasons and editions' numbers are tested on examples.
- **Ordinances' codes:** their order in the list, and that no two differ only in case, spacing or unseen characters, even if they're added at once.
- **Clerks publishing, correcting and withdrawing at the same time,** a review that's been overtaken, and a form that's sent twice.
- **Signing in and managing clerks,** including that a refused sign-in's page doesn't tell who has an account, and that no new account's name looks like another's, even if they're added at once.
- **Which admin may remove which.** src/clerks.tests compares generated restarts, additions and removals with a model. It also tests that the newest admin stays, that a removal changes no schedule, and that someone who is removed saves nothing, even by a post that's under way. test/admins.sh starts four copies at once, each with its own admin.
- **Size.** test/largest.sh runs the built server on the largest fine from 1600 to 9999, and on 1,000 schedules with 2,000 separate days. test/longest_record.sh runs it on 3,000 entries with the longest reasons and 1,000 renamings with the longest names. test/most_items.sh runs it on 3,000 schedules with 2,900 dates or 1,280 ranges that overlap, and on 6,000 schedules with 2,900 dates and eight callers. src/calculator.tests holds the calculator to a fifth of a request's time, counted in steps, on generated lists of that size.

NOTES.md has the rules that must always hold, and the smaller ones.
