# Fine Schedule Site

This site publishes the fines for a town's ordinances, and works out what a violation costs. It's an HTTP service that keeps its data in Postgres.

Each ordinance has a series of **schedules**. A schedule has an effective date, a fine per day and an optional cap per day, and is in force until the next one's date. Each day of a violation costs the lower of the fine and the cap that are in force on that day.

Residents and hearing officers don't sign in. They can read an ordinance's history, download it as a CSV sheet, and price a violation. Clerks sign in to add and rename ordinances, and to publish, correct and withdraw schedules. Admins are clerks who also add and remove clerks.

## Pricing a first violation
You need Stet, and Postgres 14 or later. This builds the site and starts it on a development database, which is empty the first time:

    stet build
    ADMIN_NAME=admin ADMIN_PASSWORD=choose-a-long-secret kit/bin/with-database tmp/main

In another terminal, in the same folder, sign in and add an ordinance. Publish $50 a day from January, and $100 with a cap of $75 from March. Then price five days that span the change:

    site=http://127.0.0.1:8080
    curl --cookie-jar tmp/jar $site/sign-in -d 'name=admin&password=choose-a-long-secret'
    curl --cookie tmp/jar $site/ordinances -d 'code=8.04&title=Noise'
    curl --cookie tmp/jar $site/ordinances/1/schedules -d 'effective_on=2027-01-01&fine=50&step=publish'
    curl --cookie tmp/jar $site/ordinances/1/schedules -d 'effective_on=2027-03-01&fine=100&cap=75&step=publish'
    curl --silent "$site/ordinances/1?days=2027-02-27+to+2027-03-03" | grep -A1 Total | grep -o '\$[0-9,.]*'

The last line prints **$325.00**, which is two days at $50 and three at $75. Open its address in a browser to see that breakdown. Clerks can do all of this in a browser too, starting from "For clerks".

## Using the site
**Pricing.** Type dates or ranges into the calculator on an ordinance's page. Each date or range is an **item**. With two or more, the table "By date or range" gives each item's amount, in the order typed, so that each citation can have its own. A day that's in several items is charged only in the first.

**Putting a mistake right.** A clerk presses Correct or Withdraw beside a schedule, gives a reason, and reviews the days whose price will change. Each publishing, correction and withdrawal adds a numbered **entry** to the ordinance's public **record**, and nothing ever leaves the record. Renamings are listed under the entries, but aren't entries themselves.

**Citing a price.** **Edition** N is the schedules that stood just after entry N. Every price names its edition, and links to the same days in it. Cite that link, whose price never changes, and not the address in your browser's bar, which may follow the latest edition.

**Scripts.** A clerk's script skips the review by sending `step=publish`, as above. It names a schedule by the number of the entry that published it, or that last corrected it.

| To | Post to | With the fields |
|-|-|-|
| Correct schedule 2 | /ordinances/1/schedules/2/correct | `effective_on`, `fine`, `cap`, `reason`, `step` |
| Withdraw it | /ordinances/1/schedules/2/withdraw | `reason`, `step` |
| Rename the ordinance | /ordinances/1 | `code`, `title` |

The sheets are at /ordinances/1/history.csv, which also takes `?edition=2`, and /ordinances/1/record.csv. NOTES.md has the site's other rules.

## What's proved
`stet prove` shows that these hold for every input.

**Prices**
- The total is the sum, over the distinct days entered, of the capped fine in force on each. No day has two schedules in force, and no total overflows.
- The breakdown has one line for each schedule that prices a day, oldest first, and the lines add up to the total.
- The days reported as not priced are exactly those entered that come before the first schedule. If no day is priced there's no total, and not a total of zero.
- Each item charges those of its priced days that no earlier item has, and has no amount if there are none. The items add up to the total.
- No item is skipped. Each is read as a date or a range, or nothing is priced.

**Schedules and editions**
- Adding a schedule changes no total for days before its date. A correction or a withdrawal changes the price only of days on which the old schedule was in force, or the new one is.
- Comparing two histories, as a review does, finds just the days whose price changes, with their prices before and after.
- Edition N has just the schedules that entries 1 to N published and didn't replace. Later entries never change it.

**Changes**
- Every route that saves needs a sign-in, apart from signing in itself. Those that manage clerks need an admin.
- No change edits or removes an entry or a renaming, removes an ordinance, or leaves two standing schedules on one date.
- Publishing, correcting and withdrawing each add exactly one entry, and leave the history that a review shows. None adds a schedule from before 1600.
- Apart from a bad form or a lost sign-in, such a change is refused just if the old schedule no longer stands, the new one is the same as the old, another standing schedule has its date, or the record has gained an entry since the review.
- Adding or renaming an ordinance changes no entry. A renaming that succeeds leaves the name that was asked for, and each change of name is recorded once, with the old name and the new. The name doesn't change if the form's count of renamings is out of date.

The proofs trust the server library to say who is signed in, and to lock, load and save rows. They assume that the stored entries have no gap in their numbers and no two standing schedules on one date. The database checks that as it runs, and also refuses any program that edits or removes an entry or a renaming, removes an ordinance, or renames one without recording it. A history is checked to be in date order each time it's worked out.

## What's only tested
`stet test --scripts` tests these, mostly through the real server and database.

- **Reading what's typed.** That covers which dates and amounts a text stands for, the order of the items, and that a form changes the schedule that the clerk chose.
- **Loading and showing.** Tests cover the SQL, that a page gets the ordinance and the edition that its address names, and the text of every page and sheet. That includes the link to cite, and hiding clerks' names from visitors. The figures are compared with a model, over generated changes.
- **Forms.** Tests show that a review compares the right histories and sends back what was reviewed, and that a renaming's form carries the right count. Pressing Calculate again is tested on a small model of a browser, and not a real one.
- **Names and accounts.** Tests cover the order of codes, names that look alike, signing in, and who may add or remove whom.
- **Races and upgrades.** Tests have several clerks act at once, send a form twice, and start on older builds' databases.
- **Size.** No proof says that a request finishes. The scripts in test/ run the built server on 3,000 entries with the longest reasons, and on 2,900 items with 6,000 schedules. From about 7,000 standing schedules in one ordinance, a change can run out of time and fail.

## Running it for a town
`stet release` writes the program to out/. Put it behind a proxy that serves HTTPS. Any number of copies can share one database.

| Setting | Meaning |
|-|-|
| `DATABASE_URL` | This names the Postgres database. The server creates its own tables. |
| `ADMIN_NAME`, `ADMIN_PASSWORD` | These add an admin the first time that the name is seen. Changing them later doesn't reset that password or remove that admin. |
| `HOST`, `PORT` | These say where to listen, by default 127.0.0.1 and 8080. |
| `HOSTS` | This lists the names that the site answers to. |
| `STET_BEHIND_PROXY` | Set this to `https` behind that proxy, which also marks the sign-in cookie as Secure. |

### Upgrading
The server upgrades its database when it starts. Take a backup first, and stop the old copies afterward.

- **From a build that had no record,** the schedules become the first entries, in the order that they were published, with their time and clerk "not recorded". An old copy that's still running can't publish, goes on showing the schedules as they were, and won't start again on that database.
- **From a build that kept no renamings,** their list starts empty, and an old copy that's still running can't rename an ordinance.
- **From a build that couldn't remove admins,** they count as added in the order of the server's clock at the time.

### Replacing an admin
Do this when an admin leaves, or their password is lost or stolen.
1. Set `ADMIN_NAME` to a name that doesn't look like anyone's and has never been in the settings, and `ADMIN_PASSWORD` to a new password. A name in the settings never promotes a clerk or brings back a removed admin.
2. Restart the site, and sign in as the new admin. If you can't, the name was in use or the password was refused, so look at the log and try again.
3. Open "Manage clerks", and press Remove beside the old admin. Until then they keep their access.
4. The clerks whom they added stay, so remove any that you don't know. If the old admin may still know a clerk's password, remove that clerk and add them again.
