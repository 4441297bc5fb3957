# Reviews

## 2027-01-07, at 455432b
**I found no bug.**

### What I tried
All of it was on the built server and Postgres, over HTTP. I didn't try a browser, or upgrading an older database.
- **Prices.** 2,250 random lists of overlapping ranges, in random editions of 15 ordinances with corrections and withdrawals, against a day-by-day model of my own. The rows, their notes, the totals, the latest edition's total and the links to cite all agreed. A tenth of the links were opened again after a restart, and gave the same tables.
- **Odd input.** The years 0 and 9999, half a range, unseen characters, markup, repeated and cut-off parameters, edition 0, and odd amounts, codes, reasons, names and passwords. Formulas and slashes in the sheets and their file names.
- **Strangers and repeats.** Stale cookies, a post from another site, a clerk on the admins' routes, a form sent twice, an overtaken review, and a removed admin's name in the settings.
- **Several at once.** 16 callers on two copies, publishing, correcting and adding codes that look alike. An admin removed while their post was still arriving, or was waiting on a lock: nothing was saved after the removal. A kill while publishing lost nothing that had been acknowledged, and the server got over losing its database connections.
- **Size.** 2,950 dates or 1,290 nested ranges on up to 9,000 schedules took under 0.2 s. So did records of 5,000 entries with the longest reasons, and a list of 25,000 ordinances.

### For the owner to decide
README.md or NOTES.md names each of these gaps. I tried them, and they could hurt a user. The worst is first.
1. **Where citations overlap, the order typed decides who pays.** At $75 a day, `2027-03-01 to 2027-03-10` and then `2027-03-05` give $750.00 and "charged above". The other way round, the range is $675.00 and the date $75.00. The total is $750.00 both times and the later row says why, but a decision would give different amounts for the same citations. This is the open question in NOTES.md.
2. **Renaming changes what a cited link says, and leaves no trace.** After "g1 Noise" was renamed "g9 Dogs", edition 1's page was headed "g9 Dogs", and the record had no entry for it. So a clerk who renames the wrong ordinance puts its prices under another's name, and the site can't say what it was called or who did it. And if two clerks have the form open, one correcting the title and one the code, the second undoes the first with no warning.
3. **A backdated schedule reprices days with no reason given.** With $50 from 2027-01-01, the review of $500 from 2027-02-01 says what February will cost, but not that it cost $50, as a correction's review would. A script can publish it with no review at all. Links already cited keep their price.
4. **Changes start to fail before 10,000 standing schedules,** which is the figure in NOTES.md. Publishing got 500 in 1 try of 25 at 7,000, 1 of 20 at 8,000, and 5 of 6 at 9,000. None of 20 failed at each of 3,000, 4,000, 5,000 and 6,000, so "a few thousand" holds.
5. **A link to cite can fail to open.** A hand-written address with 1,310 ranges like `2027-01-01to2027-01-02`, with commas between them, is priced, but its link gets 414. With 1,305 it opens. From the form, with a browser's headers, 2,000 dates on their own lines are priced, and 2,010 are refused with advice.

## 2027-01-07, a second review, at e4c76fd
**I found one bug, and the gate then showed a second.**

### Bug 1: calculating the same days again keeps a price that has been corrected
**Input.** This is cases 1 and 4 of the ticket "Show what each date or range costs", with the officer staying in one tab. The ordinance has $50 from 2027-01-01, and $100 with a cap of $75 from 2027-03-01.
1. A visitor opens the ordinance's page, with no edition in its address. They type `2027-04-02`, `2027-02-27 to 2027-03-03` and `2027-01-10 to 2027-01-12` on three lines, and press Calculate. The total is $550.00, in edition 2.
2. In another browser, a clerk corrects the cap to $60, which makes edition 3.
3. The visitor clears the box, types the same three lines, and presses Calculate.

**The right answer** is $490.00 in edition 3, with rows of $60.00, $280.00 and $150.00. Case 4 gives those rows for "typed again in the latest edition". And NOTES.md says that an earlier edition's page says that it isn't the latest.

**What it did.** The page still showed $550.00 in edition 2, with rows of $75.00, $325.00 and $150.00, and no word of a later edition. Pressing Calculate an hour later gave the same. So an officer who reports a wrong fine, waits for the clerk and calculates again gets the wrong fine, and a link that cites it. It happens after a withdrawal too ($490.00 for $450.00), and after a new schedule ($450.00 for $600.00). Reloading the page, or adding a blank line to the days, gave the right price.

**Where I saw it.** In Stet's simulated browser, against the real server and database. This machine has no real browser, though from the HTML standard I'd expect the same in one. It doesn't show over plain HTTP, which is all that the project's tests use. `open_tab` needs a package that has a page, so I used a scratch copy with the `site/` folder and `ui site/` line from `stet new DIR web`, and with no .stet file in src/ changed.

### Bug 2: thousands of dates on thousands of schedules sometimes get 500
**Input.** An ordinance has a schedule of $10 for each day from 2027-01-01, in 5,001 entries. A visitor asks for `edition=5000` and 2,900 dates, which are every second day from 2027-01-01, latest first, with commas between them. It's the first check in test/most_rows.sh, but that has 3,001 entries.

**The right answer** is a total of $29,000.00, every time. The dates fit in an address, NOTES.md allows a few thousand entries, and the script expects that total.

**What it did.** With eight callers, 14 of 320 requests got 500, and the log said "went over its CPU limit of 250 ms". On 6,000 schedules, so did 1 of 15 with a single caller. No town is likely to have this input, but **it can turn the gate red for any commit.** The script got 500 once on the gate's machine, for a commit that changed only this file, and then passed alone.

I don't have the server's log from that run, so it's my inference that this was the same failure. The script's own request didn't fail here in 5,792 tries, but it takes about half of the limit, and at worst I measured 192 ms. Slowed down by `valgrind --tool=none`, the script fails as it did in the gate, with that line in the log. So does test/longest_record.sh.

| Dates | Schedules | A request's CPU time, median of 15 |
|-:|-:|-:|
| none | 3,000 | 5 ms |
| 1,450 | 3,000 | 50 ms |
| 2,900 | 10 | 53 ms |
| 2,900 | 3,000 | 122 ms |
| 2,900 | 5,000 | 170 ms |

### What else I tried
I looked where the first review didn't. All of this was on the built server and Postgres, and all of it was right.
- **Upgrading** a database that the build at b4fba5b had filled, with two admins, dates from the years 1 to 9999 and codes that look alike. Three new copies started at once while four callers were publishing on the old one. The record had just the 411 schedules that had been acknowledged. The other ordinances' sheets and totals were the same as before, the admins were in order, and a sign-in carried over. 200 links cited on the build at 686d8f0 kept their breakdowns after an upgrade and a withdrawal.
- **A backup,** restored by pg_dump into an empty database. The records were the same, publishing worked, and the database still refused to delete an entry.
- **The forms as they're served.** 928 random changes, each by the page's own link and fields, through Review, "Change it first", Review and Publish, with markup and line breaks in the reasons. The reviews' runs of days, the history's sheet and the stored reasons agreed with a model of my own.
- **Accounts and settings.** A new password and a sign-out, seen from a second copy. Replacing an admin after a refused password. The settings for a proxy, the pages' cache headers, a database with another time zone and date style, and tracking parameters on a cited link.
- **Load.** Eight callers publishing on eight ordinances while four read, and 4,000 entries under the longest title. A change that waited 30 s on a locked table got 503, saved nothing, and worked when it was sent again.

### For the owner to decide
The first review's five still stand, since no code has changed. These are smaller.
1. **An old copy that's left running after an upgrade gives corrected fines with no warning.** It priced 2027-03-02 at $70.00 when the new copy said $5.00. README.md names this gap, and says to stop the old copies.
2. **Two clerks can have names that look the same.** "Ann Lee" was accepted with one space, and again with two. A page shows those alike, so an admin could remove the wrong one, and the record wouldn't tell them apart. Ordinances' codes have a rule against this, and clerks' names don't.
