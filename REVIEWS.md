# Reviews

## 2027-01-07, at 455432b
**I found no bug.**

### What I tried
All of it was on the built server and Postgres, over HTTP. I didn't try a browser, or upgrading an older database.
- **Prices.** 2,250 random lists of overlapping ranges, in random editions of 15 ordinances with corrections and withdrawals, against a day-by-day model of my own. The rows, their notes, the totals, the latest edition's total and the links to cite all agreed. A tenth of the links were opened again after a restart, and gave the same tables.
- **Odd input.** The years 0 and 9999, half a range, unseen characters, markup, repeated and cut-off parameters, edition 0, and odd amounts, codes, reasons, names and passwords. Formulas and slashes in the sheets and their file names.
- **Strangers and repeats.** Stale cookies, a post from another site, a clerk on the admins' routes, a form sent twice, an overtaken review, and a removed admin's name in the settings.
- **Several at once.** 16 callers on two copies, publishing, correcting and adding codes that look alike. An admin removed while their post was still arriving, or was waiting on a lock: nothing was saved after the removal. A kill while publishing lost nothing that had been acknowledged, and the server got over losing its database connections.
- **Size.** 2,950 dates or 1,290 nested ranges on up to 9,000 schedules took under 0.2 s. So did records of 5,000 entries with the longest reasons, and a list of 25,000 ordinances.

### For the owner to decide
README.md or NOTES.md names each of these gaps. I tried them, and they could hurt a user. The worst is first.
1. **Where citations overlap, the order typed decides who pays.** At $75 a day, `2027-03-01 to 2027-03-10` and then `2027-03-05` give $750.00 and "charged above". The other way round, the range is $675.00 and the date $75.00. The total is $750.00 both times and the later row says why, but a decision would give different amounts for the same citations. This is the open question in NOTES.md.
2. **Renaming changes what a cited link says, and leaves no trace.** After "g1 Noise" was renamed "g9 Dogs", edition 1's page was headed "g9 Dogs", and the record had no entry for it. So a clerk who renames the wrong ordinance puts its prices under another's name, and the site can't say what it was called or who did it. And if two clerks have the form open, one correcting the title and one the code, the second undoes the first with no warning.
3. **A backdated schedule reprices days with no reason given.** With $50 from 2027-01-01, the review of $500 from 2027-02-01 says what February will cost, but not that it cost $50, as a correction's review would. A script can publish it with no review at all. Links already cited keep their price.
4. **Changes start to fail before 10,000 standing schedules,** which is the figure in NOTES.md. Publishing got 500 in 1 try of 25 at 7,000, 1 of 20 at 8,000, and 5 of 6 at 9,000. None of 20 failed at each of 3,000, 4,000, 5,000 and 6,000, so "a few thousand" holds.
5. **A link to cite can fail to open.** A hand-written address with 1,310 ranges like `2027-01-01to2027-01-02`, with commas between them, is priced, but its link gets 414. With 1,305 it opens. From the form, with a browser's headers, 2,000 dates on their own lines are priced, and 2,010 are refused with advice.
