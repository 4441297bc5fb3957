# Notes

## Open questions
None.

## Rules that must always hold
The first three hold within every edition.
1. A total is the sum, over the distinct days entered, of the fine in force on each day, with that day's cap applied. A day that's in several items is charged only in the first that was typed, and the later ones say so. The items add up to the total.
2. A day before the first schedule is reported as not priced, and is never counted as zero.
3. Schedules never overlap, so no day has two fines.
4. Adding a schedule changes no total for days before its effective date. A correction or a withdrawal changes the price only of days on which the old schedule was in force, or the new one is.
5. Every change to an ordinance's schedules has exactly one entry in its record. No ordinance is removed, and no published schedule, entry, reason or renaming is edited or lost. So the form and the review both warn a clerk that a reason is public.
6. An edition never changes. A link that was cited gives the same breakdown, items, order and total, whatever happens later. A renaming changes no price and makes no edition.
7. Pressing Calculate gives what opening the same address afresh would give.
8. Only a signed-in clerk can change anything. Removing someone stops them at once, even on a page that they had open, and changes no schedule and no total.
9. The town always has an admin, since nobody can remove the newest.
10. Visitors never see clerks' names, and no sheet has them.

## Other rules
### The calculator
- Dates are written as 2027-03-01, in any year from 0 to 9999. Items are separated by lines, commas or semicolons, blank ones are ignored, and a range includes both ends. Future days are priced by what has been published so far.
- When some days aren't priced, the total says that it's for the priced days only. A fine of $0 is a price.
- Items are numbered from 1 and never joined, even if they're the same. A range of one day is shown as that date. Each item counts all of its days, and says how many aren't priced or were charged above. One with no day to charge has "not priced" or "charged above" for its amount.
- The days go in the page's address, which has room for about 2,000 separate dates. A range may be of any length. The link to cite can outgrow that room if the address was nearly full, or was written by hand with over a thousand ranges that have no spaces around "to".
- Pressing Calculate lands on the calculator. Every second press adds `again=1` to the address, which the link to cite never has.

### Editions and the record
- Edition 0 has no schedules. One that doesn't exist yet gets 404, and anything but digits gets 400.
- If an address names an edition, the page's calculator and download stay in it. An earlier edition's page says that it isn't the latest and offers clerks nothing to change. Under a price, it gives the latest edition's total, and how many days that leaves not priced.
- The record's page lists entries and renamings newest first, and its sheet has only the entries, oldest first. Times are in UTC, to the second, by the database's clock. Signed-in clerks see who made each one, even if that clerk has been removed.

### Schedules
- A fine or a cap is from $0 to a billion, typed in dollars with no commas and at most two digits after the point. The sheets have cents.
- A new or corrected schedule's date is from 1600-01-01 to 9999-12-31, and may be in the past or before another's. A date that another standing schedule has gets 409.
- A correction replaces the date, fine and cap in one step, and gets 400 if it changes nothing. A withdrawal frees the date, and leaves its days to the schedule before, if there is one. Either gets 409 if the schedule no longer stands, whatever the form holds, and even if one just like it has been published since.
- A reason has up to 500 characters, with one that can be seen and no NUL, or gets 400. A line break counts as one, and spaces at its ends are dropped.
- Every review shows the history as it will be, and each run of days whose price changes. A new schedule's also says which days it will price, and at what. If the record gains an entry meanwhile, the clerk gets 409 and the review again.

### Ordinances
- A code has up to 100 characters and a title up to 500, and each needs one that can be seen. An ordinance may have no schedule yet, and can have a few thousand renamings.
- Ordinances are listed by code, with numbers in numeric order, so 8.04 comes before 8.5.
- Two codes look alike if they differ only in case, in the kind or number of their spaces, in characters that can't be seen, or in how an accent was typed. A code that looks like another ordinance's gets 409.
- Every edition shows the present name. Saving that name again changes nothing, and a renaming overtakes no review.
- If an ordinance was renamed after its form was opened, even back to the same name, the clerk gets 409 and the form again, with what they typed and the present name. A bad code or title gets its 400 first. For a script that posts only a code and a title, the later wins.

### Accounts
- Any clerk may change any ordinance. A sign-in lasts twelve hours, and a new password ends the clerk's other sign-ins.
- Nobody can sign themselves up. An admin chooses a clerk's first password, and a clerk who forgets theirs is removed and added again.
- A new clerk's name gets 409 if it looks like a present account's, in the way that codes do. Such a name in the settings adds no admin, and is tried again at each start.
- An admin may remove any clerk, and any admin who was added before them, whatever the server's clock said. Removing themselves or a later admin gets 403.
