# Notes

## Open questions
None.

## Rules that must always hold
The first three hold within every edition.
1. My total is the sum, over the distinct days that I entered, of the fine in force on each day, with that day's cap applied. No day is charged twice.
2. A day before the first schedule is reported as not priced, and is never counted as zero.
3. An edition's schedules never overlap, so no day has two fines.
4. Nothing that was published is edited or lost. A schedule that's corrected or withdrawn stays in the record, and in its editions.
5. Adding a schedule changes no total for days before its effective date.
6. Only a signed-in clerk can publish, correct or withdraw anything.
7. An ordinance is never removed.
8. Someone who has been removed can change nothing, even from a page that they already had open.
9. The town always has an admin: the newest one can't be removed, by anyone.
10. Removing someone changes no schedule and no total.
11. An edition never changes: the same days in it give the same breakdown and total, whatever happens later.
12. Every change to an ordinance's schedules has exactly one entry in its record.
13. A correction or a withdrawal changes the price only of days on which the old schedule was in force, or the new one is.
14. Visitors never see clerks' names, and no sheet has them.
15. A reason can't be taken down. The form and the review both warn the clerk that it's public.
16. The amounts in the rows of "By date or range" add up to the total that the page shows.
17. The link to cite opens the same rows, in the same order.
18. A day that's in two rows is paid by the first that was typed, and the later row says so.
19. Pressing Calculate gives what opening the same address afresh would give.
20. No renaming is lost or edited, and none changes a price or an edition.

## Other rules
- A day costs the lower of the fine and the cap.
- Amounts are typed and shown in dollars, and the sheet has cents. A fine or a cap is from $0 to a billion dollars, typed without commas, and with at most two digits after the point, so 1.500 and 10.000 are refused. A fine of $0 is a price, unlike a day that has no schedule.
- Dates are written as 2027-03-01, and the calculator takes any year from 0 to 9999. Nothing depends on today's date, so future days are priced by what has been published so far.
- A new or corrected schedule's date is from 1600-01-01 to 9999-12-31. An earlier one gets 400, at the review and at publishing. An earlier schedule that's already stored is shown and prices days like any other. It can be withdrawn, but a correction has to give it a date from 1600 on.
- A schedule may be backdated, or dated before a published one. It's in force until the next one's date, so it changes totals from its own date on.
- The calculator's entries are separated by lines, commas or semicolons, and a range includes both ends. If one entry is bad, nothing is priced.
- The days go in the page's address, which has room for about 2,000 separate dates. A range may be of any length. The link to cite has the same room, so it can be too long if the page's own address was within a few characters of the limit, or was written by hand with over a thousand ranges that have no spaces around "to".
- Pressing Calculate lands on the calculator. Every second press adds `again=1` to the address, which takes 8 characters of that room and changes no price. The link to cite never has it.
- When some days aren't priced, the total says that it's for the priced days only.
- Two or more dates or ranges get the table "By date or range", even if they're the same or none is priced. Its rows are numbered from 1 in the order typed, and are never joined. A blank line has no row, and a range of one day is shown as that date.
- A row's days are all those in its date or range. Under its amount, it says how many of them aren't priced, and how many were already charged in a row above. A row that's left with no day to charge has "not priced" or "charged above" for its amount, and never $0.00.
- Before they publish, correct or withdraw a schedule, a clerk is shown the history as it will be, and each run of days whose price changes, with the price before and after. A new schedule's review also says which days it will price, and at what. If the record gets another entry meanwhile, nothing is saved, and they get 409 and the review again.
- A clerk's script may publish, correct or withdraw without a review.
- A correction replaces a schedule's date, fine and cap in one step. Another standing schedule's date gets 409, and changing nothing gets 400.
- A withdrawal leaves its days to the schedule before it, or not priced if there's none, and frees its date.
- Correcting or withdrawing a schedule that no longer stands gets 409, whatever the form holds, and even if one just like it has been published since.
- A correction or a withdrawal needs a reason of up to 500 characters, with one that can be seen, or gets 400. It may have several lines. A line break counts as one character, spaces at its ends are dropped, and a NUL gets 400.
- Each publishing, correction and withdrawal is an entry, numbered from 1 for each ordinance. Renaming isn't one. It makes no edition, adds no row to a sheet and overtakes no review, and every edition shows the ordinance's present name.
- The record's page lists the renamings under the entries, newest first, each with its time and the old and new code and title. Those from before the list was kept aren't known. Saving the name that an ordinance already has succeeds, and changes nothing.
- The record is newest first on its page, and oldest first in its sheet. Times are in UTC, to the second, by the database's clock.
- Signed-in clerks see who made each entry and each renaming, even if that clerk has been removed.
- Schedules from before there was a record are its first entries, in the order that they were published, with time and clerk "not recorded".
- Edition N is the schedules that stood just after entry N, and edition 0 has none. An edition that doesn't exist yet gets 404, however large its number. Anything but digits gets 400.
- If a page's address names an edition, its calculator and its download stay in that edition, even if it's the latest.
- An earlier edition's page says that it isn't the latest, and offers clerks nothing to change. Under a price and its tables, one sentence gives the latest edition's total for those days, and how many of them that leaves not priced.
- Every price names its edition, and links to the same days in it. The link has the dates and ranges in the order typed, with none joined or left out. One that was cited when links joined and sorted the days gives the same breakdown and total, and its rows are the joined ranges.
- An ordinance has a code of up to 100 characters and a title of up to 500, and each needs a character that can be seen. An ordinance may have no schedule yet.
- A clerk may correct the code or the title. If the ordinance has been renamed since they opened the form, even back to the same name, nothing is saved. They get 409 and the form again, with what they typed and the present name, and can save that. A bad code or title gets its 400 first. For a script that posts only a code and a title, the later wins.
- A code is refused if it differs from another only in case, in the kind or number of its spaces, in characters that can't be seen, or in how an accent was typed.
- An ordinance can have a few thousand entries and a few thousand renamings, which is enough. At about 7,000 standing schedules, changes start to run out of time and fail.
- Ordinances are listed by code, with numbers in numeric order, so 8.04 comes before 8.5.
- Hearing officers don't sign in.
- Any clerk may change any ordinance. A sign-in lasts twelve hours, and a new password ends the clerk's other sign-ins.
- Nobody can sign themselves up. An admin chooses a clerk's first password, and so can sign in as them until they change it. A clerk who forgets theirs is removed and added again.
- A new clerk's name gets 409 if it differs from a present clerk's or admin's only as two codes may not. Such a name in the settings adds no admin, and is tried again at each start. Those who already have such names can still sign in.
- An admin may remove any clerk, and any admin who was added before them. A post that tries to remove themselves or a later admin gets 403.
- Removing someone ends their sign-ins at once, and leaves what they published and the clerks whom they added.
- Admins whom a database had before they could be removed are in the order of the server's clock when each was added. For later ones the clock doesn't matter.
- A name in the settings never makes an admin of a clerk, and never brings back a removed admin.
