# Notes

## Open questions
- **How is a wrong schedule corrected?** A second schedule for the same date is refused, since it would edit the first in all but name. One dated the next day supersedes it, which leaves the wrong fine in force for one day, even if that day is years ahead. A mistyped year from 1600 on, such as 1927 for 2027, is just as permanent. The alternative is to let a clerk withdraw a schedule that hasn't taken effect.

## Rules that must always hold
1. My total is the sum, over the distinct days that I entered, of the fine in force on each day, with that day's cap applied. No day is charged twice.
2. A day before the first schedule is reported as not priced, and is never counted as zero.
3. An ordinance's schedules never overlap, so no day has two fines.
4. A published schedule is never edited or removed, only superseded.
5. Adding a schedule changes no total for days before its effective date.
6. Only a signed-in clerk can publish anything.
7. An ordinance is never removed.
8. Someone who has been removed can change nothing, even from a page that they already had open.
9. The town always has an admin: the newest one can't be removed, by anyone.
10. Removing someone changes no schedule and no total.

## Other rules
- A day costs the lower of the fine and the cap.
- Amounts are typed and shown in dollars, and the sheet has cents. A fine or a cap is from $0 to a billion dollars, typed without commas, and with at most two digits after the point, so 1.500 and 10.000 are refused. A fine of $0 is a price, unlike a day that has no schedule.
- Dates are written as 2027-03-01, and the calculator takes any year from 0 to 9999. Nothing depends on today's date, so future days are priced by what has been published so far.
- A new schedule's date is from 1600-01-01 to 9999-12-31. An earlier one gets 400, at the review and at publishing. An earlier schedule that's already stored is shown and prices days like any other.
- A schedule may be backdated, or dated before a published one. It's in force until the next one's date, so it changes totals from its own date on.
- The calculator's entries are separated by lines, commas or semicolons, and a range includes both ends. If one entry is bad, nothing is priced.
- The days go in the page's address, which has room for about 2,000 separate dates. A range may be of any length.
- When some days aren't priced, the total says that it's for the priced days only.
- Before they publish a schedule, a clerk is shown the days that it will price and the history as it will be. If the ordinance gets another schedule meanwhile, nothing is saved and they're shown it again.
- A clerk's script may publish without a review.
- An ordinance has a code of up to 100 characters and a title of up to 500, and each needs a character that can be seen. A clerk may correct either, and of two corrections the later wins. An ordinance may have no schedule yet.
- A code is refused if it differs from another only in case, in the kind or number of its spaces, in characters that can't be seen, or in how an accent was typed.
- An ordinance can have a few thousand schedules, which is enough. At about 10,000, publishing another runs out of time and fails.
- Ordinances are listed by code, with numbers in numeric order, so 8.04 comes before 8.5.
- Hearing officers don't sign in.
- Any clerk may change any ordinance. A sign-in lasts twelve hours, and a new password ends the clerk's other sign-ins.
- Nobody can sign themselves up. An admin chooses a clerk's first password, and so can sign in as them until they change it. A clerk who forgets theirs is removed and added again.
- An admin may remove any clerk, and any admin who was added before them. A post that tries to remove themselves or a later admin gets 403.
- Removing someone ends their sign-ins at once, and leaves what they published and the clerks whom they added.
- Admins whom a database had before they could be removed are in the order of the server's clock when each was added. For later ones the clock doesn't matter.
- A name in the settings never makes an admin of a clerk, and never brings back a removed admin.
