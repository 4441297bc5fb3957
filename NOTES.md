# Notes

## Open questions
- **What does the cap limit?** A day is fined once, however often it's entered, so the cap only matters when it's below the fine. A day costs the lower of the two. If the cap was meant for several offenses on one day, the calculator needs a count for each day.
- **May a schedule be dated in the past, or before one that's already published?** Yes, for now. The town has to enter its old schedules, and a schedule dated far ahead mustn't block every change until then. It's in force until the next schedule's date. So a backdated schedule does change totals from its date on.
- **How is a wrong schedule corrected?** A second schedule for the same date is refused, since it would edit the first in all but name. One dated the next day supersedes it, which leaves the wrong fine in force for one day.
- **Do hearing officers sign in?** No. The sheet has only what the public page shows, so anyone may download it.

## Rules that must always hold
1. My total is the sum, over the distinct days that I entered, of the fine in force on each day, with that day's cap applied. No day is charged twice.
2. A day before the first schedule is reported as not priced, and is never counted as zero.
3. An ordinance's schedules never overlap, so no day has two fines.
4. A published schedule is never edited or removed, only superseded.
5. Adding a schedule changes no total for days before its effective date.
6. Only a signed-in clerk can publish anything.
