# Notes

## Open questions
None.

## Rules that must always hold
1. Nothing is released while any open hold covers it. That includes a release that was issued
   earlier and is still waiting to be confirmed.
2. Leaving a team or the company never takes a person's earlier records out of a hold.
3. A release covers exactly the days that have become free.
4. Every day that an open hold covers is preserved, and every preserved day is traceable to a hold
   that covers or keeps it.
5. An instruction is chased until it's confirmed, or withdrawn and replaced.
6. A run, an approval or a drop is recorded whole or not at all, and no instruction goes out that
   wasn't recorded.
7. A held team with no folder is warned of on every run.
8. Replacing an unconfirmed preserve never delays the chasing of its days that are still held. But
   the replacement of one that's dated in the future waits from today.
9. Existing registers still open. Until approval is required or an owner is dropped, the same days are
   preserved and released as before.
10. Once approval is required, no day that a hold covers is later released without an approval for
    that hold.
11. An approval frees only days in the requests that it names, and never one that a hold covers or
    another request keeps.
12. Dropping an owner changes no other store, and takes no other owner off that one.
13. No release is issued or chased without a warning of its days that are held in an overlapping folder.

## Other rules
- Names are matched without regard to case or surrounding spaces, and are shown as first spelled. So
  two stores whose names differ only in case are one store. A mailbox and a folder can't share a name.
- In the name of a hold, a person or a team, invisible characters are ignored, and any run of spaces
  counts as one. But two such spellings that a register already has as separate names stay separate.
- A run reads the inventory, then the moves, then the holds in their file's order, and only then
  issues instructions. One bad row refuses the whole run. Other columns are ignored.
- An option that's given twice is refused, so a run takes at most one file of each kind. But `--dry-run`
  may be repeated.
- Lifting something that the hold never named, or closing an unknown hold, is refused.
- A `place` on a closed hold opens it again with all that it named before, even if the same file closed
  it. The run warns of that once for each such hold that ends it open, in the order first placed.
- A hold may name a person, team or store that isn't known yet. Each run warns until it is.
- An old holds file that's given again acts again. Its rows carry no date.
- A hold on a team reaches its folders, and a member's mailboxes for just the days that they were in
  it. A hold on a person reaches their mailboxes, and a team's folders for just those days too.
- A store keeps its earlier owners, for all dates, until `drop-owner` takes one off, also for all dates.
  An inventory drops nobody, and one that lists a dropped owner adds them again, after the others.
- A drop is refused with exit 1 for an unknown store, a name that isn't now one of its owners, or its
  only owner. The message names the store. A dropped name keeps its first spelling.
- Moves may come in any order and are never erased. To undo a mistaken leave, add a join on its date.
- A leave that's reported late frees the days after its date, unless they're still covered or kept.
- A join and a leave on one day is a return, so the person stays in the team.
- The earlier of two leaving dates ends a stay.
- A leave of a team that the person isn't in adds no days. Each run warns of it while a hold names that
  team or that person.
- Nor does a second exit with no join since the first, where a join on either date counts. Each run warns
  of it as a leave of each team that they've exited since their last join. If there's none, it's warned of
  as a leave of the company, for each open hold that names the person for any day.
- A store that an inventory leaves out stays held, and that run warns of it.
- Every run warns of each open hold that names a team for any day, if that team owns no folder:
  none was ever listed for it, or it's been dropped from them all.
- A run warns of each folder that its own inventory lists for a team that nobody has ever joined,
  counting that run's moves.
- A run warns when its own inventory spells a folder differently from the instructions, surrounding
  spaces aside. Mailboxes get no such warning.
- Those three kinds of warning follow the ones above, kind by kind in that order, each once. No warning
  changes an instruction or the exit code.
- For each join that's new in a run, take the first later leave of that team or exit that no join of that
  team on its date cancels. If an earlier run gave it, or any such move on that date, this run warns
  once, held or not. These warnings come next, in the file's order.
- Warnings of overlapping folders come last of all, by the release's number and then in the order that
  the other folders were first listed. Mailboxes never overlap, and `explain` gives no such warning.
- The part of a folder's name before a slash is matched as a name too, so spaces at its end are ignored:
  `S:/Deals /Acme` overlaps `S:/Deals`.
- Instructions cover future days too. So a leave that's dated ahead acts on the days after it at once.
- A hold on days that are already preserved issues nothing. A reminder names the holds of today.
- A preserve is first asked on its issue date. If it shares a day with waiting preserves that the same
  command withdraws in that store, it takes the earliest of that date and their first-asked dates.
- A preserve is chased from its first-asked date, even in the run that issues it. A release waits from
  its own issue, and so does a preserve that was saved before there were first-asked dates.
- Where a preserve's two dates differ, reminders and `pending` give both. Other output doesn't.
- An overdue instruction is chased on every run, and so is one whose issue date is in the future.
- `pending`, `requests` and `explain` first flush the register to the disk, and show nothing if that fails.
- Confirming twice changes nothing, and a confirmation can't be taken back.
- Today is the date in UTC, unless `--today` gives another. It only dates instructions, requests and
  approvals, and chases instructions.
- `require-approval` is for good, and may be repeated. Releases that were already waiting stand.
- From then on, a day that a hold covered before a run and doesn't after it is kept for that hold, even
  if another covers it. What a hold covered only partway through a run doesn't count.
- A kept day counts as held in every rule about days, and `(for …)` names the hold that keeps it. The
  warnings about what a hold names are only for open holds.
- A run makes one request for each hold and cause. The cause is `closed` if the hold ends the run
  closed, else `moves` for days that it would have lost with no holds file, and `lifted` for the rest.
- A drop waits for a lawyer too. It keeps the days that each hold loses as a run does, in one request for
  each hold, with the cause `dropped`. It lists just those requests, after its instructions, and leaves
  earlier ones as they were.
- Requests are numbered from R1, by hold as in `(for …)`, with `moves` before `lifted`.
- A request never grows. A day that its hold covers again drops out of it for good, unless it's been
  approved. With no days left it lapses and is shown nowhere, and its number isn't used again.
- A store that's first listed while a request is waiting has no days kept by it.
- An approved request never changes: if it's approved again, the first date and name stand.
- An unknown or lapsed request, or a name that's blank or has a control character, refuses the whole
  `approve` with exit 1. A name of only invisible characters is blank.
- A request is typed as a capital R and digits, so R01 is R1. Any other form is exit 2.
- An approver's name is recorded as typed, without its surrounding spaces, and isn't matched to others.
