# Notes

## Rules that must always hold
1. Nothing is released while any open hold covers it. That includes a release that was issued
   earlier and is still waiting to be confirmed.
2. Leaving a team or the company never takes a person's earlier records out of a hold.
3. A release covers exactly the days that have become free.
4. Every day that an open hold covers is preserved, and every preserved day is traceable to a hold
   that covers or keeps it.
5. An instruction is chased until it's confirmed, or withdrawn and replaced. Replacing a preserve never
   delays the chasing of its days that are still held, but the replacement of one that's dated in the
   future waits from today.
6. A run, an approval or a drop is recorded whole or not at all, and no instruction goes out that
   wasn't recorded.
7. Once approval is required, no day that a hold covers is later released without an approval for that
   hold. An approval frees only days in the requests that it names, and never one that a hold covers or
   another request keeps.
8. Dropping an owner changes no other store, and takes no other owner off that one.
9. A held team with no folder is warned of on every run.
10. No release is issued or chased without a warning of its days that are held in an overlapping folder.
11. Existing registers still open.

## Other rules

### Names
- Names are matched without regard to case or surrounding spaces, and are shown as first spelled, even
  after a drop. A mailbox and a folder can't share a name.
- In the name of a hold, a person or a team, any run of spaces counts as one, and invisible characters
  such as a zero-width space are ignored. But two such spellings that a register already has as separate
  names stay separate.
- Any name in a file, or an approver's, is refused with exit 1 if it's blank or only invisible, or if it
  has a control character or a mark of direction such as U+200E.
- An approver's name is recorded as typed, without its surrounding spaces, and isn't matched to others.

### Options and files
- An option that's given twice is refused, so a run takes at most one file of each kind. But `--dry-run`
  may be repeated.
- Today is the date in UTC, unless `--today` gives another. It only dates what's recorded, and decides
  what's chased.
- A run reads the inventory, then the moves, then the holds in their file's order, and only then
  issues instructions. One bad row refuses the whole run. Other columns are ignored.
- Lifting something that the hold never named, or closing an unknown hold, is refused.
- A `place` on a closed hold opens it again with all that it named before, even if the same file closed it.
- Moves may come in any order and are never erased. A leave that's reported late frees the days after its
  date, unless they're still covered or kept. Instructions cover future days too, so one that's dated
  ahead acts at once.
- A drop is refused with exit 1 for an unknown store, a name that isn't now one of its owners, or its
  only owner, and the message names the store. An owner who's listed again comes after the others.

### Instructions
- A hold on days that are already preserved issues nothing. A reminder names the holds of today.
- A preserve is first asked on its issue date. If it shares a day with waiting preserves that the same
  command withdraws in that store, it takes the earliest of that date and their first-asked dates. Where
  its two dates differ, only reminders and `pending` give both.
- A preserve is chased from its first-asked date, even in the run that issues it. A release waits from
  its own issue, and so does a preserve that was saved before there were first-asked dates. Every run
  chases each instruction that's overdue or dated in the future.
- Confirming twice changes nothing, and a confirmation can't be taken back.
- `pending`, `requests` and `explain` first flush the register to the disk, and show nothing if that fails.

### Requests
- `require-approval` may be repeated.
- A request has the days that its hold covered before a run or a drop, and doesn't after it. What a hold
  covered only partway through a run doesn't count.
- The cause is `closed` if the hold ends the run closed, else `moves` for days that it would have lost
  with no holds file, and `lifted` for the rest.
- Requests are numbered from R1, by hold as in `(for …)`, with `moves` before `lifted`. A drop lists just
  its own, after its instructions.
- `(for …)` names a hold that keeps a day, as it does one that covers it.
- A waiting request never grows, and a day that leaves it never comes back. Once it lapses it's shown
  nowhere, and its number isn't used again. An approved request never changes.
- A request is typed as a capital R and digits, so R01 is R1. Any other form is exit 2. An unknown or
  lapsed request refuses the whole `approve` with exit 1.

### Warnings
No warning changes an instruction or the exit code. A warning about what a hold names is given on every
run, for each open hold that names it for any day. A run's warnings come in this order:

1. Each hold that the run opens again and leaves open, once, in the order first placed.
2. A named store that isn't listed, a named team that nobody has joined, and a named person or a held
   member of a team who has no mailbox. The hold is accepted all the same.
3. Moves that lack a join, and so add no days.
   - A leave of a team that the person isn't in is warned of while a hold names that team or that person.
   - So is a second exit with no join since the first, where a join on either date counts. It's taken as a
     leave of each team that they've exited since their last join. If there's none, it's warned of as a
     leave of the company, while a hold names the person.
4. Each held store that the run's inventory leaves out. It stays held.
5. A named team that owns no folder, since none was ever listed for it or it's been dropped from them all.
6. Each folder that the run's inventory lists for a team that nobody has ever joined, counting that run's
   moves, once.
7. Each spelling of a folder in that inventory that differs from the instructions', surrounding spaces
   aside, once.
8. Each new join whose stay an earlier run ends, held or not, once and in the file's order. Take the first
   later leave of that team or exit that no join of that team on its date cancels. The join is warned of
   if an earlier run gave that move, or any such move on that date.
9. Overlapping folders, by the release's number and then in the order that the other folders were first
   listed. The part of a name before a slash is matched as a name too, so `S:/Deals /Acme` overlaps
   `S:/Deals`. Mailboxes never overlap.
