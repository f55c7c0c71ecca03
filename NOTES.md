# Notes

## Open questions
- **A leave that's reported late.** SPEC.md says that leaving never takes "earlier records" out of a
  hold. That's read as records up to and including the last day in the team. So a leave that's
  reported in June and dated 31 March frees the days from 1 April, unless something else holds them.
  Should the days up to the report stay held too?
- **What a hold on a team reaches.** It covers the team's folders, and each member's mailbox for just
  the days that they were a member. Should it cover a member's mailbox for the hold's whole period?
- **What a hold on a person reaches.** It covers their mailboxes, and the folders of each team for
  the days that they were in it, since their records may be there too. Is that wider than wanted?
- **A join and a leave on the same day** could be a one-day stay or a return. It's read as a return,
  so the person stays in the team, which preserves more.
- **A store that changes hands** keeps its earlier owners, for all dates, since an inventory doesn't
  say when it changed. So an owner that was listed by mistake can't be taken off. Is that needed?

## Rules that must always hold
1. Nothing is released while any open hold covers it. That includes a release that was issued
   earlier and is still waiting to be confirmed.
2. Leaving a team or the company never takes a person's earlier records out of a hold.
3. A release covers exactly the days that have become free.
4. Every day that an open hold covers is preserved, and every preserved day is traceable to a hold.
5. An instruction is chased until it's confirmed, or withdrawn and replaced.
6. A run is recorded whole or not at all, and no instruction goes out that wasn't recorded.
