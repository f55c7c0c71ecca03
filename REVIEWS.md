# Reviews

## 2027-01-09, at 18800ae

Three bugs: two warnings that NOTES.md promises and that aren't given, and slow reminders. I found no
release of a held day, no lost data and no panic.

### What I tried
- 600 random histories of 35 commands through the built program, against a day-by-day model of my own,
  with approvals, drops, dry runs and late confirmations. Instructions, `pending` and `requests` agreed.
- Odd names, dates, options and CSV; a file that's doubled, cut short or piped in; and a full disk for
  the output.
- 40 runs and drops at once, a drop killed at 12 moments, a register that's cut short or reached through
  a link, and registers from two earlier versions.
- test/size.sh, and 100,000 people with many waiting instructions.

### Bugs, worst first
Each starts from `holds init`. The files' headers are left out.

**1. A second exit isn't warned of if the person left their teams before the first.** Give one run:

    inventory   ann@co,mailbox,ann
                S:/Deals,folder,sales
    moves       2020-01-01,ann,join,sales
                2020-06-29,ann,leave,sales
                2020-06-30,ann,exit,
                2024-12-31,ann,exit,
    holds       acme,place,person,ann,,

- Right: a warning. NOTES.md says that each run warns of "a second exit with no join since the first"
  while a hold names that person. Ann must have come back, and the folders of her second stay aren't held.
- Seen: S:/Deals is preserved for 2020-01-01 to 2020-06-29, with no warning. Without the `leave` row, the
  run does warn of the exit on 2024-12-31.

**2. A hold that's closed and placed in one file comes back whole, with no warning.** List ann@co for ann
and bob@co for bob, and run `acme,place,person,ann,,`. Then give one holds file, as a lawyer might to
start the hold afresh:

    acme,close,,,,
    acme,place,person,bob,,

- Right: "acme was closed, and is now open again with all that it named before", as when those rows come
  in two runs. NOTES.md says that rows act in order, and that the run warns of a `place` on a closed hold.
- Seen: only `#2 preserve mailbox bob@co: all dates (for acme)`. Ann's mail stays held by acme, and nothing
  says that the close was undone.

**3. `pending` and chasing take minutes when shared folders have many waiting instructions.** Take
README.md's largest company: 100,000 people with a mailbox each, who all join `everyone` on 2015-01-01,
and 500 folders of that team. Place 2,500 holds of 10 people each from 2020-01-01, and confirm everything.
Then make 24 runs on 2027-01-02, each of which places one held person from a month earlier, and confirm
nothing. Each folder now has 24 waiting preserves.

- Right: seconds. README.md gives 10 to 20 for a run of this size, and each of those 24 took 9 to 17.
  On the same register, `explain` prints every instruction among its 12 million lines in 13 seconds.
- Seen: `pending` took 145 seconds to print 12,000 reminders, and `run --today 2027-01-09` took 160. With
  nothing waiting, `pending` took 6.

### For the owner to decide
I saw each of these. They follow the written rules, or an owner could have wanted them, but they could hurt.

Records may be lost:
- **A holds file that's cut short can release too much.** If `acme,lift,person,ann,2020-01-01,2020-01-31`
  is cut after its last comma, it's read as open-ended, and everything from 2020-01-01 onward is released.
  Should a last row with no line ending and a blank `to` be warned of?
- **A store that's first listed while a request waits isn't preserved.** Close a hold on Ann with approval
  on, and then list her archive mailbox. It gets no instruction and no warning, though no lawyer has
  approved the close.
- **A held person with no moves gets no warning.** If the moves file spells them differently, their teams'
  folders aren't held. Turkish capitals are enough: `IŞIK` doesn't match `Işık`.
- **Two mailboxes can be taken for one, with no warning.** README.md says so of case, but it also goes for
  `weiß@co` and `weiss@co`. A hold on the second one's owner orders only the first preserved.

Too much may be preserved, with no warning:
- **A stay of one day never ends.** A join and an exit on the same date hold that person's mail from then
  onward for the team.
- **A leaving date can't always be corrected twice.** Move Ann's leave from 30 June to 31 December as
  README.md shows, and then to 31 May. She's still in the team from 30 June to 31 December.

Smaller:
- A name with an invisible left-to-right mark (U+200E) refuses the whole run, as "a control character",
  though NOTES.md says that invisible characters are ignored.
- A hold that's closed while its `dropped` request waits makes no request for those days, and listing the
  owner again then doesn't make the request lapse. So the lawyer sees only the cause `dropped`.
- `explain` repeats the same "through team" line for each owner of a shared mailbox who's in that team.
- A run that's reading from a pipe keeps other runs waiting, so a run that's piped into another can hang.

## 2027-01-09, at cdc08a1

Two more bugs: README.md's way of correcting a leaving date can leave a returner's records unheld, and
a hold that names everyone by name makes every later run slow. The code is as it was for the review
above, so its three bugs stand.

### What I tried
- README.md's corrections followed by later moves, folders inside folders, and store names that look alike.
- Missing and odd option values, odd paths, other encodings and line endings, and the calendar's ends.
- Each field of a saved register removed or changed in nine ways. Nothing panicked, and no held day was
  released.
- A register that's linked or swapped, two runs at once through a link, and a save that fails.
- 100,000 people with approval on, all named in one hold, or all owning one mailbox; 100,000
  confirmations at once; and a rota with 130 stays a person.

### Bugs, worst first
Each starts from `holds init`. The files' headers are left out.

**1. A leaving date that was corrected to an earlier one still ends the person's next stay.** Give one run:

    inventory   ann@co,mailbox,ann
                S:/Deals,folder,sales
    moves       2026-01-01,ann,join,sales
                2026-12-31,ann,leave,sales
    holds       acme,place,team,sales,,

Ann really left on 31 March, so run `2026-03-31,ann,leave,sales` and add no join, as README.md says.
Then she comes back for good, so run `2026-09-01,ann,join,sales`.

- Right: her mailbox is preserved from 2026-09-01 onward. README.md says that the wrong date "then changes
  nothing, though runs go on warning of it".
- Seen: `preserve mailbox ann@co: 2026-09-01 to 2026-12-31 (for acme)`, and the warning stops in that same
  run. Her mail from 2027 on isn't held, though she's in a held team, and nothing says so.
- The same goes for a corrected `exit`, even if she comes back to another team. A join on 2026-12-31,
  which README.md says not to add, gets her mail held again.

**2. A hold that names everyone by name makes every run take a minute or more, even after it's ended.**
Take README.md's largest company: 100,000 people with a mailbox each, who all join `everyone` on
2015-01-01, and 500 folders of that team. Require approval. Place one hold with a row
`h,place,person,NAME,2020-01-01,` for each person, confirm everything, and then `run` with no files.

- Right: seconds. README.md gives 10 to 20 for this size. As the one row
  `h,place,team,everyone,2020-01-01,`, the hold issues the very same instructions, and that run takes 3.
- Seen: 85 to 95 seconds to print "No new instructions." The `confirm` took 40, and the first run took
  1.4 GB. Once the hold was closed and approved and its releases confirmed, so that nothing was held or
  waiting, a run with no files still took 59.
- With 2,500 holds of 10 people each, a run with no files took 10 seconds, and 25 with approval on.

### For the owner to decide
I saw each of these. They follow the written rules, or an owner could have wanted them, but they could hurt.

Records may be lost:
- **A folder is released while one inside it, or around it, is held.** List S:/Deals and S:/Deals/Acme,
  hold each for a different dispute, and close the first. Staff get `release folder S:/Deals: all dates`,
  with no warning. Closing the second releases S:/Deals/Acme in the same way. Neither README.md nor
  NOTES.md says that folders are taken not to overlap.
- **One folder can be taken for two, and released while it's held.** List S:/Deals for sales, and list it
  for legal with a trailing slash or a zero-width space. Hold each team, and close the hold on sales.
  S:/Deals is released for all dates, with no warning. A no-break space inside a name does the same.
- **A misspelled team in a join gets no warning.** With `2020-01-01,ann,join,slaes`, a hold on sales misses
  her mailbox, so long as someone else has joined sales. No folder or hold names `slaes`.
- **Moving a leave later hides a missing join.** A run warns that Ann left on 30 June with no earlier join.
  Move that leave to 31 December as README.md shows, and the warning stops. Her mail before 30 June still
  isn't held.
- **Swapping the register's folder during a run loses another run.** While one run was reading its holds
  file, I moved the folder away, put a copy in its place and made a second run. Both succeeded and issued
  a #1, and the second one's hold was gone afterward.

Smaller:
- With `--register .`, an input file that's a link out of that folder is refused, with advice to edit
  package.stet.
