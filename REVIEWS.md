# Reviews

## 2027-01-09, at 18800ae

Three bugs: two warnings that NOTES.md promises and that aren't given, and slow reminders. I found no
release of a held day, no lost data and no panic.

### What I tried
- 600 random histories of 35 commands through the built program, against a day-by-day model of my own,
  with approvals, drops, dry runs and late confirmations. Instructions, `pending` and `requests` agreed.
- Odd names, dates, options and CSV; a file that's doubled, cut short or piped in; and a full disk for
  the output.
- 40 runs and drops at once, a drop killed at 12 moments, a register that's cut short or reached through
  a link, and registers from two earlier versions.
- test/size.sh, and 100,000 people with many waiting instructions.

### Bugs, worst first
Each starts from `holds init`. The files' headers are left out.

**1. A second exit isn't warned of if the person left their teams before the first.** Give one run:

    inventory   ann@co,mailbox,ann
                S:/Deals,folder,sales
    moves       2020-01-01,ann,join,sales
                2020-06-29,ann,leave,sales
                2020-06-30,ann,exit,
                2024-12-31,ann,exit,
    holds       acme,place,person,ann,,

- Right: a warning. NOTES.md says that each run warns of "a second exit with no join since the first"
  while a hold names that person. Ann must have come back, and the folders of her second stay aren't held.
- Seen: S:/Deals is preserved for 2020-01-01 to 2020-06-29, with no warning. Without the `leave` row, the
  run does warn of the exit on 2024-12-31.

**2. A hold that's closed and placed in one file comes back whole, with no warning.** List ann@co for ann
and bob@co for bob, and run `acme,place,person,ann,,`. Then give one holds file, as a lawyer might to
start the hold afresh:

    acme,close,,,,
    acme,place,person,bob,,

- Right: "acme was closed, and is now open again with all that it named before", as when those rows come
  in two runs. NOTES.md says that rows act in order, and that the run warns of a `place` on a closed hold.
- Seen: only `#2 preserve mailbox bob@co: all dates (for acme)`. Ann's mail stays held by acme, and nothing
  says that the close was undone.

**3. `pending` and chasing take minutes when shared folders have many waiting instructions.** Take
README.md's largest company: 100,000 people with a mailbox each, who all join `everyone` on 2015-01-01,
and 500 folders of that team. Place 2,500 holds of 10 people each from 2020-01-01, and confirm everything.
Then make 24 runs on 2027-01-02, each of which places one held person from a month earlier, and confirm
nothing. Each folder now has 24 waiting preserves.

- Right: seconds. README.md gives 10 to 20 for a run of this size, and each of those 24 took 9 to 17.
  On the same register, `explain` prints every instruction among its 12 million lines in 13 seconds.
- Seen: `pending` took 145 seconds to print 12,000 reminders, and `run --today 2027-01-09` took 160. With
  nothing waiting, `pending` took 6.

### For the owner to decide
I saw each of these. They follow the written rules, or an owner could have wanted them, but they could hurt.

Records may be lost:
- **A holds file that's cut short can release too much.** If `acme,lift,person,ann,2020-01-01,2020-01-31`
  is cut after its last comma, it's read as open-ended, and everything from 2020-01-01 onward is released.
  Should a last row with no line ending and a blank `to` be warned of?
- **A store that's first listed while a request waits isn't preserved.** Close a hold on Ann with approval
  on, and then list her archive mailbox. It gets no instruction and no warning, though no lawyer has
  approved the close.
- **A held person with no moves gets no warning.** If the moves file spells them differently, their teams'
  folders aren't held. Turkish capitals are enough: `IŞIK` doesn't match `Işık`.
- **Two mailboxes can be taken for one, with no warning.** README.md says so of case, but it also goes for
  `weiß@co` and `weiss@co`. A hold on the second one's owner orders only the first preserved.

Too much may be preserved, with no warning:
- **A stay of one day never ends.** A join and an exit on the same date hold that person's mail from then
  onward for the team.
- **A leaving date can't always be corrected twice.** Move Ann's leave from 30 June to 31 December as
  README.md shows, and then to 31 May. She's still in the team from 30 June to 31 December.

Smaller:
- A name with an invisible left-to-right mark (U+200E) refuses the whole run, as "a control character",
  though NOTES.md says that invisible characters are ignored.
- A hold that's closed while its `dropped` request waits makes no request for those days, and listing the
  owner again then doesn't make the request lapse. So the lawyer sees only the cause `dropped`.
- `explain` repeats the same "through team" line for each owner of a shared mailbox who's in that team.
- A run that's reading from a pipe keeps other runs waiting, so a run that's piped into another can hang.
