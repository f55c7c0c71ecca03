# holds

When a company faces a dispute, its lawyers place a legal hold, which stops certain records from being
destroyed. `holds` is a command that tells the records staff what to preserve and what to release. You
give it the holds, the staff's moves between teams, and an inventory of mailboxes and shared folders,
which it calls stores. It remembers them in a register, works out the days that each hold covers in
each store, and releases a day only when the last hold on it ends.

Read the [limits](#limits) before you rely on it, since some of them can lose records.

## The main job: preserve records, and then release them

Run `stet build`, which writes the program to tmp/main, and copy that to your PATH as `holds`. Then go
to an empty folder, write three CSV files, start a register and make a run:

```sh
cat > stores.csv <<END
store,kind,owner
ann@co,mailbox,ann
S:/Deals,folder,sales
END
cat > moves.csv <<END
date,person,action,team
2026-03-01,ann,join,sales
2026-09-30,ann,exit,
END
cat > holds.csv <<END
hold,action,kind,name,from,to
acme,place,team,sales,2026-01-01,
beta,place,person,ann,2026-06-01,2026-06-30
END
holds init
holds run --inventory stores.csv --moves moves.csv --holds holds.csv
```

The hold acme is on the sales team, so it covers their folder, and Ann's mail while she was in it:

```text
Started an empty register.
New instructions:
  #1 preserve mailbox ann@co: 2026-03-01 to 2026-09-30 (for acme, beta)
  #2 preserve folder S:/Deals: 2026-01-01 onward (for acme, beta)
```

Staff carry out those instructions and confirm them. Later the acme dispute is settled, so close it:

```sh
holds confirm 1 2
printf 'hold,action,kind,name,from,to\nacme,close,,,,\n' > settled.csv
holds run --holds settled.csv
```

That run frees everything but June, which beta still holds:

```text
Confirmed:
  #1 preserve mailbox ann@co: 2026-03-01 to 2026-09-30 (for acme, beta)
  #2 preserve folder S:/Deals: 2026-01-01 onward (for acme, beta)
No new instructions.
New instructions:
  #3 release mailbox ann@co: 2026-03-01 to 2026-05-31, 2026-07-01 to 2026-09-30
  #4 release folder S:/Deals: 2026-01-01 to 2026-05-31, 2026-07-01 onward
```

Make a run whenever something changes, and regularly in between, since each run also chases
instructions that haven't been confirmed.

## The files

The files have the headers above, and need only have what's new. Dates include both ends.

- **Holds.** `place` adds the days of a `person`, `team` or `store` to a hold, `lift` takes them out,
  and `close` ends the hold. A blank `from` or `to` leaves that end open. Leaving a row out of a
  later file never releases anything.
- **Moves.** `join` is the first day in a team, `leave` the last, and `exit` the last in the company.
  A transfer is a leave and a join.
- **Inventory.** A `mailbox` is owned by a person, and a `folder` by a team. Give a row for each owner.
  A store keeps every owner that it has been listed with, for all dates, until you drop one.

A hold on a team covers its folders, and each member's mailboxes for the days that they were in it.
A hold on a person covers their mailboxes, and each team's folders for the days that they were in it.

## The commands

| Command | What it does |
|-|-|
| `init` | Starts an empty register in ./legal-holds. Every command takes `--register DIR` for another folder, and `--today DATE` for another date. |
| `run` | Takes any of `--holds`, `--moves` and `--inventory`, and issues instructions. It chases those that have waited 7 days (`--chase-after DAYS`), lists the requests that await approval, and warns where a hold may not be reaching its records. `--dry-run` records nothing. |
| `confirm NUMBER...` | Records that instructions were carried out. |
| `pending` | Lists every instruction that's waiting. Staff can carry them out in any order. |
| `explain [STORE]` | Traces each preserved day to its holds, and lists the waiting and approved requests, and past instructions. |
| `require-approval` | From now on, and for good, releases nothing until a lawyer approves. |
| `requests` | Lists every request that's waiting, with the days that it keeps. |
| `approve REQUEST... --by NAME` | Approves requests such as `R1`, and issues what follows. Approving again changes nothing. `--dry-run` records nothing. |
| `drop-owner STORE OWNER` | Takes a person off a mailbox, or a team off a folder, for all dates, and issues what follows. `--dry-run` records nothing. |

If a change makes a waiting instruction wrong, it's withdrawn and replaced. Confirm a withdrawn one
only if it was carried out anyway, and the command will issue whatever puts that right. In case an
output was lost, `run`, `confirm`, `approve`, `drop-owner` and `pending` repeat that a release is
withdrawn for as long as a preserve of any of its days is waiting.

Replacing a preserve doesn't restart its wait. The new one is chased from when it was first asked, and
its reminder then ends like this: `, issued 2027-01-07, first asked 2027-01-01`.

The exit code is 1 if the input was refused, 2 for a wrong option or a file that can't be read, and
3 if saving or printing failed. After 1 or 2, nothing was recorded.

## Approving releases

Destroyed records can't come back, so a register can be set to release nothing until a lawyer approves.
That can't be undone, and releases that are already waiting stand. This goes on from the example above:

```sh
holds confirm 3 4 > /dev/null
holds require-approval
printf 'hold,action,kind,name,from,to\nbeta,close,,,,\n' > settled.csv
holds run --holds settled.csv --today 2027-01-04
holds requests
```

The days that beta has lost are now **kept** for it in a request. Kept days count as held, so nothing is
released, and `requests` shows them to the lawyer:

```text
Releases now need approval.
No new instructions.
Awaiting approval:
  R1 beta (closed), requested 2027-01-04
R1 beta (closed), requested 2027-01-04
  mailbox ann@co: 2026-06-01 to 2026-06-30
  folder S:/Deals: 2026-06-01 to 2026-06-30
```

An approval releases those that no hold covers and no other request keeps:

```sh
holds approve R1 --by lee --today 2027-01-05
```

```text
Approved:
  R1 beta (closed), requested 2027-01-04, approved 2027-01-05 by lee
New instructions:
  #5 release mailbox ann@co: 2026-06-01 to 2026-06-30
  #6 release folder S:/Deals: 2026-06-01 to 2026-06-30
```

A run or a drop makes a request for each hold and cause, even if another hold still covers the days. The
cause is `closed`, `moves` for days that a leave or an exit took out, `dropped` for those that
`drop-owner` did, or `lifted` for the rest.

If a request comes from a mistake, don't approve it, but correct the mistake. Days that the same hold
covers again leave the request, which lapses if it has none left, and staff get no instruction.

## Correcting a wrong owner

If Bob is once listed for Ann's mailbox, every hold that reaches him reaches her mail, and leaving him
out of a later inventory doesn't change that. Make that mistake in another empty folder:

```sh
printf 'store,kind,owner\nann@co,mailbox,bob\n' > stores.csv
printf 'hold,action,kind,name,from,to\nacme,place,person,bob,2026-01-01,\n' > holds.csv
holds init
holds run --inventory stores.csv --holds holds.csv
holds confirm 1
```

A store's only owner can't be dropped, so first list the right one. Take the wrong row out too, since
an inventory that lists Bob would add him again. Then drop him, with `--dry-run` first if you like:

```sh
printf 'store,kind,owner\nann@co,mailbox,ann\n' > stores.csv
holds run --inventory stores.csv > /dev/null
holds drop-owner ann@co bob
```

Holds now reach the mailbox as though he had never been listed. Past instructions stay in its history.

```text
Dropped bob from mailbox ann@co.
New instructions:
  #2 release mailbox ann@co: 2026-01-01 onward
```

Once approval is required, the owner is still dropped at once, but the days that each hold loses are
kept until they're approved. If the drop was a mistake, list the owner again, and the request lapses.

## Correcting a leaving date

Give the right date. The earlier of two dates ends a stay, so if the right one is earlier, that's all
there is to do. The wrong one stays on record, and runs go on warning of it.

If the right one is later, also add a `join` on the wrong date, which cancels that leave. For an `exit`,
add one for each team that the person was in. These rows move Ann's leave from 30 June to 31 December:

```csv
date,person,action,team
2026-06-30,ann,join,sales
2026-12-31,ann,leave,sales
```

## Limits

### Those that can lose records

- **A `lift` row that's cut off after its last comma is read as open-ended.** It then lifts every day
  from its `from` date onward. Check that a holds file is whole, and try it with `--dry-run`.
- **A holds file that's given twice acts twice,** since its rows carry no date. An old `lift` or `close`
  would undo a later `place`, and release those days or ask to. Give each file just once.
- **A drop is for all dates.** Don't use it for someone who really did own the store and has left or
  handed it on, since their records would come out of their holds.
- **Nothing warns of a misspelled team in a join, or of a held person whom the moves spell differently.**
  The hold then misses that person's mailbox, or their teams' folders. Even `IŞIK` doesn't match `Işık`.
  Take all names from one source, and check with `explain` that a new hold reaches the stores that you
  expect. If it doesn't, give those moves again with the right spelling.
- **Moving a leave later can silence the warning of a missing join.** The join that cancels the wrong
  leave counts as the start of the stay, so the days before it still aren't held. If a leave is warned
  of, add the real join before you move it.
- **A leaving date that was corrected to an earlier one still ends the person's next stay,** if they come
  back before the wrong date. Only the run that takes in their return warns of that, with a line such as
  `ann joins sales on 2026-09-01, but an earlier run ends that stay on 2026-12-31, so check that date`.
  If that date isn't real, cancel it with a join on it, which here is `2026-12-31,ann,join,sales`.
- **Stores whose names differ only in case are one store, and so are `weiß@co` and `weiss@co`.**
  Instructions give just the first spelling, so only that one is ordered preserved. A run warns when its
  inventory spells a folder differently from the instructions, but mailboxes get no such warning. If
  they really are two stores, list one under another name that staff will recognize.
- **Overlapping folders are separate stores,** so S:/Deals can be released while S:/Deals/Acme is held.
  While such a release is waiting, `run`, `pending`, `confirm`, `approve` and `drop-owner` end with a
  warning such as `#8 releases S:/Deals, but keep what's held in S:/Deals/Acme: 2026-06-01 onward`.
  Staff have to spare those days.
- **Only names can show that folders overlap.** They do if they match, or one begins with the other and
  a `/`. For this alone, case, invisible characters, extra spaces and trailing slashes are ignored, and
  `\` counts as `/`. There's no warning for a folder that's also reached through a link, another drive
  letter, a server's name or a path with `..`, so list all folders by one kind of path.
- **A closed hold doesn't reach a store that's first listed while its request waits.** That store gets
  no instruction and no warning. Bring the inventory up to date before you close a hold. If it's too
  late for that, reopen the hold with a `place`, and close it again in a later run.
- **Swapping the register's folder during a run can lose another run.** Move or restore the folder only
  while no command is running.
- **An approver's name is recorded, and not verified.** Anyone who can change the register can approve in
  any name, or edit its file to turn approval off. Limit who may write to its folder.

### Those that preserve too much

- **A join and an exit on one date make a stay that doesn't end,** since a join cancels a leave or an
  exit on its own date. For a stay of one day, give an exit on the next day, which holds one extra day.
- **A leaving date can't always be corrected twice.** If you move Ann's leave from 30 June to 31 December
  and then back to 31 May, the join on 30 June begins a second stay. Add a leave on 1 July, which cuts
  that stay to two days.

### Smaller ones

- **A hold that's closed while its `dropped` request waits shows only that cause for those days.** Before
  you approve such a request, ask whether the hold has been closed too.
- **`explain` can repeat a line for a shared mailbox,** once for each owner who's in the held team. The
  days are right, so read the copies as one.
- **A run that's reading a pipe keeps other changes to the register waiting,** so piping one run into
  another can hang. Save the input to a file first.
- **With `--register .`, an input file that links out of that folder is refused.** Name the file that it
  links to, or keep your input files outside the register's folder.
- **Some damage to a register may not be noticed.** A register is refused if it has an unknown field,
  spans that are out of order or a store with no ledger, or if its preserved days aren't those that its
  holds cover or keep. Damage that changes no held day, such as a changed date of confirmation, can get
  past that, so keep backups.
- **A large company takes time and memory.** A run for 20,000 people and 500 holds takes a second or two,
  and so does closing all of those holds or approving that. A run for 100,000 people who share 500
  folders takes 2 to 5 seconds and about 600 MB, and even `explain STORE` takes a second or so. Requests
  for thousands of holds can double that memory. A request records its days in each store, so closing 500
  holds that each cover 20,000 people takes about 20 seconds and 3 GB, and adds 570 MB to the register.

## What's proved

`stet prove` proves the rules below for every input. The proofs begin once a row has been read and its
names matched. They end at the register that's handed over to be saved, and at the choice of
instructions to chase. They say what a command does if it succeeds. That it accepts good input is only
tested, and so is all that it prints.

- **What's held.** Whenever the register is saved, the days that it lists as to be preserved in each
  store are just those that an open hold covers or a waiting request keeps, and no waiting release
  includes such a day. Each of those days is traced to exactly the holds that cover or keep it. The
  lines of `explain` that trace a kept day to its request are only tested.
- **No release without approval.** No change to a register turns approval off. Once it's on, a day that
  a hold covers or keeps stays held for that hold until its request for that day is approved.
- **Requests.** With approval on, a run's new requests have just the days that each hold lost, under
  the right cause. A run approves nothing. A waiting request loses just the days that its hold covers
  again, and earlier requests don't otherwise change. With approval off, a run makes no request.
- **Approving.** `approve` approves just the requests that it's given, never changes an earlier
  approval, and refuses them all if one is unknown or has lapsed. It frees only days of those requests,
  and none that a hold covers or another request keeps. Its instructions follow a run's rules, below.
- **Dropping an owner.** `drop-owner` takes just that owner off just that store, and never its last
  one. It leaves the holds, the moves and the earlier requests as they were. Every other store keeps its
  owners, and the days that each hold covers or keeps there. With approval on, its new requests have
  just the days that each hold lost, and with it off there are none. Its instructions follow a run's rules.
- **Holds.** A `place` adds just the days that it names to that hold, and opens no other. If the hold was
  closed, all that it named before comes back too. A `lift` takes out just the days that it names, and a
  `close` ends just that hold.
- **Moves.** A move affects only that person. A join puts them in that team, from that day and no
  earlier. They stay until a leave of that team or an exit, which ends the stay unless they join again
  on that day or later. No move takes records of that day or earlier out of a hold.
- **Whole files.** In a run, only a holds file changes what the holds name, and only a moves file changes
  who was in which team. An inventory takes no day out of a hold. A moves file takes a day out only if
  the hold reached it through someone's time in a team, and the file says that they left before that day.
- **Instructions.** In each store, a run releases exactly the days that have become free, and preserves
  those that are newly held. A waiting instruction is withdrawn just when it has become wrong. Each of its
  days is then ordered afresh too: preserved if it's held, and released if it isn't. A run changes
  nothing else about an earlier instruction.
- **Confirming.** `confirm` saves a confirmation for just the numbers that it's given, and never
  changes an earlier one. It leaves the holds, the moves, the inventory and the requests as they were.
- **Chasing.** The instructions that are picked to be chased are just the waiting ones that are overdue
  or dated in the future, whether preserves or releases. If a run replaces a waiting preserve, each of
  its days that's still held is chased at least as soon as before, on any date from the old one's issue
  onward.
- **Reminders and warnings.** Every run, even a dry one, reports its lists of reminders and warnings.
  What goes into those lists is only tested, so no particular warning is proved to appear.
  The search for held teams with no folder is proved to miss none.
- **Overlapping folders.** Every command that reports new instructions or chases them also searches that
  register for waiting releases with days that are held in an overlapping folder. The search misses none,
  and gives just those days. Which names overlap, that it finds nothing else, and that all it finds is
  printed, there and in `pending`, are only tested.
- **Saving.** A run, an approval or a drop saves once at most, and a dry run never does. Apart from a dry
  run, new instructions are reported only from a register that has been saved.

## What's only tested

`stet test --scripts` checks these on examples, on random cases and at full size, but they aren't proved.

- **Reading the input.** Each row is taken in as it's written, and names are matched, there and in
  `drop-owner`. The requests and the name that are given to `approve` are read correctly.
- **All printed text.** Each picked instruction gets a line with all of its days, and the right ones are
  listed as new, withdrawn or pending. The right withdrawals are repeated, the right requests and stores
  are shown, and a dry run shows all that the real run would.
- **Warnings.** The right ones are given, in the right order.
- **Numbers and repairs.** No two instructions share a number, and `confirm` issues the right repairs. A
  new instruction's number, the holds that cover it, its exact first-asked date, and the days to repair,
  are proved only for one store at a time. A run or a drop makes only one request for each hold and
  cause, and numbers them in order.
- **Opening a register.** A saved one reads back the same, an older one opens, and `init` never
  replaces one.
- **Failures.** A run, a confirmation, an approval or a drop is recorded whole or not at all, and a power
  cut can't take back what `pending`, `requests` or `explain` has shown. The tests simulate crashes, disk
  failures and two commands at once.

Random histories are also compared with a slow model that works a day at a time. In one test, staff act
late and out of order. In another, the history is given to the command as CSV files, and all that it
prints is compared with the model. In a third, some of that output is lost, and staff must be left with
no release of a held day once they read any later output of `run`, `confirm`, `approve`, `drop-owner` or
`pending`. Those two are played both with and without approval. In a fourth, staff must preserve each
day that a hold has covered until it's approved. Owners are dropped in all four.
