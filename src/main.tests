// The command's options and exit codes, and histories that cross several rules. scenes/ has a file
// of such tests for each rule.
import server/scenarios { read_file, run_command, start_command }
import ./scenes/setup {
  Files, failure, output_of, refusal_of, run_with, saved, with_company, with_empty_register,
}

test "a file option that's given twice is refused, and not read just once" with scenarios {
  with_company(() => {
    was = read_file(saved)
    first = Files { holds: "beta,place,team,sales,," }.write("a-")
    second = Files { holds: "acme,close,,,," }.write("b-")
    option = each("--holds", "--moves", "--inventory")
    message = refusal_of("run {first} {second}".replace("--holds", option), exit_code: 2)
    expect message.contains(option) and message.contains("was given twice")
    expect read_file(saved) == was
  })
}

test "--dry-run may be repeated" with scenarios {
  with_company(() => {
    expect output_of("run --dry-run --dry-run") == output_of("run --dry-run")
  })
}

test "a dry run shows what a run would issue, and records nothing" with scenarios {
  with_company(() => {
    was = read_file(saved)
    files = Files { holds: "acme,close,,,," }
    preview = run_with(files, is_dry_run: true)
    expect read_file(saved) == was
    expect preview[0] == "DRY RUN: nothing was recorded, so don't act on this."
    expect preview[1..] == run_with(files)
  })
}

test "a run with a mistake in any file records nothing" with scenarios {
  with_company(() => {
    was = read_file(saved)
    files = Files { moves: "2026-09-30,ann,exit,", holds: "acme,close,,,,\nacne,close,,,," }
    expect run_command("run {files.write()}")
      == failure(1, "holds.csv, line 3: there's no hold called acne")
    expect run_command("run --moves moves.csv --holds x")
      == failure(2, "\"x\": no such file or folder")
    expect read_file(saved) == was
  })
}

test "lost output is reported" with scenarios {
  with_company(() => {
    process = start_command("run")
    process.close_output()
    expect process.wait_for_exit(1m) == 3
  })
}

test "overlapping folders, a return, a second exit and an undone close, over several runs"
    with scenarios {
  with_empty_register(() => {
    placed = Files {
      inventory: "ann@co,mailbox,ann\nbob@co,mailbox,bob\nS:/Sales,folder,sales\n"
        + "S:/Deals,folder,legal\nS:/Deals/Acme,folder,legal\ns:\\deals\\,folder,legal\n"
        + "S:/Deals2,folder,legal\n",
      moves: "2026-01-01,ann,join,sales\n2026-12-31,ann,leave,sales\n2020-01-01,bob,join,sales\n"
        + "2020-06-29,bob,leave,sales\n2020-06-30,bob,exit,\n2020-01-01,cy,join,legal\n",
      holds: "acme,place,team,sales,,\nbeta,place,store,S:/Deals,2026-01-01,\n"
        + "core,place,store,S:/Deals/Acme,2026-06-01,\n"
        + "core,place,store,s:\\deals\\,2026-03-01,2026-06-30\ncore,place,store,S:/Deals2,,\n",
    }

    issued: List<Text> = [
      "  #1 preserve mailbox ann@co: 2026-01-01 to 2026-12-31 (for acme)",
      "  #2 preserve mailbox bob@co: 2020-01-01 to 2020-06-29 (for acme)",
      "  #3 preserve folder S:/Sales: all dates (for acme)",
      "  #4 preserve folder S:/Deals: 2026-01-01 onward (for beta)",
      "  #5 preserve folder S:/Deals/Acme: 2026-06-01 onward (for core)",
      `  #6 preserve folder s:\deals\: 2026-03-01 to 2026-06-30 (for core)`,
      "  #7 preserve folder S:/Deals2: all dates (for core)",
    ]
    expect run_with(placed, day: 1) == ["New instructions:"] + issued
    expect output_of("confirm 1 2 3 4 5 6 7") == ["Confirmed:"] + issued + ["No new instructions."]

    folder_release = "  #8 release folder S:/Deals: 2026-01-01 onward"
    overlaps: List<Text> = [
      "  #8 releases S:/Deals, but keep what's held in S:/Deals/Acme: 2026-06-01 onward",
      `  #8 releases S:/Deals, but keep what's held in s:\deals\: 2026-03-01 to 2026-06-30`,
    ]
    expect run_with(Files { holds: "beta,close,,,," }, day: 4)
      == ["New instructions:", folder_release, "Warnings:"] + overlaps
    expect output_of("pending")
      == ["Waiting:", "{folder_release}, issued 2027-01-04", "Warnings:"] + overlaps

    mail_release = "  #9 release mailbox ann@co: 2026-04-01 to 2026-08-31"
    returned = Files { moves: "2026-03-31,ann,leave,sales\n2026-09-01,ann,join,sales" }
    expect run_with(returned, day: 5)
      == [
        "New instructions:",
        mail_release,
        "Warnings:",
        "  ann joins sales on 2026-09-01, but an earlier run ends that stay on 2026-12-31, so check that date",
      ] + overlaps
    expect output_of("confirm 8 9")
      == ["Confirmed:", folder_release, mail_release, "No new instructions."]

    amended = Files {
      moves: "2026-09-01,ann,join,sales\n2026-12-31,ann,join,sales\n2024-12-31,bob,exit,\n",
      holds: "core,close,,,,\ncore,place,person,bob,,\n"
        + "core,lift,store,S:/Deals/Acme,2026-06-01,2026-07-31\n",
    }

    expect run_with(amended, day: 7) == [
      "New instructions:",
      "  #10 preserve mailbox ann@co: 2027-01-01 onward (for acme)",
      "  #11 preserve mailbox bob@co: up to 2019-12-31, 2020-06-30 onward (for core)",
      "  #12 release folder S:/Deals/Acme: 2026-06-01 to 2026-07-31",
      "Warnings:",
      "  core was closed, and is now open again with all that it named before",
      "  core names person bob, who left the company on 2024-12-31 with no join since leaving it on 2020-06-30",
      `  #12 releases S:/Deals/Acme, but keep what's held in s:\deals\: 2026-06-01 to 2026-06-30`,
    ]
  })
}

test "a shared mailbox, a release that's confirmed late and a drop, over several commands"
    with scenarios {
  with_empty_register(() => {
    placed = Files {
      inventory: "desk@co,mailbox,ann\ndesk@co,mailbox,bob\nS:/Deals,folder,sales\n",
      moves: "2026-01-01,ann,join,sales\n2026-02-01,cy,join,sales\n",
      holds: "acme,place,team,sales,2026-01-01,\nbeta,place,person,bob,2025-01-01,2025-06-30\n"
        + "beta,place,person,di,,\nbeta,place,store,S:/Old,,\n",
    }

    first =
      "  #1 preserve mailbox desk@co: 2025-01-01 to 2025-06-30, 2026-01-01 onward (for acme, beta)"
    second = "  #2 preserve folder S:/Deals: 2026-01-01 onward (for acme)"
    unreached: List<Text> = [
      "  beta names person di, who has no mailbox in the inventory",
      "  beta names store S:/Old, which isn't in the inventory",
    ]
    expect output_of("run {placed.write()} --chase-after 0 --today 2027-01-01")
      == [
        "New instructions:",
        first,
        second,
        "Overdue, so please carry out and confirm:",
        "{first}, issued 2027-01-01",
        "{second}, issued 2027-01-01",
        "Warnings:",
        "  acme names team sales, whose member cy has no mailbox in the inventory",
      ] + unreached

    third = "  #3 preserve mailbox desk@co: 2025-01-01 to 2025-06-30 (for beta)"
    fourth = "  #4 release mailbox desk@co: 2026-01-01 onward"
    fifth = "  #5 release folder S:/Deals: 2026-01-01 onward"
    withdrawn = "Withdrawn and replaced, so don't carry these out:"
    expect run_with(Files { holds: "acme,close,,,,\n" }, day: 4)
      == [withdrawn, first, second, "New instructions:", third, fourth, fifth, "Warnings:"]
        + unreached

    holds =
      "core,place,store,S:/Deals,2026-06-01,\nbeta,lift,person,di,,\nbeta,lift,store,S:/Old,,\n"
    sixth = "  #6 preserve folder S:/Deals: 2026-06-01 onward (for core)"
    seventh = "  #7 release folder S:/Deals: 2026-01-01 to 2026-05-31"
    expect run_with(Files { holds }, day: 5)
      == [withdrawn, fifth, "New instructions:", sixth, seventh]

    eighth = "  #8 preserve folder S:/Deals: 2026-06-01 onward (for core)"
    expect output_of("confirm 5 6 --today 2027-01-06") == [
      "Confirmed:",
      "{fifth}, withdrawn 2027-01-05, so CHECK WHETHER HELD RECORDS WERE DESTROYED",
      sixth,
      "New instructions:",
      eighth,
    ]
    expect output_of("require-approval") == ["Releases now need approval."]
    expect output_of("drop-owner desk@co bob --today 2027-01-07") == [
      "Dropped bob from mailbox desk@co.",
      "No new instructions.",
      "Awaiting approval:",
      "  R1 beta (dropped), requested 2027-01-07",
    ]
    expect output_of("explain") == [
      "mailbox desk@co (ann)",
      "  to be preserved: 2025-01-01 to 2025-06-30",
      "  R1 beta (dropped), requested 2027-01-07: 2025-01-01 to 2025-06-30",
      "{first}, issued 2027-01-01, withdrawn 2027-01-04",
      "{third}, issued 2027-01-04, waiting",
      "{fourth}, issued 2027-01-04, waiting",
      "folder S:/Deals (sales)",
      "  to be preserved: 2026-06-01 onward",
      "  core holds 2026-06-01 onward, through store S:/Deals",
      "{second}, issued 2027-01-01, withdrawn 2027-01-04",
      "{fifth}, issued 2027-01-04, withdrawn 2027-01-05, confirmed 2027-01-06",
      "{sixth}, issued 2027-01-05, confirmed 2027-01-06",
      "{seventh}, issued 2027-01-05, waiting",
      "{eighth}, issued 2027-01-06, waiting",
    ]
  })
}
