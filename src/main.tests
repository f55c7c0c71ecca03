// These tests run the real main on a simulated machine.
import server/scenarios { move_clock, read_file, run_command, start_command }
import ./scenes/setup {
  Files, company_stores, failure, output_of, refusal_of, run_with, saved, with_company,
  with_empty_register,
}

test "a leaver's earlier records stay held" with scenarios {
  with_company(() => {
    expect run_with(Files { moves: "2026-09-30,ann,exit," }) == [
      "Withdrawn and replaced, so don't carry these out:",
      "  #1 preserve mailbox ann@co: 2026-03-01 onward (for acme)",
      "New instructions:",
      "  #3 preserve mailbox ann@co: 2026-03-01 to 2026-09-30 (for acme)",
      "  #4 release mailbox ann@co: 2026-10-01 onward",
    ]
  })
}

test "a hold that takes over from another in the same run frees nothing" with scenarios {
  with_company(() => {
    for _ in 0..2 {
      expect run_with(Files { holds: "acme,close,,,,\nbeta,place,team,sales,2026-01-01," })
        == ["No new instructions."]
    }
  })
}

test "a run with a mistake in any file records nothing" with scenarios {
  with_company(() => {
    was = read_file(saved)
    files = Files { moves: "2026-09-30,ann,exit,", holds: "acme,close,,,,\nacne,close,,,," }
    expect run_command("run {files.write()}")
      == failure(1, "holds.csv, line 3: there's no hold called acne")
    expect run_command("run --moves moves.csv --holds x")
      == failure(2, "\"x\": no such file or folder")
    expect read_file(saved) == was
  })
}

test "lost output is reported" with scenarios {
  with_company(() => {
    process = start_command("run")
    process.close_output()
    expect process.wait_for_exit(1m) == 3
  })
}

test "days are released only when the last hold on them ends" with scenarios {
  with_company(() => {
    _ = output_of("confirm 1 2")
    expect run_with(Files { holds: "beta,place,person,ann,2026-06-01,2026-06-30" })
      == ["No new instructions."]
    expect run_with(Files { holds: "acme,close,,,," }) == [
      "New instructions:",
      "  #3 release mailbox ann@co: 2026-03-01 to 2026-05-31, 2026-07-01 onward",
      "  #4 release folder S:/Deals: 2026-01-01 to 2026-05-31, 2026-07-01 onward",
    ]
    expect run_with(Files { holds: "beta,close,,,," }) == [
      "New instructions:",
      "  #5 release mailbox ann@co: 2026-06-01 to 2026-06-30",
      "  #6 release folder S:/Deals: 2026-06-01 to 2026-06-30",
    ]
  })
}

test "an instruction is chased from its seventh day until it's confirmed" with scenarios {
  with_company(() => {
    chased: List<Text> = [
      "No new instructions.",
      "Overdue, so please carry out and confirm:",
      "  #2 preserve folder S:/Deals: 2026-01-01 onward (for acme), issued 2027-01-01",
    ]
    expect output_of("confirm 1") == [
      "Confirmed:",
      "  #1 preserve mailbox ann@co: 2026-03-01 onward (for acme)",
      "No new instructions.",
    ]
    expect output_of("--today 2027-01-07 run") == ["No new instructions."]
    expect output_of("--today 2027-01-03 run --chase-after 2") == chased
    for date in ["2027-01-08", "9999-12-31", "2026-12-31"] {
      expect output_of("--today {date} run") == chased
    }

    _ = output_of("confirm 2 2 1")
    expect output_of("--today 2028-01-01 run") == ["No new instructions."]
    expect output_of("pending") == ["No instructions are waiting."]
  })
}

test "a wrong number confirms nothing, and a reminder names today's holds" with scenarios {
  with_company(() => {
    expect run_command("confirm 1 3")
      == failure(1, "there's no instruction #3, so nothing was confirmed")
    _ = run_with(Files { holds: "acme,close,,,,\nbeta,place,team,sales,2026-01-01," })
    expect output_of("pending") == [
      "Waiting:",
      "  #1 preserve mailbox ann@co: 2026-03-01 onward (for beta), issued 2027-01-01",
      "  #2 preserve folder S:/Deals: 2026-01-01 onward (for beta), issued 2027-01-01",
    ]
  })
}

test "a new hold withdraws a waiting release, and repairs it if it's carried out anyway"
    with scenarios {
  with_company(() => {
    _ = output_of("confirm 1 2")
    _ = run_with(Files { holds: "acme,close,,,," })
    expect run_with(Files { holds: "beta,place,store,ann@co,2026-05-01," }) == [
      "Withdrawn and replaced, so don't carry these out:",
      "  #3 release mailbox ann@co: 2026-03-01 onward",
      "New instructions:",
      "  #5 preserve mailbox ann@co: 2026-05-01 onward (for beta)",
      "  #6 release mailbox ann@co: 2026-03-01 to 2026-04-30",
    ]
    _ = output_of("confirm 4 5 6")
    expect output_of("pending") == ["No instructions are waiting."]
    expect output_of("confirm 3") == [
      "Confirmed:",
      "  #3 release mailbox ann@co: 2026-03-01 onward, withdrawn 2027-01-01, so CHECK WHETHER HELD RECORDS WERE DESTROYED",
      "New instructions:",
      "  #7 preserve mailbox ann@co: 2026-05-01 onward (for beta)",
    ]
  })
}

test "a withdrawn release is repeated until its days are confirmed as preserved" with scenarios {
  with_company(() => {
    _ = output_of("confirm 1 2")
    _ = run_with(Files { holds: "acme,close,,,," })
    files = Files { holds: "beta,place,store,ann@co,," }
    lost = start_command("--today 2027-01-01 run {files.write()}")
    lost.close_output()
    expect lost.wait_for_exit(1m) == 3

    notice: List<Text> = [
      "Withdrawn and replaced, so don't carry these out:",
      "  #3 release mailbox ann@co: 2026-03-01 onward",
    ]
    expect run_with(files) == notice + ["No new instructions."]
    expect output_of("confirm 4")[2..] == notice + ["No new instructions."]
    expect output_of("pending")
      == notice
        + ["Waiting:", "  #5 preserve mailbox ann@co: all dates (for beta), issued 2027-01-01"]

    _ = output_of("confirm 5")
    expect output_of("run") == ["No new instructions."]
    expect output_of("pending") == ["No instructions are waiting."]
  })
}

test "each preserved day is traced to its holds" with scenarios {
  with_company(() => {
    _ = run_with(Files { holds: "beta,place,person,ann,2026-09-01,2026-10-31" })
    _ = run_with(Files { moves: "2026-09-30,ann,exit," })
    _ = output_of("--today 2027-01-05 confirm 3")
    mailbox = output_of("explain ANN@co")
    expect mailbox == [
      "mailbox ann@co (ann)",
      "  to be preserved: 2026-03-01 to 2026-10-31",
      "  acme holds 2026-03-01 to 2026-09-30, through team sales",
      "  beta holds 2026-09-01 to 2026-10-31, through person ann",
      "  #1 preserve mailbox ann@co: 2026-03-01 onward (for acme), issued 2027-01-01, withdrawn 2027-01-01",
      "  #3 preserve mailbox ann@co: 2026-03-01 to 2026-10-31 (for acme, beta), issued 2027-01-01, confirmed 2027-01-05",
      "  #4 release mailbox ann@co: 2026-11-01 onward, issued 2027-01-01, waiting",
    ]
    expect output_of("explain") == mailbox + output_of("explain s:/deals")
    expect run_command("explain bob@co") == failure(1, "no inventory has listed bob@co")
  })
}

test "a mailbox stays held when an inventory drops it or hands it on" with scenarios {
  with_company(() => {
    for rows in ["", "ann@co,mailbox,bob"] {
      expect run_with(Files { inventory: rows })[0] == "No new instructions."
      expect output_of("explain ann@co")[1] == "  to be preserved: 2026-03-01 onward"
    }
  })
}

test "a dry run shows what a run would issue, and records nothing" with scenarios {
  with_company(() => {
    was = read_file(saved)
    files = Files { holds: "acme,close,,,," }
    preview = run_with(files, is_dry_run: true)
    expect read_file(saved) == was
    expect preview[0] == "DRY RUN: nothing was recorded, so don't act on this."
    expect preview[1..] == run_with(files)
  })
}

test "a file option that's given twice is refused, and not read just once" with scenarios {
  with_company(() => {
    was = read_file(saved)
    first = Files { holds: "beta,place,team,sales,," }.write("a-")
    second = Files { holds: "acme,close,,,," }.write("b-")
    option = each("--holds", "--moves", "--inventory")
    message = refusal_of("run {first} {second}".replace("--holds", option), exit_code: 2)
    expect message.contains(option) and message.contains("was given twice")
    expect read_file(saved) == was
  })
}

test "--dry-run may be repeated" with scenarios {
  with_company(() => {
    expect output_of("run --dry-run --dry-run") == output_of("run --dry-run")
  })
}

test "a release is chased too, whatever files the run is given" with scenarios {
  with_company(() => {
    _ = output_of("confirm 1 2")
    _ = run_with(Files { holds: "acme,lift,team,sales,,2026-01-31" })
    files = Files {
      holds: each(none, ""),
      moves: each(none, ""),
      inventory: each(none, company_stores),
    }

    expect run_with(files, day: 8) == [
      "No new instructions.",
      "Overdue, so please carry out and confirm:",
      "  #3 release folder S:/Deals: 2026-01-01 to 2026-01-31, issued 2027-01-01",
    ]
  })
}

test "a run that issues and warns still chases, but not what it withdraws" with scenarios {
  with_company(() => {
    expect run_with(Files { moves: "2026-09-30,ann,exit,\n2026-05-01,bob,join,sales" }, day: 8) == [
      "Withdrawn and replaced, so don't carry these out:",
      "  #1 preserve mailbox ann@co: 2026-03-01 onward (for acme)",
      "New instructions:",
      "  #3 preserve mailbox ann@co: 2026-03-01 to 2026-09-30 (for acme)",
      "  #4 release mailbox ann@co: 2026-10-01 onward",
      "Overdue, so please carry out and confirm:",
      "  #2 preserve folder S:/Deals: 2026-01-01 onward (for acme), issued 2027-01-01",
      "  #3 preserve mailbox ann@co: 2026-03-01 to 2026-09-30 (for acme), issued 2027-01-08, first asked 2027-01-01",
      "Warnings:",
      "  acme names team sales, whose member bob has no mailbox in the inventory",
    ]
  })
}

test "every span of a long instruction is printed" with scenarios {
  with_company(() => {
    _ = output_of("confirm 1 2")
    years = List.filled_by(100, at => 1900 + at)
    rows = years.map(year => "beta,place,store,ann@co,{year}-02-28,{year}-03-01").join("\n")
    spans = years.map(year => "{year}-02-28 to {year}-03-01").join(", ")
    expect run_with(Files { holds: rows })
      == ["New instructions:", "  #3 preserve mailbox ann@co: {spans} (for beta)"]
    _ = output_of("confirm 3")
    expect run_with(Files { holds: "beta,close,,,," })
      == ["New instructions:", "  #4 release mailbox ann@co: {spans}"]
  })
}

test "a store that's wholly free is still explained, but not one that was never held"
    with scenarios {
  with_company(() => {
    _ = output_of("--today 2027-01-01 confirm 1 2")
    _ = run_with(Files { holds: "acme,close,,,," })
    _ = output_of("--today 2027-01-02 confirm 3")
    _ = run_with(Files { inventory: "bob@co,mailbox,bob" })
    expect output_of("explain") == [
      "mailbox ann@co (ann)",
      "  to be preserved: nothing",
      "  #1 preserve mailbox ann@co: 2026-03-01 onward (for acme), issued 2027-01-01, confirmed 2027-01-01",
      "  #3 release mailbox ann@co: 2026-03-01 onward, issued 2027-01-01, confirmed 2027-01-02",
      "folder S:/Deals (sales)",
      "  to be preserved: nothing",
      "  #2 preserve folder S:/Deals: 2026-01-01 onward (for acme), issued 2027-01-01, confirmed 2027-01-01",
      "  #4 release folder S:/Deals: 2026-01-01 onward, issued 2027-01-01, waiting",
    ]
    expect output_of("explain bob@co") == ["mailbox bob@co (bob)", "  to be preserved: nothing"]

    _ = output_of("--register other init")
    expect output_of("--register other explain") == ["No store has ever been held."]
  })
}

test "with no --today, instructions are dated and chased by the clock" with scenarios {
  with_company(() => {
    _ = output_of("confirm 1 2")
    files = Files { holds: "beta,place,store,ann@co,," }
    _ = output_of("run {files.write()}")
    move_clock(6 * 24h)
    expect output_of("run") == ["No new instructions."]
    move_clock(24h)
    expect output_of("run").last()
      == "  #3 preserve mailbox ann@co: up to 2026-02-28 (for beta), issued 2027-03-01"
  })
}

test "a replaced preserve is chased from the day that it was first asked" with scenarios {
  with_empty_register(() => {
    placed = Files {
      inventory: "ann@co,mailbox,ann\nbob@co,mailbox,bob\n",
      holds: "acme,place,person,ann,2026-01-01,\nacme,place,person,bob,2026-01-01,\n",
    }

    expect run_with(placed, day: 1) == [
      "New instructions:",
      "  #1 preserve mailbox ann@co: 2026-01-01 onward (for acme)",
      "  #2 preserve mailbox bob@co: 2026-01-01 onward (for acme)",
    ]
    amended = Files {
      inventory: "cy@co,mailbox,cy\n",
      holds: "acme,lift,person,ann,2026-01-01,2026-01-31\n",
    }

    expect run_with(amended, day: 7) == [
      "Withdrawn and replaced, so don't carry these out:",
      "  #1 preserve mailbox ann@co: 2026-01-01 onward (for acme)",
      "New instructions:",
      "  #3 preserve mailbox ann@co: 2026-02-01 onward (for acme)",
      "  #4 release mailbox ann@co: 2026-01-01 to 2026-01-31",
      "Warnings:",
      "  ann@co is still held, but this inventory doesn't list it",
      "  bob@co is still held, but this inventory doesn't list it",
    ]
    expect run_with(Files {}, day: 8) == [
      "No new instructions.",
      "Overdue, so please carry out and confirm:",
      "  #2 preserve mailbox bob@co: 2026-01-01 onward (for acme), issued 2027-01-01",
      "  #3 preserve mailbox ann@co: 2026-02-01 onward (for acme), issued 2027-01-07, first asked 2027-01-01",
    ]

    // Bob's new preserve shares no day with his old one, so it waits afresh.
    holds = "acme,lift,person,ann,2026-02-01,2026-02-28\nacme,lift,person,bob,,\n"
      + "acme,place,person,bob,2025-01-01,2025-12-31\n"
    expect run_with(Files { holds }, day: 13) == [
      "Withdrawn and replaced, so don't carry these out:",
      "  #2 preserve mailbox bob@co: 2026-01-01 onward (for acme)",
      "  #3 preserve mailbox ann@co: 2026-02-01 onward (for acme)",
      "New instructions:",
      "  #5 preserve mailbox ann@co: 2026-03-01 onward (for acme)",
      "  #6 release mailbox ann@co: 2026-02-01 to 2026-02-28",
      "  #7 preserve mailbox bob@co: 2025-01-01 to 2025-12-31 (for acme)",
      "  #8 release mailbox bob@co: 2026-01-01 onward",
      "Overdue, so please carry out and confirm:",
      "  #5 preserve mailbox ann@co: 2026-03-01 onward (for acme), issued 2027-01-13, first asked 2027-01-01",
    ]
    expect output_of("pending") == [
      "Waiting:",
      "  #4 release mailbox ann@co: 2026-01-01 to 2026-01-31, issued 2027-01-07",
      "  #5 preserve mailbox ann@co: 2026-03-01 onward (for acme), issued 2027-01-13, first asked 2027-01-01",
      "  #6 release mailbox ann@co: 2026-02-01 to 2026-02-28, issued 2027-01-13",
      "  #7 preserve mailbox bob@co: 2025-01-01 to 2025-12-31 (for acme), issued 2027-01-13",
      "  #8 release mailbox bob@co: 2026-01-01 onward, issued 2027-01-13",
    ]
  })
}

test "a replacement that's dated in the future is chased, however lately it was first asked"
    with scenarios {
  with_company(() => {
    _ = output_of("confirm 2")
    _ = run_with(Files { moves: "2026-09-30,ann,exit," }, day: 30)
    _ = output_of("confirm 4")
    expect run_with(Files {}, day: 2) == [
      "No new instructions.",
      "Overdue, so please carry out and confirm:",
      "  #3 preserve mailbox ann@co: 2026-03-01 to 2026-09-30 (for acme), issued 2027-01-30, first asked 2027-01-01",
    ]
  })
}

test "overlapping folders, a return, a second exit and an undone close, over several runs"
    with scenarios {
  with_empty_register(() => {
    placed = Files {
      inventory: "ann@co,mailbox,ann\nbob@co,mailbox,bob\nS:/Sales,folder,sales\n"
        + "S:/Deals,folder,legal\nS:/Deals/Acme,folder,legal\ns:\\deals\\,folder,legal\n"
        + "S:/Deals2,folder,legal\n",
      moves: "2026-01-01,ann,join,sales\n2026-12-31,ann,leave,sales\n2020-01-01,bob,join,sales\n"
        + "2020-06-29,bob,leave,sales\n2020-06-30,bob,exit,\n2020-01-01,cy,join,legal\n",
      holds: "acme,place,team,sales,,\nbeta,place,store,S:/Deals,2026-01-01,\n"
        + "core,place,store,S:/Deals/Acme,2026-06-01,\n"
        + "core,place,store,s:\\deals\\,2026-03-01,2026-06-30\ncore,place,store,S:/Deals2,,\n",
    }

    issued: List<Text> = [
      "  #1 preserve mailbox ann@co: 2026-01-01 to 2026-12-31 (for acme)",
      "  #2 preserve mailbox bob@co: 2020-01-01 to 2020-06-29 (for acme)",
      "  #3 preserve folder S:/Sales: all dates (for acme)",
      "  #4 preserve folder S:/Deals: 2026-01-01 onward (for beta)",
      "  #5 preserve folder S:/Deals/Acme: 2026-06-01 onward (for core)",
      `  #6 preserve folder s:\deals\: 2026-03-01 to 2026-06-30 (for core)`,
      "  #7 preserve folder S:/Deals2: all dates (for core)",
    ]
    expect run_with(placed, day: 1) == ["New instructions:"] + issued
    expect output_of("confirm 1 2 3 4 5 6 7") == ["Confirmed:"] + issued + ["No new instructions."]

    folder_release = "  #8 release folder S:/Deals: 2026-01-01 onward"
    overlaps: List<Text> = [
      "  #8 releases S:/Deals, but keep what's held in S:/Deals/Acme: 2026-06-01 onward",
      `  #8 releases S:/Deals, but keep what's held in s:\deals\: 2026-03-01 to 2026-06-30`,
    ]
    expect run_with(Files { holds: "beta,close,,,," }, day: 4)
      == ["New instructions:", folder_release, "Warnings:"] + overlaps
    expect output_of("pending")
      == ["Waiting:", "{folder_release}, issued 2027-01-04", "Warnings:"] + overlaps

    mail_release = "  #9 release mailbox ann@co: 2026-04-01 to 2026-08-31"
    returned = Files { moves: "2026-03-31,ann,leave,sales\n2026-09-01,ann,join,sales" }
    expect run_with(returned, day: 5)
      == [
        "New instructions:",
        mail_release,
        "Warnings:",
        "  ann joins sales on 2026-09-01, but an earlier run ends that stay on 2026-12-31, so check that date",
      ] + overlaps
    expect output_of("confirm 8 9")
      == ["Confirmed:", folder_release, mail_release, "No new instructions."]

    amended = Files {
      moves: "2026-09-01,ann,join,sales\n2026-12-31,ann,join,sales\n2024-12-31,bob,exit,\n",
      holds: "core,close,,,,\ncore,place,person,bob,,\n"
        + "core,lift,store,S:/Deals/Acme,2026-06-01,2026-07-31\n",
    }

    expect run_with(amended, day: 7) == [
      "New instructions:",
      "  #10 preserve mailbox ann@co: 2027-01-01 onward (for acme)",
      "  #11 preserve mailbox bob@co: up to 2019-12-31, 2020-06-30 onward (for core)",
      "  #12 release folder S:/Deals/Acme: 2026-06-01 to 2026-07-31",
      "Warnings:",
      "  core was closed, and is now open again with all that it named before",
      "  core names person bob, who left the company on 2024-12-31 with no join since leaving it on 2020-06-30",
      `  #12 releases S:/Deals/Acme, but keep what's held in s:\deals\: 2026-06-01 to 2026-06-30`,
    ]
  })
}
