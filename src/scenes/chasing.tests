// An instruction is chased until it's confirmed.
import server/scenarios { move_clock, run_command }
import ./setup {
  Files, company_stores, failure, output_of, run_with, with_company, with_empty_register,
}

test "an instruction is chased from its seventh day until it's confirmed" with scenarios {
  with_company(() => {
    chased: List<Text> = [
      "No new instructions.",
      "Overdue, so please carry out and confirm:",
      "  #2 preserve folder S:/Deals: 2026-01-01 onward (for acme), issued 2027-01-01",
    ]
    expect output_of("confirm 1") == [
      "Confirmed:",
      "  #1 preserve mailbox ann@co: 2026-03-01 onward (for acme)",
      "No new instructions.",
    ]
    expect output_of("--today 2027-01-07 run") == ["No new instructions."]
    expect output_of("--today 2027-01-03 run --chase-after 2") == chased
    for date in ["2027-01-08", "9999-12-31", "2026-12-31"] {
      expect output_of("--today {date} run") == chased
    }

    _ = output_of("confirm 2 2 1")
    expect output_of("--today 2028-01-01 run") == ["No new instructions."]
    expect output_of("pending") == ["No instructions are waiting."]
  })
}

test "a wrong number confirms nothing, and a reminder names today's holds" with scenarios {
  with_company(() => {
    expect run_command("confirm 1 3")
      == failure(1, "there's no instruction #3, so nothing was confirmed")
    _ = run_with(Files { holds: "acme,close,,,,\nbeta,place,team,sales,2026-01-01," })
    expect output_of("pending") == [
      "Waiting:",
      "  #1 preserve mailbox ann@co: 2026-03-01 onward (for beta), issued 2027-01-01",
      "  #2 preserve folder S:/Deals: 2026-01-01 onward (for beta), issued 2027-01-01",
    ]
  })
}

test "with no --today, instructions are dated and chased by the clock" with scenarios {
  with_company(() => {
    _ = output_of("confirm 1 2")
    files = Files { holds: "beta,place,store,ann@co,," }
    _ = output_of("run {files.write()}")
    move_clock(6 * 24h)
    expect output_of("run") == ["No new instructions."]
    move_clock(24h)
    expect output_of("run").last()
      == "  #3 preserve mailbox ann@co: up to 2026-02-28 (for beta), issued 2027-03-01"
  })
}

test "a release is chased too, whatever files the run is given" with scenarios {
  with_company(() => {
    _ = output_of("confirm 1 2")
    _ = run_with(Files { holds: "acme,lift,team,sales,,2026-01-31" })
    files = Files {
      holds: each(none, ""),
      moves: each(none, ""),
      inventory: each(none, company_stores),
    }

    expect run_with(files, day: 8) == [
      "No new instructions.",
      "Overdue, so please carry out and confirm:",
      "  #3 release folder S:/Deals: 2026-01-01 to 2026-01-31, issued 2027-01-01",
    ]
  })
}

test "a run that issues and warns still chases, but not what it withdraws" with scenarios {
  with_company(() => {
    expect run_with(Files { moves: "2026-09-30,ann,exit,\n2026-05-01,bob,join,sales" }, day: 8) == [
      "Withdrawn and replaced, so don't carry these out:",
      "  #1 preserve mailbox ann@co: 2026-03-01 onward (for acme)",
      "New instructions:",
      "  #3 preserve mailbox ann@co: 2026-03-01 to 2026-09-30 (for acme)",
      "  #4 release mailbox ann@co: 2026-10-01 onward",
      "Overdue, so please carry out and confirm:",
      "  #2 preserve folder S:/Deals: 2026-01-01 onward (for acme), issued 2027-01-01",
      "  #3 preserve mailbox ann@co: 2026-03-01 to 2026-09-30 (for acme), issued 2027-01-08, first asked 2027-01-01",
      "Warnings:",
      "  acme names team sales, whose member bob has no mailbox in the inventory",
    ]
  })
}

test "a replaced preserve is chased from the day that it was first asked" with scenarios {
  with_empty_register(() => {
    placed = Files {
      inventory: "ann@co,mailbox,ann\nbob@co,mailbox,bob\n",
      holds: "acme,place,person,ann,2026-01-01,\nacme,place,person,bob,2026-01-01,\n",
    }

    expect run_with(placed, day: 1) == [
      "New instructions:",
      "  #1 preserve mailbox ann@co: 2026-01-01 onward (for acme)",
      "  #2 preserve mailbox bob@co: 2026-01-01 onward (for acme)",
    ]
    amended = Files {
      inventory: "cy@co,mailbox,cy\n",
      holds: "acme,lift,person,ann,2026-01-01,2026-01-31\n",
    }

    expect run_with(amended, day: 7) == [
      "Withdrawn and replaced, so don't carry these out:",
      "  #1 preserve mailbox ann@co: 2026-01-01 onward (for acme)",
      "New instructions:",
      "  #3 preserve mailbox ann@co: 2026-02-01 onward (for acme)",
      "  #4 release mailbox ann@co: 2026-01-01 to 2026-01-31",
      "Warnings:",
      "  ann@co is still held, but this inventory doesn't list it",
      "  bob@co is still held, but this inventory doesn't list it",
    ]
    expect run_with(Files {}, day: 8) == [
      "No new instructions.",
      "Overdue, so please carry out and confirm:",
      "  #2 preserve mailbox bob@co: 2026-01-01 onward (for acme), issued 2027-01-01",
      "  #3 preserve mailbox ann@co: 2026-02-01 onward (for acme), issued 2027-01-07, first asked 2027-01-01",
    ]

    // Bob's new preserve shares no day with his old one, so it waits afresh.
    holds = "acme,lift,person,ann,2026-02-01,2026-02-28\nacme,lift,person,bob,,\n"
      + "acme,place,person,bob,2025-01-01,2025-12-31\n"
    expect run_with(Files { holds }, day: 13) == [
      "Withdrawn and replaced, so don't carry these out:",
      "  #2 preserve mailbox bob@co: 2026-01-01 onward (for acme)",
      "  #3 preserve mailbox ann@co: 2026-02-01 onward (for acme)",
      "New instructions:",
      "  #5 preserve mailbox ann@co: 2026-03-01 onward (for acme)",
      "  #6 release mailbox ann@co: 2026-02-01 to 2026-02-28",
      "  #7 preserve mailbox bob@co: 2025-01-01 to 2025-12-31 (for acme)",
      "  #8 release mailbox bob@co: 2026-01-01 onward",
      "Overdue, so please carry out and confirm:",
      "  #5 preserve mailbox ann@co: 2026-03-01 onward (for acme), issued 2027-01-13, first asked 2027-01-01",
    ]
    expect output_of("pending") == [
      "Waiting:",
      "  #4 release mailbox ann@co: 2026-01-01 to 2026-01-31, issued 2027-01-07",
      "  #5 preserve mailbox ann@co: 2026-03-01 onward (for acme), issued 2027-01-13, first asked 2027-01-01",
      "  #6 release mailbox ann@co: 2026-02-01 to 2026-02-28, issued 2027-01-13",
      "  #7 preserve mailbox bob@co: 2025-01-01 to 2025-12-31 (for acme), issued 2027-01-13",
      "  #8 release mailbox bob@co: 2026-01-01 onward, issued 2027-01-13",
    ]
  })
}

test "a replacement that's dated in the future is chased, however lately it was first asked"
    with scenarios {
  with_company(() => {
    _ = output_of("confirm 2")
    _ = run_with(Files { moves: "2026-09-30,ann,exit," }, day: 30)
    _ = output_of("confirm 4")
    expect run_with(Files {}, day: 2) == [
      "No new instructions.",
      "Overdue, so please carry out and confirm:",
      "  #3 preserve mailbox ann@co: 2026-03-01 to 2026-09-30 (for acme), issued 2027-01-30, first asked 2027-01-01",
    ]
  })
}
