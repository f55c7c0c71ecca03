// Which days are ordered preserved or released, and when an instruction is withdrawn.
import server/scenarios { start_command }
import ./setup { Files, output_of, run_with, with_company }

test "days are released only when the last hold on them ends" with scenarios {
  with_company(() => {
    _ = output_of("confirm 1 2")
    expect run_with(Files { holds: "beta,place,person,ann,2026-06-01,2026-06-30" })
      == ["No new instructions."]
    expect run_with(Files { holds: "acme,close,,,," }) == [
      "New instructions:",
      "  #3 release mailbox ann@co: 2026-03-01 to 2026-05-31, 2026-07-01 onward",
      "  #4 release folder S:/Deals: 2026-01-01 to 2026-05-31, 2026-07-01 onward",
    ]
    expect run_with(Files { holds: "beta,close,,,," }) == [
      "New instructions:",
      "  #5 release mailbox ann@co: 2026-06-01 to 2026-06-30",
      "  #6 release folder S:/Deals: 2026-06-01 to 2026-06-30",
    ]
  })
}

test "a hold that takes over from another in the same run frees nothing" with scenarios {
  with_company(() => {
    for _ in 0..2 {
      expect run_with(Files { holds: "acme,close,,,,\nbeta,place,team,sales,2026-01-01," })
        == ["No new instructions."]
    }
  })
}

test "a leaver's earlier records stay held" with scenarios {
  with_company(() => {
    expect run_with(Files { moves: "2026-09-30,ann,exit," }) == [
      "Withdrawn and replaced, so don't carry these out:",
      "  #1 preserve mailbox ann@co: 2026-03-01 onward (for acme)",
      "New instructions:",
      "  #3 preserve mailbox ann@co: 2026-03-01 to 2026-09-30 (for acme)",
      "  #4 release mailbox ann@co: 2026-10-01 onward",
    ]
  })
}

test "a mailbox stays held when an inventory leaves it out or hands it on" with scenarios {
  with_company(() => {
    for rows in ["", "ann@co,mailbox,bob"] {
      expect run_with(Files { inventory: rows })[0] == "No new instructions."
      expect output_of("explain ann@co")[1] == "  to be preserved: 2026-03-01 onward"
    }
  })
}

test "every span of a long instruction is printed" with scenarios {
  with_company(() => {
    _ = output_of("confirm 1 2")
    years = List.filled_by(100, at => 1900 + at)
    rows = years.map(year => "beta,place,store,ann@co,{year}-02-28,{year}-03-01").join("\n")
    spans = years.map(year => "{year}-02-28 to {year}-03-01").join(", ")
    expect run_with(Files { holds: rows })
      == ["New instructions:", "  #3 preserve mailbox ann@co: {spans} (for beta)"]
    _ = output_of("confirm 3")
    expect run_with(Files { holds: "beta,close,,,," })
      == ["New instructions:", "  #4 release mailbox ann@co: {spans}"]
  })
}

test "a new hold withdraws a waiting release, and repairs it if it's carried out anyway"
    with scenarios {
  with_company(() => {
    _ = output_of("confirm 1 2")
    _ = run_with(Files { holds: "acme,close,,,," })
    expect run_with(Files { holds: "beta,place,store,ann@co,2026-05-01," }) == [
      "Withdrawn and replaced, so don't carry these out:",
      "  #3 release mailbox ann@co: 2026-03-01 onward",
      "New instructions:",
      "  #5 preserve mailbox ann@co: 2026-05-01 onward (for beta)",
      "  #6 release mailbox ann@co: 2026-03-01 to 2026-04-30",
    ]
    _ = output_of("confirm 4 5 6")
    expect output_of("pending") == ["No instructions are waiting."]
    expect output_of("confirm 3") == [
      "Confirmed:",
      "  #3 release mailbox ann@co: 2026-03-01 onward, withdrawn 2027-01-01, so CHECK WHETHER HELD RECORDS WERE DESTROYED",
      "New instructions:",
      "  #7 preserve mailbox ann@co: 2026-05-01 onward (for beta)",
    ]
  })
}

test "a withdrawn release is repeated until its days are confirmed as preserved" with scenarios {
  with_company(() => {
    _ = output_of("confirm 1 2")
    _ = run_with(Files { holds: "acme,close,,,," })
    files = Files { holds: "beta,place,store,ann@co,," }
    lost = start_command("--today 2027-01-01 run {files.write()}")
    lost.close_output()
    expect lost.wait_for_exit(1m) == 3

    notice: List<Text> = [
      "Withdrawn and replaced, so don't carry these out:",
      "  #3 release mailbox ann@co: 2026-03-01 onward",
    ]
    expect run_with(files) == notice + ["No new instructions."]
    expect output_of("confirm 4")[2..] == notice + ["No new instructions."]
    expect output_of("pending")
      == notice
        + ["Waiting:", "  #5 preserve mailbox ann@co: all dates (for beta), issued 2027-01-01"]

    _ = output_of("confirm 5")
    expect output_of("run") == ["No new instructions."]
    expect output_of("pending") == ["No instructions are waiting."]
  })
}
