// Once approval is required, a hold's lost days are kept in requests until a lawyer approves them.
import server/scenarios { read_file, run_command }
import ./setup {
  Files, failure, output_of, refusal_of, run_with, saved, with_company, with_empty_register,
  with_lawyers,
}

test "until approval is required, there are no requests" with scenarios {
  with_company(() => {
    _ = run_with(Files { holds: "acme,close,,,," })
    expect output_of("requests") == ["No requests are waiting."]
    expect run_command("approve R1 --by lee")
      == failure(1, "there's no request R1, so nothing was approved")
  })
}

test "a closed hold's days are kept, and their preserves stand and are chased" with scenarios {
  with_lawyers(() => {
    files = Files { holds: "acme,close,,,,\nbeta,place,store,S:/Old,," }
    expected: List<Text> = [
      "No new instructions.",
      "Overdue, so please carry out and confirm:",
      "  #1 preserve mailbox ann@co: 2026-03-01 onward (for acme), issued 2027-01-01",
      "  #2 preserve folder S:/Deals: 2026-01-01 onward (for acme), issued 2027-01-01",
      "Awaiting approval:",
      "  R1 acme (closed), requested 2027-01-08",
      "Warnings:",
      "  beta names store S:/Old, which isn't in the inventory",
    ]
    was = read_file(saved)
    expect run_with(files, day: 8, is_dry_run: true)[1..] == expected
    expect read_file(saved) == was
    expect run_with(files, day: 8) == expected
    expect run_with(Files {}, day: 9) == expected
    expect output_of("confirm 1").last() == "No new instructions."
    expect output_of("pending") == ["Waiting:", expected[3]]
  })
}

test "correcting a wrong close or leave troubles no staff" with scenarios {
  with_lawyers(() => {
    explained = output_of("explain")
    (mistake, cause, correction) = each(
      (
        Files { holds: "acme,close,,,," },
        "closed",
        Files { holds: "acme,place,team,sales,2026-01-01," },
      ),
      (
        Files { moves: "2026-03-31,ann,exit," },
        "moves",
        Files { moves: "2026-03-31,ann,join,sales" },
      ),
    )
    expect run_with(mistake)
      == ["No new instructions.", "Awaiting approval:", "  R1 acme ({cause}), requested 2027-01-01"]
    printed = run_with(correction)
    expect printed[..printed.find("Warnings:") else printed.size] == ["No new instructions."]
    expect output_of("explain") == explained

    // The days don't go back into R1 when they're lost again.
    expect run_with(Files { holds: "acme,close,,,," })
      == ["No new instructions.", "Awaiting approval:", "  R2 acme (closed), requested 2027-01-01"]
  })
}

test "a day's cause is what the run would have done with its other files" with scenarios {
  with_lawyers(() => {
    // Bob's stay would have kept June in the hold, and nothing would have kept May or July.
    _ = run_with(Files {
      inventory: "ann@co,mailbox,bob",
      moves: "2026-04-30,ann,exit,\n2026-06-01,bob,join,sales\n2026-06-30,bob,exit,",
      holds: "acme,close,,,,\nacme,lift,team,sales,2026-04-01,\nacme,place,person,ann,2026-08-01,",
    })

    expect output_of("requests") == [
      "R1 acme (moves), requested 2027-01-01",
      "  mailbox ann@co: 2026-05-01 to 2026-05-31, 2026-07-01 to 2026-07-31",
      "R2 acme (lifted), requested 2027-01-01",
      "  mailbox ann@co: 2026-04-01 to 2026-04-30, 2026-06-01 to 2026-06-30",
      "  folder S:/Deals: 2026-04-01 onward",
    ]
  })
}

test "a day is released only once every hold that lost it is approved" with scenarios {
  with_lawyers(() => {
    _ = output_of("confirm 1 2")
    _ = run_with(Files {
      holds: "beta,place,team,sales,2026-01-01,\ncoda,place,store,ann@co,2026-06-01,",
    })

    _ = run_with(Files { holds: "beta,close,,,,\nacme,close,,,," })
    (first, second) = each(("R1", "R2"), ("R2", "R1"))
    expect output_of("approve {first} --by lee")[2..] == ["No new instructions."]
    expect output_of("approve {second} --by kim")[2..] == [
      "New instructions:",
      "  #3 release mailbox ann@co: 2026-03-01 to 2026-05-31",
      "  #4 release folder S:/Deals: 2026-01-01 onward",
    ]
  })
}

test "approving again changes nothing, even once the hold has lost the same days again"
    with scenarios {
  with_lawyers(() => {
    _ = run_with(Files { holds: "beta,place,team,sales,2026-01-01,\nacme,close,,,," })
    approved: List<Text> = [
      "Approved:",
      "  R1 acme (closed), requested 2027-01-01, approved 2027-01-05 by Lee Chan",
      "No new instructions.",
    ]
    expect output_of("--today 2027-01-05 approve R1 R01 --by ' Lee Chan '") == approved
    _ = run_with(Files { holds: "acme,place,team,sales,2026-01-01,\nbeta,close,,,," })
    expect output_of("approve R2 --by kim").last() == "No new instructions."
    expect run_with(Files { holds: "acme,close,,,," })
      == ["No new instructions.", "Awaiting approval:", "  R3 acme (closed), requested 2027-01-01"]

    was = read_file(saved)
    expect output_of("approve R1 --by kim") == approved
    expect read_file(saved) == was
  })
}

test "a dry approval shows what a real one would issue, and records nothing" with scenarios {
  with_lawyers(() => {
    _ = run_with(Files { holds: "acme,close,,,," })
    was = read_file(saved)
    preview = output_of("approve R1 --by lee --dry-run")
    expect read_file(saved) == was
    expect preview[0] == "DRY RUN: nothing was recorded, so don't act on this."
    expect preview[1..] == output_of("approve R1 --by lee")
  })
}

test "an unknown or lapsed request, or a bad name, approves nothing" with scenarios {
  with_lawyers(() => {
    for row in ["close,,,,", "place,team,sales,2026-01-01,", "close,,,,"] {
      _ = run_with(Files { holds: "acme,{row}" })
    }

    was = read_file(saved)
    for (arguments, why) in [
      ("R1 --by lee", "request R1 has lapsed"),
      ("R3 --by lee", "there's no request R3"),
      ("R0 --by lee --dry-run", "there's no request R0"),
      ("R99999999999999999999 --by lee", "there's no request R99999999999999999999"),
      ("--by ''", "the name is blank"),
      ("--by ' \u{a0}\u{200b}'", "the name is blank"),
      ("--by 'lee\n'", "the name has a control character"),
      ("--by 'l\u{1b}ee'", "the name has a control character"),
    ] {
      expect run_command("approve R2 {arguments}") == failure(1, "{why}, so nothing was approved")
    }

    expect read_file(saved) == was
  })
}

test "approve needs a name, and requests that are each R and a number" with scenarios {
  with_lawyers(() => {
    _ = run_with(Files { holds: "acme,close,,,," })
    was = read_file(saved)
    misspelled =
      ["1", "r1", "R", "R-1", "R+1", "R1x", "RR1", "''"].map(form => "R1 {form} --by lee")
    for arguments in misspelled + ["--by lee", "R1", "R1 --by", "R1 --by lee --by kim"] {
      _ = refusal_of("approve {arguments}", exit_code: 2)
    }

    expect read_file(saved) == was
  })
}

test "a whole round of requests, approvals and a correction" with scenarios {
  with_empty_register(() => {
    expect output_of("require-approval") == ["Releases now need approval."]
    placed = Files {
      inventory: "ann@co,mailbox,ann\nS:/Deals,folder,sales\n",
      moves: "2026-01-01,ann,join,sales\n",
      holds: "beta,place,person,ann,2026-06-01,2026-06-30\nacme,place,team,sales,2026-01-01,\n",
    }

    expect run_with(placed, day: 1) == [
      "New instructions:",
      "  #1 preserve mailbox ann@co: 2026-01-01 onward (for acme, beta)",
      "  #2 preserve folder S:/Deals: 2026-01-01 onward (for acme, beta)",
    ]
    amended = Files {
      moves: "2026-03-31,ann,leave,sales\n",
      holds: "beta,close,,,,\nacme,lift,team,sales,2026-01-01,2026-01-31\n",
    }

    expect run_with(amended, day: 4) == [
      "No new instructions.",
      "Awaiting approval:",
      "  R1 acme (moves), requested 2027-01-04",
      "  R2 acme (lifted), requested 2027-01-04",
      "  R3 beta (closed), requested 2027-01-04",
    ]
    expect output_of("requests") == [
      "R1 acme (moves), requested 2027-01-04",
      "  mailbox ann@co: 2026-04-01 onward",
      "R2 acme (lifted), requested 2027-01-04",
      "  mailbox ann@co: 2026-01-01 to 2026-01-31",
      "  folder S:/Deals: 2026-01-01 to 2026-01-31",
      "R3 beta (closed), requested 2027-01-04",
      "  mailbox ann@co: 2026-06-01 to 2026-06-30",
      "  folder S:/Deals: 2026-06-01 to 2026-06-30",
    ]
    expect output_of("approve R3 R2 --by lee --today 2027-01-05") == [
      "Approved:",
      "  R2 acme (lifted), requested 2027-01-04, approved 2027-01-05 by lee",
      "  R3 beta (closed), requested 2027-01-04, approved 2027-01-05 by lee",
      "Withdrawn and replaced, so don't carry these out:",
      "  #1 preserve mailbox ann@co: 2026-01-01 onward (for acme, beta)",
      "  #2 preserve folder S:/Deals: 2026-01-01 onward (for acme, beta)",
      "New instructions:",
      "  #3 preserve mailbox ann@co: 2026-02-01 onward (for acme)",
      "  #4 release mailbox ann@co: 2026-01-01 to 2026-01-31",
      "  #5 preserve folder S:/Deals: 2026-02-01 onward (for acme)",
      "  #6 release folder S:/Deals: 2026-01-01 to 2026-01-31",
    ]
    corrected = Files { moves: "2026-03-31,ann,join,sales\n2026-08-31,ann,leave,sales\n" }

    expect run_with(corrected, day: 8) == [
      "No new instructions.",
      "Overdue, so please carry out and confirm:",
      "  #3 preserve mailbox ann@co: 2026-02-01 onward (for acme), issued 2027-01-05, first asked 2027-01-01",
      "  #5 preserve folder S:/Deals: 2026-02-01 onward (for acme), issued 2027-01-05, first asked 2027-01-01",
      "Awaiting approval:",
      "  R1 acme (moves), requested 2027-01-04",
    ]
    expect output_of("explain ann@co") == [
      "mailbox ann@co (ann)",
      "  to be preserved: 2026-02-01 onward",
      "  acme holds 2026-02-01 to 2026-08-31, through team sales",
      "  R1 acme (moves), requested 2027-01-04: 2026-09-01 onward",
      "  R2 acme (lifted), requested 2027-01-04, approved 2027-01-05 by lee: 2026-01-01 to 2026-01-31",
      "  R3 beta (closed), requested 2027-01-04, approved 2027-01-05 by lee: 2026-06-01 to 2026-06-30",
      "  #1 preserve mailbox ann@co: 2026-01-01 onward (for acme, beta), issued 2027-01-01, withdrawn 2027-01-05",
      "  #3 preserve mailbox ann@co: 2026-02-01 onward (for acme), issued 2027-01-05, waiting",
      "  #4 release mailbox ann@co: 2026-01-01 to 2026-01-31, issued 2027-01-05, waiting",
    ]
  })
}
