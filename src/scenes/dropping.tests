// Taking a wrongly listed owner off a store.
import server/scenarios { read_file, run_command }
import ./setup {
  Files, failure, output_of, refusal_of, run_with, saved, with_company, with_wrong_owners,
}

test "a wrong owner is dropped, and a later inventory can list them again" with scenarios {
  with_wrong_owners(() => {
    was = read_file(saved)
    expect output_of("drop-owner ANN@CO ' Bob ' --dry-run --today 2027-01-04") == [
      "DRY RUN: nothing was recorded, so don't act on this.",
      "Dropped bob from mailbox ann@co.",
      "New instructions:",
      "  #5 release mailbox ann@co: 2026-01-01 to 2026-05-31, 2026-07-01 onward",
    ]
    expect read_file(saved) == was
    expect output_of("drop-owner S:/Deals legal --today 2027-01-05") == [
      "Dropped legal from folder S:/Deals.",
      "Withdrawn and replaced, so don't carry these out:",
      "  #3 preserve folder S:/Deals: 2026-01-01 onward (for acme, beta)",
      "New instructions:",
      "  #5 preserve folder S:/Deals: 2026-06-01 to 2026-06-30 (for acme)",
      "  #6 release folder S:/Deals: 2026-01-01 to 2026-05-31, 2026-07-01 onward",
    ]
    expect run_command("drop-owner S:/Deals sales --today 2027-01-05")
      == failure(1, "sales is the only owner of folder S:/Deals, so list the right one first")
    expect output_of("explain S:/Deals") == [
      "folder S:/Deals (sales)",
      "  to be preserved: 2026-06-01 to 2026-06-30",
      "  acme holds 2026-06-01 to 2026-06-30, through person ann",
      "  #3 preserve folder S:/Deals: 2026-01-01 onward (for acme, beta), issued 2027-01-01, withdrawn 2027-01-05",
      "  #5 preserve folder S:/Deals: 2026-06-01 to 2026-06-30 (for acme), issued 2027-01-05, waiting",
      "  #6 release folder S:/Deals: 2026-01-01 to 2026-05-31, 2026-07-01 onward, issued 2027-01-05, waiting",
    ]
    inventory = "ann@co,mailbox,ann\nbob@co,mailbox,bob\n"
      + "S:/Deals,folder,sales\nS:/Deals,folder,legal\nS:/Law,folder,legal\n"
    expect run_with(Files { inventory }, day: 8) == [
      "Withdrawn and replaced, so don't carry these out:",
      "  #6 release folder S:/Deals: 2026-01-01 to 2026-05-31, 2026-07-01 onward",
      "New instructions:",
      "  #7 preserve folder S:/Deals: 2026-01-01 to 2026-05-31, 2026-07-01 onward (for beta)",
      "Overdue, so please carry out and confirm:",
      "  #5 preserve folder S:/Deals: 2026-06-01 to 2026-06-30 (for acme, beta), issued 2027-01-05, first asked 2027-01-01",
    ]
    expect output_of("explain ann@co")[0] == "mailbox ann@co (ann, bob)"
  })
}

test "a drop that's refused or mistyped records nothing" with scenarios {
  with_wrong_owners(() => {
    _ = output_of("drop-owner ann@co bob")
    was = read_file(saved)
    for (names, message) in [
      ("cy@co bob", "no inventory has listed cy@co"),
      ("ANN@co BOB", "bob isn't an owner of mailbox ann@co"),
      ("ann@co cy --dry-run", "cy isn't an owner of mailbox ann@co"),
      ("ann@co ''", " isn't an owner of mailbox ann@co"),
      ("S:/Deals bob", "bob isn't an owner of folder S:/Deals"),
      ("ann@co Ann", "ann is the only owner of mailbox ann@co, so list the right one first"),
    ] {
      expect run_command("drop-owner {names}") == failure(1, message)
    }

    for names in ["", "S:/Deals", "S:/Deals legal sales"] {
      _ = refusal_of("drop-owner {names}", exit_code: 2)
    }

    expect read_file(saved) == was
  })
}

test "a dropped name is matched as a person for a mailbox, and a team for a folder" with scenarios {
  with_company(() => {
    _ = run_with(Files { inventory: "ann@co,mailbox,Jo Law\nS:/Deals,folder,JO LAW" })
    typed = "'\u{a0}jo  l\u{200b}aw '"
    expect output_of("drop-owner ' Ann@Co\u{a0}' {typed}")
      == ["Dropped Jo Law from mailbox ann@co.", "No new instructions."]
    expect output_of("drop-owner s:/deals {typed}")
      == ["Dropped JO LAW from folder S:/Deals.", "No new instructions."]
  })
}

test "once approval is required, a drop releases nothing until it's approved" with scenarios {
  with_wrong_owners(() => {
    _ = output_of("require-approval")
    command = "drop-owner ann@co bob --today 2027-01-04"
    expected: List<Text> = [
      "Dropped bob from mailbox ann@co.",
      "No new instructions.",
      "Awaiting approval:",
      "  R1 beta (dropped), requested 2027-01-04",
    ]
    expect output_of("{command} --dry-run")[1..] == expected
    expect output_of(command) == expected

    // June is kept for beta too, though acme still covers it.
    expect output_of("requests")
      == ["R1 beta (dropped), requested 2027-01-04", "  mailbox ann@co: 2026-01-01 onward"]
    expect output_of("approve R1 --by lee")[2..] == [
      "New instructions:",
      "  #5 release mailbox ann@co: 2026-01-01 to 2026-05-31, 2026-07-01 onward",
    ]
  })
}

test "listing an owner again before their drop is approved troubles no staff" with scenarios {
  with_wrong_owners(() => {
    _ = output_of("require-approval")
    explained = output_of("explain")
    _ = output_of("drop-owner S:/Deals legal")
    printed = run_with(Files { inventory: "S:/Deals,folder,legal" })
    expect printed[..2] == ["No new instructions.", "Warnings:"]
    expect output_of("explain") == explained
  })
}

test "a drop frees no day that an earlier request keeps" with scenarios {
  with_wrong_owners(() => {
    _ = output_of("require-approval")
    _ = run_with(Files { holds: "beta,close,,,," })
    waiting = output_of("requests")
    expect output_of("drop-owner ann@co bob")
      == ["Dropped bob from mailbox ann@co.", "No new instructions."]
    expect output_of("requests") == waiting
  })
}
