// Each preserved day is traced to its holds.
import server/scenarios { run_command }
import ./setup { Files, failure, output_of, run_with, with_company }

test "each preserved day is traced to its holds" with scenarios {
  with_company(() => {
    _ = run_with(Files { holds: "beta,place,person,ann,2026-09-01,2026-10-31" })
    _ = run_with(Files { moves: "2026-09-30,ann,exit," })
    _ = output_of("--today 2027-01-05 confirm 3")
    mailbox = output_of("explain ANN@co")
    expect mailbox == [
      "mailbox ann@co (ann)",
      "  to be preserved: 2026-03-01 to 2026-10-31",
      "  acme holds 2026-03-01 to 2026-09-30, through team sales",
      "  beta holds 2026-09-01 to 2026-10-31, through person ann",
      "  #1 preserve mailbox ann@co: 2026-03-01 onward (for acme), issued 2027-01-01, withdrawn 2027-01-01",
      "  #3 preserve mailbox ann@co: 2026-03-01 to 2026-10-31 (for acme, beta), issued 2027-01-01, confirmed 2027-01-05",
      "  #4 release mailbox ann@co: 2026-11-01 onward, issued 2027-01-01, waiting",
    ]
    expect output_of("explain") == mailbox + output_of("explain s:/deals")
    expect run_command("explain bob@co") == failure(1, "no inventory has listed bob@co")
  })
}

test "a store that's wholly free is still explained, but not one that was never held"
    with scenarios {
  with_company(() => {
    _ = output_of("--today 2027-01-01 confirm 1 2")
    _ = run_with(Files { holds: "acme,close,,,," })
    _ = output_of("--today 2027-01-02 confirm 3")
    _ = run_with(Files { inventory: "bob@co,mailbox,bob" })
    expect output_of("explain") == [
      "mailbox ann@co (ann)",
      "  to be preserved: nothing",
      "  #1 preserve mailbox ann@co: 2026-03-01 onward (for acme), issued 2027-01-01, confirmed 2027-01-01",
      "  #3 release mailbox ann@co: 2026-03-01 onward, issued 2027-01-01, confirmed 2027-01-02",
      "folder S:/Deals (sales)",
      "  to be preserved: nothing",
      "  #2 preserve folder S:/Deals: 2026-01-01 onward (for acme), issued 2027-01-01, confirmed 2027-01-01",
      "  #4 release folder S:/Deals: 2026-01-01 onward, issued 2027-01-01, waiting",
    ]
    expect output_of("explain bob@co") == ["mailbox bob@co (bob)", "  to be preserved: nothing"]

    _ = output_of("--register other init")
    expect output_of("--register other explain") == ["No store has ever been held."]
  })
}
