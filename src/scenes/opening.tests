// A register opens as it was saved, even by an older version.
// One that's missing or damaged is refused.
import server/scenarios { read_file, run_command, write_file }
import ./setup {
  Files, failure, output_of, refusal_of, run_with, saved, with_company, with_empty_register,
  with_lawyers,
}

test "a register is never started by accident, or over another" with scenarios {
  with_company(() => {
    expect run_command("init") == failure(1, "there's a register here already")
    expect run_command("--register other run")
      == failure(2, "there's no register here: name it with --register, or start one with init")

    write_file(saved, "\{")
    expect run_command("run").stderr.starts_with("holds: the register can't be read")
    expect read_file(saved) == "\{"
  })
}

test "names with quotes, backslashes and accents survive being saved" with scenarios {
  with_company(() => {
    _ = output_of("confirm 1 2")
    _ = run_with(Files { inventory: `"S:\É, ""old""",folder,R&D` })
    _ = run_with(Files { holds: `"Ünal v. ""Co""",place,team,r&d,,` })
    expect output_of("pending") == [
      "Waiting:",
      `  #3 preserve folder S:\É, "old": all dates (for Ünal v. "Co"), issued 2027-01-01`,
    ]
  })
}

// It was saved before instructions had a first-asked date. #2 and #3 replaced #1.
const older_register = `{"spellings":{"first_by_key":{"store:ann@co":"ann@co","person:ann":"ann",`
  + `"hold:acme":"acme"}},"holds":{"open_by_name":{"acme":true},"terms":[[{"person":"ann"},`
  + `{"acme":{"spans":[{"first":20485,"last":2932896}]}}]]},"staff":{"moves":{},"rosters":{}},`
  + `"inventory":{"stores":{"ann@co":{"name":"ann@co","kind":"mailbox","owners":["ann"]}}},`
  + `"ledgers":{"ann@co":{"preserved":{"spans":[{"first":20485,"last":2932896}]},"instructions":[`
  + `{"number":1,"action":"preserve","days":{"spans":[{"first":20454,"last":2932896}]},`
  + `"holds":["acme"],"issued":"2027-01-01","withdrawn":"2027-01-07"},`
  + `{"number":2,"action":"preserve","days":{"spans":[{"first":20485,"last":2932896}]},`
  + `"holds":["acme"],"issued":"2027-01-07"},`
  + `{"number":3,"action":"release","days":{"spans":[{"first":20454,"last":20484}]},`
  + `"holds":[],"issued":"2027-01-07"}],"disturbed":{"spans":[]}}},"last_number":3}`

test "an older register opens, and its instructions keep their own dates" with scenarios {
  with_empty_register(() => {
    write_file(saved, older_register)
    expect run_with(Files {}, day: 13) == ["No new instructions."]
    expect run_with(Files { holds: "acme,lift,person,ann,,2026-02-28" }, day: 14) == [
      "Withdrawn and replaced, so don't carry these out:",
      "  #2 preserve mailbox ann@co: 2026-02-01 onward (for acme)",
      "New instructions:",
      "  #4 preserve mailbox ann@co: 2026-03-01 onward (for acme)",
      "  #5 release mailbox ann@co: 2026-02-01 to 2026-02-28",
      "Overdue, so please carry out and confirm:",
      "  #3 release mailbox ann@co: 2026-01-01 to 2026-01-31, issued 2027-01-07",
      "  #4 preserve mailbox ann@co: 2026-03-01 onward (for acme), issued 2027-01-14, first asked 2027-01-07",
    ]
  })
}

test "an older register can require approval, and its waiting release stands" with scenarios {
  with_empty_register(() => {
    write_file(saved, older_register)
    waiting = output_of("pending")
    expect output_of("require-approval") == ["Releases now need approval."]
    expect run_with(Files { holds: "acme,close,,,," }).last()
      == "  R1 acme (closed), requested 2027-01-01"
    expect output_of("pending") == waiting
  })
}

test "a name that an older register saved with a no-break space is matched" with scenarios {
  with_company(() => {
    older = (read_file(saved) else panic("it was saved")).replace("sales", "sales\u{a0}uk")
    write_file(saved, older)
    expect run_with(Files { holds: "acme,lift,team,Sales UK,,2026-01-31" }).last()
      == "  #4 release folder S:/Deals: 2026-01-01 to 2026-01-31"
  })
}

test "a register with a field that isn't known is refused, and not read as having no holds"
    with scenarios {
  with_company(() => {
    damaged = (read_file(saved) else panic("it was saved")).replace(`"terms"`, `"termz"`)
    write_file(saved, damaged)
    _ = refusal_of("run", exit_code: 2)
    expect read_file(saved) == damaged
  })
}

test "a register that's damaged but well formed is refused, and releases nothing" with scenarios {
  with_company(() => {
    (part, damage) = each(
      (`"open_by_name":{"acme":true},`, ""),
      (`{"acme":{"spans":[{"first":20454`, `{"acme":{"spans":[{"first":20954`),
      (`"day":20513`, `"day":20913`),
      (`"last_number":2`, `"last_number":1`),
    )
    damaged = (read_file(saved) else panic("it was saved")).replace(part, damage)
    write_file(saved, damaged)
    expect run_command(each("run", "confirm 1", "pending", "explain")) == failure(
      2,
      "the register can't be read: it contradicts itself, so restore it from a backup",
    )
    expect read_file(saved) == damaged
  })
}

test "a register whose requests are damaged is refused, and releases nothing" with scenarios {
  with_lawyers(() => {
    _ = run_with(Files { holds: "acme,close,,,," })
    (part, damage) = each(
      (`[[1,`, `[[2,`),
      (`[[1,{"spans":[{"first":20454`, `[[1,{"spans":[{"first":20954`),
      (`"are_required":true,`, ""),
    )
    damaged = (read_file(saved) else panic("it was saved")).replace(part, damage)
    write_file(saved, damaged)
    _ = refusal_of(each("run", "requests", "approve R1 --by lee"), exit_code: 2)
    expect read_file(saved) == damaged
  })
}
