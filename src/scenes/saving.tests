// A command is recorded whole or not at all, whatever fails and whatever runs beside it.
import server/scenarios { check_all_or_nothing, check_concurrent, power_loss, set_disk_fault }
import ./setup {
  Files, output_of, refusal_of, run_with, with_company, with_lawyers, with_no_register,
  with_wrong_owners, wrong_stores,
}

test "whatever fails, a run is recorded whole or not at all" with scenarios {
  with_company(() => {
    files = Files { holds: "acme,close,,,,\nbeta,place,person,ann,," }
    check_all_or_nothing("--today 2027-01-02 run {files.write()}")
  })
}

test "whatever fails, a confirmation and its repairs are recorded whole or not at all"
    with scenarios {
  with_company(() => {
    _ = run_with(Files { holds: "acme,close,,,," })
    check_all_or_nothing("--today 2027-01-02 confirm 1 3")
  })
}

test "whatever fails, requests and approvals are recorded whole or not at all" with scenarios {
  with_lawyers(() => {
    _ = run_with(Files { moves: "2026-09-30,ann,exit,", holds: "acme,lift,team,sales,,2026-03-31" })
    files = Files { holds: "acme,close,,,," }
    check_all_or_nothing(
      "--today 2027-01-02 " + each("approve R1 R2 --by lee", "run {files.write()}")
    )
  })
}

test "whatever fails, a drop is recorded whole or not at all" with scenarios {
  with_wrong_owners(() => {
    if each(false, true) { _ = output_of("require-approval") }
    check_all_or_nothing("--today 2027-01-05 drop-owner S:/Deals legal")
  })
}

test "requiring approval is recorded whole or not at all, even during a run" with scenarios {
  with_company(() => {
    files = Files { holds: "acme,close,,,," }
    if each(true, false) {
      check_all_or_nothing("require-approval")
    } else {
      check_concurrent("require-approval", "--today 2027-01-02 run {files.write()}")
    }
  })
}

test "two runs at once act as if one ran after the other" with scenarios {
  with_company(() => {
    first = Files { holds: "acme,close,,,," }.write("a-")
    second = Files { holds: "beta,place,person,ann,," }.write("b-")
    check_concurrent("--today 2027-01-02 run {first}", "--today 2027-01-02 run {second}")
  })
}

test "a confirmation during a run is kept" with scenarios {
  with_company(() => {
    files = Files { holds: "acme,close,,,," }
    check_concurrent("--today 2027-01-02 run {files.write()}", "--today 2027-01-02 confirm 1")
    check_concurrent("--today 2027-01-02 confirm 2", "pending")
  })
}

test "an approval and another command at once act as if one ran after the other" with scenarios {
  with_lawyers(() => {
    _ = run_with(Files { holds: "acme,close,,,," })
    files = Files { holds: "acme,place,team,sales,2026-01-01," }
    other = each("run {files.write()}", "approve R1 --by kim", "confirm 1")
    check_concurrent("--today 2027-01-02 approve R1 --by lee", "--today 2027-01-02 {other}")
  })
}

test "a drop and another command at once act as if one ran after the other" with scenarios {
  with_wrong_owners(() => {
    files = Files { inventory: wrong_stores }
    other = each("drop-owner S:/Deals sales", "run {files.write()}", "require-approval")
    check_concurrent("--today 2027-01-05 drop-owner S:/Deals legal", "--today 2027-01-05 {other}")
  })
}

test "after a failed save, nothing is shown that a power cut can take back" with scenarios {
  with_company(() => {
    closing = "run " + Files { holds: "acme,close,,,," }.write()
    (has_request, failing) = each((false, closing), (true, closing), (true, "approve R1 --by lee"))
    if has_request {
      _ = output_of("require-approval")
      _ = run_with(Files { moves: "2026-09-30,ann,exit," })
    }

    // The second sync comes after the new register has taken the old one's name.
    set_disk_fault(each(:full, :error_after(0), :error_after(1)))
    _ = refusal_of(failing, exit_code: 3)
    set_disk_fault(:ok)

    command = each("pending", "requests", "explain")
    shown = output_of(command)
    power_loss()
    expect output_of(command) == shown
  })
}

test "a register that can't be made durable isn't shown" with scenarios {
  with_company(() => {
    set_disk_fault(:error)
    _ = refusal_of(each("pending", "requests", "explain"), exit_code: 2)
  })
}

test "a register that couldn't be started is reported as not saved" with scenarios {
  with_no_register(() => {
    set_disk_fault(each(:full, :error))
    _ = refusal_of("init", exit_code: 3)
  })
}
