// The tests in this folder run the real main on a simulated machine. This file has what they share.
import server/scenarios { CommandResult, read_file, run_command, write_file }
import ../desk { january }
import ../main

pub const saved = "legal-holds/register.json"

// The rows of a run's files, without their headers.
pub data Files { holds: Text? = none, moves: Text? = none, inventory: Text? = none }

// Writes the files, and returns the options that name them. Two runs at once need two prefixes.
pub fn Files.write(self, prefix: Str = "") -> Text {
  var options = List<Text>()
  for (name, header, given) in [
    ("holds", "hold,action,kind,name,from,to", @holds),
    ("moves", "date,person,action,team", @moves),
    ("inventory", "store,kind,owner", @inventory),
  ] {
    rows = given else continue
    write_file("{prefix}{name}.csv", "{header}\n{rows}")
    options.push("--{name} {prefix}{name}.csv")
  }

  options.join(" ")
}

// Runs a command that has to succeed, and returns the lines that it prints.
pub fn output_of(arguments: Str) -> List<Text> {
  outcome = run_command(arguments)
  expect outcome.stderr == "" and outcome.exit_code == 0
  outcome.stdout.lines().map(line => "{line}")
}

// The same for a run of these files, on this day of January.
pub fn run_with(files: Files, day: Int = 1, is_dry_run: Bool = false) -> List<Text> {
  flag = if is_dry_run { " --dry-run" } else { "" }
  output_of("--today {january(day)} run{flag} {files.write()}")
}

pub fn failure(exit_code: u8, message: Str) -> CommandResult {
  CommandResult { exit_code, stderr: "holds: {message}\n" }
}

// Runs a command that has to fail with this code and print nothing, and returns its message.
pub fn refusal_of(arguments: Str, exit_code: u8) -> Text {
  outcome = run_command(arguments)
  expect outcome.exit_code == exit_code and outcome.stdout == ""
  outcome.stderr
}

pub fn warnings_in(printed: [Text]) -> List<Text> {
  heading = printed.find("Warnings:") else return []
  printed[heading + 1..].map(line => "{line.trim()}")
}

pub fn with_no_register(scene: fn()) { scenarios.run(main.main, autostart: false, scene) }

pub fn with_empty_register(scene: fn()) {
  with_no_register(() => {
    expect output_of("init") == ["Started an empty register."]
    scene()
  })
}

pub const company_stores = "ann@co,mailbox,ann\nS:/Deals,folder,sales\n"

// Ann has been in sales since March, and acme holds that team's records from January.
pub fn with_company(scene: fn()) {
  with_empty_register(() => {
    expect run_with(Files { inventory: company_stores }) == [
      "No new instructions.",
      "Warnings:",
      "  folder S:/Deals is listed for team sales, which nobody has joined",
    ]
    expect run_with(Files { moves: "2026-03-01,ann,join,sales" }) == ["No new instructions."]
    expect run_with(Files { holds: "acme,place,team,sales,2026-01-01," }) == [
      "New instructions:",
      "  #1 preserve mailbox ann@co: 2026-03-01 onward (for acme)",
      "  #2 preserve folder S:/Deals: 2026-01-01 onward (for acme)",
    ]
    scene()
  })
}

// The same company, where releases need approval.
pub fn with_lawyers(scene: fn()) {
  with_company(() => {
    for _ in 0..2 {
      expect output_of("require-approval") == ["Releases now need approval."]
    }

    scene()
  })
}

pub const wrong_stores: Text = "ann@co,mailbox,ann\nann@co,mailbox,bob\nbob@co,mailbox,bob\n"
  + "S:/Deals,folder,sales\nS:/Deals,folder,legal\nS:/Law,folder,legal\n"

// Bob is listed for Ann's mailbox by mistake, and so is legal for sales's folder.
pub fn with_wrong_owners(scene: fn()) {
  with_empty_register(() => {
    files = Files {
      inventory: wrong_stores,
      moves: "2026-03-01,ann,join,sales\n2026-01-01,bob,join,legal\n",
      holds: "acme,place,person,ann,2026-06-01,2026-06-30\nbeta,place,team,legal,2026-01-01,\n",
    }

    issued: List<Text> = [
      "  #1 preserve mailbox ann@co: 2026-01-01 onward (for acme, beta)",
      "  #2 preserve mailbox bob@co: 2026-01-01 onward (for beta)",
      "  #3 preserve folder S:/Deals: 2026-01-01 onward (for acme, beta)",
      "  #4 preserve folder S:/Law: 2026-01-01 onward (for beta)",
    ]
    expect run_with(files) == ["New instructions:"] + issued
    expect output_of("confirm 1 2 4 --today 2027-01-02")
      == ["Confirmed:", issued[0], issued[1], issued[3], "No new instructions."]
    scene()
  })
}
