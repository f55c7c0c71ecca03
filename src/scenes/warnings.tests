// A run's warnings about holds, moves and the inventory.
import random
import server/scenarios
import ./setup { Files, output_of, run_with, warnings_in, with_company, with_empty_register }

test "each run warns of what an open hold can't reach, until that's mended" with scenarios {
  with_company(() => {
    _ = output_of("confirm 1 2")
    _ = run_with(Files {
      holds: "beta,place,person,anne,,\nbeta,place,team,sails,,\nbeta,place,store,S:/Old,,",
    })

    expect run_with(Files {
      moves: "2026-05-01,bob,join,sales\n2026-05-01,cy,leave,sales\n2026-05-01,cy,leave,legal\n"
        + "2025-01-01,di,join,sales\n2025-12-31,di,leave,sales",
    })
      == [
        "No new instructions.",
        "Warnings:",
        "  acme names team sales, whose member bob has no mailbox in the inventory",
        "  beta names person anne, who has no mailbox in the inventory",
        "  beta names team sails, which nobody has joined",
        "  beta names store S:/Old, which isn't in the inventory",
        "  acme names team sales, which cy left on 2026-05-01 with no earlier join",
        "  beta names team sails, which has no folder in the inventory",
      ]

    _ = run_with(Files { holds: "beta,lift,person,anne,,\nbeta,lift,team,sails,," })
    _ = run_with(Files { moves: "2025-06-01,cy,join,sales" })
    inventory = "bob@co,mailbox,bob\ncy@co,mailbox,cy\nS:/Old,folder,it\nann@co,mailbox,ann"
    expect run_with(Files { inventory }) == [
      "New instructions:",
      "  #3 preserve mailbox bob@co: 2026-05-01 onward (for acme)",
      "  #4 preserve mailbox cy@co: 2026-01-01 to 2026-05-01 (for acme)",
      "  #5 preserve folder S:/Old: all dates (for beta)",
      "Warnings:",
      "  S:/Deals is still held, but this inventory doesn't list it",
      "  folder S:/Old is listed for team it, which nobody has joined",
    ]
  })
}

test "a run with no files warns too" with scenarios {
  with_company(() => {
    warned = run_with(Files { holds: "beta,place,store,S:/Old,," })
    expect warned.last() == "  beta names store S:/Old, which isn't in the inventory"
    expect output_of("--today 2027-01-01 run") == warned
  })
}

test "opening a closed hold again is pointed out" with scenarios {
  with_company(() => {
    _ = run_with(Files { holds: "acme,close,,,," })
    expect run_with(Files { holds: "acme,place,store,ann@co,2026-05-01," }).last()
      == "  acme was closed, and is now open again with all that it named before"
  })
}

test "a close that's undone in the same file is pointed out" with scenarios {
  with_company(() => {
    expect run_with(Files { holds: "acme,close,,,,\nacme,place,store,ann@co,2026-05-01," }) == [
      "No new instructions.",
      "Warnings:",
      "  acme was closed, and is now open again with all that it named before",
    ]
  })
}

test "a leave that's ignored because of an earlier one is warned of, until that's mended"
    with scenarios {
  with_company(() => {
    _ = output_of("confirm 1 2")
    ending = each("leave,sales", "exit,")
    _ = run_with(Files { moves: "2026-06-30,ann,{ending}" })
    expect run_with(Files { moves: "2026-12-31,ann,{ending}" }) == [
      "No new instructions.",
      "Warnings:",
      "  acme names team sales, which ann left on 2026-12-31 with no join since leaving on 2026-06-30",
    ]
    expect run_with(Files { moves: "2026-06-30,ann,join,sales" })[2..] == [
      "New instructions:",
      "  #4 preserve mailbox ann@co: 2026-07-01 to 2026-12-31 (for acme)",
      "  #5 release mailbox ann@co: 2027-01-01 onward",
      "Warnings:",
      "  ann joins sales on 2026-06-30, but an earlier run ends that stay on 2026-12-31, so check that date",
    ]
  })
}

test "a hold on a person is warned of their leave with no join" with scenarios {
  with_company(() => {
    _ = run_with(Files { holds: "beta,place,person,ann,," })
    expect run_with(Files { moves: "2026-02-01,ann,leave,legal" }).last()
      == "  beta names person ann, who left team legal on 2026-02-01 with no earlier join"
  })
}

test "a second exit is warned of on every run, though they'd left their team before the first"
    with scenarios {
  with_company(() => {
    _ = run_with(Files {
      moves: "2026-06-29,ann,leave,sales\n2026-06-30,ann,exit,\n2026-12-31,ann,exit,",
    })

    expected: List<Text> = [
      "core names person ann, who left the company on 2026-12-31 with no join since leaving it on 2026-06-30",
    ]
    expect warnings_in(run_with(Files { holds: "core,place,person,ann,," })) == expected
    expect warnings_in(run_with(Files {})) == expected
    expect warnings_in(run_with(Files { holds: each("core,close,,,,", "core,lift,person,ann,,") }))
      .is_empty()
  })
}

test "a return is warned of if a leaving date that was corrected still ends it" with scenarios {
  with_company(() => {
    (ending, team) = each(("leave,sales", "sales"), ("exit,", "sales"), ("exit,", "legal"))
    _ = run_with(Files { moves: "2026-12-31,ann,{ending}" })
    _ = run_with(Files { moves: "2026-03-31,ann,{ending}" })
    expect warnings_in(run_with(Files { moves: "2026-09-01,ann,join,{team}" })) == [
      "ann joins {team} on 2026-09-01, but an earlier run ends that stay on 2026-12-31, so check that date",
    ]

    // It's said just once, and a join on the wrong date puts it right.
    expect warnings_in(run_with(Files { moves: "2026-09-01,ann,join,{team}" })).is_empty()
    expect warnings_in(run_with(Files { moves: "2026-12-31,ann,join,{team}" })).is_empty()
    held = if team == "sales" { ", 2026-09-01 onward" } else { "" }
    expect output_of("explain ann@co")[1] == "  to be preserved: 2026-03-01 to 2026-03-31{held}"
  })
}

test "a folder whose owner is misspelled doesn't escape a hold silently" with scenarios {
  with_empty_register(() => {
    files = Files {
      inventory: "ann@co,mailbox,ann\nS:/Deals,folder,sails\n",
      moves: "2026-01-01,ann,join,sales\n2026-03-31,bob,leave,sales\n2026-04-30,cy,leave,sales\n",
      holds: "acme,place,team,sales,2026-01-01,\n",
    }

    expect run_with(files, is_dry_run: true) == [
      "DRY RUN: nothing was recorded, so don't act on this.",
      "New instructions:",
      "  #1 preserve mailbox ann@co: 2026-01-01 onward (for acme)",
      "Warnings:",
      "  acme names team sales, which bob left on 2026-03-31 with no earlier join",
      "  acme names team sales, which cy left on 2026-04-30 with no earlier join",
      "  acme names team sales, which has no folder in the inventory",
      "  folder S:/Deals is listed for team sails, which nobody has joined",
    ]
  })
}

test "a held team is warned of on every run until it has a folder" with scenarios {
  with_empty_register(() => {
    warning = "acme names team sales, which has no folder in the inventory"
    files = Files {
      inventory: "desk@co,mailbox,sales",  // This is a person of the same name.
      moves: "2020-01-01,sales,join,sales",
      holds: "acme,place,team,sales,2999-01-01,2999-01-01",
    }

    expect warnings_in(run_with(files)) == [warning]
    expect warnings_in(run_with(Files {})) == [warning]
    mended = each(
      Files { inventory: "desk@co,mailbox,sales\nS:/Deals,folder,SALES" },
      Files { holds: "acme,lift,team,sales,," },
      Files { holds: "acme,close,,,," },
    )
    for next in [mended, Files {}] { expect warnings_in(run_with(next)).is_empty() }
  })
}

test "a held team that's dropped from its last folder is warned of" with scenarios {
  with_company(() => {
    _ = run_with(Files { inventory: "S:/Deals,folder,legal" })
    _ = output_of("drop-owner S:/Deals sales")
    expect warnings_in(run_with(Files {}))
      == ["acme names team sales, which has no folder in the inventory"]
  })
}

test "each folder that a misspelling keeps out of a hold is named in a warning" (seed: u64)
    with scenarios {
  with_empty_register(() => {
    var rng = random.new(seed), inventory = "ann@co,mailbox,ann\n"
    owners: List<Text> = ["sales", "SALES", "sails", "sale", "ann"]
    folders = List.filled_by(1 + rng.below(4), at => "S:/{at}")
    for folder in folders {
      inventory.add("{folder},folder,{owners[rng.below(owners.size)]}\n")
    }

    // All of the folders really belong to sales, so either hold should reach them.
    target = if rng.below(2) == 0 { "team,sales" } else { "person,ann" }
    printed = run_with(Files {
      inventory,
      moves: "2026-01-01,ann,join,sales",
      holds: "acme,place,{target},,",
    })

    for folder in folders {
      is_preserved = printed.any(line => line.contains("preserve folder {folder}:"))
      expect warnings_in(printed).any(warning => warning.contains(folder)) != is_preserved
    }
  })
}

test "a folder that's spelled two ways is one store, and the run says so" with scenarios {
  with_empty_register(() => {
    files = Files {
      inventory: "ann@co,mailbox,ann\nANN@co,mailbox,ann\n"
        + "/d/Sales,folder,sales\n/d/sales,folder,ops\n/d/sales,folder,sales\n",
      moves: "2026-01-01,ann,join,sales\n2026-02-01,ann,join,ops\n",
      holds: "acme,place,team,ops,2026-01-01,\n",
    }

    expect run_with(files, is_dry_run: true) == [
      "DRY RUN: nothing was recorded, so don't act on this.",
      "New instructions:",
      "  #1 preserve mailbox ann@co: 2026-02-01 onward (for acme)",
      "  #2 preserve folder /d/Sales: 2026-01-01 onward (for acme)",
      "Warnings:",
      "  folder /d/sales is taken to be /d/Sales, so check that they're the same",
    ]
  })
}

test "staff are given each listed folder's own spelling, or else warned of it once" (seed: u64)
    with scenarios {
  with_empty_register(() => {
    spellings: List<Text> = ["/d/Zoë", "/d/zoë", "/D/ZOË", "/d/Zoe\u{308}"]
    spaces: List<Text> = ["", " ", "\u{a0}"]
    var rng = random.new(seed), holds = "acme,place,team,sales,,\n"

    // A hold may be the first to spell it.
    if rng.below(2) == 0 { holds.add("acme,place,store,{spellings[rng.below(4)]},,\n") }
    _ = run_with(Files { holds, moves: "2026-01-01,ann,join,sales" })

    for _ in 0..3 {
      typed = List.filled_by(1 + rng.below(4), _ => spellings[rng.below(4)])
      var inventory = ""
      for name in typed {
        inventory.add("{spaces[rng.below(3)]}{name}{spaces[rng.below(3)]},folder,sales\n")
        inventory.add("{name}@co,mailbox,ann\n")
      }

      warnings = warnings_in(run_with(Files { inventory }))
      ordered = output_of("pending")[1].cut_text("preserve folder ").1?.cut(':').0
        else panic("the folder is the first store")
      expect warnings == Set.of(typed)
        .filter(name => name != ordered)
        .map(name => "folder {name} is taken to be {ordered}, so check that they're the same")
    }
  })
}

test "the warnings about folders follow the others, kind by kind, each once" with scenarios {
  with_company(() => {
    files = Files {
      inventory: "s:/deals,folder,sails\nS:/Old,folder,it\ns:/deals,folder,SAILS\n",
      holds: "beta,place,team,ops,,\nbeta,place,team,OPS,,\n",
    }

    expect warnings_in(run_with(files)) == [
      "beta names team ops, which nobody has joined",
      "ann@co is still held, but this inventory doesn't list it",
      "beta names team ops, which has no folder in the inventory",
      "folder S:/Deals is listed for team sails, which nobody has joined",
      "folder S:/Old is listed for team it, which nobody has joined",
      "folder s:/deals is taken to be S:/Deals, so check that they're the same",
    ]
  })
}
