// The warning that a release has days which an overlapping folder holds or keeps.
import random
import unicode
import server/scenarios
import ../names { disguise }
import ./setup {
  Files, output_of, run_with, warnings_in, with_company, with_empty_register, with_lawyers,
}

test "a release warns of the days that are held under another of the folder's names"
    with scenarios {
  with_company(() => {
    (freed, held) =
      each(("S:/Law", "S:/Law/Acme"), ("S:/Law/Acme", "S:/Law"), ("S:/Law", "S:/Law/"))
    _ = run_with(Files {
      inventory: "{freed},folder,sales\n{held},folder,sales\n",
      holds: "acme,close,,,,\nbeta,place,store,{freed},2026-01-01,\n"
        + "core,place,store,{held},2026-06-01,\n",
    })

    _ = output_of("confirm 3 4 5 6")
    expect run_with(Files { holds: "beta,close,,,," }) == [
      "New instructions:",
      "  #7 release folder {freed}: 2026-01-01 onward",
      "Warnings:",
      "  #7 releases {freed}, but keep what's held in {held}: 2026-06-01 onward",
    ]
  })
}

test "each command that issues or chases a release ends with the days that another folder keeps"
    with scenarios {
  with_lawyers(() => {
    _ = run_with(Files {
      inventory: "S:/Deals/Acme,folder,legal\nS:/Deals/Acme,folder,it",
      holds: "beta,place,store,S:/Deals/Acme,2026-06-01,",
    })

    _ = output_of("confirm 1 2 3")
    _ = run_with(Files { holds: "acme,close,,,,\nbeta,close,,,," })
    for command in [
      "approve R1 --by lee --dry-run",
      "approve R1 --by lee",
      "pending",
      "confirm 4",
      "drop-owner S:/Deals/Acme it --dry-run",
      "drop-owner S:/Deals/Acme it",
      "run",
    ] {
      expect output_of(command).last_items(2) == [
        "Warnings:",
        "  #5 releases S:/Deals, but keep what's held in S:/Deals/Acme: 2026-06-01 onward",
      ]
    }

    expect not output_of(each("confirm 5", "approve R2 --by lee")).has("Warnings:")
  })
}

// A store as a path of plain names, and one way that an inventory might spell that.
type Place { path: List<Text>, typed: Text, kind: Text, is_held: Bool }

fn draw_place(edit rng: random.Rng) -> Place {
  parts: List<Text> = ["", "zoë lee", "zoë lee2", "zoë"]
  slashes: List<Text> = ["/", `\`]
  var path = List.filled_by(1 + rng.below(3), _ => parts[rng.below(parts.size)])
  var typed = path.join(slashes[rng.below(2)])
  for _ in 0..rng.below(3) { typed.add(slashes[rng.below(2)]) }
  if typed.is_empty() { typed = "/" }
  while path.size > 1 and path.last() == "" { _ = path.pop() }
  kind = if rng.below(6) == 0 { "mailbox" } else { "folder" }
  Place { path, typed: unicode.trim(disguise(edit rng, typed)), kind, is_held: rng.below(2) == 0 }
}

fn Place.is_within(self, outer: Place) -> Bool {
  @kind == "folder" and outer.kind == "folder" and @path.first_items(outer.path.size) == outer.path
}

test "a release warns of just the held folders that it's in or contains, however they're spelled" (
  seed: u64,
) with scenarios {
  with_empty_register(() => {
    var rng = random.new(seed)
    var keys = Set<Text>()
    var inventory = "", holds = ""
    places = List
      .filled_by(12, _ => draw_place(edit rng))
      .filter(place => keys.add(unicode.name_key(place.typed)))
    for place in places {
      inventory.add("{place.typed},{place.kind},it\n")
      holds.add("acme,place,store,{place.typed},,\n")
      if place.is_held { holds.add("beta,place,store,{place.typed},,\n") }
    }

    _ = run_with(Files { inventory, holds, moves: "2026-01-01,ann,join,it" })
    var expected = List<Text>()
    for at, freed in places.filter(place => not place.is_held) {
      for held in places.filter(place => place.is_held) {
        if freed.is_within(held) or held.is_within(freed) {
          expected.push(
            "#{places.size + at + 1} releases {freed.typed}, but keep what's held in {held.typed}: all dates"
          )
        }
      }
    }

    expect warnings_in(run_with(Files { holds: "acme,close,,,," })) == expected
  })
}
