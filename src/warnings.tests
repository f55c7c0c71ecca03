import random
import time { Date }
import ./days { Day, Days }
import ./staff { Change }

const today = Date { year: 2027, month: 1, day: 8 }

fn holding_sales() -> Register {
  var register = Register.new()
  register.holds.place("acme", :team("sales"), Days.always())
  register
}

test "every hold is warned of every member who has no mailbox" {
  var register = holding_sales()
  register.holds.place("beta", :team("sales"), Days.always())
  for person in ["ann", "bob", "cy", "di"] {
    register.record_move(person, Move { day: 10, change: :join("sales") })
  }

  register.add_store("bob@co", :mailbox, "bob")
  register.add_store("S:/Di", :folder, "di")  // This is a team of the same name.
  var expected = List<Text>()
  for hold in ["acme", "beta"] {
    for person in ["ann", "cy", "di"] {
      expected.push(
        "{hold} names team sales, whose member {person} has no mailbox in the inventory"
      )
    }
  }

  expect in_holds(register) == expected
}

// Ann leaves sales on day 20, and makes this join too.
fn gaps_with_join(day: Day, team: Text) -> List<Text> {
  var register = holding_sales()
  for person in ["ann", "bob"] { register.add_store("{person}@co", :mailbox, person) }
  register.record_move("bob", Move { day: 0, change: :join("sales") })
  register.record_move("ann", Move { day: 20, change: :leave("sales") })
  register.record_move("ann", Move { day, change: :join(team) })
  in_holds(register)
}

test "a leave is explained only by a join of the same team, on that day or earlier" {
  warning = "acme names team sales, which ann left on 1970-01-21 with no earlier join"
  expect gaps_with_join(20, "sales").is_empty()
  expect gaps_with_join(21, "sales") == [warning]
  expect gaps_with_join(10, "legal") == [warning]
}

test "an inventory is warned of leaving out just the stores that are still held" {
  var register = holding_sales()
  for store in ["held", "listed"] { register.add_store(store, :folder, "sales") }
  for store in ["freed", "never"] { register.add_store(store, :folder, "legal") }
  register.holds.place("beta", :store("freed"), Days.always())
  register.settle(today)
  register.holds.close("beta")
  register.settle(today)
  expect in_inventory(register, Set.of(["listed"]))
    == ["held is still held, but this inventory doesn't list it"]
}

fn gaps_after(moves: [Move], target: Target) -> List<Text> {
  var register = Register.new()
  register.holds.place("acme", target, Days.always())
  register.add_store("ann@co", :mailbox, "ann")
  register.add_store("S:/Deals", :folder, "sales")
  for move in moves { register.record_move("ann", move) }
  in_holds(register)
}

test "a history is warned of just when it shows that a part of a stay is missing" (seed: u64) {
  var rng = random.new(seed), moves = List<Move>()
  endings: List<Change> = [:leave("sales"), :exit]
  stay_count = 1 + rng.below(4)
  for stay in 0..stay_count {
    moves.push(Move { day: Day(stay * 10), change: :join("sales") })
    moves.push(Move { day: Day(stay * 10 + 2 + rng.below(8)), change: endings[rng.below(2)] })
  }

  // One stay was also reported to end too early, or its join is missing.
  var faulty = copy moves
  at = rng.below(stay_count) * 2
  (start, end) = (moves[at], moves[at + 1])
  if end.change is :leave(_) and rng.below(2) == 0 {
    _ = faulty.remove(at)
  } else {
    early = Day(start.day + 1 + rng.below(end.day - start.day - 1))
    faulty.push(Move { day: early, change: if rng.below(2) == 0 { end.change } else { :exit } })
  }

  rng.shuffle(edit moves)
  rng.shuffle(edit faulty)
  for target in [Target.team("sales"), Target.person("ann")] {
    expect gaps_after(moves, target).is_empty()
    expect gaps_after(faulty, target).any(gap => gap.contains("on {date_of(end.day)} with no"))
  }
}

test "an exit after a leave, or after a return to another team, isn't warned of" {
  between: List<Move> = each(
    [Move { day: 20, change: :leave("sales") }],
    [Move { day: 20, change: :leave("sales") }, Move { day: 25, change: :exit }],
    [Move { day: 20, change: :exit }, Move { day: each(20, 30), change: :join("legal") }],
  )
  moves = between + [Move { day: 10, change: :join("sales") }, Move { day: 30, change: :exit }]
  expect gaps_after(moves, :team("sales")).is_empty()
}

test "every stray leave is warned of, for each hold that names its team or its person" (seed: u64) {
  var rng = random.new(seed), register = holding_sales(), expected = Set<Text>()
  register.holds.place("beta", :person("ann"), Days.always())
  register.add_store("ann@co", :mailbox, "ann")
  register.record_move("ann", Move { day: 99, change: :join("sales") })
  for _ in 0..rng.below(9) {
    person = if rng.below(2) == 0 { "ann" } else { "bob" }
    team = if rng.below(2) == 0 { "sales" } else { "legal" }
    day = Day(rng.below(4))
    register.record_move(person, Move { day, change: :leave(team) })
    when = "on {date_of(day)} with no earlier join"
    if team == "sales" {
      _ = expected.add("acme names team sales, which {person} left {when}")
    }

    if person == "ann" {
      _ = expected.add("beta names person ann, who left team {team} {when}")
    }
  }

  expect in_holds(register).sorted() == expected.keys().sorted()
}

test "every held store that an inventory omits is warned of" (seed: u64) {
  var rng = random.new(seed), register = holding_sales()
  var listed = Set<Text>(), expected = List<Text>()
  for at in 0..rng.below(9) {
    store = "S:/{at}"
    is_held = rng.below(3) > 0
    register.add_store(store, :folder, if is_held { "sales" } else { "legal" })
    if rng.below(3) == 0 {
      _ = listed.add(store)
    } else if is_held {
      expected.push("{store} is still held, but this inventory doesn't list it")
    }
  }

  register.settle(today)
  expect in_inventory(register, listed) == expected
}

test "a hold on a person is warned of each exit with no join since the one before, and no other" (
  seed: u64,
) {
  var rng = random.new(seed), moves = List<Move>()
  for _ in 0..rng.below(10) {
    team = if rng.below(2) == 0 { "sales" } else { "legal" }

    // No leave shares its date with an exit, so a warning's date says which of them it's about.
    moves.push(match rng.below(4) {
      0 => Move { day: Day(rng.below(12)), change: :join(team) }
      1 => Move { day: Day(rng.below(6) * 2 + 1), change: :leave(team) }
      else => Move { day: Day(rng.below(6) * 2), change: :exit }
    })
  }

  gaps = gaps_after(moves, :person("ann"))
  var last_exit: Day? = none, is_back = false
  for day in 0..12 {
    has_joined = moves.any(move => move.day == day and move.change is :join(_))
    if has_joined { is_back = true }
    if not moves.has(Move { day, change: :exit }) { continue }

    when = "on {date_of(day)} with no"
    warned = gaps.filter(gap => gap.contains(when))
    if last_exit is some(exited) and not is_back {
      of_teams = warned.filter(gap => gap.contains("who left team"))
      of_company: List<Text> = [
        "acme names person ann, who left the company {when} join since leaving it on {date_of(exited)}",
      ]
      expect warned == if of_teams.is_empty() { of_company } else { of_teams }
    } else {
      expect warned.is_empty()
    }

    last_exit = day
    is_back = has_joined
  }
}

test "a second exit is warned of in its place among the stray leaves, even one on its date" {
  moves: List<Move> = [
    Move { day: 30, change: :leave("sales") },
    Move { day: 30, change: :exit },
    Move { day: 20, change: :exit },
    Move { day: 10, change: :leave("legal") },
  ]
  expect gaps_after(moves, :person("ann")) == [
    "acme names person ann, who left team sales on 1970-01-31 with no earlier join",
    "acme names person ann, who left the company on 1970-01-31 with no join since leaving it on 1970-01-21",
    "acme names person ann, who left team legal on 1970-01-11 with no earlier join",
  ]
}
