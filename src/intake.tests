import random
import ./coverage { Coverage }

const holds_header = "hold,action,kind,name,from,to\n"
const moves_header = "date,person,action,team\n"
const inventory_header = "store,kind,owner\n"

fn coverage_in(register: Register, store: Store) -> Coverage {
  var survey = register.survey()
  survey.coverage(register.requests, store)
}

fn problem_in(read: fn(edit Register) fails BadLine) -> Text {
  var register = Register.new()
  read(edit register) catch e { return "{e.line}: {e.problem}" }
  "accepted"
}

fn hold_problem(rows: Str) -> Text {
  problem_in((edit register) => { _ = read_holds(edit register, holds_header + rows) })
}

fn move_problem(rows: Str) -> Text {
  problem_in((edit register) => { _ = read_moves(edit register, moves_header + rows) })
}

fn inventory_problem(text: Str) -> Text {
  problem_in((edit register) => { _ = read_inventory(edit register, text) })
}

test "a spreadsheet's export is read, however its names are spelled" {
  var register = Register.new()
  _ = read_inventory(
    edit register,
    "\u{feff}Owner, Store ,Size,Kind\r\nAnn,ann@co,9 GB,Mailbox\r\n,,,\r\n",
  )
  _ = read_moves(
    edit register,
    moves_header + "2026-02-01, ANN ,Join,Sales\n2026-03-31,ann,exit,\n",
  )
  _ = read_holds(
    edit register,
    holds_header + "Acme,place,team,sales,,\nACME,lift,team,SALES,,2026-02-09",
  )
  coverage = coverage_in(register, register.inventory.stores["ann@co"])
  expect coverage.held.describe() == "2026-02-10 to 2026-03-31"
  expect coverage.holds_on(coverage.held) == ["Acme"]
}

test "every column that has a name matches it, however each file spells it" {
  var register = Register.new()
  _ = read_inventory(edit register, inventory_header + "Box,mailbox,Zoë\nDeals,FOLDER,Sales")
  _ = read_moves(
    edit register,
    moves_header + "2026-02-01,ZOË,join,SALES\n2026-03-31,zoe\u{308}\u{a0},LEAVE,sales",
  )
  (named, in_box, in_deals) = each(
    ("Person,zoË", "all dates", "2026-02-01 to 2026-03-31"),
    ("Team,\u{a0}sALES", "2026-02-01 to 2026-03-31", "all dates"),
    ("Store,BOX", "all dates", ""),
  )
  _ = read_holds(edit register, holds_header + "Acme,Place\u{a0},{named},,")
  expect coverage_in(register, register.inventory.stores["Box"]).held.describe() == in_box
  expect coverage_in(register, register.inventory.stores["Deals"]).held.describe() == in_deals

  _ = read_holds(edit register, holds_header + "ACME,close,,,,")
  expect not register.holds.is_open("Acme")
}

test "a character that nobody can see doesn't take records out of a hold" {
  var register = Register.new()
  _ = read_inventory(
    edit register,
    inventory_header
      + "Box,mailbox,ann\nDeals,folder,Deal\u{a0}Team\nBids,folder,Deal Team\u{200b}",
  )
  _ = read_moves(edit register, moves_header + "2026-02-01,\u{feff}ann,join,Deal  Te\u{ad}am")
  _ = read_holds(edit register, holds_header + "acme,place,team,Deal Team,,")
  expect register.inventory.stores.values()
      .map(store => coverage_in(register, store).held.describe())
    == ["2026-02-01 onward", "all dates", "all dates"]
  expect move_problem("2026-02-01,\u{200b},join,a") == "2: `person` is blank"
}

test "a close with any other cell filled in is refused, since it may mean a part" {
  cells = each("team,,,", ",a,,", ",,2026-01-01,", ",,,2026-01-01")
  expect hold_problem("h,place,team,a,,\nh,close,{cells}").starts_with("3: close ends the whole")
}

test "a short row is refused, and not read as open-ended" {
  expect hold_problem("h,place,team,a,,\nh,lift,team,a,2026-01-01")
    == "3: a row has a different number of cells than the header"
}

test "a long row is refused too, since a comma in a name may have split it" {
  expect inventory_problem(inventory_header + "a,mailbox,Lee, Ann")
    == "2: a row has a different number of cells than the header"
}

test "a bad hold is refused with its line" {
  expect hold_problem(",place,team,a,,") == "2: `hold` is blank"
  expect hold_problem("h,add,team,a,,") == "2: `action` must be place, lift or close"
  expect hold_problem("h,place,group,a,,") == "2: `kind` must be person, team or store"
  expect hold_problem("h,place,team,\"a\nb\",,") == "2: `name` has a control character"
  expect hold_problem("h,place,team,a,2026-02-30,") == "2: `from` must be a date such as 2027-01-31"
  expect hold_problem("h,place,team,a,2026-02-02,2026-02-01") == "2: `from` is after `to`"
  expect hold_problem("h,place,team,a,2026-02-01,2026-02-01") == "accepted"
  expect hold_problem("h,close,,,,") == "2: there's no hold called h"
  expect hold_problem("h,place,team,a,,\nh,lift,team,b,,") == "3: h has never named team b"
  expect hold_problem("h,place,team,a,,\nh,close,team,a,,").starts_with("3: close ends the whole")
}

test "a bad move is refused with its line" {
  expect move_problem(",ann,join,a") == "2: `date` must be a date such as 2027-01-31"
  expect move_problem("2026-01-01,ann,leave,") == "2: `team` is blank"
  expect move_problem("2026-01-01,ann,quit,") == "2: `action` must be join, leave or exit"
  expect move_problem("2026-01-01,ann,exit,a").starts_with("2: an exit leaves every team")
}

test "a bad inventory is refused with its line" {
  expect inventory_problem("") == "1: there's no `store` column"
  expect inventory_problem("store,kind\n") == "1: there's no `owner` column"
  expect inventory_problem(inventory_header + "a,drive,b") == "2: `kind` must be mailbox or folder"
  expect inventory_problem(inventory_header + "\"a,folder,b") == "2: a quote isn't closed"
  expect inventory_problem(inventory_header + "a,folder,b\nA,mailbox,c")
    == "3: a is already the name of a folder"
}

test "a column that isn't used may be repeated, but not one that is" {
  expect inventory_problem("store,kind,owner,Note,note,note\na,folder,b,,,") == "accepted"
  expect inventory_problem("store,kind,owner,Owner\na,folder,b,c")
    == "1: two columns have the same name"
}

test "other columns change nothing, whatever they're called and wherever they are" (seed: u64) {
  others: List<Text> = ["", " ", "note", "Note", "owners", "\"a, b\""]
  var rng = random.new(seed), columns: List<(Text, Text)> = [("store", "a"), ("owner", "b")]
  for _ in 0..rng.below(6) {
    columns.push((others[rng.below(others.size)], others[rng.below(others.size)]))
  }

  rng.shuffle(edit columns)
  text = [columns.map(column => column.0).join(","), columns.map(column => column.1).join(",")]
  expect read_rows(text.join("\n"), ["store", "owner"])
    == [Row { line: 2, cells: Map.of_pairs([("store", "a"), ("owner", "b")]) }]
}

test "a damaged file is read or refused, and never panics" (position: u16, new_byte: u8?) {
  var rows = copy "h,place,team,a,2026-01-01,\nh,lift,team,a,,2026-05-01\nh,close,,,,\n".bytes
  at = Int(position) % rows.size
  if new_byte is some(byte) { rows[at] = byte } else { rows.truncate(at) }
  _ = hold_problem(rows.utf8_lossy())
}
