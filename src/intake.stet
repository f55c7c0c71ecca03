// Reads the three kinds of CSV file into the register. After a failure the register is half
// changed, and must not be saved.
import csv
import time { Date }
import unicode
import ./coverage { covers }
import ./days { Day, Days, earliest, latest }
import ./holds { HoldName, Refusal, Target }
import ./inventory { Kind, Listing, OtherKind, Store, owner_kind }
import ./names { NameKind, flaw_in }
import ./register { Register }
import ./staff { Change, Move, Person, Team, only_a_leave_takes_out }

pub data BadLine { line: Int, problem: Text }

// What a run's warnings need from its files, and the register doesn't keep.
pub data Given {
  listed: List<Listing>? = none,  // the inventory's rows, if there was one
  moved: List<(Person, Move)> = [],
  reopened: List<HoldName> = [],
}

// One row's cells, trimmed, by column.
type Row { line: Int, cells: Map<Text, Text> }

fn Row.refusal(self, problem: Str) -> BadLine { BadLine { line: @line, problem } }

fn Row.cell(self, column: Str) -> Text {
  @cells.get(column) else panic("only the required columns are asked for")
}

fn Row.name(self, column: Str, kind: NameKind, edit register: Register) -> Text {
  name = @cell(column)
  if flaw_in(name) is some(flaw) { fail @refusal("`{column}` {flaw.message}") }
  register.spellings.learn(kind, name)
}

fn Row.day(self, column: Str) -> Day {
  date = Date.read(@cell(column)) else fail @refusal("`{column}` must be a date such as 2027-01-31")
  date.day_number()
}

fn Row.period(self) -> Days {
  first = if @cell("from").is_empty() { earliest } else { @day("from") }
  last = if @cell("to").is_empty() { latest } else { @day("to") }
  if first > last { fail @refusal("`from` is after `to`") }
  Days.between(first, last)
}

fn position_of(column: Str, header: [Text], line: Int) -> Int {
  if header.count(name => name == column) > 1 {
    fail BadLine { line, problem: "two columns have the same name" }
  }

  header.find(column) else fail BadLine { line, problem: "there's no `{column}` column" }
}

// The columns may come in any order, and others are ignored.
fn read_rows(text: Str, columns: [Str]) -> List<Row> {
  var rows = List<Row>()
  {
    var reader = csv.reader(text, ',')
    header = if reader.next() { reader.row.map(name => name.trim().lower_ascii()) } else { [] }
    positions = columns.map(column => position_of(column, header, reader.line))
    while reader.next() {
      if reader.row.size != header.size {
        fail csv.ParseError { line: reader.line, kind: :wrong_cell_count }
      }

      if reader.row.all(cell => cell.is_blank()) { continue }
      var cells = Map<Text, Text>()
      for at, column in columns { cells[column] = unicode.trim(reader.row[positions[at]]) }

      rows.push(Row { line: reader.line, cells })
    }
  } catch csv.ParseError(e) {
    fail BadLine { line: e.line, problem: "{e.kind.message()}" }
  }

  rows
}

// Returns the file's rows.
pub fn read_inventory(edit register: Register, text: Str) -> List<Listing> {
  claim register.only_adds_stores_to(old register)

  // No inventory takes any day of any store out of a hold.
  claim every name, was in (old register).inventory.stores {
    register.inventory.stores.get(name) is some(store)
      and every hold: HoldName, target: Target, day: Int {
        if covers(old register.holds, old register.staff, was, hold, target, day) {
          covers(register.holds, register.staff, store, hold, target, day)
        }
      }
  }

  var listed = List<Listing>()
  for row in read_rows(text, ["store", "kind", "owner"]) {
    invariant register.only_adds_stores_to(old register)

    store = row.name("store", :store, edit register)
    kind = Kind.from_name(row.cell("kind").lower_ascii())
      else fail row.refusal("`kind` must be mailbox or folder")
    owner = row.name("owner", owner_kind(kind), edit register)
    register.add_store(store, kind, owner) catch OtherKind(e) {
      fail row.refusal("{store} is already the name of a {e.known.name}")
    }

    listed.push(Listing { store, typed: row.cell("store"), kind, owner })
  }

  listed
}

// Returns the file's rows.
pub fn read_moves(edit register: Register, text: Str) -> List<(Person, Move)> {
  claim register.only_adds_moves_to(old register)

  // A day comes out of a hold only by a new leave or exit that's dated before it, and that
  // parts the hold's person or team from the store's owner.
  claim if succeeds {
    every store: Store, hold: HoldName, target: Target, day: Int {
      if covers(old register.holds, old register.staff, store, hold, target, day) {
        covers(register.holds, register.staff, store, hold, target, day)
          or any person: Person, team: Team {
            register.staff.has_new_leave(old register.staff, person, team, day)
              and ((target == :team(team) and store.owners.has(person))
                or (target == :person(person) and store.owners.has(team)))
          }
      }
    }
  }

  var moved = List<(Person, Move)>()
  for row in read_rows(text, ["date", "person", "action", "team"]) {
    person = row.name("person", :person, edit register)
    change: Change = match row.cell("action").lower_ascii() {
      "join" => :join(row.name("team", :team, edit register))
      "leave" => :leave(row.name("team", :team, edit register))
      "exit" if row.cell("team").is_empty() => :exit
      "exit" => fail row.refusal("an exit leaves every team, so `team` must be blank")
      else => fail row.refusal("`action` must be join, leave or exit")
    }

    move = Move { day: row.day("date"), change }
    register.record_move(person, move)
    moved.push((person, move))
  }

  proof only_a_leave_takes_out(old register.staff, register.staff)
  moved
}

fn Row.target(self, edit register: Register) -> Target {
  match @cell("kind").lower_ascii() {
    "person" => :person(@name("name", :person, edit register))
    "team" => :team(@name("name", :team, edit register))
    "store" => :store(@name("name", :store, edit register))
    else => fail @refusal("`kind` must be person, team or store")
  }
}

fn amend_hold(edit register: Register, hold: Str, row: Row) {
  match row.cell("action").lower_ascii() {
    "place" => {
      target = row.target(edit register)
      register.holds.place(hold, target, row.period())
    }
    "lift" => {
      target = row.target(edit register)
      register.holds.lift(hold, target, row.period())
    }
    "close" => {
      // Such a row was probably meant to lift a part, so closing could release far too much.
      if ["kind", "name", "from", "to"].any(column => not row.cell(column).is_empty()) {
        fail row.refusal("close ends the whole hold, so leave the other cells blank, or use lift")
      }

      register.holds.close(hold)
    }
    else => fail row.refusal("`action` must be place, lift or close")
  }
}

// Returns the holds that the file opens again and leaves open.
pub fn read_holds(edit register: Register, text: Str) -> List<HoldName> {
  claim identical(register.staff, old register.staff)
  claim identical(register.inventory, old register.inventory)
  claim identical(register.requests, old register.requests)
  claim register.has_ledgers_of(old register)

  var were_closed = Set<HoldName>()
  for row in read_rows(text, ["hold", "action", "kind", "name", "from", "to"]) {
    hold = row.name("hold", :hold, edit register)
    if register.holds.is_closed(hold) { _ = were_closed.add(hold) }
    amend_hold(edit register, hold, row) catch Refusal(refusal) {
      fail row.refusal(match refusal {
        :unknown_hold => "there's no hold called {hold}"
        :unknown_target => "{hold} has never named {row.cell("kind")} {row.cell("name")}"
      })
    }
  }

  register.holds.open_names().filter(hold => were_closed.has(hold))
}
