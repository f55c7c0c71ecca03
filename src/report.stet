// What's printed for the records staff and the lawyers.
import time { Date }
import ./coverage { Survey }
import ./entries { Entry, lists }
import ./intake { Given }
import ./inventory { Store }
import ./ledger { Instruction }
import ./register { Register }
import ./warnings

fn describe(store: Store, instruction: Instruction, holds: [Text]) -> Text {
  reason = if holds.is_empty() { "" } else { " (for {holds.join(", ")})" }
  "#{instruction.number} {instruction.action.name} {store.describe()}: {instruction.days.describe()}{reason}"
}

fn as_issued(entry: Entry) -> Text {
  describe(entry.store, entry.instruction, entry.instruction.holds)
}

// A heading and its lines, or nothing if there are no lines.
fn section(heading: Str, lines: [Text]) -> Text {
  if lines.is_empty() { return "" }
  "{heading}\n" + lines.map(line => "  {line}\n").join("")
}

// The instructions that `is_news` picks from the withdrawn ones, and the releases to recall.
fn withdrawals(register: Register, is_news: fn(Instruction) -> Bool) -> Text {
  var recalled = Set<Int>()
  for _, ledger in register.ledgers { recalled.extend(ledger.releases_to_recall()) }

  withdrawn = entries.find(register, each => {
    each.withdrawn is not none and (is_news(each) or recalled.has(each.number))
  })

  section(
    "Withdrawn and replaced, so don't carry these out:",
    withdrawn.map(entry => as_issued(entry)),
  )
}

// The instructions that a command has withdrawn and issued.
pub fn changes(before: Register, after: Register) -> Text {
  were_waiting =
    Set.of(entries.find(before, each => each.is_waiting()).map(entry => entry.instruction.number))
  issued =
    entries.find(after, each => each.number > before.last_number).map(entry => as_issued(entry))
  withdrawals(after, each => were_waiting.has(each.number))
    + if issued.is_empty() {
      "No new instructions.\n"
    } else {
      section("New instructions:", issued)
    }
}

// The end of every other command that can issue or list a release. A run has these in
// `run_warnings`.
pub fn overlap_warnings(register: Register) -> Text {
  section("Warnings:", warnings.of_overlaps(register))
}

pub fn run_warnings(before: Register, after: Register, given: Given) -> Text {
  section("Warnings:", warnings.of_run(before, after, given))
}

fn waiting_since(instruction: Instruction) -> Text {
  date = instruction.asked_earlier else return "issued {instruction.issued}"
  "issued {instruction.issued}, first asked {date}"
}

// A reminder names the holds that cover its days now, since the first ones may have closed.
fn reminders(register: Register, waiting: [Entry]) -> List<Text> {
  claim result.size == waiting.size

  var survey = register.survey()
  waiting.map(entry => {
    holds = survey.coverage(register.requests, entry.store).holds_on(entry.instruction.days)
    "{describe(entry.store, entry.instruction, holds)}, {waiting_since(entry.instruction)}"
  })
}

fn entries_to_chase(register: Register, today: Date, chase_after: Int) -> List<Entry> {
  claim every name, ledger in register.ledgers {
    every instruction in ledger.instructions {
      lists(result, name, instruction) == instruction.is_overdue(today, chase_after)
    }
  }

  entries.find(register, each => each.is_overdue(today, chase_after))
}

pub fn overdue(register: Register, today: Date, chase_after: Int) -> Text {
  section(
    "Overdue, so please carry out and confirm:",
    reminders(register, entries_to_chase(register, today, chase_after)),
  )
}

pub fn pending(register: Register) -> Text {
  lines = reminders(register, entries.find(register, each => each.is_waiting()))
  if lines.is_empty() { return "No instructions are waiting.\n" }
  withdrawals(register, _ => false) + section("Waiting:", lines) + overlap_warnings(register)
}

fn late_note(instruction: Instruction) -> Text {
  date = instruction.withdrawn else return ""
  match instruction.action {
    :preserve => ", withdrawn {date}"
    :release => ", withdrawn {date}, so CHECK WHETHER HELD RECORDS WERE DESTROYED"
  }
}

pub fn confirmations(register: Register, numbers: Set<Int>) -> Text {
  section("Confirmed:", entries
    .find(register, each => numbers.has(each.number))
    .map(entry => { as_issued(entry) + late_note(entry.instruction) }))
}

fn request_line(register: Register, number: Int) -> Text {
  request = register.requests.get(number)
  line = "R{number} {request.hold} ({request.cause.name}), requested {request.requested}"
  approval = request.approval else return line
  "{line}, approved {approval.date} by {approval.by}"
}

fn awaiting(register: Register, numbers: [Int]) -> Text {
  section("Awaiting approval:", numbers.map(number => request_line(register, number)))
}

pub fn awaiting_approval(register: Register) -> Text {
  awaiting(register, register.requests.waiting())
}

pub fn new_requests(before: Register, after: Register) -> Text {
  awaiting(after, after.requests.made_since(before.requests))
}

pub fn waiting_requests(register: Register) -> Text {
  var lines_by_number = Map.of(register.requests.waiting(), number => (number, List<Text>()))
  if lines_by_number.is_empty() { return "No requests are waiting.\n" }
  for name, store in register.inventory.stores {
    for number, days in register.requests.days_in(name) {
      edit lines = lines_by_number.get(number) else continue
      lines.push("{store.describe()}: {days.describe()}")
    }
  }

  lines_by_number.map((number, lines) => section(request_line(register, number), lines)).join("")
}

pub fn approvals(register: Register, numbers: Set<Int>) -> Text {
  section("Approved:", numbers.keys().sorted().map(number => request_line(register, number)))
}

fn history_line(store: Store, instruction: Instruction) -> Text {
  var line = "{describe(store, instruction, instruction.holds)}, issued {instruction.issued}"
  if instruction.withdrawn is some(date) { line.add(", withdrawn {date}") }
  if instruction.confirmed is some(date) { line.add(", confirmed {date}") }
  if instruction.is_waiting() { line.add(", waiting") }
  line
}

// Why each preserved day of a store is preserved, and all that was ever ordered there.
fn explanation(register: Register, edit survey: Survey, store: Store) -> Text {
  ledger = register.ledgers.get(store.name) else panic("every store has a ledger")
  preserved = if ledger.preserved.is_empty() { "nothing" } else { ledger.preserved.describe() }
  reasons = survey.covers_in(store).sorted_by(cover => cover.hold[..]).map(cover => {
    "{cover.hold} holds {cover.days.describe()}, through {cover.target.describe()}"
  })

  requested = register.requests.days_in(store.name)
    .map((number, days) => "{request_line(register, number)}: {days.describe()}")
  section(
    "{store.describe()} ({store.owners.join(", ")})",
    ["to be preserved: {preserved}"]
      + reasons
      + requested
      + ledger.instructions.map(each => history_line(store, each)),
  )
}

pub fn explain(register: Register, store: Store) -> Text {
  var survey = register.survey()
  explanation(register, edit survey, store)
}

// The same for every store that has ever had an instruction.
pub fn explain_all(register: Register) -> Text {
  var text = "", survey = register.survey()
  for name, store in register.inventory.stores {
    if not register.ledgers[name].instructions.is_empty() {
      text.add(explanation(register, edit survey, store))
    }
  }

  if text.is_empty() { "No store has ever been held.\n" } else { text }
}
