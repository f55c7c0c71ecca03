// What's printed for the records staff and the lawyers.
import time { Date }
import ./coverage { Survey }
import ./days { Days }
import ./holds { StoreName }
import ./intake { Given }
import ./inventory { Store }
import ./ledger { Instruction }
import ./overlaps { Folders, overlap }
import ./register { Register }
import ./warnings

type Entry { store: read Store, instruction: read Instruction }

spec fn lists(found: [Entry], store: Str, instruction: Instruction) -> Bool {
  any entry in found {
    entry.store.name == store and entry.instruction == instruction
  }
}

// The instructions of every store that pass the test, in the order that they were issued.
fn entries(register: Register, is_wanted: fn(Instruction) -> Bool) -> List<Entry> {
  claim every name, ledger in register.ledgers {
    every instruction in ledger.instructions {
      lists(result, name, instruction) == is_wanted(instruction)
    }
  }

  var found = List<Entry>()
  for name, ledger in register.ledgers {
    store = register.inventory.stores.get(name) else panic("every ledger has a store")
    spec earlier = found
    for at, instruction in ledger.instructions {
      // Without these three, the proof is slow and sometimes isn't found.
      invariant every entry in found { is_wanted(entry.instruction) }
      invariant every any_store: StoreName, each: Instruction {
        if lists(earlier, any_store, each) { lists(found, any_store, each) }
      }

      invariant every done in ledger.instructions[..at] {
        if is_wanted(done) { lists(found, name, done) }
      }

      if is_wanted(instruction) { found.push(Entry { store, instruction }) }
    }
  }

  found.sort_by_int(entry => entry.instruction.number)
  found
}

fn describe(store: Store, instruction: Instruction, holds: [Text]) -> Text {
  reason = if holds.is_empty() { "" } else { " (for {holds.join(", ")})" }
  "#{instruction.number} {instruction.action.name} {store.describe()}: {instruction.days.describe()}{reason}"
}

fn Entry.as_issued(self) -> Text { describe(@store, @instruction, @instruction.holds) }

// A heading and its lines, or nothing if there are no lines.
fn section(heading: Str, lines: [Text]) -> Text {
  if lines.is_empty() { return "" }
  "{heading}\n" + lines.map(line => "  {line}\n").join("")
}

// The instructions that `is_news` picks from the withdrawn ones, and the releases to recall.
fn withdrawals(register: Register, is_news: fn(Instruction) -> Bool) -> Text {
  var recalled = Set<Int>()
  for _, ledger in register.ledgers { recalled.extend(ledger.releases_to_recall()) }

  withdrawn = entries(register, each => {
    each.withdrawn is not none and (is_news(each) or recalled.has(each.number))
  })

  section(
    "Withdrawn and replaced, so don't carry these out:",
    withdrawn.map(entry => entry.as_issued()),
  )
}

// What a run changed.
pub fn changes(before: Register, after: Register) -> Text {
  were_waiting =
    Set.of(entries(before, each => each.is_waiting()).map(entry => entry.instruction.number))
  issued = entries(after, each => each.number > before.last_number).map(entry => entry.as_issued())
  withdrawals(after, each => were_waiting.has(each.number))
    + if issued.is_empty() {
      "No new instructions.\n"
    } else {
      section("New instructions:", issued)
    }
}

fn held_folders(register: Register) -> Folders {
  claim every name, store in register.inventory.stores {
    if store.kind is :folder and not register.ledgers[name].preserved.is_empty() {
      result.names.has(name)
    }
  }

  var folders = Folders.new()
  for name, store in register.inventory.stores {
    if store.kind is :folder and not register.ledgers[name].preserved.is_empty() {
      folders.add(name)
    }
  }

  folders
}

fn overlap_line(number: Int, released: Str, other: Str, days: Days) -> Text {
  "#{number} releases {released}, but keep what's held in {other}: {days.describe()}"
}

fn is_folder(register: Register, name: Str) -> Bool {
  register.inventory.stores.get(name) is some(store) and store.kind is :folder
}

// If the other folder holds or keeps any of this release's days, one of the lines gives them.
spec fn warns_of(
  lines: [Text],
  register: Register,
  folder: Str,
  release: Instruction,
  other: Str,
) -> Bool {
  ledger = register.ledgers.get(other) else return true
  days = release.days.intersection(ledger.preserved)
  days.is_empty() or lines.has(overlap_line(release.number, folder, other, days))
}

fn overlaps_of(register: Register, held: Folders, folder: Str, release: Instruction) -> List<Text> {
  claim every other in held.names {
    if overlap(folder, other) { warns_of(result, register, folder, release, other) }
  }

  var lines = List<Text>()
  others = held.overlapping(folder)
  for at, other in others {
    invariant every done in others[..at] { warns_of(lines, register, folder, release, done) }

    days = release.days.intersection(register.ledgers[other].preserved)
    if not days.is_empty() {
      lines.push(overlap_line(release.number, folder, other, days))
    }
  }

  lines
}

pub fn overlap_lines(register: Register) -> List<Text> {
  claim every name, ledger in register.ledgers {
    every release in ledger.instructions {
      every other: StoreName {
        if release.is_waiting()
            and release.action is :release
            and is_folder(register, name)
            and is_folder(register, other)
            and overlap(name, other) {
          warns_of(result, register, name, release, other)
        }
      }
    }
  }

  var lines = List<Text>()
  releases = entries(register, each => each.is_waiting() and each.action is :release)
  if releases.is_empty() { return lines }
  held = held_folders(register)
  for at, release in releases {
    invariant every done in releases[..at] {
      every other in held.names {
        if is_folder(register, done.store.name) and overlap(done.store.name, other) {
          warns_of(lines, register, done.store.name, done.instruction, other)
        }
      }
    }

    if is_folder(register, release.store.name) {
      lines.append(overlaps_of(register, held, release.store.name, release.instruction))
    }
  }

  lines
}

// The end of every other command that can issue or list a release. A run has these in
// `run_warnings`.
pub fn overlap_warnings(register: Register) -> Text {
  section("Warnings:", overlap_lines(register))
}

pub fn run_warnings(before: Register, after: Register, given: Given) -> Text {
  section("Warnings:", warnings.of_run(before, after, given) + overlap_lines(after))
}

fn waiting_since(instruction: Instruction) -> Text {
  date = instruction.asked_earlier else return "issued {instruction.issued}"
  "issued {instruction.issued}, first asked {date}"
}

// A reminder names the holds that cover its days now, since the first ones may have closed.
fn reminders(register: Register, waiting: [Entry]) -> List<Text> {
  claim result.size == waiting.size

  var survey = register.survey()
  waiting.map(entry => {
    holds = survey.coverage(register.requests, entry.store).holds_on(entry.instruction.days)
    "{describe(entry.store, entry.instruction, holds)}, {waiting_since(entry.instruction)}"
  })
}

fn entries_to_chase(register: Register, today: Date, chase_after: Int) -> List<Entry> {
  claim every name, ledger in register.ledgers {
    every instruction in ledger.instructions {
      lists(result, name, instruction) == instruction.is_overdue(today, chase_after)
    }
  }

  entries(register, each => each.is_overdue(today, chase_after))
}

pub fn overdue(register: Register, today: Date, chase_after: Int) -> Text {
  section(
    "Overdue, so please carry out and confirm:",
    reminders(register, entries_to_chase(register, today, chase_after)),
  )
}

pub fn pending(register: Register) -> Text {
  lines = reminders(register, entries(register, each => each.is_waiting()))
  if lines.is_empty() { return "No instructions are waiting.\n" }
  withdrawals(register, _ => false) + section("Waiting:", lines) + overlap_warnings(register)
}

fn late_note(instruction: Instruction) -> Text {
  date = instruction.withdrawn else return ""
  match instruction.action {
    :preserve => ", withdrawn {date}"
    :release => ", withdrawn {date}, so CHECK WHETHER HELD RECORDS WERE DESTROYED"
  }
}

pub fn confirmations(register: Register, numbers: Set<Int>) -> Text {
  section("Confirmed:", entries(register, each => numbers.has(each.number))
    .map(entry => { entry.as_issued() + late_note(entry.instruction) }))
}

fn request_line(register: Register, number: Int) -> Text {
  request = register.requests.get(number)
  line = "R{number} {request.hold} ({request.cause.name}), requested {request.requested}"
  approval = request.approval else return line
  "{line}, approved {approval.date} by {approval.by}"
}

fn awaiting(register: Register, numbers: [Int]) -> Text {
  section("Awaiting approval:", numbers.map(number => request_line(register, number)))
}

pub fn awaiting_approval(register: Register) -> Text {
  awaiting(register, register.requests.waiting())
}

pub fn new_requests(before: Register, after: Register) -> Text {
  were_waiting = Set.of(before.requests.waiting())
  awaiting(after, after.requests.waiting().filter(number => not were_waiting.has(number)))
}

pub fn waiting_requests(register: Register) -> Text {
  var lines_by_number = Map.of(register.requests.waiting(), number => (number, List<Text>()))
  if lines_by_number.is_empty() { return "No requests are waiting.\n" }
  for name, store in register.inventory.stores {
    for number, days in register.requests.days_in(name) {
      edit lines = lines_by_number.get(number) else continue
      lines.push("{store.describe()}: {days.describe()}")
    }
  }

  lines_by_number.map((number, lines) => section(request_line(register, number), lines)).join("")
}

pub fn approvals(register: Register, numbers: Set<Int>) -> Text {
  section("Approved:", numbers.keys().sorted().map(number => request_line(register, number)))
}

fn history_line(store: Store, instruction: Instruction) -> Text {
  var line = "{describe(store, instruction, instruction.holds)}, issued {instruction.issued}"
  if instruction.withdrawn is some(date) { line.add(", withdrawn {date}") }
  if instruction.confirmed is some(date) { line.add(", confirmed {date}") }
  if instruction.is_waiting() { line.add(", waiting") }
  line
}

// Why each preserved day of a store is preserved, and all that was ever ordered there.
fn explanation(register: Register, edit survey: Survey, store: Store) -> Text {
  ledger = register.ledgers.get(store.name) else panic("every store has a ledger")
  preserved = if ledger.preserved.is_empty() { "nothing" } else { ledger.preserved.describe() }
  reasons = survey.covers_in(store).sorted_by(cover => cover.hold[..]).map(cover => {
    "{cover.hold} holds {cover.days.describe()}, through {cover.target.describe()}"
  })

  requested = register.requests.days_in(store.name)
    .map((number, days) => "{request_line(register, number)}: {days.describe()}")
  section(
    "{store.describe()} ({store.owners.join(", ")})",
    ["to be preserved: {preserved}"]
      + reasons
      + requested
      + ledger.instructions.map(each => history_line(store, each)),
  )
}

pub fn explain(register: Register, store: Store) -> Text {
  var survey = register.survey()
  explanation(register, edit survey, store)
}

// The same for every store that has ever had an instruction.
pub fn explain_all(register: Register) -> Text {
  var text = "", survey = register.survey()
  for name, store in register.inventory.stores {
    if not register.ledgers[name].instructions.is_empty() {
      text.add(explanation(register, edit survey, store))
    }
  }

  if text.is_empty() { "No store has ever been held.\n" } else { text }
}
