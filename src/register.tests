// Plays random histories against a model that works a day at a time. The model's records staff are
// slow and disorderly: they act in any order, even on withdrawn instructions, and confirm later.
import random
import ./days { Day, Days }
import ./ledger { Instruction }

const today = Date { year: 2027, month: 1, day: 8 }
const people: List<Text> = ["ann", "bob"]
const teams: List<Text> = ["sales", "legal"]
const hold_names: List<Text> = ["acme", "beta"]
const mailboxes: List<Text> = ["m1", "m2"]
const folders: List<Text> = ["f1", "f2"]
const day_count = 8

type Model {
  moves: List<(Text, Move)> = [],
  named: Set<(Text, Target, Int)> = Set(),  // hold, target and day
  closed: Set<Text> = Set(),
  owners: Set<(Text, Text)> = Set(),  // store and owner
  locked: Set<(Text, Int)> = Set(),   // the days of stores that staff really are preserving
  carried_out: Set<Int> = Set(),
}

// Walks through the calendar. A leave takes effect that night, unless they joined that same day.
fn Model.is_member(self, person: Text, team: Text, day: Day) -> Bool {
  var is_in = false
  for date in 0..=day {
    has_joined = @moves.has((person, Move { day: date, change: :join(team) }))
    if has_joined { is_in = true }
    has_left = @moves.has((person, Move { day: date, change: :leave(team) }))
      or @moves.has((person, Move { day: date, change: :exit }))
    if has_left and not has_joined and date < day { is_in = false }
  }

  is_in
}

fn Model.covers(self, hold: Text, store: Text, day: Day) -> Bool {
  var targets: List<Target> = [:store(store)]
  for person in people {
    for team in teams {
      is_member = @is_member(person, team, day)
      if @owners.has((store, person)) { targets.push(:person(person)) }
      if @owners.has((store, team)) { targets.push(:team(team)) }
      if is_member and @owners.has((store, person)) { targets.push(:team(team)) }
      if is_member and @owners.has((store, team)) { targets.push(:person(person)) }
    }
  }

  not @closed.has(hold) and targets.any(target => @named.has((hold, target, Int(day))))
}

fn Model.held(self) -> Set<(Text, Int)> {
  var held = Set<(Text, Int)>()
  for (store, _) in @owners {
    for day in 0..day_count {
      if hold_names.any(hold => @covers(hold, store, day)) { _ = held.add((store, Int(day))) }
    }
  }

  held
}

fn days_listed(days: Days) -> List<Day> {
  var listed = List<Day>()
  for span in days.spans {
    for day in span.first..=span.last { listed.push(day) }
  }

  listed
}

fn Model.carry_out(edit self, store: Text, instruction: Instruction) {
  if not @carried_out.add(instruction.number) { return }
  for day in days_listed(instruction.days) {
    match instruction.action {
      :preserve => _ = @locked.add((store, Int(day)))
      :release => _ = @locked.swap_remove((store, Int(day)))
    }
  }
}

fn all_instructions(register: Register) -> List<(Text, Instruction)> {
  var all = List<(Text, Instruction)>()
  for store, ledger in register.ledgers {
    for instruction in ledger.instructions { all.push((store, instruction)) }
  }

  all
}

fn pick(edit rng: random.Rng, names: [Text]) -> Text { names[rng.below(names.size)] }

fn change_something(edit rng: random.Rng, edit register: Register, edit model: Model) {
  hold = pick(edit rng, hold_names)
  person = pick(edit rng, people)
  team = pick(edit rng, teams)
  first = Day(rng.below(day_count))
  last = Day(first + rng.below(day_count - first))
  target: Target = match rng.below(5) {
    0 | 1 => :person(person)
    2 | 3 => :team(team)
    else => :store(pick(edit rng, mailboxes + folders))
  }

  match rng.below(12) {
    0..=2 => {
      register.holds.place(hold, target, Days.between(first, last))
      _ = model.closed.swap_remove(hold)
      for day in first..=last { _ = model.named.add((hold, target, Int(day))) }
    }
    3 | 4 => {
      register.holds.lift(hold, target, Days.between(first, last)) catch _ {}
      for day in first..=last { _ = model.named.swap_remove((hold, target, Int(day))) }
    }
    5 => {
      register.holds.close(hold) catch _ {}
      _ = model.closed.add(hold)
    }
    6..=9 => {
      changes: List<staff.Change> = [:join(team), :join(team), :leave(team), :exit]
      move = Move { day: first, change: changes[rng.below(4)] }
      register.record_move(person, move)
      model.moves.push((person, move))
    }
    10 => {
      store = pick(edit rng, mailboxes)
      register.add_store(store, :mailbox, person)
      _ = model.owners.add((store, person))
    }
    else => {
      store = pick(edit rng, folders)
      register.add_store(store, :folder, team)
      _ = model.owners.add((store, team))
    }
  }
}

fn finish_waiting_work(edit register: Register, edit model: Model) {
  for (store, instruction) in all_instructions(register) {
    if instruction.is_waiting() { model.carry_out(store, instruction) }
  }

  register.confirm(model.carried_out.keys(), today)
  register.settle(today)
}

test "with prompt staff, each run orders exactly the days that changed, and names their holds" (
  seed: u64,
) {
  var rng = random.new(seed), register = Register.new(), model = Model {}
  for _ in 0..15 {
    for _ in 0..3 { change_something(edit rng, edit register, edit model) }
    register.settle(today)

    var preserves = Set<(Text, Int)>(), releases = Set<(Text, Int)>()
    for (store, instruction) in all_instructions(register) {
      if not instruction.is_waiting() { continue }
      listed = days_listed(instruction.days)
      expect instruction.holds
        == hold_names.filter(hold => listed.any(day => model.covers(hold, store, day)))
      edit ordered = if instruction.action is :preserve { preserves } else { releases }
      for day in listed { expect ordered.add((store, Int(day))) }
    }

    held = model.held()
    expect preserves == held.difference(model.locked)
    expect releases == model.locked.difference(held)
    finish_waiting_work(edit register, edit model)
  }
}

test "with disorderly staff, just the held days end up preserved" (seed: u64) {
  var rng = random.new(seed), register = Register.new(), model = Model {}
  for _ in 0..15 {
    for _ in 0..3 { change_something(edit rng, edit register, edit model) }
    register.confirm(model.carried_out.keys().filter(_ => rng.below(3) == 0), today)
    register.settle(today)

    held = model.held()
    var all = all_instructions(register)
    rng.shuffle(edit all)
    for (store, instruction) in all {
      if instruction.is_waiting() and instruction.action is :release {
        expect not days_listed(instruction.days).any(day => held.has((store, Int(day))))
      }

      if rng.below(4) == 0 { model.carry_out(store, instruction) }
    }
  }

  // The first round's confirmations may show that something has to be put right.
  for _ in 0..2 { finish_waiting_work(edit register, edit model) }
  expect model.locked == model.held()

  all = all_instructions(register)
  expect not all.any(((_, instruction)) => instruction.is_waiting())
  expect all.map(((_, instruction)) => instruction.number).sorted()
    == List.filled_by(all.size, at => at + 1)
}

test "an instruction that was never issued can't be confirmed" {
  var register = Register.new()
  expect register.confirm([1], today) fails UnknownInstruction { number: 1 }
  expect register.confirm([0], today) fails UnknownInstruction { number: 0 }
}
