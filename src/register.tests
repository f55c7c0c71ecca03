// Plays random histories against the day-by-day model. The records staff here are slow and
// disorderly: they act in any order, even on withdrawn instructions, and confirm later.
import random
import ./days { Day, Days }
import ./keeping
import ./ledger { Instruction }
import ./model { Model, draw_step, hold_names }
import ./requests { Approval }

const today = Date { year: 2027, month: 1, day: 8 }

type Archive {
  locked: Set<(Text, Int)> = Set(),  // the days of stores that staff really are preserving
  carried_out: Set<Int> = Set(),
}

fn days_listed(days: Days) -> List<Day> {
  var listed = List<Day>()
  for span in days.spans {
    for day in span.first..=span.last { listed.push(day) }
  }

  listed
}

fn Archive.carry_out(edit self, store: Text, instruction: Instruction) {
  if not @carried_out.add(instruction.number) { return }
  for day in days_listed(instruction.days) {
    match instruction.action {
      :preserve => _ = @locked.add((store, Int(day)))
      :release => _ = @locked.swap_remove((store, Int(day)))
    }
  }
}

fn all_instructions(register: Register) -> List<(Text, Instruction)> {
  var all = List<(Text, Instruction)>()
  for store, ledger in register.ledgers {
    for instruction in ledger.instructions { all.push((store, instruction)) }
  }

  all
}

fn change_something(edit rng: random.Rng, edit register: Register, edit model: Model) {
  step = draw_step(edit rng)
  model.apply(step)
  match step {
    :place(hold, target, first, last) =>
      register.holds.place(hold, target, Days.between(first, last))
    :lift(hold, target, first, last) => {
      register.holds.lift(hold, target, Days.between(first, last)) catch _ {}
    }
    :close(hold) => register.holds.close(hold) catch _ {}
    :move(person, move) => register.record_move(person, move)
    :list(store, kind, owner) => register.add_store(store, kind, owner)
  }
}

fn sometimes_drop_an_owner(edit rng: random.Rng, edit register: Register, edit model: Model) {
  if rng.below(3) > 0 { return }
  droppable = model.droppable()
  (store, owner) = rng.choice(droppable) else return
  model.drop_owner(store, owner)
  before = copy register
  register.drop_owner(store, owner)
  keeping.keep_days_lost_by_drop(edit register, before, store, today)
}

fn finish_waiting_work(edit register: Register, edit archive: Archive) {
  for (store, instruction) in all_instructions(register) {
    if instruction.is_waiting() { archive.carry_out(store, instruction) }
  }

  register.confirm(archive.carried_out.keys(), today)
  register.settle(today)
}

test "with prompt staff, each run orders exactly the days that changed, and names their holds" (
  seed: u64,
) {
  var rng = random.new(seed), register = Register.new(), model = Model.new(), archive = Archive {}
  for _ in 0..15 {
    for _ in 0..3 { change_something(edit rng, edit register, edit model) }
    sometimes_drop_an_owner(edit rng, edit register, edit model)
    register.settle(today)

    var preserves = Set<(Text, Int)>(), releases = Set<(Text, Int)>()
    for (store, instruction) in all_instructions(register) {
      if not instruction.is_waiting() { continue }
      listed = days_listed(instruction.days)
      expect instruction.holds
        == hold_names.filter(hold => listed.any(day => model.covers(hold, store, day)))
      edit ordered = if instruction.action is :preserve { preserves } else { releases }
      for day in listed { expect ordered.add((store, Int(day))) }
    }

    held = model.held()
    expect preserves == held.difference(archive.locked)
    expect releases == archive.locked.difference(held)
    finish_waiting_work(edit register, edit archive)
  }
}

test "with disorderly staff, just the held days end up preserved" (seed: u64) {
  var rng = random.new(seed), register = Register.new(), model = Model.new(), archive = Archive {}
  for _ in 0..15 {
    for _ in 0..3 { change_something(edit rng, edit register, edit model) }
    sometimes_drop_an_owner(edit rng, edit register, edit model)
    register.confirm(archive.carried_out.keys().filter(_ => rng.below(3) == 0), today)
    register.settle(today)

    held = model.held()
    var all = all_instructions(register)
    rng.shuffle(edit all)
    for (store, instruction) in all {
      if instruction.is_waiting() and instruction.action is :release {
        expect not days_listed(instruction.days).any(day => held.has((store, Int(day))))
      }

      if rng.below(4) == 0 { archive.carry_out(store, instruction) }
    }
  }

  // The first round's confirmations may show that something has to be put right.
  for _ in 0..2 { finish_waiting_work(edit register, edit archive) }
  expect archive.locked == model.held()

  all = all_instructions(register)
  expect not all.any(((_, instruction)) => instruction.is_waiting())
  expect all.map(((_, instruction)) => instruction.number).sorted()
    == List.filled_by(all.size, at => at + 1)
}

test "staff preserve each day that a hold has covered until that hold's lawyer approves" (
  seed: u64,
) {
  var rng = random.new(seed), register = Register.new(), model = Model.new(), archive = Archive {}
  var owed = Set<(Text, Text, Int)>()  // hold, store and day
  register.requests.turn_on()
  for _ in 0..40 {
    before = copy register
    for _ in 0..3 { change_something(edit rng, edit register, edit model) }
    keeping.update_requests(edit register, before, today)
    register.settle(today)
    for (store, day) in model.held() {
      for hold in hold_names {
        if model.covers(hold, store, day) { _ = owed.add((hold, store, day)) }
      }
    }

    sometimes_drop_an_owner(edit rng, edit register, edit model)
    for number in register.requests.waiting().filter(_ => rng.below(4) == 0) {
      register.requests.approve([number], Approval { date: today, by: "lee" })
      hold = register.requests.get(number).hold
      for store, _ in register.inventory.stores {
        days = register.requests.days_in(store).get(number) else continue
        for day in days_listed(days) { expect owed.swap_remove((hold, store, Int(day))) }
      }
    }

    register.settle(today)
    finish_waiting_work(edit register, edit archive)
    expect archive.locked == Set.of(owed.map(((_, store, day)) => (store, day)))
  }
}

test "an instruction that was never issued can't be confirmed" {
  var register = Register.new()
  expect register.confirm([1], today) fails UnknownInstruction { number: 1 }
  expect register.confirm([0], today) fails UnknownInstruction { number: 0 }
}
