// Everything that the command remembers from one run to the next.
import json { Json }
import time { Date }
import ./coverage { Survey, covers, is_held }
import ./holds { HoldName, Holds, StoreName, Target }
import ./inventory { Inventory, Kind, Store, owner_kind }
import ./ledger { Ledger, orders }
import ./names { Spellings }
import ./requests { Requests }
import ./staff { Move, Staff }

pub type Register {
  pub spellings: Spellings,
  pub holds: Holds,
  pub readonly staff: Staff,
  pub readonly inventory: Inventory,
  pub readonly ledgers: Map<StoreName, Ledger>,
  pub readonly last_number: Int,  // instructions are numbered from 1, across all stores
  pub requests: Requests = Requests.new(),
}
  claim every name, _ in @ledgers { @inventory.stores.has(name) }
  claim every name, _ in @inventory.stores { @ledgers.has(name) }

pub Register is Json { is_saved = true }

pub data UnknownInstruction { number: Int }

pub fn Register.new() -> Register {
  Register {
    spellings: Spellings.new(),
    holds: Holds.new(),
    staff: Staff.new(),
    inventory: Inventory.new(),
    ledgers: Map(),
    last_number: 0,
  }
}

// Stores and owners have only been added. Each ledger is as it was, or is blank for a new store.
pub spec fn Register.only_adds_stores_to(self, earlier: Register) -> Bool {
  identical(@holds, earlier.holds)
    and identical(@staff, earlier.staff)
    and identical(@requests, earlier.requests)
    and @inventory.remembers(earlier.inventory)
    and @has_ledgers_of(earlier)
}

pub spec fn Register.has_ledgers_of(self, earlier: Register) -> Bool {
  @last_number == earlier.last_number
    and (every name, ledger in earlier.ledgers { @ledgers.get(name) == ledger })
    and every name, ledger in @ledgers { earlier.ledgers.has(name) or ledger == Ledger.new() }
}

// Moves have only been added.
pub spec fn Register.only_adds_moves_to(self, earlier: Register) -> Bool {
  identical(self, Register { ..earlier, spellings: @spellings, staff: @staff })
    and @staff.remembers(earlier.staff)
}

pub fn Register.add_store(edit self, name: Str, kind: Kind, owner: Text) {
  claim @only_adds_stores_to(old self)
  claim if succeeds { @inventory.lists(name, kind, owner) }

  @inventory.add(name, kind, owner)
  _ = @ledgers.get_or_insert(name, Ledger.new())
}

pub fn Register.drop_owner(edit self, name: Str, owner: Text) {
  claim identical(self, Register { ..old self, inventory: @inventory })
  claim succeeds == (old @inventory).can_drop(name, owner)
  claim if succeeds { @inventory.drops_just(old @inventory, name, owner) }

  @inventory.drop_owner(name, owner)
}

pub fn Register.record_move(edit self, person: Str, move: Move) {
  // Leaving never takes records of that day or earlier out of any hold, in any store.
  claim every store: Store, hold: HoldName, target: Target, day: Int {
    if day <= move.day and covers(old @holds, old @staff, store, hold, target, day) {
      covers(@holds, @staff, store, hold, target, day)
    }
  }

  claim @only_adds_moves_to(old self) and @staff.has_move(person, move)

  @staff.record(person, move)
}

pub fn Register.find_store(self, typed: Str) -> Store? {
  @inventory.stores.get(try @spellings.find(:store, typed))
}

// The first spelling of a person for a mailbox, or of a team for a folder. They may not own it.
pub fn Register.find_owner(self, store: Store, typed: Str) -> Text? {
  @spellings.find(owner_kind(store.kind), typed)
}

pub fn Register.survey(self) -> Survey { Survey.new(@holds, @staff) }

pub spec fn Register.is_covered(self, hold: Str, name: Str, day: Int) -> Bool {
  @inventory.stores.get(name) is some(store)
    and any target: Target { covers(@holds, @staff, store, hold, target, day) }
}

pub spec fn Register.is_held_for(self, hold: Str, name: Str, day: Int) -> Bool {
  @is_covered(hold, name, day) or @requests.keeps(hold, name, day)
}

// If approval was required, it still is, and a day has stopped being held for a hold only by the
// approval of that hold's request for it.
pub spec fn Register.frees_only_by_approval(self, earlier: Register) -> Bool {
  if earlier.requests.are_required {
    @requests.are_required and every hold: HoldName, name: StoreName, day: Int {
      if earlier.is_held_for(hold, name, day) and not @is_held_for(hold, name, day) {
        any number: Int {
          earlier.requests.has_day(number, name, day)
            and earlier.requests.is_waiting_for(number, hold)
            and @requests.is_approved(number)
        }
      }
    }
  } else {
    true
  }
}

// Each day that's no longer preserved was in one of these requests. No hold covered it, and no
// other request kept it.
pub spec fn Register.frees_only_days_of(self, earlier: Register, numbers: [Int]) -> Bool {
  every name, was in earlier.ledgers {
    @ledgers.get(name) is some(ledger) and every day: Int {
      if was.preserved.has(day) and not ledger.preserved.has(day) {
        (any number in numbers { earlier.requests.has_day(number, name, day) })
          and (every hold: HoldName { not earlier.is_covered(hold, name, day) })
          and every number: Int, hold: HoldName {
            if earlier.requests.has_day(number, name, day)
                and earlier.requests.is_waiting_for(number, hold) {
              numbers.has(number)
            }
          }
      }
    }
  }
}

// In every store but this one, each hold covers or keeps the same days as it did.
pub spec fn Register.holds_the_same_outside(self, earlier: Register, name: Str) -> Bool {
  every hold: HoldName, other: StoreName, day: Int {
    other == name or @is_held_for(hold, other, day) == earlier.is_held_for(hold, other, day)
  }
}

// Of the earlier instructions, these are now confirmed, and no other confirmation has changed.
pub spec fn Register.confirms_just(self, earlier: Register, numbers: [Int], today: Date) -> Bool {
  every name, was in earlier.ledgers {
    @ledgers.get(name) is some(ledger) and every at, instruction in was.instructions {
      ledger.instructions.get(at) is some(now)
        and if numbers.has(instruction.number) {
          now.confirmed == (instruction.confirmed else today)
        } else {
          now.confirmed == instruction.confirmed
        }
    }
  }
}

pub fn Register.confirm(edit self, numbers: [Int], today: Date) {
  claim fails == any number in numbers { number < 1 or number > old @last_number }
  claim identical(self, Register { ..old self, ledgers: @ledgers })
  claim if succeeds { @confirms_just(old self, numbers, today) }
  claim if succeeds {
    every name, was in old @ledgers {
      @ledgers.get(name) is some(ledger) and ledger.confirms(was, Set.of(numbers), today)
    }
  }

  if numbers.first_where(number => not (1 <= number <= @last_number)) is some(number) {
    fail UnknownInstruction { number }
  }

  confirmed = Set.of(numbers)
  for _, edit ledger in @ledgers { ledger.confirm(confirmed, today) }
}

spec fn is_in_line(
  ledger: Ledger,
  holds: Holds,
  staff: Staff,
  requests: Requests,
  store: Store,
) -> Bool {
  opaque
  every day: Int {
    held = is_held(holds, staff, requests, store, day)
    ledger.preserved.has(day) == held
      and not (held and orders(ledger.instructions, :release, day))
      and not (not held and orders(ledger.instructions, :preserve, day))
  }
}

// In every store, the preserved days are just those that holds cover or keep. No release is waiting
// for a held day, and no preserve for a free one.
pub spec fn Register.is_settled(self) -> Bool {
  every name, store in @inventory.stores {
    @ledgers.get(name) is some(ledger) and is_in_line(ledger, @holds, @staff, @requests, store)
  }
}

// Every preserved day is traceable to a hold, and none that's held for one is being released.
pub proof fn preserved_days_are_traceable(register: Register) {
  require register.is_settled()
  claim every name, ledger in register.ledgers {
    every day: Int {
      has_hold = any hold: HoldName { register.is_held_for(hold, name, day) }
      ledger.preserved.has(day) == has_hold
        and not (has_hold and orders(ledger.instructions, :release, day))
    }
  }
}

// Every register that's saved passes this, so one that doesn't has been damaged. A version that
// changes what a hold covers has to allow for those that were saved before it.
pub fn Register.is_intact(self) -> Bool {
  claim if result { @is_settled() }

  var survey = @survey(), issued = 0
  for name, store in @inventory.stores {
    invariant every done, listed in @inventory.stores {
      _rest.has(done)
        or (@ledgers.get(done) is some(its) and is_in_line(its, @holds, @staff, @requests, listed))
    }

    ledger = @ledgers.get(name) else panic("every store has a ledger")
    if not ledger.agrees_with(survey.coverage(@requests, store).held) { return false }
    issued += ledger.instructions.size
  }

  issued == @last_number
}

// No ledger is lost, and each one has had just the changes since then ordered in it.
pub spec fn Register.follows(self, earlier: Register, today: Date) -> Bool {
  (every name, _ in earlier.ledgers { @ledgers.has(name) }) and every name, ledger in @ledgers {
    was = earlier.ledgers.get(name) else Ledger.new()
    ledger.follows(was, today)
      and ledger.is_numbered_between(was, earlier.last_number, @last_number)
  }
}

// Issues the instructions that the changes since the last call have made necessary.
pub fn Register.settle(edit self, today: Date) {
  claim @is_settled()
  claim identical(self, Register { ..old self, ledgers: @ledgers, last_number: @last_number })
  claim @follows(old self, today)
  claim @confirms_just(old self, [], today)

  var survey = Survey.new(@holds, @staff)
  for name, store in @inventory.stores {
    invariant @last_number >= old @last_number
    invariant identical(self, Register { ..old self, ledgers: @ledgers, last_number: @last_number })
    invariant every done, listed in @inventory.stores {
      _rest.has(done)
        or (@ledgers.get(done) is some(now) and is_in_line(now, @holds, @staff, @requests, listed))
    }

    invariant every other, was in old @ledgers {
      @ledgers.get(other) is some(now)
        and if _rest.has(other) {
          now == was
        } else {
          now.follows(was, today) and now.is_numbered_between(was, old @last_number, @last_number)
        }
    }

    edit ledger = @ledgers.get(name) else panic("every store has a ledger")
    ledger.settle(survey.coverage(@requests, store), today, edit @last_number)
  }
}
