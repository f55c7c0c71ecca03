// What the records staff have been told to do with one store.
import json { Json }
import time { Date }
import ./coverage { Coverage }
import ./days { Days }
import ./holds { HoldName }

pub type Action = preserve | release

pub data Instruction {
  number: Int,
  action: Action,
  days: Days,
  holds: List<HoldName>,  // those that covered or kept any of its days when it was issued
  issued: Date,
  confirmed: Date? = none,
  withdrawn: Date? = none,
  asked_earlier: Date? = none,  // when a preserve that it replaced was first asked, if earlier
}

pub fn Instruction.is_waiting(self) -> Bool { @confirmed is none and @withdrawn is none }

pub fn Instruction.first_asked(self) -> Date { @asked_earlier else @issued }

// One that's dated in the future is chased too, or a mistyped year would silence it.
pub fn Instruction.is_overdue(self, today: Date, chase_after: Int) -> Bool {
  claim result
    == (@confirmed is none
      and @withdrawn is none
      and (today.day_number() >= @first_asked().day_number() + chase_after
        or today.day_number() < @issued.day_number()))

  @is_waiting() and (time.days_between(@first_asked(), today) >= chase_after or today < @issued)
}

// Carrying this out would release a held day, or preserve a free one.
spec fn Instruction.is_wrong_on(self, held: Days, day: Int) -> Bool {
  @days.has(day) and held.has(day) == (@action is :release)
}

fn Instruction.wrong_days(self, held: Days) -> Days {
  claim every day: Int { result.has(day) == @is_wrong_on(held, day) }

  match @action {
    :preserve => @days.without(held)
    :release => @days.intersection(held)
  }
}

fn Instruction.is_overtaken(self, held: Days) -> Bool {
  claim result == (@is_waiting() and any day: Int { @is_wrong_on(held, day) })

  @is_waiting() and not @wrong_days(held).is_empty()
}

pub spec fn orders(instructions: [Instruction], action: Action, day: Int) -> Bool {
  any instruction in instructions {
    instruction.is_waiting() and instruction.action == action and instruction.days.has(day)
  }
}

pub type Ledger {
  pub readonly preserved: Days = Days.empty(),  // once the waiting instructions are carried out
  pub readonly instructions: List<Instruction> = [],
  pub readonly disturbed: Days = Days.empty(),  // by a withdrawn instruction, since the last settle
}

pub Ledger is Json

pub fn Ledger.new() -> Ledger { Ledger {} }

// No waiting instruction goes against `preserved`, so staff can carry them out in any order.
pub spec fn Ledger.is_consistent(self) -> Bool {
  every instruction in @instructions {
    every day: Int {
      not (instruction.is_waiting() and instruction.is_wrong_on(@preserved, day))
    }
  }
}

pub fn Ledger.agrees_with(self, held: Days) -> Bool {
  claim result == (@preserved == held and @is_consistent())

  @preserved == held and not @instructions.any(instruction => instruction.is_overtaken(held))
}

pub spec fn Instruction.is_fresh(self, coverage: Coverage, today: Date) -> Bool {
  @is_waiting()
    and @issued == today
    and not @days.is_empty()
    and every hold: HoldName { @holds.has(hold) == coverage.has_hold_on(hold, @days) }
}

// The withdrawn releases that would undo a waiting preserve. Staff may have missed the withdrawal,
// and can only be known to have seen it once they confirm a preserve that was shown with it.
pub fn Ledger.releases_to_recall(self) -> List<Int> {
  preserves = @instructions.filter(each => each.is_waiting() and each.action is :preserve)
  @instructions
    .filter(each => each.action is :release and each.withdrawn is not none)
    .filter(each => each.confirmed is none)
    .filter(each => preserves.any(preserve => not preserve.days.intersection(each.days).is_empty()))
    .map(each => each.number)
}

// Returns an instruction for these days, or nothing if there are none.
fn issue(
  action: Action,
  days: Days,
  coverage: Coverage,
  today: Date,
  first_asked: Date,
  edit last_number: Int,
) -> List<Instruction> {
  claim result.size <= 1 and last_number == old last_number + result.size
  claim every instruction in result {
    instruction.is_fresh(coverage, today)
      and instruction.number == last_number
      and instruction.action == action
      and instruction.days == days
      and instruction.first_asked() == first_asked
  }

  claim every any_action: Action, day: Int {
    orders(result, any_action, day) == (any_action == action and days.has(day))
  }

  if days.is_empty() { return [] }
  last_number += 1
  holds = coverage.holds_on(days)
  asked_earlier: Date? = if first_asked == today { none } else { first_asked }
  [Instruction { number: last_number, action, days, holds, issued: today, asked_earlier }]
}

spec fn any_overtaken_on(instructions: [Instruction], held: Days, day: Int) -> Bool {
  any instruction in instructions { instruction.is_overtaken(held) and instruction.days.has(day) }
}

// Nobody can say whether staff are preserving this day, now that these days are held.
spec fn Ledger.is_in_doubt(self, held: Days, day: Int) -> Bool {
  @disturbed.has(day) or any_overtaken_on(@instructions, held, day)
}

fn Ledger.days_in_doubt(self, held: Days) -> Days {
  claim every day: Int { result.has(day) == @is_in_doubt(held, day) }

  var doubtful = copy @disturbed
  for instruction in @instructions {
    if instruction.is_overtaken(held) { doubtful = doubtful.union(instruction.days) }
  }

  doubtful
}

spec fn Instruction.asks_to_preserve(self, day: Int) -> Bool {
  @is_waiting() and @action is :preserve and @days.has(day)
}

// This is a preserve that has to be withdrawn, and it shares a day with a new preserve of `days`.
fn Instruction.is_replaced_by(self, days: Days, held: Days) -> Bool {
  claim result
    == (@is_overtaken(held) and any day: Int { @asks_to_preserve(day) and days.has(day) })

  @is_waiting()
    and @action is :preserve
    and not days.intersection(@days).is_empty()
    and @is_overtaken(held)
}

// `date` is the earliest of today and the first-asked dates of the preserves that `days` replace.
spec fn Ledger.first_asks_on(self, date: Date, days: Days, held: Days, today: Date) -> Bool {
  date.day_number() <= today.day_number()
    and (every was in @instructions {
      if was.is_replaced_by(days, held) { date.day_number() <= was.first_asked().day_number() }
    })
    and (date == today
      or any was in @instructions { was.is_replaced_by(days, held) and date == was.first_asked() })
}

// The date from which a new preserve of these days is chased.
fn Ledger.first_asked_for(self, days: Days, held: Days, today: Date) -> Date {
  claim @first_asks_on(result, days, held, today)

  var first = today
  for instruction in @instructions {
    if instruction.is_replaced_by(days, held) and instruction.first_asked() < first {
      first = instruction.first_asked()
    }
  }

  first
}

// The new releases cover exactly the days that have become free, and the new preserves those that
// are newly held. Each also takes its share of the days in doubt.
spec fn Ledger.orders_changes_since(self, earlier: Ledger) -> Bool {
  @instructions.size >= earlier.instructions.size and every day: Int {
    issued = @instructions[earlier.instructions.size..]
    was_held = earlier.preserved.has(day)
    is_in_doubt = earlier.is_in_doubt(@preserved, day)
    orders(issued, :release, day) == (not @preserved.has(day) and (was_held or is_in_doubt))
      and orders(issued, :preserve, day) == (@preserved.has(day) and (not was_held or is_in_doubt))
  }
}

// An overtaken instruction is withdrawn and otherwise kept. Any other stands as it was.
spec fn Ledger.keeps_instructions_of(self, earlier: Ledger, today: Date) -> Bool {
  @instructions.size >= earlier.instructions.size
    and every at, instruction in earlier.instructions {
      if instruction.is_overtaken(@preserved) {
        @instructions[at] == Instruction { ..instruction, withdrawn: today }
      } else {
        @instructions[at] == instruction
      }
    }
}

// This is chased whenever the other would be, on any date from the other's issue onward.
spec fn Instruction.is_chased_as_soon_as(self, other: Instruction) -> Bool {
  every date: Date, chase_after: Int {
    if date.day_number() >= other.issued.day_number() and other.is_overdue(date, chase_after) {
      @is_overdue(date, chase_after)
    }
  }
}

// A day that staff had been asked to preserve, and that's still held, is chased no later.
spec fn Ledger.delays_no_chasing(self, earlier: Ledger) -> Bool {
  every was in earlier.instructions {
    every day: Int {
      if was.asks_to_preserve(day) and @preserved.has(day) {
        any now in @instructions { now.asks_to_preserve(day) and now.is_chased_as_soon_as(was) }
      }
    }
  }
}

pub spec fn Ledger.follows(self, earlier: Ledger, today: Date) -> Bool {
  opaque
  @orders_changes_since(earlier)
    and @keeps_instructions_of(earlier, today)
    and @delays_no_chasing(earlier)
}

// The new instructions have numbers above `low`, up to and including `high`.
pub spec fn Ledger.is_numbered_between(self, earlier: Ledger, low: Int, high: Int) -> Bool {
  every at, instruction in @instructions {
    at < earlier.instructions.size or low < instruction.number <= high
  }
}

// Brings the store in line with the holds. A waiting instruction that's now wrong for any day is
// withdrawn. Nobody knows whether it was carried out, so all of its days are ordered afresh.
pub fn Ledger.settle(edit self, coverage: Coverage, today: Date, edit last_number: Int) {
  spec held = coverage.held
  spec earlier = old @instructions
  claim @preserved == held and @is_consistent() and @disturbed.is_empty()
  claim @follows(old self, today)

  // Nothing is withdrawn without being replaced: each of its days is in a new instruction.
  claim every day: Int {
    if any_overtaken_on(earlier, held, day) {
      orders(@instructions[earlier.size..], if held.has(day) { :preserve } else { :release }, day)
    }
  }

  // A new one takes the next number, and names just the holds that cover or keep any of its days.
  claim last_number == old last_number + @instructions.size - earlier.size
  claim every at, instruction in @instructions[earlier.size..] {
    instruction.number == old last_number + at + 1 and instruction.is_fresh(coverage, today)
  }

  // A release waits from its own issue, and a preserve from when it was first asked.
  claim every instruction in @instructions[earlier.size..] {
    match instruction.action {
      :release => instruction.first_asked() == today
      :preserve =>
        (old self).first_asks_on(instruction.first_asked(), instruction.days, held, today)
    }
  }

  doubtful = @days_in_doubt(coverage.held)
  to_preserve = coverage.held.without(@preserved.without(doubtful))
  to_release = @preserved.union(doubtful).without(coverage.held)
  first_asked = @first_asked_for(to_preserve, coverage.held, today)
  for edit instruction in @instructions {
    if instruction.is_overtaken(coverage.held) { instruction.withdrawn = today }
  }

  @instructions.append(
    issue(:preserve, to_preserve, coverage, today, first_asked, edit last_number)
  )
  @instructions.append(
    issue(:release, to_release, coverage, today, first_asked: today, edit last_number)
  )
  @preserved = coverage.held
  @disturbed = Days.empty()
}

fn Instruction.is_confirmed_late(self, numbers: Set<Int>) -> Bool {
  numbers.has(@number) and @confirmed is none and @withdrawn is not none
}

// Just the instructions with these numbers are confirmed, and an earlier confirmation stands.
pub spec fn Ledger.confirms(self, earlier: Ledger, numbers: Set<Int>, today: Date) -> Bool {
  @preserved == earlier.preserved
    and @instructions.size == earlier.instructions.size
    and every at, instruction in earlier.instructions {
      if numbers.has(instruction.number) {
        @instructions[at]
          == Instruction { ..instruction, confirmed: instruction.confirmed else today }
      } else {
        @instructions[at] == instruction
      }
    }
}

// Records that staff carried out the instructions with these numbers. One that was withdrawn may
// have undone its replacement, so the next `settle` orders those days afresh.
pub fn Ledger.confirm(edit self, numbers: Set<Int>, today: Date) {
  claim every day: Int {
    @disturbed.has(day)
      == ((old @disturbed).has(day) or any instruction in old @instructions {
        instruction.is_confirmed_late(numbers) and instruction.is_wrong_on(old @preserved, day)
      })
  }

  claim @confirms(old self, numbers, today)

  var undone = Days.empty()
  for at, instruction in @instructions {
    invariant every day: Int {
      undone.has(day) == any done in @instructions[..at] {
        done.is_confirmed_late(numbers) and done.is_wrong_on(@preserved, day)
      }
    }

    if instruction.is_confirmed_late(numbers) {
      undone = undone.union(instruction.wrong_days(@preserved))
    }
  }

  @disturbed = @disturbed.union(undone)
  for edit instruction in @instructions {
    if numbers.has(instruction.number) { instruction.confirmed = instruction.confirmed else today }
  }
}
