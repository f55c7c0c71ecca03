// Finds the days that a run or an owner's drop has taken out of each hold, and why, and keeps them
// in new requests.
import time { Date }
import ./coverage { Survey, covers }
import ./days { Days, add_days_under, has_day_under }
import ./holds { DaysByHold, HoldName, Holds, StoreName, Target }
import ./register { Register }
import ./requests { Cause, Request, Requests }

spec fn run_cause(is_open: Bool, is_covered_with_no_holds_file: Bool) -> Cause {
  if not is_open { :closed } else if is_covered_with_no_holds_file { :lifted } else { :moves }
}

// The hold covered this day of the store before the run, and for this cause doesn't after it.
spec fn is_lost(
  before: Register,
  after: Register,
  hold: HoldName,
  cause: Cause,
  name: Str,
  day: Int,
) -> Bool {
  with_no_holds_file = after.inventory.stores.get(name) is some(store)
    and any target: Target { covers(before.holds, after.staff, store, hold, target, day) }
  before.is_covered(hold, name, day)
    and not after.is_covered(hold, name, day)
    and cause == run_cause(after.holds.is_open(hold), with_no_holds_file)
}

// The days of one store that each hold covered and no longer does. A run and a drop both keep
// these.
fn lost_days(covered_before: DaysByHold, covered: DaysByHold) -> DaysByHold {
  claim every hold: HoldName, day: Int {
    has_day_under(result, hold, day)
      == (has_day_under(covered_before, hold, day) and not has_day_under(covered, hold, day))
  }

  var lost: DaysByHold = Map()
  for hold, days in covered_before {
    invariant every done: HoldName, day: Int {
      has_day_under(lost, done, day)
        == (not _rest.has(done)
          and has_day_under(covered_before, done, day)
          and not has_day_under(covered, done, day))
    }

    rest = days.without(covered.get(hold) else Days.empty())
    if not rest.is_empty() { lost[hold] = rest }
  }

  lost
}

// Each entry becomes one request.
type Losses { days: Map<(HoldName, Cause), Map<StoreName, Days>> = Map() }

spec fn Losses.has(self, hold: HoldName, cause: Cause, store: Str, day: Int) -> Bool {
  @days.get((hold, cause)) is some(by_store) and has_day_under(by_store, store, day)
}

fn Losses.add(edit self, hold: HoldName, cause: Cause, store: Str, days: Days) {
  claim every any_hold: HoldName, any_cause: Cause, any_store: StoreName, day: Int {
    @has(any_hold, any_cause, any_store, day)
      == ((old self).has(any_hold, any_cause, any_store, day)
        or (any_hold == hold and any_cause == cause and any_store == store and days.has(day)))
  }

  if days.is_empty() { return }
  add_days_under(edit @days.get_or_insert((hold, cause), Map()), store, days)
}

// Adds the days of a store that a run has lost, each under its cause. `holds` is as the run leaves
// them, and `with_no_holds_file` is what its other files alone would have left covered.
fn Losses.add_by_cause(
  edit self,
  store: Str,
  lost: DaysByHold,
  holds: Holds,
  with_no_holds_file: DaysByHold,
) {
  claim every hold: HoldName, cause: Cause, name: StoreName, day: Int {
    @has(hold, cause, name, day)
      == ((old self).has(hold, cause, name, day)
        or (name == store
          and has_day_under(lost, hold, day)
          and cause
            == run_cause(holds.is_open(hold), has_day_under(with_no_holds_file, hold, day))))
  }

  for hold, days in lost {
    invariant every done: HoldName, cause: Cause, name: StoreName, day: Int {
      @has(done, cause, name, day)
        == ((old self).has(done, cause, name, day)
          or (name == store
            and not _rest.has(done)
            and has_day_under(lost, done, day)
            and cause
              == run_cause(holds.is_open(done), has_day_under(with_no_holds_file, done, day))))
    }

    if holds.is_open(hold) {
      by_moves = days.without(with_no_holds_file.get(hold) else Days.empty())
      @add(hold, :moves, store, by_moves)
      @add(hold, :lifted, store, days.without(by_moves))
    } else {
      @add(hold, :closed, store, days)
    }
  }
}

fn open_requests(edit requests: Requests, losses: Losses, today: Date) {
  claim requests.only_adds_to(old requests)
  claim every request: Request, store: StoreName, day: Int {
    requests.has_new(old requests, request, store, day)
      == (request.requested == today
        and request.approval is none
        and losses.has(request.hold, request.cause, store, day))
  }

  claim every hold: HoldName, cause: Cause, store: StoreName, day: Int {
    if losses.has(hold, cause, store, day) { requests.keeps(hold, store, day) }
  } by {
    prove requests.has_new(old requests, Request { hold, cause, requested: today }, store, day)
  }

  in_order = losses.days.keys().sorted_by(((hold, cause)) => (hold[..], Int(cause)))
  prove every key: (HoldName, Cause) { in_order.has(key) == losses.days.has(key) }
  for at, (hold, cause) in in_order {
    invariant every request: Request, store: StoreName, day: Int {
      requests.has_new(old requests, request, store, day)
        == (request.requested == today
          and request.approval is none
          and in_order[..at].has((request.hold, request.cause))
          and losses.has(request.hold, request.cause, store, day))
    }

    requests.open(hold, cause, today, losses.days[(hold, cause)])
  }
}

// The earlier requests are as they were, but a waiting one has lost the days that its hold covers.
spec fn only_takes_out_covered_days(register: Register, earlier: Requests) -> Bool {
  every number: Int {
    if earlier.numbered(number) is some(was) {
      register.requests.numbered(number) == was and every store: StoreName, day: Int {
        register.requests.has_day(number, store, day)
          == (earlier.has_day(number, store, day)
            and not (was.approval is none and register.is_covered(was.hold, store, day)))
      }
    }
  }
}

// The new requests are waiting, and have just the days that were lost, by hold and cause.
spec fn requests_just_lost_days(after: Register, before: Register, today: Date) -> Bool {
  every request: Request, store: StoreName, day: Int {
    after.requests.has_new(before.requests, request, store, day)
      == (request.requested == today
        and request.approval is none
        and is_lost(before, after, request.hold, request.cause, store, day))
  }
}

pub spec fn requests_follow(after: Register, before: Register, today: Date) -> Bool {
  if before.requests.are_required {
    after.requests.are_required
      and only_takes_out_covered_days(after, before.requests)
      and requests_just_lost_days(after, before, today)
  } else {
    identical(after.requests, before.requests)
  }
}

// `register` has taken in all of a run's files, and `before` is how that run found it.
pub fn update_requests(edit register: Register, before: Register, today: Date) {
  proved require identical(register.requests, before.requests)
  proved require register.inventory.remembers(before.inventory)
  claim register.frees_only_by_approval(before)
  claim requests_follow(register, before, today)

  if not register.requests.are_required { return }

  var losses = Losses {}, survey = Survey.new(register.holds, register.staff)
  var before_moves = before.survey(), after_moves = Survey.new(before.holds, register.staff)
  for name, store in register.inventory.stores {
    invariant register.requests.are_required
    invariant every number: Int {
      register.requests.numbered(number) == before.requests.numbered(number)
    }

    invariant every hold: HoldName, cause: Cause, done: StoreName, day: Int {
      losses.has(hold, cause, done, day)
        == (not _rest.has(done) and is_lost(before, old register, hold, cause, done, day))
    }

    invariant every number: Int, done: StoreName, day: Int {
      register.requests.has_day(number, done, day)
        == (before.requests.has_day(number, done, day)
          and not (not _rest.has(done)
            and before.requests.numbered(number) is some(was)
            and was.approval is none
            and (old register).is_covered(was.hold, done, day)))
    }

    covered = survey.days_by_hold(store)
    register.requests.take_out_covered(name, covered)
    was = before.inventory.stores.get(name) else continue
    lost = lost_days(before_moves.days_by_hold(was), covered)
    losses.add_by_cause(name, lost, register.holds, after_moves.days_by_hold(store))
  }

  open_requests(edit register.requests, losses, today)
}

// Once approval is required, the new requests are waiting, and have just the days of this store
// that each hold has lost. The earlier ones are as they were.
pub spec fn requests_follow_drop(
  after: Register,
  before: Register,
  name: Str,
  today: Date,
) -> Bool {
  if before.requests.are_required {
    after.requests.only_adds_to(before.requests)
      and every request: Request, store: StoreName, day: Int {
        after.requests.has_new(before.requests, request, store, day)
          == (request == Request { hold: request.hold, cause: :dropped, requested: today }
            and store == name
            and before.is_covered(request.hold, name, day)
            and not after.is_covered(request.hold, name, day))
      }
  } else {
    identical(after.requests, before.requests)
  }
}

// `register` is `before` with an owner dropped from this store.
pub fn keep_days_lost_by_drop(edit register: Register, before: Register, name: Str, today: Date) {
  proved require identical(register.holds, before.holds) and identical(register.staff, before.staff)
  proved require identical(register.requests, before.requests)
  proved require any owner: Text { register.inventory.drops_just(before.inventory, name, owner) }
  claim register.frees_only_by_approval(before)
  claim requests_follow_drop(register, before, name, today)
  claim register.holds_the_same_outside(before, name)

  if not register.requests.are_required { return }

  var losses = Losses {}, survey = before.survey()
  covered = survey.days_by_hold(register.inventory.stores[name])
  lost = lost_days(survey.days_by_hold(before.inventory.stores[name]), covered)
  for hold, days in lost {
    invariant every done: HoldName, cause: Cause, store: StoreName, day: Int {
      losses.has(done, cause, store, day)
        == (cause is :dropped
          and store == name
          and not _rest.has(done)
          and has_day_under(lost, done, day))
    }

    losses.add(hold, :dropped, name, days)
  }

  open_requests(edit register.requests, losses, today)
}
