// Finds the days that a run or a drop has taken out of each hold, and why, and keeps them in new
// requests.
import time { Date }
import ./coverage { Survey, covers }
import ./days { Days, has_day_under }
import ./holds { DaysByHold, HoldName, StoreName, Target }
import ./inventory { Store }
import ./register { Register }
import ./requests { Cause, Request, Requests }

// The hold covered this day of the store before the run, and for this cause doesn't after it.
spec fn is_lost(
  before: Register,
  after: Register,
  hold: HoldName,
  cause: Cause,
  name: Str,
  day: Int,
) -> Bool {
  with_no_holds_file = after.inventory.stores.get(name) is some(store)
    and any target: Target { covers(before.holds, after.staff, store, hold, target, day) }
  before.is_covered(hold, name, day) and not after.is_covered(hold, name, day) and match cause {
    :closed => not after.holds.is_open(hold)
    :moves => after.holds.is_open(hold) and not with_no_holds_file
    :lifted => after.holds.is_open(hold) and with_no_holds_file
    :dropped => false
  }
}

// Each entry becomes one request.
type Losses { days: Map<(HoldName, Cause), Map<StoreName, Days>> = Map() }

spec fn Losses.has(self, hold: HoldName, cause: Cause, store: Str, day: Int) -> Bool {
  @days.get((hold, cause)) is some(by_store) and has_day_under(by_store, store, day)
}

fn Losses.add(edit self, hold: HoldName, cause: Cause, store: Str, days: Days) {
  claim every any_hold: HoldName, any_cause: Cause, any_store: StoreName, day: Int {
    @has(any_hold, any_cause, any_store, day)
      == ((old self).has(any_hold, any_cause, any_store, day)
        or (any_hold == hold and any_cause == cause and any_store == store and days.has(day)))
  }

  if days.is_empty() { return }
  edit lost = @days.get_or_insert((hold, cause), Map()).get_or_insert(store, Days.empty())
  lost = days.union(lost)
}

// `store` is as the run leaves it, and `covered` is what each hold then covers there. The surveys
// are of the holds before the run, with the staff before it and after it.
fn Losses.add_store(
  edit self,
  before: Register,
  after: Register,
  store: Store,
  covered: DaysByHold,
  edit before_moves: Survey,
  edit after_moves: Survey,
) {
  proved require before_moves.is_of(before.holds, before.staff)
  proved require after_moves.is_of(before.holds, after.staff)
  proved require after.inventory.stores.get(store.name) == store
  proved require every hold: HoldName, day: Int {
    has_day_under(covered, hold, day) == after.is_covered(hold, store.name, day)
  }

  claim every hold: HoldName, cause: Cause, name: StoreName, day: Int {
    @has(hold, cause, name, day)
      == ((old self).has(hold, cause, name, day)
        or (name == store.name and is_lost(before, after, hold, cause, name, day)))
  }

  was = before.inventory.stores.get(store.name) else return
  with_no_holds_file = after_moves.days_by_hold(store)
  covered_before = before_moves.days_by_hold(was)
  for hold, days in covered_before {
    invariant every done: HoldName, cause: Cause, name: StoreName, day: Int {
      @has(done, cause, name, day)
        == ((old self).has(done, cause, name, day)
          or (name == store.name
            and not _rest.has(done)
            and is_lost(before, after, done, cause, name, day)))
    }

    prove every day: Int { days.has(day) == before.is_covered(hold, store.name, day) }
    lost = days.without(covered.get(hold) else Days.empty())
    if after.holds.is_open(hold) {
      by_moves = lost.without(with_no_holds_file.get(hold) else Days.empty())
      @add(hold, :moves, store.name, by_moves)
      @add(hold, :lifted, store.name, lost.without(by_moves))
    } else {
      @add(hold, :closed, store.name, lost)
    }
  }
}

fn open_requests(edit requests: Requests, losses: Losses, today: Date) {
  claim requests.only_adds_to(old requests)
  claim every request: Request, store: StoreName, day: Int {
    requests.has_new(old requests, request, store, day)
      == (request.requested == today
        and request.approval is none
        and losses.has(request.hold, request.cause, store, day))
  }

  in_order = losses.days.keys().sorted_by(((hold, cause)) => (hold[..], Int(cause)))
  prove every key: (HoldName, Cause) { in_order.has(key) == losses.days.has(key) }
  for at, (hold, cause) in in_order {
    invariant every request: Request, store: StoreName, day: Int {
      requests.has_new(old requests, request, store, day)
        == (request.requested == today
          and request.approval is none
          and in_order[..at].has((request.hold, request.cause))
          and losses.has(request.hold, request.cause, store, day))
    }

    requests.open(hold, cause, today, losses.days[(hold, cause)])
  }
}

// The earlier requests are as they were, but a waiting one has lost the days that its hold covers.
spec fn only_drops_covered_days(register: Register, earlier: Requests) -> Bool {
  every number: Int {
    if earlier.numbered(number) is some(was) {
      register.requests.numbered(number) == was and every store: StoreName, day: Int {
        register.requests.has_day(number, store, day)
          == (earlier.has_day(number, store, day)
            and not (was.approval is none and register.is_covered(was.hold, store, day)))
      }
    }
  }
}

// The new requests are waiting, and have just the days that were lost, by hold and cause.
spec fn requests_just_lost_days(after: Register, before: Register, today: Date) -> Bool {
  every request: Request, store: StoreName, day: Int {
    after.requests.has_new(before.requests, request, store, day)
      == (request.requested == today
        and request.approval is none
        and is_lost(before, after, request.hold, request.cause, store, day))
  }
}

pub spec fn requests_follow(after: Register, before: Register, today: Date) -> Bool {
  if before.requests.are_required {
    after.requests.are_required
      and only_drops_covered_days(after, before.requests)
      and requests_just_lost_days(after, before, today)
  } else {
    identical(after.requests, before.requests)
  }
}

proof fn lost_days_are_kept(after: Register, before: Register, today: Date) {
  require requests_follow(after, before, today)
  claim after.frees_only_by_approval(before)

  if before.requests.are_required {
    prove every hold: HoldName, cause: Cause, name: StoreName, day: Int {
      if is_lost(before, after, hold, cause, name, day) { after.requests.keeps(hold, name, day) }
    } by {
      prove after.requests.has_new(
        before.requests,
        Request { hold, cause, requested: today },
        name,
        day,
      )
    }

    prove every hold: HoldName, name: StoreName, day: Int {
      if before.is_covered(hold, name, day) and not after.is_covered(hold, name, day) {
        after.requests.keeps(hold, name, day)
      }
    }
  }
}

// `register` has taken in all of a run's files, and `before` is how that run found it.
pub fn update_requests(edit register: Register, before: Register, today: Date) {
  proved require identical(register.requests, before.requests)
  proved require register.inventory.remembers(before.inventory)
  claim register.frees_only_by_approval(before)
  claim requests_follow(register, before, today)

  if not register.requests.are_required { return }

  var losses = Losses {}, survey = Survey.new(register.holds, register.staff)
  var before_moves = before.survey(), after_moves = Survey.new(before.holds, register.staff)
  for name, store in register.inventory.stores {
    invariant register.requests.are_required
    invariant every number: Int {
      register.requests.numbered(number) == before.requests.numbered(number)
    }

    invariant every hold: HoldName, cause: Cause, done: StoreName, day: Int {
      losses.has(hold, cause, done, day)
        == (not _rest.has(done) and is_lost(before, old register, hold, cause, done, day))
    }

    invariant every number: Int, done: StoreName, day: Int {
      register.requests.has_day(number, done, day)
        == (before.requests.has_day(number, done, day)
          and not (not _rest.has(done)
            and before.requests.numbered(number) is some(was)
            and was.approval is none
            and (old register).is_covered(was.hold, done, day)))
    }

    covered = survey.days_by_hold(store)
    losses.add_store(before, register, store, covered, edit before_moves, edit after_moves)
    register.requests.drop_covered(name, covered)
  }

  open_requests(edit register.requests, losses, today)
  proof lost_days_are_kept(register, before, today)
}

// Once approval is required, the new requests are waiting, and have just the days of this store
// that each hold has lost. The earlier ones are as they were.
pub spec fn requests_follow_drop(
  after: Register,
  before: Register,
  name: Str,
  today: Date,
) -> Bool {
  if before.requests.are_required {
    after.requests.only_adds_to(before.requests)
      and every request: Request, store: StoreName, day: Int {
        after.requests.has_new(before.requests, request, store, day)
          == (request == Request { hold: request.hold, cause: :dropped, requested: today }
            and store == name
            and before.is_covered(request.hold, name, day)
            and not after.is_covered(request.hold, name, day))
      }
  } else {
    identical(after.requests, before.requests)
  }
}

proof fn dropped_days_are_kept(after: Register, before: Register, name: Str, today: Date) {
  require requests_follow_drop(after, before, name, today)
  require every hold: HoldName, other: StoreName, day: Int {
    other == name or after.is_covered(hold, other, day) == before.is_covered(hold, other, day)
  }

  claim after.frees_only_by_approval(before)

  if before.requests.are_required {
    prove every hold: HoldName, day: Int {
      if before.is_covered(hold, name, day) and not after.is_covered(hold, name, day) {
        after.requests.keeps(hold, name, day)
      }
    } by {
      prove after.requests.has_new(
        before.requests,
        Request { hold, cause: :dropped, requested: today },
        name,
        day,
      )
    }
  }
}

// `register` is `before` with an owner dropped from this store.
pub fn keep_dropped_days(edit register: Register, before: Register, name: Str, today: Date) {
  proved require identical(register.holds, before.holds) and identical(register.staff, before.staff)
  proved require identical(register.requests, before.requests)
  proved require any owner: Text { register.inventory.drops_just(before.inventory, name, owner) }
  claim register.frees_only_by_approval(before)
  claim requests_follow_drop(register, before, name, today)
  claim register.holds_the_same_outside(before, name)

  if not register.requests.are_required { return }

  var losses = Losses {}, survey = before.survey()
  covered = survey.days_by_hold(register.inventory.stores[name])
  covered_before = survey.days_by_hold(before.inventory.stores[name])
  for hold, days in covered_before {
    invariant every done: HoldName, cause: Cause, store: StoreName, day: Int {
      losses.has(done, cause, store, day)
        == (cause is :dropped
          and store == name
          and not _rest.has(done)
          and has_day_under(covered_before, done, day)
          and not has_day_under(covered, done, day))
    }

    losses.add(hold, :dropped, name, days.without(covered.get(hold) else Days.empty()))
  }

  open_requests(edit register.requests, losses, today)
  proof dropped_days_are_kept(register, before, name, today)
}
