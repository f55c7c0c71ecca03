// Requests for a lawyer's approval. Until it's approved, each keeps the days that a hold has lost.
import json { Json }
import time { Date }
import ./days { Days, add_days_under, has_day_under }
import ./holds { DaysByHold, HoldName, StoreName }

// A hold's requests of one run are numbered in this order.
pub type Cause = moves | lifted | closed | dropped

pub data Approval { date: Date, by: Text }

pub data Request { hold: HoldName, cause: Cause, requested: Date, approval: Approval? = none }

pub type Refusal = unknown(number: Int) | lapsed(number: Int)

pub type Requests {
  pub readonly are_required: Bool,
  all: List<Request>,                    // from R1 on, including those that have lapsed
  days: Map<StoreName, Map<Int, Days>>,  // in each store, by the request's number
}
  claim every _, by_number in @days {
    every number, days in by_number { 1 <= number <= @all.size and not days.is_empty() }
  }

pub Requests is Json

pub fn Requests.new() -> Requests { Requests { are_required: false, all: [], days: Map() } }

pub spec fn Requests.numbered(self, number: Int) -> Request? {
  if 1 <= number <= @all.size { @all[number - 1] } else { none }
}

// The request with this number has this day of this store, whether or not it's been approved.
pub spec fn Requests.has_day(self, number: Int, store: Str, day: Int) -> Bool {
  @days.get(store) is some(by_number) and by_number.get(number) is some(days) and days.has(day)
}

pub spec fn Requests.is_waiting_for(self, number: Int, hold: Str) -> Bool {
  @numbered(number) is some(request) and request.hold == hold and request.approval is none
}

pub spec fn Requests.keeps(self, hold: Str, store: Str, day: Int) -> Bool {
  any number: Int {
    @has_day(number, store, day) and @is_waiting_for(number, hold)
  }
}

pub spec fn Requests.is_approved(self, number: Int) -> Bool {
  @numbered(number) is some(request) and request.approval is not none
}

// The request was made, and hasn't lapsed.
pub spec fn Requests.has_any_day(self, number: Int) -> Bool {
  any store: StoreName, day: Int { @has_day(number, store, day) }
}

pub fn Requests.turn_on(edit self) { @are_required = true }

pub fn Requests.get(self, number: Int) -> read Request { @all[number - 1] }

// The numbers of the requests that have been made since `earlier`, in order.
pub fn Requests.made_since(self, earlier: Requests) -> List<Int> {
  List.filled_by(@all.size - earlier.all.size, at => earlier.all.size + at + 1)
}

// Requests have only been added, and the earlier ones are as they were.
pub spec fn Requests.only_adds_to(self, earlier: Requests) -> Bool {
  @are_required == earlier.are_required and @all.size >= earlier.all.size and every number: Int {
    if earlier.numbered(number) is some(was) {
      @numbered(number) == was and every store: StoreName, day: Int {
        @has_day(number, store, day) == earlier.has_day(number, store, day)
      }
    }
  }
}

// This request has been made since `earlier`, and has this day of the store.
pub spec fn Requests.has_new(
  self,
  earlier: Requests,
  request: Request,
  store: Str,
  day: Int,
) -> Bool {
  any number: Int {
    number > earlier.all.size and @numbered(number) == request and @has_day(number, store, day)
  }
}

// Makes the next request. This is the only way that any request gets a day.
pub fn Requests.open(edit self, hold: Str, cause: Cause, today: Date, lost: Map<StoreName, Days>) {
  claim @are_required == old @are_required
  claim @all == old @all + [Request { hold, cause, requested: today }]
  claim every number: Int, store: StoreName, day: Int {
    @has_day(number, store, day)
      == if number == @all.size {
        has_day_under(lost, store, day)
      } else {
        (old self).has_day(number, store, day)
      }
  }

  claim every earlier: Requests, request: Request, store: StoreName, day: Int {
    if earlier.all.size <= old @all.size {
      @has_new(earlier, request, store, day)
        == ((old self).has_new(earlier, request, store, day)
          or (request == Request { hold, cause, requested: today }
            and has_day_under(lost, store, day)))
    }
  }

  @all.push(Request { hold, cause, requested: today })
  for store, days in lost {
    invariant every number: Int, any_store: StoreName, day: Int {
      @has_day(number, any_store, day)
        == if number == @all.size {
          not _rest.has(any_store) and has_day_under(lost, any_store, day)
        } else {
          (old self).has_day(number, any_store, day)
        }
    }

    if not days.is_empty() { @days.get_or_insert(store, Map())[@all.size] = days }
  }
}

// The days that each waiting or approved request has in this store, in the order of their numbers.
pub fn Requests.days_in(self, store: Str) -> Map<Int, Days> { @days.get(store) else Map() }

// What the waiting requests keep in this store.
pub fn Requests.kept_in(self, store: Str) -> DaysByHold {
  claim every hold: HoldName, day: Int {
    has_day_under(result, hold, day) == @keeps(hold, store, day)
  }

  var kept: DaysByHold = Map()
  by_number = @days.get(store) else return kept
  for number, days in by_number {
    invariant every hold: HoldName, day: Int {
      has_day_under(kept, hold, day) == any done: Int {
        not _rest.has(done) and @has_day(done, store, day) and @is_waiting_for(done, hold)
      }
    }

    request = @get(number)
    if request.approval is none { add_days_under(edit kept, request.hold, days) }
  }

  kept
}

spec fn Requests.is_covered_again(self, number: Int, covered: DaysByHold, day: Int) -> Bool {
  @numbered(number) is some(request)
    and request.approval is none
    and has_day_under(covered, request.hold, day)
}

// Takes the days that each hold now covers in this store out of that hold's waiting requests.
pub fn Requests.take_out_covered(edit self, store: Str, covered: DaysByHold) {
  claim identical(self, Requests { ..old self, days: @days })
  claim every number: Int, any_store: StoreName, day: Int {
    @has_day(number, any_store, day)
      == ((old self).has_day(number, any_store, day)
        and not (any_store == store and (old self).is_covered_again(number, covered, day)))
  }

  by_number = @days.get(store) else return
  var remaining = Map<Int, Days>()
  for number, days in by_number {
    invariant every done: Int, day: Int {
      (remaining.get(done) is some(its_days) and its_days.has(day))
        == (not _rest.has(done)
          and @has_day(done, store, day)
          and not @is_covered_again(done, covered, day))
    }

    request = @get(number)
    left = if request.approval is none and covered.get(request.hold) is some(again) {
      days.without(again)
    } else {
      days
    }

    if not left.is_empty() { remaining[number] = left }
  }

  @days[store] = remaining
}

// The numbers of the requests that haven't lapsed.
fn Requests.with_days(self) -> Set<Int> {
  claim every number: Int { result.has(number) == @has_any_day(number) }

  var numbers = Set<Int>()
  for _, by_number in @days {
    invariant every number: Int {
      numbers.has(number) == any store, done in @days { not _rest.has(store) and done.has(number) }
    }

    numbers.extend(by_number.keys())
  }

  prove every store, by_number in @days {
    every number, days in by_number {
      days.spans.size > 0 and @has_day(number, store, days.spans[0].first)
    }
  }

  numbers
}

// The numbers of the requests that await approval, in order.
pub fn Requests.waiting(self) -> List<Int> {
  claim every number: Int {
    result.has(number) == (@has_any_day(number) and not @is_approved(number))
  }

  @with_days().keys().filter(number => @get(number).approval is none).sorted()
}

// Just the requests with these numbers have been approved, and nothing else has changed.
pub spec fn Requests.approves_just(
  self,
  earlier: Requests,
  numbers: [Int],
  approval: Approval,
) -> Bool {
  @are_required == earlier.are_required
    and identical(@days, earlier.days)
    and @all.size == earlier.all.size
    and every at, was in earlier.all {
      if numbers.has(at + 1) and was.approval is none {
        @all[at] == Request { ..was, approval }
      } else {
        @all[at] == was
      }
    }
}

// Ends the keeping of these requests' days. An earlier approval stands.
pub fn Requests.approve(edit self, numbers: [Int], approval: Approval) {
  claim fails == any number in numbers { not (old self).has_any_day(number) }
  claim if succeeds { @approves_just(old self, numbers, approval) }

  // Every other request keeps what it kept.
  claim every number: Int, hold: HoldName, store: StoreName, day: Int {
    if (old self).has_day(number, store, day)
        and (old self).is_waiting_for(number, hold)
        and not numbers.has(number) {
      @keeps(hold, store, day)
    }
  }

  with_days = @with_days()
  if numbers.first_where(number => not with_days.has(number)) is some(number) {
    fail if 1 <= number <= @all.size { Refusal.lapsed(number) } else { Refusal.unknown(number) }
  }

  for number in numbers {
    edit request = @all[number - 1]
    request.approval = request.approval else approval
  }
}
