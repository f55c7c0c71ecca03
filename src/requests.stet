// Requests for a lawyer's approval. Until it's approved, each keeps the days that a hold has lost.
import json { Json }
import time { Date }
import ./days { Days }
import ./holds { HoldName, StoreName, Term }

// A hold's requests of one run are numbered in this order.
pub type Cause = moves | lifted | closed

pub data Approval { date: Date, by: Text }

pub data Request { hold: HoldName, cause: Cause, requested: Date, approval: Approval? = none }

pub type Refusal = unknown(number: Int) | lapsed(number: Int)

pub type Requests {
  pub readonly are_required: Bool,
  all: List<Request>,                    // from R1 on, including those that have lapsed
  days: Map<StoreName, Map<Int, Days>>,  // in each store, by the request's number
}
  claim every _, by_number in @days {
    every number, days in by_number { 1 <= number <= @all.size and not days.is_empty() }
  }

pub Requests is Json

pub fn Requests.new() -> Requests { Requests { are_required: false, all: [], days: Map() } }

// The request with this number has this day of this store, whether or not it's been approved.
pub spec fn Requests.has_day(self, number: Int, store: Str, day: Int) -> Bool {
  @days.get(store) is some(by_number) and by_number.get(number) is some(days) and days.has(day)
}

pub spec fn Requests.is_waiting_for(self, number: Int, hold: Str) -> Bool {
  @all.get(number - 1) is some(request) and request.hold == hold and request.approval is none
}

pub spec fn Requests.keeps(self, hold: Str, store: Str, day: Int) -> Bool {
  any number: Int {
    @has_day(number, store, day) and @is_waiting_for(number, hold)
  }
}

pub fn Requests.turn_on(edit self) { @are_required = true }

pub fn Requests.get(self, number: Int) -> read Request { @all[number - 1] }

// Makes the next request. This is the only way that any request gets a day.
pub fn Requests.open(edit self, hold: Str, cause: Cause, today: Date, lost: Map<StoreName, Days>) {
  @all.push(Request { hold, cause, requested: today })
  for store, days in lost {
    if not days.is_empty() { @days.get_or_insert(store, Map())[@all.size] = days }
  }
}

// The days that each waiting or approved request has in this store, in the order of their numbers.
pub fn Requests.days_in(self, store: Str) -> Map<Int, Days> { @days.get(store) else Map() }

// What the waiting requests keep in this store.
pub fn Requests.kept_in(self, store: Str) -> List<Term> {
  var kept = List<Term>()
  by_number = @days.get(store) else return kept
  for number, days in by_number {
    request = @get(number)
    if request.approval is none { kept.push(Term { hold: request.hold, days }) }
  }

  kept
}

// Takes the days that each hold now covers in this store out of that hold's waiting requests.
pub fn Requests.drop_covered(edit self, store: Str, covered: Map<HoldName, Days>) {
  by_number = @days.get(store) else return
  var remaining = Map<Int, Days>()
  for number, days in by_number {
    request = @get(number)
    left = if request.approval is none and covered.get(request.hold) is some(again) {
      days.without(again)
    } else {
      days
    }

    if not left.is_empty() { remaining[number] = left }
  }

  @days[store] = remaining
}

// The numbers of the requests that haven't lapsed.
fn Requests.with_days(self) -> Set<Int> {
  var numbers = Set<Int>()
  for _, by_number in @days { numbers.extend(by_number.keys()) }

  numbers
}

// The numbers of the requests that await approval, in order.
pub fn Requests.waiting(self) -> List<Int> {
  @with_days().keys().filter(number => @get(number).approval is none).sorted()
}

// Ends the keeping of these requests' days. An earlier approval stands.
pub fn Requests.approve(edit self, numbers: [Int], approval: Approval) {
  with_days = @with_days()
  if numbers.first_where(number => not with_days.has(number)) is some(number) {
    fail if 1 <= number <= @all.size { Refusal.lapsed(number) } else { Refusal.unknown(number) }
  }

  for number in numbers {
    edit request = @all[number - 1]
    request.approval = request.approval else approval
  }
}
