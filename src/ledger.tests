import ./coverage { Survey }
import ./days { Day }
import ./holds { Holds }
import ./inventory { Store }
import ./requests { Requests }
import ./staff { Staff }

const today = Date { year: 2027, month: 1, day: 8 }

fn holding(days: Days) -> Coverage {
  var holds = Holds.new()
  holds.place("acme", :store("it"), days)
  staff = Staff.new()
  var survey = Survey.new(holds, staff)
  survey.coverage(Requests.new(), Store { name: "it", kind: :folder, owners: [] })
}

fn Ledger.hold_just(edit self, days: Days) {
  var last_number = @instructions.size
  @settle(holding(days), today, edit last_number)
}

fn Ledger.waiting(self) -> List<(Int, Action, Days)> {
  @instructions.filter(each => each.is_waiting()).map(each => (each.number, each.action, each.days))
}

fn span(first: Day, last: Day) -> Days { Days.between(first, last) }

test "only days that are newly held are ordered preserved" {
  var ledger = Ledger.new()
  ledger.hold_just(span(10, 20))
  ledger.hold_just(span(10, 20))
  ledger.hold_just(span(10, 30))
  expect ledger.waiting() == [(1, :preserve, span(10, 20)), (2, :preserve, span(21, 30))]
  expect ledger.instructions[0].holds == ["acme"]
}

test "a waiting instruction that's now wrong is withdrawn, and its days are ordered afresh" {
  var ledger = Ledger.new()
  ledger.hold_just(span(10, 20))
  ledger.hold_just(span(10, 15))
  expect ledger.waiting() == [(2, :preserve, span(10, 15)), (3, :release, span(16, 20))]

  ledger.hold_just(span(10, 17))
  expect ledger.waiting()
    == [(2, :preserve, span(10, 15)), (4, :preserve, span(16, 17)), (5, :release, span(18, 20))]
  expect ledger.instructions[2].withdrawn == today
}

test "a confirmed instruction stands, and only the freed days are released" {
  var ledger = Ledger.new()
  ledger.hold_just(span(10, 20))
  ledger.confirm(Set.of([1]), today)
  ledger.hold_just(span(10, 15))
  expect ledger.waiting() == [(2, :release, span(16, 20))]
  expect ledger.instructions[0].withdrawn is none
}

test "a withdrawn release that was carried out anyway has its held days preserved again, once" {
  var ledger = Ledger.new()
  ledger.hold_just(span(10, 20))
  ledger.hold_just(Days.empty())
  ledger.hold_just(span(10, 15))
  expect ledger.waiting() == [(3, :preserve, span(10, 15)), (4, :release, span(16, 20))]

  // Instruction 1 is a withdrawn preserve, which may have come before or after release 2.
  for _ in 0..2 {
    ledger.confirm(Set.of([1, 2, 3, 4]), today)
    ledger.hold_just(span(10, 15))
    expect ledger.waiting() == [(5, :preserve, span(10, 15)), (6, :release, span(16, 20))]
  }
}

test "days that a withdrawn release may have disturbed are still released when they become free" {
  var ledger = Ledger.new()
  ledger.hold_just(span(10, 20))
  ledger.hold_just(Days.empty())
  ledger.hold_just(span(10, 20))
  ledger.confirm(Set.of([2, 3]), today)
  ledger.hold_just(Days.empty())
  expect ledger.waiting() == [(4, :release, span(10, 20))]
}
