fn staff_with(moves: [(Day, Change)]) -> Staff {
  var staff = Staff.new()
  for (day, change) in moves { staff.record("ann", Move { day, change }) }
  staff
}

fn days_in_sales(moves: [(Day, Change)]) -> Days { staff_with(moves).days_in("ann", "sales") }

test "a stay runs from the join to the leave, whichever is reported first" {
  expect days_in_sales([(10, :join("sales"))]) == Days.between(10, latest)
  expect days_in_sales([(10, :join("sales")), (20, :leave("sales"))]) == Days.between(10, 20)
  expect days_in_sales([(20, :leave("sales")), (10, :join("sales"))]) == Days.between(10, 20)
}

test "a leave ends one team, and an exit ends them all" {
  expect days_in_sales([(10, :join("sales")), (20, :leave("legal"))]) == Days.between(10, latest)
  expect days_in_sales([(10, :join("sales")), (20, :exit)]) == Days.between(10, 20)
}

test "someone who comes back has two stays" {
  expect days_in_sales([(10, :join("sales")), (20, :exit), (30, :join("sales"))])
    == Days.between(10, 20).union(Days.between(30, latest))
}

test "a join on the day of a leave keeps the person in the team" {
  expect days_in_sales([(10, :join("sales")), (20, :leave("sales")), (20, :join("sales"))])
    == Days.between(10, latest)
}

test "former members stay on the roster, and a repeated move changes nothing" {
  staff = staff_with([(10, :join("sales")), (20, :exit)])
  expect staff.members_of("sales") == ["ann"] and staff.teams_of("ann") == ["sales"]
  expect staff.members_of("legal").is_empty() and staff.days_in("bob", "sales").is_empty()
  expect staff == staff_with([(10, :join("sales")), (20, :exit), (10, :join("sales"))])
}
