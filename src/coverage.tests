import ./inventory { Kind }
import ./staff { Move }

// Ann is in sales from day 10 to day 20, and then in legal. Bob is in sales from day 15.
fn company() -> Staff {
  var staff = Staff.new()
  staff.record("ann", Move { day: 10, change: :join("sales") })
  staff.record("ann", Move { day: 20, change: :leave("sales") })
  staff.record("ann", Move { day: 21, change: :join("legal") })
  staff.record("bob", Move { day: 15, change: :join("sales") })
  staff
}

// What a hold on the target for days 0 to 99 covers in a store that's called "it".
fn held_by(target: Target, kind: Kind, owners: List<Text>) -> Days {
  var holds = Holds.new()
  holds.place("acme", target, Days.between(0, 99))
  staff = company()
  var survey = Survey.new(holds, staff)
  survey.coverage(Requests.new(), Store { name: "it", kind, owners }).held
}

test "a hold on a team covers its folders, and mailboxes while their owners were members" {
  expect held_by(:team("sales"), :folder, ["sales"]) == Days.between(0, 99)
  expect held_by(:team("sales"), :mailbox, ["ann"]) == Days.between(10, 20)
  expect held_by(:team("sales"), :mailbox, ["ann", "bob"]) == Days.between(10, 99)
  expect held_by(:team("sales"), :folder, ["legal"]).is_empty()
}

test "a hold on a person covers their mailbox, and folders while they were in the team" {
  expect held_by(:person("ann"), :mailbox, ["ann"]) == Days.between(0, 99)
  expect held_by(:person("ann"), :folder, ["sales"]) == Days.between(10, 20)
  expect held_by(:person("ann"), :folder, ["sales", "legal"]) == Days.between(10, 99)
  expect held_by(:person("ann"), :mailbox, ["bob"]).is_empty()
}

test "a hold on a store covers just that store" {
  expect held_by(:store("it"), :folder, ["sales"]) == Days.between(0, 99)
  expect held_by(:store("ann"), :mailbox, ["ann"]).is_empty()
}

test "overlapping holds are each listed with their own days" {
  var holds = Holds.new()
  holds.place("acme", :team("sales"), Days.always())
  holds.place("beta", :person("ann"), Days.between(18, 30))
  holds.place("old", :team("legal"), Days.between(0, 5))
  staff = company()
  store = Store { name: "it", kind: :mailbox, owners: ["ann"] }
  var survey = Survey.new(holds, staff)
  coverage = survey.coverage(Requests.new(), store)
  expect coverage.holds_on(Days.always()) == ["acme", "beta"]
  expect coverage.holds_on(Days.between(21, 99)) == ["beta"]
  expect survey.covers_in(store) == [
    Cover { hold: "acme", target: :team("sales"), days: Days.between(10, 20) },
    Cover { hold: "beta", target: :person("ann"), days: Days.between(18, 30) },
  ]
}
