fn two_holds() -> Holds {
  var holds = Holds.new()
  holds.place("acme", :person("ann"), Days.between(10, 20))
  holds.place("beta", :person("ann"), Days.between(15, 30))
  holds
}

fn term(hold: Str, first: days.Day, last: days.Day) -> Term {
  Term { hold, days: Days.between(first, last) }
}

test "an amendment widens or narrows one hold" {
  var holds = two_holds()
  holds.place("acme", :person("ann"), Days.between(21, 25))
  holds.lift("beta", :person("ann"), Days.between(0, 19))
  expect holds.open_terms(:person("ann")) == [term("acme", 10, 25), term("beta", 20, 30)]
  expect holds.open_terms(:team("ann")).is_empty()
}

test "a closed hold names nothing, until it's placed again" {
  var holds = two_holds()
  holds.close("acme")
  expect holds.open_terms(:person("ann")) == [term("beta", 15, 30)]
  holds.place("acme", :team("sales"), Days.always())
  expect holds.open_terms(:person("ann")) == [term("acme", 10, 20), term("beta", 15, 30)]
}

test "only what was placed can be lifted or closed" {
  var holds = two_holds()
  holds.place("beta", :person("bob"), Days.always())
  expect holds.close("acne") fails :unknown_hold
  expect holds.lift("acne", :person("ann"), Days.always()) fails :unknown_hold
  expect holds.lift("acme", :person("bob"), Days.always()) fails :unknown_target
  expect holds.lift("acme", :team("ann"), Days.always()) fails :unknown_target
}
