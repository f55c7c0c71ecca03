import ./days { Day }

const today = Date { year: 2027, month: 1, day: 8 }

fn just(name: Text, first: Day, last: Day) -> Map<Text, Days> {
  Map.of_pairs([(name, Days.between(first, last))])
}

// R1 keeps days 10 to 20 of one store for acme, and R2 keeps the same days for beta.
fn two_requests() -> Requests {
  var requests = Requests.new()
  for hold in ["acme", "beta"] { requests.open(hold, :closed, today, just("it", 10, 20)) }

  requests
}

test "a day is taken out only of its own hold's request, in its own store, and for good" {
  var requests = two_requests()
  requests.take_out_covered("other", just("beta", 0, 99))
  requests.take_out_covered("it", just("acme", 0, 15))
  requests.take_out_covered("it", Map())
  expect requests.kept_in("it")
    == Map.of_pairs([("acme", Days.between(16, 20)), ("beta", Days.between(10, 20))])
  expect requests.kept_in("other").is_empty()
}

test "a request with no days left lapses, and its number isn't used again" {
  var requests = two_requests()
  requests.take_out_covered("it", just("beta", 10, 20))
  expect requests.waiting() == [1]
  requests.open("beta", :lifted, today, just("it", 10, 20))
  expect requests.waiting() == [1, 3]
}
