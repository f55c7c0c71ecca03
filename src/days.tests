// Day 0 is 1970-01-01.
// The days from 0 to 5 whose bits are set, in their one form.
fn days_of(bits: Int) -> Days {
  var spans = List<Span>()
  for day in 0..6 {
    if ((bits >> day) & 1) == 0 { continue }
    if edit spans.last() is some(span) and span.last == day - 1 {
      span.last = day
    } else {
      spans.push(Span { first: day, last: day })
    }
  }

  Days { spans }
}

test "every pair of small sets combines as its bits do" {
  for a in 0..64 {
    for b in 0..64 {
      expect days_of(a).union(days_of(b)) == days_of(a | b)
      expect days_of(a).intersection(days_of(b)) == days_of(a & b)
      expect days_of(a).without(days_of(b)) == days_of(a & ~b)
    }
  }
}

test "the calendar's ends are those of a date" {
  expect "{date_of(earliest)} {date_of(latest)}" == "0000-01-01 9999-12-31"
  expect Days.always().without(Days.always()).is_empty()
}

test "spans are described with their open ends" {
  expect Days.always().describe() == "all dates"
  expect Days.between(0, 30).describe() == "1970-01-01 to 1970-01-31"
  expect Days.always().without(Days.between(0, 30)).describe()
    == "up to 1969-12-31, 1970-02-01 onward"
}
