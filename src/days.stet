// Sets of calendar days, kept as spans.
import json { Json }
import time

pub type Day = time.DayNumber

// A span with no start or no end runs to that end of the calendar.
pub const earliest: Day = -719_528
pub const latest: Day = 2_932_896

// Both ends are included.
pub data Span { first: Day, last: Day } where first <= last

pub spec fn Span.has(self, day: Int) -> Bool { @first <= day <= @last }

spec fn any_has(spans: [Span], day: Int) -> Bool {
  any span in spans { span.has(day) }
}

pub type Days { pub readonly spans: List<Span> = [] }
  // The spans are in order and don't touch, so each set of days has just one form.
  claim every i in 1..@spans.size { @spans[i - 1].last + 1 < @spans[i].first }

pub Days is Json

pub spec fn Days.has(self, day: Int) -> Bool { any_has(@spans, day) }

pub spec fn has_day_under(by_name: Map<Text, Days>, name: Str, day: Int) -> Bool {
  by_name.get(name) is some(days) and days.has(day)
}

pub fn Days.empty() -> Days {
  claim every day: Int { not result.has(day) }

  Days {}
}

pub fn Days.between(first: Day, last: Day) -> Days {
  require first <= last
  claim every day: Int { result.has(day) == (first <= day <= last) }

  Days { spans: [Span { first, last }] }
}

pub fn Days.always() -> Days { Days.between(earliest, latest) }

pub fn Days.is_empty(self) -> Bool {
  claim result == every day: Int { not @has(day) }

  prove @spans.is_empty() or @has(@spans[0].first)
  @spans.is_empty()
}

// The days that are in this set and not in the other.
pub fn Days.without(self, other: Days) -> Days {
  claim every day: Int { result.has(day) == (@has(day) and not other.has(day)) }

  var rest = copy self
  for span in other.spans { rest = rest.without_span(span) }

  rest
}

pub fn Days.intersection(self, other: Days) -> Days {
  claim every day: Int { result.has(day) == (@has(day) and other.has(day)) }

  // Each span that's cut out takes a pass over the rest, so cut by the set that has fewer.
  if @spans.size < other.spans.size {
    other.without(@complement())
  } else {
    @without(other.complement())
  }
}

pub fn Days.union(self, other: Days) -> Days {
  claim every day: Int { result.has(day) == (@has(day) or other.has(day)) }

  // Each span that's added takes a pass over the rest, so add those of the set that has fewer.
  if @spans.size < other.spans.size { other.with_spans(@spans) } else { @with_spans(other.spans) }
}

fn Days.with_spans(self, added: [Span]) -> Days {
  claim every day: Int { result.has(day) == (@has(day) or any_has(added, day)) }

  first = added.first() else return self
  var all = @with_span(first)
  for span in added[1..] { all = all.with_span(span) }

  all
}

fn Days.with_span(self, added: Span) -> Days {
  claim every day: Int { result.has(day) == (@has(day) or added.has(day)) }

  var spans = List<Span>(), next = added
  for at, span in @spans {
    invariant spans.is_empty()
      or (at > 0
        and spans[spans.size - 1].last <= @spans[at - 1].last
        and spans[spans.size - 1].last + 1 < next.first)
    invariant every day: Int {
      (any_has(spans, day) or next.has(day)) == (any_has(@spans[..at], day) or added.has(day))
    }

    if span.last + 1 < next.first {
      spans.push(span)
    } else if next.last + 1 < span.first {
      spans.push(next)
      next = span
    } else {
      next = Span { first: min(span.first, next.first), last: max(span.last, next.last) }
    }
  }

  spans.push(next)
  Days { spans }
}

// Every day of the calendar that isn't in this set.
fn Days.complement(self) -> Days {
  claim every day: Int {
    result.has(day) == (earliest <= day <= latest and not @has(day))
  }

  var gaps = List<Span>(), next: Int = earliest
  for at, span in @spans {
    invariant next == if at == 0 { earliest } else { @spans[at - 1].last + 1 }
    invariant every day: Int {
      any_has(gaps, day) == (earliest <= day < next and not any_has(@spans[..at], day))
    }

    if next < span.first { gaps.push(Span { first: next, last: span.first - 1 }) }
    next = span.last + 1
  }

  if next <= latest { gaps.push(Span { first: next, last: latest }) }
  Days { spans: gaps }
}

fn Days.without_span(self, cut: Span) -> Days {
  claim every day: Int { result.has(day) == (@has(day) and not cut.has(day)) }

  var kept = List<Span>()
  for at, span in @spans {
    invariant kept.is_empty() or (at > 0 and kept[kept.size - 1].last <= @spans[at - 1].last)

    if span.first < cut.first {
      kept.push(Span { first: span.first, last: min(span.last, cut.first - 1) })
    }

    if span.last > cut.last {
      kept.push(Span { first: max(span.first, cut.last + 1), last: span.last })
    }
  }

  Days { spans: kept }
}

pub fn add_days_under(edit by_name: Map<Text, Days>, name: Str, take days: Days) {
  claim every any_name: Text, day: Int {
    has_day_under(by_name, any_name, day)
      == (has_day_under(old by_name, any_name, day) or (any_name == name and (old days).has(day)))
  }

  if edit by_name.get(name) is some(known) {
    known = known.union(days)
  } else {
    by_name[name] = days
  }
}

pub fn date_of(day: Day) -> time.Date { time.Date.from_day_number(day) }

fn Span.describe(self) -> Text {
  if @first == earliest {
    if @last == latest { "all dates" } else { "up to {date_of(@last)}" }
  } else if @last == latest {
    "{date_of(@first)} onward"
  } else {
    "{date_of(@first)} to {date_of(@last)}"
  }
}

pub fn Days.describe(self) -> Text { @spans.map(span => span.describe()).join(", ") }
