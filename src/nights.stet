// Sets of nights. A night is named by the date on which it begins.
import time

pub type Night = time.DayNumber

const first_night = -719_528
const last_night = 2_932_896

// Consecutive nights, with both ends included.
pub data Span { first: Night, last: Night } where first <= last

// The spans are in order and never touch, so equal sets have equal spans.
pub type Nights { pub readonly spans: List<Span> = [], pub readonly size: Int = 0 }
  claim is_apart(@spans)
  claim @size == @spans.sum(span => span.last - span.first + 1)

spec fn is_apart(spans: [Span]) -> Bool {
  every i in 0..spans.size {
    every j in i + 1..spans.size { spans[i].last + 1 < spans[j].first }
  }
}

pub spec fn Span.holds(self, night: Int) -> Bool { @first <= night <= @last }

pub spec fn covers(spans: [Span], night: Int) -> Bool {
  any span in spans { span.holds(night) }
}

// The spans may come in any order, and may overlap.
pub fn Nights.of(spans: [Span]) -> Nights {
  claim every night: Int { covers(result.spans, night) == covers(spans, night) }

  sorted = spans.sorted_by(each => each.first)
  var merged = List<Span>()
  for at, span in sorted {
    invariant merged.is_empty()
      or (at > 0 and merged[merged.size - 1].first <= sorted[at - 1].first)
    invariant every night: Int { covers(merged, night) == covers(sorted[..at], night) }

    if merged.last() is some(previous) and span.first <= previous.last + 1 {
      merged[merged.size - 1] = Span { first: previous.first, last: max(previous.last, span.last) }
    } else {
      merged.push(span)
    }
  }

  Nights { size: merged.sum(span => span.last - span.first + 1), spans: merged }
}

pub fn Nights.empty() -> Nights { Nights {} }

pub fn Nights.is_empty(self) -> Bool { @spans.is_empty() }

// Returns the position of the first span that doesn't end before the night.
fn Nights.position(self, night: Int) -> Size { @spans.partition_point(span => span.last < night) }

fn Nights.has_all(self, first: Int, last: Int) -> Bool {
  require first <= last
  claim result == any span in @spans { span.first <= first and last <= span.last }

  @spans.get(@position(first)) is some(span) and span.first <= first and last <= span.last
}

pub fn Nights.has(self, night: Int) -> Bool {
  claim result == covers(@spans, night)

  @has_all(night, night)
}

pub spec fn is_subset(inner: Nights, outer: Nights) -> Bool {
  every night: Int {
    if covers(inner.spans, night) { covers(outer.spans, night) }
  }
}

// Since spans never touch, a run of nights that are all in a set lies in one of its spans.
proof fn in_one_span(run: Span, set: Nights) {
  require every night: Int {
    if run.holds(night) { covers(set.spans, night) }
  }

  claim any span in set.spans { span.first <= run.first and run.last <= span.last }

  prove covers(set.spans, run.first)
  prove every span in set.spans { not covers(set.spans, span.last + 1) }
}

pub fn Nights.is_within(self, other: Nights) -> Bool {
  claim result == is_subset(self, other)

  prove if is_subset(self, other) {
    every span in @spans {
      any theirs in other.spans { theirs.first <= span.first and span.last <= theirs.last }
    }
  } by {
    prove every span in @spans {
      any theirs in other.spans { theirs.first <= span.first and span.last <= theirs.last }
    } by {
      in_one_span(span, other)
    }
  }

  @spans.all(span => other.has_all(span.first, span.last))
}

// Counts the nights before `end`.
spec fn count_before(spans: [Span], end: Int) -> Int {
  spans.sum(span => max(min(span.last + 1, end) - span.first, 0))
}

proof fn count_one_more(spans: [Span], night: Int) {
  require is_apart(spans)
  claim count_before(spans, night + 1)
    == count_before(spans, night) + (if covers(spans, night) { 1 } else { 0 })

  if spans.size > 0 { count_one_more(spans[..spans.size - 1], night) }
}

proof fn compare_counts(inner: Nights, outer: Nights, end: Int) {
  require is_subset(inner, outer), first_night <= end <= last_night + 1
  decreases end - first_night
  claim count_before(inner.spans, end) <= count_before(outer.spans, end)
  claim (count_before(inner.spans, end) == count_before(outer.spans, end))
    == every night in first_night..end { covers(inner.spans, night) == covers(outer.spans, night) }

  if end > first_night {
    compare_counts(inner, outer, end - 1)
    count_one_more(inner.spans, end - 1)
    count_one_more(outer.spans, end - 1)
  }
}

// A set that's within another is smaller, unless they have the same nights.
pub proof fn compare_sizes(inner: Nights, outer: Nights) {
  require is_subset(inner, outer)
  claim inner.size <= outer.size
  claim (inner.size == outer.size) == is_subset(outer, inner)

  compare_counts(inner, outer, last_night + 1)
}

pub fn Nights.intersection(self, other: Nights) -> Nights {
  claim every night: Int {
    covers(result.spans, night) == (covers(@spans, night) and covers(other.spans, night))
  }

  var common = List<Span>()
  for at, span in @spans {
    invariant every night: Int {
      covers(common, night) == (covers(@spans[..at], night) and covers(other.spans, night))
    }

    spec before = common
    start = other.position(span.first)
    for seen, theirs in other.spans[start..] {
      invariant every night: Int {
        covers(common, night)
          == (covers(before, night)
            or (span.holds(night) and covers(other.spans[..start + seen], night)))
      }

      if theirs.first > span.last { break }
      common.push(Span { first: max(span.first, theirs.first), last: min(span.last, theirs.last) })
    }
  }

  Nights.of(common)
}

pub fn Nights.overlaps(self, other: Nights) -> Bool {
  claim result == any night: Int { covers(@spans, night) and covers(other.spans, night) }

  common = @intersection(other)
  prove common.is_empty() or covers(common.spans, common.spans[0].first)
  not common.is_empty()
}

pub fn Nights.without(self, other: Nights) -> Nights {
  claim every night: Int {
    covers(result.spans, night) == (covers(@spans, night) and not covers(other.spans, night))
  }

  var kept = List<Span>()
  for at, span in @spans {
    invariant every night: Int {
      covers(kept, night) == (covers(@spans[..at], night) and not covers(other.spans, night))
    }

    spec before = kept
    var first: Int = span.first
    start = other.position(span.first)
    for seen, theirs in other.spans[start..] {
      invariant first == if seen == 0 { span.first } else { other.spans[start + seen - 1].last + 1 }
      invariant every night: Int {
        covers(kept, night)
          == (covers(before, night)
            or (span.holds(night) and night < first and not covers(other.spans, night)))
      }

      if theirs.first > span.last { break }
      if first < theirs.first { kept.push(Span { first, last: theirs.first - 1 }) }
      first = theirs.last + 1
    }

    if first <= span.last { kept.push(Span { first, last: span.last }) }
  }

  Nights.of(kept)
}

// Night 0 is Thursday 1 January 1970.
spec fn weekday_of(night: Int) -> Int { (night + 3).floor_mod(7) + 1 }

// Keeps the nights that begin on one of these days of the week, where 1 is Monday.
pub fn Nights.on_weekdays(self, weekdays: [Int]) -> Nights {
  claim every night: Night {
    covers(result.spans, night) == (covers(@spans, night) and weekdays.has(weekday_of(night)))
  }

  var kept = List<Span>()
  for span in @spans {
    spec before = kept
    for night in Int(span.first)..span.last + 1 {
      invariant every other: Night {
        covers(kept, other)
          == (covers(before, other)
            or (span.first <= other < night and weekdays.has(weekday_of(other))))
      }

      if weekdays.has(date_of(night).weekday()) { kept.push(Span { first: night, last: night }) }
    }
  }

  Nights.of(kept)
}

pub fn date_of(night: Night) -> time.Date { time.Date.from_day_number(night) }
