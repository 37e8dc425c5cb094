// Sets of nights. A night is named by the date on which it begins.
import time

pub type Night = time.DayNumber

// Consecutive nights, with both ends included.
pub data Span { first: Night, last: Night } where first <= last

// The spans are in order and never touch, so equal sets have equal spans.
pub type Nights { pub readonly spans: List<Span> = [], pub readonly size: Int = 0 }
  claim is_apart(@spans)

spec fn is_apart(spans: [Span]) -> Bool {
  every i in 0..spans.size {
    every j in i + 1..spans.size { spans[i].last + 1 < spans[j].first }
  }
}

// The spans may come in any order, and may overlap.
pub fn Nights.of(spans: [Span]) -> Nights {
  var merged = List<Span>()
  for span in spans.sorted_by(each => each.first) {
    if merged.last() is some(previous) and span.first <= previous.last + 1 {
      merged[merged.size - 1] = Span { first: previous.first, last: max(previous.last, span.last) }
    } else {
      merged.push(span)
    }
  }

  Nights { size: merged.sum(span => span.last - span.first + 1), spans: merged }
}

pub fn Nights.empty() -> Nights { Nights {} }

pub fn Nights.is_empty(self) -> Bool { @spans.is_empty() }

// Returns the position of the first span that doesn't end before the night.
fn Nights.position(self, night: Int) -> Size { @spans.partition_point(span => span.last < night) }

fn Nights.has_all(self, first: Int, last: Int) -> Bool {
  @spans.get(@position(first)) is some(span) and span.first <= first and last <= span.last
}

pub fn Nights.has(self, night: Int) -> Bool {
  claim result == any span in @spans { span.first <= night <= span.last }

  @has_all(night, night)
}

pub fn Nights.is_within(self, other: Nights) -> Bool {
  claim if result {
    every night: Int {
      if @has(night) { other.has(night) }
    }
  }

  @spans.all(span => other.has_all(span.first, span.last))
}

pub fn Nights.intersection(self, other: Nights) -> Nights {
  var common = List<Span>()
  for span in @spans {
    for theirs in other.spans[other.position(span.first)..] {
      if theirs.first > span.last { break }
      common.push(Span { first: max(span.first, theirs.first), last: min(span.last, theirs.last) })
    }
  }

  Nights.of(common)
}

pub fn Nights.overlaps(self, other: Nights) -> Bool { not @intersection(other).is_empty() }

pub fn Nights.without(self, other: Nights) -> Nights {
  var kept = List<Span>()
  for span in @spans {
    var first: Int = span.first
    for theirs in other.spans[other.position(span.first)..] {
      if theirs.first > span.last { break }
      if first < theirs.first { kept.push(Span { first, last: theirs.first - 1 }) }
      first = theirs.last + 1
    }

    if first <= span.last { kept.push(Span { first, last: span.last }) }
  }

  Nights.of(kept)
}

// Keeps the nights that begin on one of these days of the week, where 1 is Monday.
pub fn Nights.on_weekdays(self, weekdays: [Int]) -> Nights {
  var kept = List<Span>()
  for span in @spans {
    for night in span.first..=span.last {
      if weekdays.has(date_of(night).weekday()) { kept.push(Span { first: night, last: night }) }
    }
  }

  Nights.of(kept)
}

pub fn date_of(night: Night) -> time.Date { time.Date.from_day_number(night) }
