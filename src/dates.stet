// Dates as hotels type them: "1 Jul - 31 Aug", "24, 25 & 31 Dec" or "Fri, Sat in Jul-Aug".
import time
import unicode
import ./nights { Nights, Span, date_of }
import ./years

// Some ranges of dates, some days of the week, or those days within those ranges.
pub type When { weekdays: List<Int>, ranges: List<Range> }

// Both ends are included, and both have a month. A lone day or month is both its ends.
type Range { from: End, to: End, is_lone: Bool = false }

// One end of a range, with whatever was typed of it.
type End { day: Int? = none, month: Int? = none, year: Int? = none }

type Token =
  | number(Int)
  | month(Int)
  | weekday(Int)
  | date(time.Date)
  | through
  | also
  | during
  | from
  | nights
  | unknown

pub const weekday_names = [
  "Monday", "Tuesday", "Wednesday", "Thursday", "Friday", "Saturday", "Sunday",
]

const iso_date_size = 10
const longest_range = 7  // In tokens, as in "1 Nov 2027 - 31 Mar 2028".

// Returns none unless all of the text is understood.
pub fn When.read(text: Str) -> When? {
  tokens = tokenize(text)
  if tokens.first() is not some(:weekday(_)) {
    return When { weekdays: [], ranges: try read_ranges(tokens) }
  }

  at = tokens.find_where(token => token is :during | :from)
    else return When { weekdays: try read_weekdays(tokens), ranges: [] }
  When { weekdays: try read_weekdays(tokens[..at]), ranges: try read_ranges(tokens[at..]) }
}

// Reads the dates that begin the text, if they have a year. Other words may follow them.
pub fn When.read_leading(text: Str) -> When? {
  if When.read(text) is some(all) and all.has_dates() and not all.needs_year() { return all }
  tokens = tokenize(text)
  for size in reverse 1..=min(tokens.size, longest_range) {
    (own, rest) = (tokens[..size], tokens[size..])
    range = read_range(own) else continue

    // The 4 in "1 Nov 2027 - 4 star hotel" isn't a day.
    last_end = own[(own.find(:through) else 0)..]
    if not range.has_year() or not last_end.any(token => token is :month(_) | :date(_)) { continue }

    // And "to 31 Mrz 2028" isn't other words, but more dates that can't be read.
    if rest is [:through | :also, :number(_) | :month(_) | :date(_), ..]
        and has_date_with_year(rest.first_items(longest_range)) {
      return none
    }

    return When { weekdays: [], ranges: [range] }
  }

  none
}

fn Token.is_likely_year(self) -> Bool { self is :number(number) and years.is_likely(number) }

pub fn mentions_year(text: Str) -> Bool {
  tokenize(text).any(token => token is :date(_) or token.is_likely_year())
}

// Says whether the text has what looks like a date with a year, even one such as "01/11/2027".
pub fn mentions_date_with_year(text: Str) -> Bool { has_date_with_year(tokenize(text)) }

fn has_date_with_year(tokens: [Token]) -> Bool {
  for at, token in tokens {
    if token is :date(_) { return true }
    if token.is_likely_year()
        and tokens[..at].last_items(2).any(before => before is :month(_) | :number(1..=31)) {
      return true
    }
  }

  false
}

// Says whether the text names a month, a day of the week or a whole date anywhere.
pub fn mentions_date(text: Str) -> Bool {
  tokenize(text).any(token => token is :month(_) | :weekday(_) | :date(_))
}

// Says whether the text has what may be dates in numbers alone, such as "24/12" or "24-26".
pub fn mentions_numeric_date(text: Str) -> Bool {
  unicode
    .split_where(text, c => not c.is_digit() and c is not ('/' | '-' | '–'))
    .any(run => tokenize(run) is [:number(1..=31), _, :number(1..=31), ..])
}

// Returns the months that the text names, where 1 is January.
pub fn months_in(text: Str) -> List<Int> {
  tokenize(text).filter_map(token => match token {
    :month(month) => month
    :date(date) => Int(date.month)
    else => none
  })
}

// Says whether the text speaks of some days of the week, by name or as in "weekend".
pub fn mentions_weekdays(text: Str) -> Bool {
  letters = unicode.split_where(text, c => not unicode.is_letter(c)).join("").lower_ascii()
  ["weekend", "weekday", "weeknight", "midweek"].any(word => letters.contains(word))
    or tokenize(text).any(token => token is :weekday(_))
}

pub fn When.has_dates(self) -> Bool { not @ranges.is_empty() }

pub fn When.has_weekdays(self) -> Bool { not @weekdays.is_empty() }

pub fn When.has_lone_date(self) -> Bool { @ranges.any(range => range.is_lone) }

pub fn When.needs_year(self) -> Bool { @ranges.any(range => not range.has_year()) }

// Returns the month in which each range with no year begins.
pub fn When.yearless_months(self) -> List<Int> {
  @ranges.filter(range => not range.has_year()).filter_map(range => range.from.month)
}

// Says whether a range with no year includes both this day of the year and the day before it.
pub fn When.straddles(self, date: time.Date) -> Bool {
  day = (Int(date.month), Int(date.day))
  @ranges.filter(range => not range.has_year()).any(range => {
    begins_before = (range.from.month else 0, range.from.day else 1) < day
    reaches = day <= (range.to.month else 0, range.to.day else 31)
    if range.wraps() { begins_before or reaches } else { begins_before and reaches }
  })
}

// Returns the nights, or none if a date doesn't exist. A range with no year begins in the twelve
// months from `start`, and can't be placed if that's none.
pub fn When.nights(self, start: time.Date?) -> Nights? {
  var spans = List<Span>()
  for range in @ranges { spans.push(try range.place(start)) }
  @keep_weekdays(Nights.of(spans))
}

// Returns a footnote's nights, or none if a date doesn't exist. Days of the week by themselves are
// picked from the `marked` nights.
pub fn When.nights_near(self, marked: Nights, in_season: Nights, start: time.Date) -> Nights? {
  if not @has_dates() { return @keep_weekdays(marked) }
  var spans = List<Span>()
  for range in @ranges {
    found = range.nights_near(marked, in_season, start)
    if found.is_empty() { return none }
    spans.extend(found.spans)
  }

  @keep_weekdays(Nights.of(spans))
}

// A sheet can run for more than twelve months, so that "2 Jan" comes twice. Then it means whichever
// is in a marked season, or both if that doesn't settle it.
fn Range.nights_near(self, marked: Nights, in_season: Nights, start: time.Date) -> Nights {
  var readings = List<Nights>()
  if @place(start) is some(span) { readings.push(Nights.of([span])) }
  if not @has_year()
      and in_season.spans.first() is some(first)
      and in_season.spans.last() is some(last) {
    for year in date_of(first.first).year - 1..=date_of(last.last).year {
      if @beginning_in(year) is some(span) {
        readings.push(Nights.of([span]).intersection(in_season))
      }
    }
  }

  if readings.any(reading => reading.overlaps(marked)) {
    readings.retain(reading => reading.overlaps(marked))
  }

  Nights.of(readings.flat_map(reading => reading.spans))
}

fn When.keep_weekdays(self, nights: Nights) -> Nights {
  if @weekdays.is_empty() { nights } else { nights.on_weekdays(@weekdays) }
}

fn Range.has_year(self) -> Bool { @from.year is not none or @to.year is not none }

// Says whether the range runs past New Year, as 20 Dec - 6 Jan does.
fn Range.wraps(self) -> Bool { (@to.month else 0) < (@from.month else 0) }

fn Range.place(self, start: time.Date?) -> Span? {
  if @from.year is some(year) { return @beginning_in(year) }
  if @to.year is some(year) {
    return @beginning_in(if @wraps() { year - 1 } else { year })
  }

  first = try start
  is_earlier = (try @from.month, @from.day else 1) < (Int(first.month), Int(first.day))
  @beginning_in(if is_earlier { first.year + 1 } else { first.year })
}

fn Range.beginning_in(self, year: Int) -> Span? {
  first = try time.Date.of(year, try @from.month, @from.day else 1)
  last_year = @to.year else (if @wraps() { year + 1 } else { year })
  last_month = try time.Date.of(last_year, try @to.month, @to.day else 1)
  last = if @to.day is none { last_month.year_month().last_day() } else { last_month }
  if last < first { return none }
  Span { first: first.day_number(), last: last.day_number() }
}

fn read_weekdays(tokens: [Token]) -> List<Int>? {
  var weekdays = List<Int>()
  for item in tokens.split_where(token => token is :also) {
    match item {
      [:weekday(day)] => weekdays.push(day)
      [:weekday(first), :through, :weekday(last)] => {
        for offset in 0..=(last - first).floor_mod(7) {
          weekdays.push((first - 1 + offset) % 7 + 1)
        }
      }
      else => return none
    }
  }

  weekdays
}

fn read_ranges(tokens: [Token]) -> List<Range>? {
  // "From 14 Jul" has no end, and doesn't mean that one night.
  if tokens.first() is some(:from) and not tokens.has(:through) { return none }
  items = if tokens.first() is some(:during | :from) { tokens[1..] } else { tokens }
  var ranges = List<Range>()

  // In "24, 25 & 31 Dec", the days that stand alone take their month from the item after them.
  var lender = End {}
  for item in reverse items.split_where(token => token is :also) {
    var range = try read_range(item)
    if range.from.month is none {
      range = Range {
        ..range,
        from: try range.from.borrow(lender),
        to: try range.to.borrow(lender),
      }
    }

    if item.first() is some(:number(_)) { lender = range.from } else { lender = End {} }
    ranges.push(range)
  }

  ranges.reversed()
}

fn read_range(tokens: [Token]) -> Range? {
  at = tokens.find(:through) else {
    only = try read_end(tokens)
    return Range { from: only, to: only, is_lone: true }
  }

  from = try read_end(tokens[..at])
  to = try read_end(tokens[at + 1..])
  match (from.month, to.month) {
    (none, some(_)) => Range { from: try from.borrow(to), to }
    (some(_), none) => Range { from, to: try to.borrow(from) }
    else => Range { from, to }
  }
}

// Completes a lone day, such as the 14 in "14-16 Jul".
fn End.borrow(self, lender: End) -> End? {
  if lender.day is none or lender.month is none { return none }
  End { day: @day, month: lender.month, year: @year else lender.year }
}

fn read_end(tokens: [Token]) -> End? {
  if tokens is [:date(date)] {
    return End { day: date.day, month: date.month, year: date.year }
  }

  var end = End {}, rest = tokens
  if tokens.last() is some(:number(year)) and is_year(year) {
    end.year = year
    rest = tokens[..tokens.size - 1]
  }

  match rest {
    [:month(month)] => End { ..end, month }
    [:number(day)] if day <= 31 => End { ..end, day }
    [:number(day), :month(month)] | [:month(month), :number(day)] if day <= 31 => {
      End { ..end, day, month }
    }
    else => none
  }
}

fn is_year(number: Int) -> Bool { 1000 <= number <= 9999 }

fn tokenize(text: Str) -> List<Token> {
  var tokens = List<Token>(), rest = text
  while rest.chars.first() is some(first) {
    if first.is_space() or first == '.' {
      rest = rest[first.utf8_size()..]
      continue
    }

    (token, size) = next_token(rest, first)
    rest = rest[size..]

    // "Friday nights" are Fridays, but "3 nights" isn't the 3rd.
    if token is :nights and tokens.last() is some(:weekday(_)) { continue }

    // The comma in "Jul 14, 2027" doesn't begin another date.
    if token is :number(year) and is_year(year) and tokens.last() is some(:also) {
      _ = tokens.pop()
    }

    tokens.push(token)
  }

  tokens
}

// Returns the token at the start of the text, and its size.
fn next_token(text: Str, first: Char) -> (Token, Int) {
  if first.is_digit() { return number_token(text) }
  if unicode.is_letter(first) {
    (word, _) = unicode.split_prefix_where(text, c => unicode.is_letter(c))
    return (word_token(word.lower_ascii()), word.size)
  }

  token: Token = match first {
    '-' | '–' | '—' => :through
    ',' | '&' => :also
    else => :unknown
  }

  (token, first.utf8_size())
}

fn number_token(text: Str) -> (Token, Int) {
  if time.Date.parse(text.first_bytes(iso_date_size)) is some(date) {
    return (:date(date), iso_date_size)
  }

  (digits, rest) = unicode.split_prefix_where(text, c => c.is_digit())
  number = digits.to_int() else return (:unknown, digits.size)
  (suffix, _) = unicode.split_prefix_where(rest, c => unicode.is_letter(c))
  is_ordinal = ["st", "nd", "rd", "th"].any(ending => suffix.equals_no_case_ascii(ending))
  (:number(number), if is_ordinal { digits.size + suffix.size } else { digits.size })
}

fn word_token(word: Str) -> Token {
  if find_name(time.month_names, word) is some(month) { return :month(month) }
  if find_name(weekday_names, word.trim_suffix("s")) is some(day) { return :weekday(day) }
  match word {
    "to" | "through" => :through
    "and" => :also
    "in" | "during" => :during
    "from" => :from
    "night" | "nights" => :nights
    else => :unknown
  }
}

// Finds a name by at least its first three letters, and counts from 1.
fn find_name(names: [Str], word: Str) -> Int? {
  if word.size < 3 { return none }
  (try names.find_where(name => name.lower_ascii().starts_with(word))) + 1
}
