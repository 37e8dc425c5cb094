// Reads the seasons from the table's header.
import time
import unicode
import ./aligned
import ./dates { When }
import ./exclusions
import ./nights { Nights }
import ./page { Fault, Row }
import ./title_facts { TitleFacts }
import ./words { words_of }
import ./years

pub data Season { name: Text, nights: Nights }

// A heading as it's read, before its dates are given a year. `period` is those dates as they were
// typed, and `name` may be empty.
type Heading { line: Int, name: Text, period: Text, when: When }

// The labels of a line whose dates add to those above it.
const adding_labels = "also and date dates from period to valid validity"

// Words that make the date after them one end of a range.
const end_words =
  "after before between end ends from since start starting starts through till to until"

const longest_weekend = 4  // In nights, as at Easter.
const july = 7

// No room is offered in the `withheld` columns, so their headings may say so.
pub fn read(header: [Row], facts: TitleFacts, withheld: Set<Int> = Set()) -> List<Season> {
  var seasons = List<Season>(), yearless_months = List<Int>()
  for column in 0..header[0].cells.size {
    lines = heading_lines(header, column)
    if not withheld.has(column) { check_lines(lines, header, column) }
    heading = Heading.read(lines, header[0].line)
    season = heading.season(facts)
    heading.check_leads(header, column, season.nights)
    seasons.push(season)
    yearless_months.extend(heading.when.yearless_months())
  }

  // "Winter 2027" may begin in 2027, or end in it.
  if facts.is_winter_year
      and yearless_months.any(month => month < july)
      and yearless_months.any(month => month >= july) {
    message = "can't tell which year each of this winter's seasons is in: "
      + "add a line such as \"Valid from 1 Nov 2027\" above the table"
    fail Fault { line: header[0].line, message }
  }

  seasons
}

// Returns the lines of one heading, with a range that was split over two lines joined up again.
fn heading_lines(header: [Row], column: Int) -> List<Text> {
  var lines = List<Text>()
  for row in header {
    text = row.cells[column]
    if text.is_empty() { continue }
    if lines.any(line => not dates.months_in(line).is_empty()) and not adds_dates(row.label) {
      message = "can't tell what \"{row.label}\" does to the dates above it"
      fail Fault { line: row.line, message }
    }

    if edit lines.last() is some(previous) {
      if row.label.trim_suffix(":").equals_no_case_ascii("to") {
        previous.add(" - {text}")
        continue
      }

      if ["-", "–", ",", "&", " to"].any(
        link => previous.ends_with(link) or text.starts_with(link)
      ) {
        previous.add(" {text}")
        continue
      }
    }

    lines.push(text)
  }

  lines
}

fn adds_dates(label: Str) -> Bool {
  words_of(label).all(word => adding_labels.words().has(word) or aligned.corner_words.has(word))
}

// Checks each line of a heading for dates that it leaves out, by itself and then after its label.
fn check_lines(lines: [Text], header: [Row], column: Int) {
  for text in lines { exclusions.check_line(text, header[0].line) }

  // The first label is the corner, which is about the whole sheet.
  for index, row in header.filter(row => not row.label.is_empty()) {
    if index > 0
        and not aligned.begins_with_corner(row.label)
        and not row.cells[column].is_empty() {
      exclusions.check_line("{row.label} {row.cells[column]}", header[0].line)
    }
  }
}

fn Heading.read(lines: [Text], line: Int) -> Heading {
  if lines.is_empty() { fail Fault { line, message: "a column has no heading" } }
  (name, period) = split_heading(lines, line)
  if period.is_empty() { fail no_dates(name, line) }
  when = When.read(period) else fail Fault { line, message: "can't read the dates \"{period}\"" }
  if not when.has_dates() { fail no_dates(period, line) }
  Heading { line, name, period, when }
}

fn no_dates(season: Str, line: Int) -> Fault {
  Fault { line, message: "the season \"{season}\" has no dates" }
}

// Places the heading's dates in the sheet's twelve months.
fn Heading.season(self, facts: TitleFacts) -> Season {
  @check_year_is_known(facts.start)
  covered = @when.nights(facts.start) else fail @fault("runs backwards, or isn't in the calendar")
  @check_nights(covered, facts.end)
  Season { name: if @name.is_empty() { @period } else { @name }, nights: covered }
}

fn Heading.fault(self, problem: Str) -> Fault {
  Fault { line: @line, message: "\"{@period}\" {problem}" }
}

fn Heading.check_year_is_known(self, start: time.Date?) {
  if @when.needs_year() and start is none {
    fail @fault("has no year: add a line such as \"Year: 2027\" above the table")
  }

  // It would be put a year late. From 1 January, though, "20 Dec - 6 Jan" ends the sheet's year.
  if start is some(day) and (day.month > 1 or day.day > 1) and @when.straddles(day) {
    fail @fault("includes both the Valid day and the day before it: give its year")
  }
}

fn Heading.check_nights(self, covered: Nights, sheet_end: time.Date?) {
  if covered.is_empty() { fail @fault("has no nights") }
  if sheet_end is some(end) and covered.spans.any(span => span.last > end.day_number()) {
    fail @fault("goes past {end}, when the sheet ends")
  }

  if years.in_name(@name) is some(year) and not has_night_in(covered, year) {
    fail Fault { line: @line, message: "\"{@name}\" has no night in {year}: give its year" }
  }
}

fn has_night_in(covered: Nights, year: Int) -> Bool {
  covered.spans.any(
    span => nights.date_of(span.first).year <= year <= nights.date_of(span.last).year
  )
}

// A season's name and the labels of its lines aren't read, so they mustn't change what its dates
// mean.
fn Heading.check_leads(self, header: [Row], column: Int, covered: Nights) {
  check_lead(@name, @line, @when, covered)
  for row in header {
    if not row.cells[column].is_empty() { check_lead(row.label, row.line, @when, covered) }
  }
}

fn check_lead(lead: Str, line: Int, when: When, covered: Nights) {
  words = words_of(lead).filter(word => word != "date")
  last = words.last() else return
  exclusions.check_lead(lead, words, line)

  if end_words.words().has(last) and when.has_lone_date() {
    fail Fault { line, message: "can't read \"{lead}\": give both ends, as in \"1 Jul - 31 Aug\"" }
  }

  if dates.mentions_weekdays(lead)
      and not when.has_weekdays()
      and covered.spans.any(span => span.last - span.first >= longest_weekend) {
    fail Fault {
      line,
      message: "can't read \"{lead}\": give its days, as in \"Fri-Sat in Jul-Aug\"",
    }
  }
}

// Returns a heading's name and its dates. The name is either a line of its own, such as
// "Season 1" or "May Day", or the words before the dates.
fn split_heading(lines: [Text], line: Int) -> (Text, Text) {
  below = without_brackets(lines[1..].join(", "))
  if lines.size > 1 and is_name(lines[0], below, line) {
    is_weekdays = When.read(lines[0]) is some(when) and not when.has_dates()
    return (lines[0], if is_weekdays { "{lines[0]} in {below}" } else { below })
  }

  words = unicode.words(lines[0])
  at = words.find_where(word => dates.mentions_date(word) or word.bytes.any(b => b.is_digit()))
    else words.size
  name = words[..at].join(" ")
  period = ([words[at..].join(" ")] + lines[1..]).join(", ")
  (name.trim_suffix(":"), without_brackets(period))
}

// A month is only a name if the dates below it are in that month too.
fn is_name(first: Str, below: Str, line: Int) -> Bool {
  if dates.mentions_date(first) and first.bytes.any(b => b.is_digit()) { return false }
  (named, dated) = (dates.months_in(first), dates.months_in(below))
  if named.all(month => dated.has(month)) { return true }
  if named.any(month => dated.has(month)) {
    fail Fault { line, message: "can't tell whether \"{first}\" is a name or more dates" }
  }

  false
}

fn without_brackets(text: Str) -> Text { text.replace("(", "").replace(")", "") }
