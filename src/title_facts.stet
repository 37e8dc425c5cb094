// What the lines above the table say about the whole sheet: when it's valid, and its currency.
import time
import unicode
import ./currencies { Currency }
import ./dates { When }
import ./nights
import ./page { Fault, Line }
import ./sheet_currency
import ./words { value_of, words_of }
import ./years

pub data TitleFacts {
  start: time.Date? = none,
  end: time.Date? = none,
  currency: Currency? = none,    // The one that they declare. A price may still give the sheet one.
  is_winter_year: Bool = false,  // The year comes only from a title with the word "winter".
}

pub fn TitleFacts.read(lines: [Line]) -> TitleFacts {
  var facts = TitleFacts {}
  for line in lines {
    text = unicode.trim(line.text)
    periods = periods_valid_from(text)
    for period in periods { facts.note_validity(When.read_leading(period), line.number) }
    if value_of("year", text) is some(year) and year.to_int() is not none {
      facts.note_validity(When.read("1 Jan {year}"), line.number)
    } else if periods.is_empty()
        and value_of("valid", text) is some(period)
        and period.bytes.any(b => b.is_digit()) {
      facts.note_validity(When.read(value_of("from", period) else period), line.number)
    }

    sheet_currency.note_title_line(edit facts.currency, line)
  }

  if facts.start is none and years.in_title(lines) is some(year) {
    facts.start = time.Date.of(year, 1, 1)
    facts.is_winter_year = lines.any(line => words_of(line.text).has("winter"))
  }

  facts
}

fn TitleFacts.note_validity(edit self, period: When?, line: Int) {
  if @start is not none {
    fail Fault { line, message: "the sheet's dates are given twice" }
  }

  valid = period?.nights(none) else nights.Nights.empty()
  [span] = valid.spans
    else fail Fault { line, message: "expected dates such as \"Valid from 1 Nov 2027\"" }
  @start = nights.date_of(span.first)
  if span.last > span.first { @end = nights.date_of(span.last) }
}

// Returns what follows each "valid from" in a line, if it has a date with a year.
fn periods_valid_from(text: Str) -> List<Text> {
  lower = unicode.words(text.lower_ascii()).join(" ")
  parts = lower.split_text("valid")
  var periods = List<Text>()
  for at in 1..parts.size {
    // "Invalid from" and "not valid from" don't say when the sheet begins.
    before = parts[at - 1]
    if before.ends_with("in") or before.ends_with("not ") { continue }
    period = value_of("from", parts[at].trim_chars(ascii_set(": "))) else continue
    if dates.mentions_date_with_year(period) {
      periods.push(period.replace(" until ", " to ").replace(" till ", " to "))
    }
  }

  periods
}
