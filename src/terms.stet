// What the lines above the table say about the whole sheet: when it's valid, and its currency.
import time
import unicode
import ./currencies { Currency }
import ./dates { When }
import ./nights
import ./page { Fault, Line }
import ./words { words_of }

pub data Terms {
  start: time.Date? = none,
  end: time.Date? = none,
  currency: Currency? = none,
  is_winter_year: Bool = false,  // The year comes only from a title with the word "winter".
}

pub fn Terms.read(lines: [Line]) -> Terms {
  var terms = Terms {}
  for line in lines {
    text = unicode.trim(line.text)
    periods = periods_valid_from(text)
    for period in periods { terms.note_validity(When.read_leading(period), line.number) }
    if value_of("currency", text) is some(value) and not value.is_empty() {
      for name in stated_currencies(value) { terms.note_currency(name, line.number) }
    } else if value_of("year", text) is some(year) and year.to_int() is not none {
      terms.note_validity(When.read("1 Jan {year}"), line.number)
    } else if periods.is_empty()
        and value_of("valid", text) is some(period)
        and period.bytes.any(b => b.is_digit()) {
      terms.note_validity(When.read(value_of("from", period) else period), line.number)
    } else if currency_in_title(text) is some(name) {
      terms.note_currency(name, line.number)
    }
  }

  if terms.start is none and year_in_title(lines) is some(year) {
    terms.start = time.Date.of(year, 1, 1)
    terms.is_winter_year = lines.any(line => words_of(line.text).has("winter"))
  }

  terms
}

// Fails if the sheet has already named another currency, since a stay's total would mix them.
pub fn Terms.note_currency(edit self, named: Currency, line: Int) {
  if @currency is some(known) and not known.can_mean(named) {
    if named.can_mean(known) { return }
    fail Fault { line, message: "this is in {named.label()}, but the sheet is in {known.label()}" }
  }

  @currency = named
}

fn Terms.note_validity(edit self, period: When?, line: Int) {
  if @start is not none {
    fail Fault { line, message: "the sheet's dates are given twice" }
  }

  valid = period?.nights(none) else nights.Nights.empty()
  [span] = valid.spans
    else fail Fault { line, message: "expected dates such as \"Valid from 1 Nov 2027\"" }
  @start = nights.date_of(span.first)
  if span.last > span.first { @end = nights.date_of(span.last) }
}

// Returns what follows each "valid from" in a line, if it has a date with a year.
fn periods_valid_from(text: Str) -> List<Text> {
  lower = unicode.words(text.lower_ascii()).join(" ")
  parts = lower.split_text("valid")
  var periods = List<Text>()
  for at in 1..parts.size {
    // "Invalid from" and "not valid from" don't say when the sheet begins.
    before = parts[at - 1]
    if before.ends_with("in") or before.ends_with("not ") { continue }
    period = value_of("from", parts[at].trim_chars(ascii_set(": "))) else continue
    if dates.mentions_date_with_year(period) {
      periods.push(period.replace(" until ", " to ").replace(" till ", " to "))
    }
  }

  periods
}

// Returns what follows the key in "Key: value" or "Key value".
fn value_of(key: Str, text: Str) -> Str? {
  (word, rest) = unicode.split_prefix_where(text, c => unicode.is_letter(c))
  if not word.equals_no_case_ascii(key) { return none }
  unicode.trim(unicode.trim(rest).trim_prefix(":"))
}

// Takes what follows "Currency", and returns the currency that comes first and each that's alone in
// round brackets. If there's none, all of it is the name of one, as "Swiss francs" is.
fn stated_currencies(value: Str) -> List<Currency> {
  var names = List<Currency>()
  if leading_currency(value) is some(name) { names.push(name) }
  for part in value.split('(').list()[1..] {
    (inside, some(_)) = part.cut(')') else continue
    if Currency.read(unicode.trim(inside)) is some(name) { names.push(name) }
  }

  if names.is_empty() { [Currency.declared(value)] } else { names }
}

// Finds the currency in "EUR per night", "- Euros" or "US$/night".
fn leading_currency(value: Str) -> Currency? {
  (_, text) = unicode.split_prefix_where(value, c => c.is_space() or c is ':' | '-' | '–' | '—')
  (word, after) = unicode.split_prefix_where(text, c => unicode.is_letter(c))
  if word.lower_ascii() is "euro" | "euros" { return currencies.euro }
  Currency.read(word)
    else Currency.read(text[..word.size + (after.chars.first()?.utf8_size() else 0)])
}

// Finds the currency in "Net rates in EUR".
fn currency_in_title(text: Str) -> Currency? {
  words = unicode.words(text)
  for at in 1..words.size {
    if not words[at - 1].equals_no_case_ascii("in") { continue }
    if Currency.read_on_price(words[at].trim_chars(punctuation)) is some(name) { return name }
  }

  none
}

const punctuation = ascii_set("().,:;*")

// Returns the year that the lines name, if there's just one. "2027/28" doesn't count, since it
// doesn't say where the year turns.
fn year_in_title(lines: [Line]) -> Int? {
  words = lines.flat_map(line => unicode.words(line.text))
  years = Set.of(words.filter_map(word => word.trim_chars(punctuation).parse_digits(10)))
    .filter(number => 2000 <= number <= 2099)
  if words.any(word => word.starts_with("20") and word.chars.any(c => is_link(c))) { return none }

  [year] = years.keys() else return none
  if is_joined_to_next(Int(year), words.join("")) { none } else { Int(year) }
}

// Returns the year in a season's name, if there's just one.
pub fn year_in_name(name: Str) -> Int? {
  numbers = unicode.split_where(name, c => not c.is_digit()).filter_map(digits => digits.to_int())
  [year] = Set.of(numbers.filter(number => 2000 <= number <= 2099)).keys() else return none
  if is_joined_to_next(year, unicode.words(name).join("")) { none } else { year }
}

// Says whether a text with no spaces has the next year after this one, as "2027/28" does.
fn is_joined_to_next(year: Int, text: Str) -> Bool {
  next = "{year + 1}"
  parts = unicode.split_where(text.replace("'", ""), c => is_link(c))
  for at in 1..parts.size {
    if parts[at - 1].ends_with("{year}")
        and (parts[at].starts_with(next) or parts[at].starts_with(next[2..])) {
      return true
    }
  }

  false
}

fn is_link(c: Char) -> Bool { c is '/' | '-' | '–' | '—' }
