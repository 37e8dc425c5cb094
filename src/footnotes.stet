// Reads the footnotes below the table.
import unicode
import ./cells
import ./currencies { Currency, has_currency }
import ./dates { When }
import ./figures { Figure }
import ./offers { Content, Demand, StayLength }
import ./page { Line }
import ./symbols
import ./words { is_closure, words_of }

// One line of a footnote, or one part of a line between semicolons. It's split from its dates once,
// as it's made. There "on", "in" and "from" count only in lower case, so "200 ON 5 JUL" has no
// dates. Just `term` and `is_binding_note` ignore their case, by `dated_in_any_case`.
pub type Clause {
  pub readonly line: Int,
  pub readonly text: Text,
  pub readonly is_in_note: Bool,  // "Note:" begins it, or an earlier clause of its footnote.
  follows_dates: Bool,            // An earlier clause on its line has dates.
  dated: Dated?,
}

// A clause's dates, and what it says of those nights, without any "Note:".
type Dated { when: When, said: Text }

pub data Footer {
  footnotes: Map<Text, List<Clause>>,  // The key is the footnote's symbol.
  other_lines: List<Line>,
}

pub data Meaning {
  when: When?,  // The nights that the clause names, if they can be read.
  content: Content,
  may_go_on: Bool = false,  // Its words may be about other nights too.
}

// The beginnings of words that suggest that a footnote bears on the price, or on when it holds.
const pricing_stems = "add appl avail charg christmas close cost discount double easter except "
  + "extra fair fee free half higher holiday less lower midweek more not off only plus price rate "
  + "reduc request sold suppl surcharg twice unavail valid weekday weekend xmas year"

// The words that a supplement, a discount or a closure is made of. None of them can point to other
// nights, as "only", "except" and "Easter" do.
const change_words =
  "add closed discount extra free half less off plus reduction supplement surcharge"

// Those of them that make a night dearer, or close it.
const adverse_words = "add closed extra plus supplement surcharge"

const filler_words = "a breakfast dinner gala hotel night of per person pp price rate room"

// "350 for 24-26 Dec" isn't read, since it may be the price of all three nights.
const link_words = [" on ", " in ", " from "]

pub fn Clause.new(
  line: Int,
  text: Str,
  is_in_note: Bool = false,
  follows_dates: Bool = false,
) -> Clause {
  words = after_note(text) else text
  Clause { line, text, is_in_note, follows_dates, dated: split(words, words) }
}

// Reads "+25 EUR ON FRI" too. Only a clause with capitals in its link has to be split again.
fn Clause.dated_in_any_case(self) -> Dated? {
  words = after_note(@text) else @text
  lower = words.lower_ascii()
  is_same = link_words.all(link => lower.find_bytes(link) == words.find_bytes(link))
  if is_same { @dated } else { split(words, lower) }
}

pub fn Footer.read(lines: [Line]) -> Footer {
  var footer = Footer { footnotes: Map(), other_lines: [] }

  // A footnote goes on for as long as the next line is indented further than its symbol.
  var open: Text? = none, open_indent = 0, previous_number = 0
  for line in lines {
    indent = line.indent()
    if symbols.begins_footnote(line.text) is some((symbol, words)) {
      footer.add(symbol, line.number, words)
      (open, open_indent) = (symbol, indent)
    } else if open is some(symbol) and indent > open_indent and line.number == previous_number + 1 {
      footer.add(symbol, line.number, line.text)
    } else {
      footer.other_lines.push(line)
      open = none
    }

    previous_number = line.number
  }

  footer
}

fn Footer.add(edit self, symbol: Str, line: Int, words: Str) {
  for part in words.split(';') {
    text = unicode.trim(part)
    if text.is_empty() { continue }
    edit clauses = @footnotes.get_or_insert(symbol, [])
    is_in_note =
      after_note(text) is not none or (clauses.last() is some(previous) and previous.is_in_note)
    follows_dates = clauses.last() is some(previous)
      and previous.line == line
      and (previous.follows_dates or dates.mentions_date(previous.text))
    clauses.push(Clause(line, text, is_in_note, follows_dates))
  }
}

// Returns a line's words, without any footnote's symbol before them.
pub fn loose_words(line: Line) -> Str {
  if symbols.begins_footnote(line.text) is some((_, words)) {
    words
  } else {
    unicode.trim(line.text)
  }
}

// Returns a line that isn't among the footnotes as a clause, if it reads just like one.
pub fn loose_clause(line: Line) -> Clause? {
  clause = Clause(line.number, loose_words(line))
  dated = try clause.dated
  if clause.is_declared_remark() or read_stated(dated.said) is none { none } else { clause }
}

// A person can vouch that a clause is a remark by beginning it with "Note:".
pub fn Clause.is_declared_remark(self) -> Bool { after_note(@text) is not none }

// But that doesn't excuse a footnote's dated closure or supplement.
pub fn Clause.is_binding_note(self) -> Bool {
  @is_in_note
    and @is_declared_remark()
    and @dated_in_any_case() is some(Dated { said, .. })
    and (read_stated(said) is some(:withheld(_)) or is_adverse_change(said))
}

fn after_note(text: Str) -> Str? {
  (word, rest) = text.cut(':')
  if word.equals_no_case_ascii("note") { unicode.trim(try rest) } else { none }
}

// Says whether the words have nothing in them to suggest a price or a date.
pub fn is_plain_remark(text: Str) -> Bool {
  not text.chars.any(c => unicode.is_digit(c))
    and not dates.mentions_date(text)
    and not has_currency(text)
    and not words_of(text).any(word => pricing_stems.words().any(stem => word.starts_with(stem)))
}

pub fn Clause.unreadable(self) -> Content { :unclear("can't read \"{@text}\"") }

// Reads "14-16 Jul: 175" or "175 on 14-16 Jul".
pub fn Clause.meaning(self) -> Meaning {
  unclear = @unreadable()
  no_nights = Meaning { when: none, content: unclear }
  Dated { when, said } = @dated else return no_nights
  stated = read_stated(said)

  // A price in a note may be the room's, or that of something else, such as a dinner.
  if @is_in_note and stated is some(:price(_)) { return Meaning { when, content: unclear } }
  if @is_declared_remark() and not @is_binding_note() { return no_nights }
  if stated is some(content) { return Meaning { when, content } }
  Meaning { when, content: unclear, may_go_on: not is_just_a_change(said) }
}

// Says whether the clause is dates and a price, even if it's in a note.
pub fn Clause.states_price(self) -> Bool {
  @dated is some(dated) and read_stated(dated.said) is some(:price(_))
}

// Reads a price or a closure.
pub fn read_stated(text: Str) -> Content? {
  cells.read_statement(text.trim_suffix(" per night").trim_suffix(" a night"))
}

// Says whether the text is one change of price, such as "+30" or "10% off", and nothing more.
fn is_just_a_change(text: Str) -> Bool {
  typed = unicode.split_where(text, c => not unicode.is_letter(c))
  words = words_of(typed.filter(word => Currency.read_on_price(word) is none).join(" "))
  (text.chars.any(c => c.is_digit()) or words.any(word => change_words.words().has(word)))
    and words.all(word => change_words.words().has(word) or filler_words.words().has(word))
    and not text.chars.any(c => c is ',' | ':' | '=' | '&' | '/')
}

// Says whether the text is plainly a supplement or a closure, such as "+10%" or "hotel closed".
fn is_adverse_change(text: Str) -> Bool {
  read_supplement(text) is not none
    or (is_just_a_change(text)
      and (text.has('+') or words_of(text).any(word => adverse_words.words().has(word))))
}

// Reads a supplement or a minimum stay, and its dates if it has any.
pub fn Clause.term(self) -> (When?, Demand)? {
  if @is_in_note { return none }
  if @dated_in_any_case() is some(dated) { return (dated.when, try read_demand(dated.said)) }

  // In "13-16 Aug: min 3 nights; +25", the supplement may be for those nights or for all.
  if @follows_dates { return none }
  (none, try read_demand(@text.trim_suffix(".")))
}

fn read_demand(text: Str) -> Demand? {
  if read_supplement(text) is some(figure) { return :supplement(figure) }
  :minimum(try read_minimum(text))
}

// Reads "minimum stay 3 nights" or "min. 3 nights".
fn read_minimum(text: Str) -> StayLength? {
  lower = text.lower_ascii()
  match unicode.words(lower) {
    ["minimum" | "min" | "min.", number, "night" | "nights"]
      | ["minimum" | "min" | "min.", "stay", number, "night" | "nights"] =>
        StayLength.of(try number.parse_digits(10))
    else => none
  }
}

// Reads "+25" or "supplement 25", perhaps with "per night".
fn read_supplement(text: Str) -> Figure? {
  spaced = unicode.words(text).join(" ")
  lower = spaced.lower_ascii()
  lead = try ["+", "supplement "].first_where(each => lower.starts_with(each))
  amount = lower[lead.size..].trim_suffix(" per night")

  // The amount keeps its case, since "EUR" is a currency and "eur" isn't.
  Figure.read(spaced[lead.size..lead.size + amount.size].trim())
}

// Looks for the link words in `searched`, which is the clause itself or the clause in lower case.
fn split(clause: Str, searched: Str) -> Dated? {
  text = clause.trim_suffix(".")
  for link in [":", "="] {
    if text.cut_text(link) is (period, some(said)) {
      return Dated { when: try When.read(period), said: unicode.trim(said) }
    }
  }

  // A closure, of one word or two, needs no link before its dates.
  words = unicode.words(text)
  for size in 1..min(words.size, 3) {
    said = words[..size].join(" ")
    if is_closure(said) and When.read(words[size..].join(" ")) is some(when) {
      return Dated { when, said }
    }
  }

  for link in link_words {
    at = searched.find_bytes(link) else continue
    if When.read(searched[at..text.size].trim_prefix(" on ")) is some(when) {
      return Dated { when, said: unicode.trim(text[..at]) }
    }
  }

  none
}
