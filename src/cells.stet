// Reads what's typed in one cell of the table.
import ./figures { Figure }
import ./offers { Content }

pub type Entry = empty | ditto | stated(Content)

pub data Cell { entry: Entry }

const ditto_marks = [
  "\"",
  "''",
  "\u{3003}",
  "”",
  "“",
  "\u{2033}",
  "„",
  ",,",
  "-\"-",
  "do",
  "do.",
  "-do-",
  "ditto",
]

const no_price_words = [
  "closed", "n/a", "na", "x", "on request", "request", "rq", "poa", "sold out",
]

pub fn Cell.read(text: Str) -> Cell { Cell { entry: read_entry(text) } }

pub fn Cell.is_blank(self) -> Bool { @entry is :empty }

// Returns what a price, or a word in place of one, says.
pub fn read_statement(text: Str) -> Content? {
  if Figure.read(text) is some(figure) { return :price(figure) }
  if no_price_words.any(word => text.equals_no_case_ascii(word)) { return :withheld(text) }
  none
}

fn read_entry(text: Str) -> Entry {
  if text.is_empty() { return :empty }
  if ditto_marks.any(mark => text.equals_no_case_ascii(mark)) { return :ditto }
  if text.chars.all(c => is_dash(c)) { return :stated(:withheld(text)) }
  :stated(read_statement(text) else :unclear("can't read \"{text}\""))
}

fn is_dash(c: Char) -> Bool { c is '-' | '–' | '—' | '─' }
