// Reads what's typed in one cell of the table.
import ./figures { Figure }
import ./offers { Content }

pub type Entry = empty | stated(Content)

pub data Cell { entry: Entry }

const no_price_words = [
  "closed", "n/a", "na", "x", "on request", "request", "rq", "poa", "sold out",
]

pub fn Cell.read(text: Str) -> Cell { Cell { entry: read_entry(text) } }

// Returns what a price, or a word in place of one, says.
pub fn read_statement(text: Str) -> Content? {
  if Figure.read(text) is some(figure) { return :price(figure) }
  if no_price_words.any(word => text.equals_no_case_ascii(word)) { return :withheld(text) }
  none
}

fn read_entry(text: Str) -> Entry {
  if text.is_empty() { return :empty }
  if text.chars.all(c => is_dash(c)) { return :stated(:withheld(text)) }
  :stated(read_statement(text) else :unclear("can't read \"{text}\""))
}

fn is_dash(c: Char) -> Bool { c is '-' | '–' | '—' | '─' }
