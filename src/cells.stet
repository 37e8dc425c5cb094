// Reads what's typed in the cells of the table.
import unicode
import ./braces { Piece }
import ./figures { Figure }
import ./offers { Content }
import ./words { is_closure }

pub type CellEntry = empty | ditto | stated(Content)

// An incoming arrow stands alone or points at the entry, and carries the cell behind it into this
// one. An outgoing arrow points away from the entry, and carries it into the next cell.
pub data Cell {
  entry: CellEntry,
  incoming: Arrow = Arrow {},
  outgoing: Arrow = Arrow {},
  brace: Piece? = none,
}

// The ways that some arrows point.
pub data Arrow { left: Bool = false, right: Bool = false }

const shortest_shaft = 3  // One dash or two mean that there's no price.

const ditto_marks = [
  "\"",
  "''",
  "\u{3003}",
  "”",
  "“",
  "\u{2033}",
  "„",
  ",,",
  "-\"-",
  "do",
  "do.",
  "-do-",
  "ditto",
]

const no_price_words = ["n/a", "na", "x", "on request", "request", "rq", "poa", "sold out"]

pub fn read_row(texts: [Text]) -> List<Cell> {
  var row = texts.map(text => read_cell(text))
  join_shafts(edit row)
  row
}

fn read_cell(text: Str) -> Cell {
  (brace, rest) = braces.strip(text)
  Cell { ..read_with_arrows(rest), brace }
}

fn read_with_arrows(text: Str) -> Cell {
  (lead, after_lead) = unicode.split_prefix_where(text, c => is_arrow_part(c))
  before = read_arrow(lead)
  rest = if before is none { text } else { unicode.trim(after_lead) }
  (before_trail, trail) = unicode.split_suffix_where(rest, c => is_arrow_part(c))
  after = read_arrow(trail)
  body = if after is none { rest } else { unicode.trim(before_trail) }

  (first, last) = (before else Arrow {}, after else Arrow {})
  if not body.is_empty() {
    return Cell {
      entry: read_entry(body),
      incoming: Arrow { left: last.left, right: first.right },
      outgoing: Arrow { left: first.left, right: last.right },
    }
  }

  incoming = Arrow { left: first.left or last.left, right: first.right or last.right }
  Cell { entry: if incoming == Arrow {} { read_entry(text) } else { :empty }, incoming }
}

// Reads an arrow, or a stretch of shaft with no head. "-" and "<" by themselves are signs.
pub fn read_arrow(text: Str) -> Arrow? {
  shaft = text.trim_prefix("<").trim_suffix(">")
  if shaft.is_empty() or shaft.has('<') or shaft.has('>') { return none }
  arrow = Arrow {
    left: text.chars.any(c => c is '<' | '←' | '⟵' | '↔'),
    right: text.chars.any(c => c is '>' | '→' | '⟶' | '↔'),
  }

  if arrow == Arrow {} and shaft.char_count() < 2 { none } else { arrow }
}

// A cell of dashes is part of a long arrow if it leads to a head.
fn join_shafts(edit row: List<Cell>) {
  for at in reverse 1..row.size {
    if row[at - 1].is_shaft() and row[at].incoming.right {
      row[at - 1] = Cell { ..row[at - 1], entry: :empty, incoming: Arrow { right: true } }
    }
  }

  for at in 1..row.size {
    if row[at].is_shaft() and row[at - 1].incoming.left {
      row[at] = Cell { ..row[at], entry: :empty, incoming: Arrow { left: true } }
    }
  }
}

fn Cell.is_shaft(self) -> Bool {
  @entry is :stated(:withheld(text))
    and text.char_count() >= shortest_shaft
    and text.chars.all(c => is_dash(c))
}

// Says whether the cell has no entry or arrow of its own, though a brace may cover it.
pub fn Cell.is_vacant(self) -> Bool { @entry is :empty and @incoming == Arrow {} }

pub fn Cell.is_blank(self) -> Bool { @is_vacant() and @brace is none }

// Returns what a price, or a word in place of one, says.
pub fn read_statement(text: Str) -> Content? {
  if Figure.read(text) is some(figure) { return :price(figure) }
  if is_closure(text) or no_price_words.any(word => text.equals_no_case_ascii(word)) {
    return :withheld(text)
  }

  none
}

fn read_entry(text: Str) -> CellEntry {
  if text.is_empty() { return :empty }
  if ditto_marks.any(mark => text.equals_no_case_ascii(mark)) { return :ditto }
  if text.chars.all(c => is_dash(c)) { return :stated(:withheld(text)) }
  :stated(read_statement(text) else :unclear("can't read \"{text}\""))
}

pub fn is_arrow_part(c: Char) -> Bool { is_dash(c) or c is '<' | '>' | '←' | '→' | '⟵' | '⟶' | '↔' }

fn is_dash(c: Char) -> Bool { c is '-' | '–' | '—' | '─' }
