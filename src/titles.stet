// Tells the title's lines from the headings'. Layout.read takes these steps, in this order:
// - `join_cells` puts a title's line back together where a spreadsheet has cut it into cells.
// - `table_start` finds the headings' top line.
// - `check_first_dates` refuses a header that may still have a title's dates in it.
// - `last_line_warnings` warns of a title that may still have a heading's dates in it.
import unicode
import ./aligned
import ./cells
import ./currencies { has_currency }
import ./dates { When }
import ./page { Fault, Line, Row }
import ./styles { Style, is_break, is_empty, is_footnote }
import ./symbols
import ./words { states_condition, words_of }

// A line's cells that have anything in them. `indent` counts the empty ones before the first.
type Cut { line: Int, indent: Int, filled: List<Text> }

// Whose line a label belongs on.
type Owner = heading | title | unknown

// Where a line stands above the headings.
type Place =
  | apart  // An empty line, or a line of the title, comes between.
  | touching
  | corner  // It touches one season's heading, which has no label of its own.

// A heading's label is made of these words, and a title's label begins with one of the next.
const heading_label_words =
  "also and date dates day days end from month months name night nights of "
    + "period periods start stay to until week weekday weekdays weekend weekends"

const title_label_words = "basis currency hotel note notes valid validity year"

// In a line with no label, any of these words shows that it's a title.
const unlabeled_title_words = "hotel prices rates tariff"

fn owner_of(take label: Text) -> Owner {
  _ = symbols.extract(edit label, _ => true)
  words = words_of(label)
  first = words.first() else return :unknown
  if is_corner(label)
      or words.all(
        word => heading_label_words.words().has(word) or aligned.corner_words.has(word)
      ) {
    return :heading
  }

  if label.ends_with(":") or title_label_words.words().has(first) or states_condition(label) {
    :title
  } else {
    :unknown
  }
}

fn is_corner(label: Str) -> Bool {
  aligned.begins_with_corner(label) and not label.ends_with(":")
}

fn doubt(line: Int) -> Fault {
  Fault {
    line,
    message: "can't tell whether this is a title or a heading: type a title in one cell",
  }
}

// A line of the title may be a label and one more cell. With those joined, it can't begin the
// table.
pub fn join_cells(edit lines: List<Line>, style: Style) {
  if style is :spaces { return }
  cuts = lines.filter_map(line => Cut.of(line, style))
  last = last_labeled_line(cuts) else return
  for cut in cuts {
    if cut.line <= last { lines[cut.line - 1].text = cut.filled.join(" ") }
  }
}

// Returns none for a rule, which may run through the headings.
fn Cut.of(line: Line, style: Style) -> Cut? {
  if is_break(line.text) and not is_empty(line.text) { return none }
  is_whole = style is :tabs and is_footnote(line.text)
  parts: List<Text> = if is_whole { [unicode.trim(line.text)] } else { style.cells(line.text) }
  indent = parts.find_where(cell => not cell.is_empty()) else 0
  Cut { line: line.number, indent, filled: parts.filter(cell => not cell.is_empty()) }
}

// Returns the number of the title's last line that's a label and one more cell, if there is one.
fn last_labeled_line(cuts: [Cut]) -> Int? {
  margin = try cuts.filter_map(cut => if cut.filled.size > 1 { cut.indent } else { none }).min()
  top = try find_heading(cuts, margin)
  var place: Place = if cuts[top].filled.size == 1 { :corner } else { :touching }
  var last: Int? = none
  for cut in reverse cuts[..top] {
    if not cut.is_pair(margin) {
      if cut.filled.is_empty() or cut.indent <= margin { place = :apart }
    } else if cut.is_title(place) {
      (last, place) = (last else cut.line, :apart)
    } else {
      place = :touching
    }
  }

  last
}

// Says whether the line is just a label and one more cell.
fn Cut.is_pair(self, margin: Int) -> Bool {
  @filled is [label, cell]
    and (@indent <= margin or (label.ends_with(":") and not cell.ends_with(":")))
}

// Finds a line that's surely a heading. That's the first with cells for two seasons, but every line
// of a table with one season is a pair. There it's the corner, or else the last line of dates.
fn find_heading(cuts: [Cut], margin: Int) -> Int? {
  var corner: Int? = none, found: Int? = none
  for at, cut in cuts {
    is_pair = cut.is_pair(margin)
    if cut.filled.size > 1 and not is_pair { return at }
    if is_pair and found is some(heading) and cut.is_room_under(cuts[heading]) { break }
    if is_pair and is_corner(cut.filled[0]) { corner = at }
    if (is_pair or cut.indent > margin)
        and cut.filled.last() is some(cell)
        and dates.mentions_date(cell) {
      found = corner else at
    }
  }

  found
}

// Says whether a pair is a room and its price. Under "Valid:", one such as "Stars: 4" isn't.
fn Cut.is_room_under(self, heading: Cut) -> Bool {
  var text = copy @filled[1]
  _ = symbols.extract(edit text, _ => true)
  is_priced = cells.read_row([text])[0].entry is :stated(:price(_) | :withheld(_))
  if owner_of(heading.filled[0]) is :title {
    is_priced and not @filled[0].ends_with(":") and owner_of(@filled[0]) is not :title
  } else {
    is_priced or (words_of(text).is_empty() and not dates.mentions_date(text))
  }
}

// Says whether a pair is in the title. Fails if it may be either, and that could change the nights.
fn Cut.is_title(self, place: Place) -> Bool {
  cell = @filled[1]
  is_dated = dates.mentions_date(cell) or dates.mentions_weekdays(cell)
  match (owner_of(@filled[0]), place) {
    (:heading, :apart) | (:unknown, :touching | :corner) if is_dated => fail doubt(@line)
    (_, :apart) | (:unknown, :touching) => true
    (:heading, _) | (:unknown, :corner) => false
    (:title, _) => {
      if When.read(cell) is some(when) and (when.has_weekdays() or place is :corner) {
        fail doubt(@line)
      }

      true
    }
  }
}

// Returns the position of the table's first line.
pub fn table_start(style: Style, lines: [Line]) -> Int {
  first = lines.find_where(line => style.can_begin(line.text)) else panic("a line has columns")
  if style is :bars { return first }
  if style is :tabs { return top_of_headings(lines, first) }

  // A letterhead has wide gaps too, so look for the corner, and any headings that stand above it.
  corner = lines.find_where(
    line => style.has_columns(line.text) and aligned.begins_with_corner(line.text)
  ) else return first
  var start: Int = corner
  while start > 0
      and style.has_columns(lines[start - 1].text)
      and lines[start - 1].indent() > lines[corner].indent() {
    start -= 1
  }

  start
}

// In a spreadsheet, one season's heading may be taller than the rest. Its top line is a whole row,
// with words in just that season's column.
fn top_of_headings(lines: [Line], first: Int) -> Int {
  rows = lines[first..].filter(line => Style.tabs.can_begin(line.text))
  margin = rows.map(line => empty_cells(line)).min() else panic("a line has columns")
  above = lines[..first].find_last_where(
    line => not Style.tabs.has_columns(line.text)
      or line.text.count("\t") != lines[first].text.count("\t")
      or empty_cells(line) <= margin
      or reads_like_title(line.text)
  )
  if above is some(at) { at + 1 } else { 0 }
}

// Counts the cells before the first that has anything in it, in a table of tabs.
fn empty_cells(line: Line) -> Int { line.text[..line.indent()].count("\t") }

fn reads_like_title(text: Str) -> Bool {
  When.read(text) is none
    and (dates.mentions_year(text)
      or has_currency(text)
      or states_condition(text)
      or words_of(text).any(word => unlabeled_title_words.words().has(word)))
}

// If the seasons have their dates further down, the header's first dates only add nights, so they
// mustn't look like a title's. `empty_lines` has the numbers of the header's empty lines.
pub fn check_first_dates(header: [Row], empty_lines: [Int]) {
  at = header.find_where(row => row.cells.any(cell => names_month(cell))) else return
  (first, rest) = (header[at], header[at + 1..])
  column = first.cells.find_where(cell => names_month(cell)) else panic("the row has dates")
  main = rest.last_where(
    row => row.cells.all(cell => names_month(cell))
      or (is_corner(row.label) and names_month(row.cells[column]))
  ) else return

  is_apart = empty_lines.any(line => first.line < line < main.line)
  is_above_corner = rest.any(row => aligned.begins_with_corner(row.label))

  // Under the corner, and touching the seasons' dates, a line is well inside the table.
  if header[..at].any(row => is_corner(row.label)) and not (is_apart or is_above_corner) { return }

  if signs_of_title(first, main, is_apart, is_above_corner) >= signs_for_doubt {
    fail doubt(first.line)
  }
}

// Any one sign is also found in real headings, which may have an empty line in them, or a corner in
// another language, so one can't be enough. Asking for more than two would let more titles through,
// and a title's dates that are read as a season's sell nights that the hotel never priced.
const signs_for_doubt = 2

// Counts the ways in which the header's first dates look like a title's, beside the `main` ones.
fn signs_of_title(first: Row, main: Row, is_apart: Bool, is_above_corner: Bool) -> Int {
  is_labeled = not first.label.is_empty()
  is_lone = first.cells.size > 1 and first.cells.count(cell => not cell.is_empty()) == 1
  [
    is_above_corner or is_lone,  // One season's taller heading is both, so they're one sign.
    is_apart,
    is_labeled and owner_of(first.label) is not :heading,
    is_labeled and has_year(first) and not has_year(main),
    first.label.ends_with(":") and not main.label.ends_with(":"),
  ].count(sign => sign)
}

fn names_month(text: Str) -> Bool { not dates.months_in(text).is_empty() }

fn has_year(row: Row) -> Bool { row.cells.any(cell => dates.mentions_year(cell)) }

// Without bars, a top line that only one heading has looks just like a centered title.
pub fn last_line_warnings(style: Style, above: [Line]) -> List<Fault> {
  last = above.last() else return []
  text = unicode.trim(last.text)
  is_dated = When.read(text) is not none or dates.mentions_weekdays(text)
  if style is :bars or last.indent() == 0 or not is_dated { return [] }
  if states_condition(text) { return [] }  // It gets a condition's warning instead.
  [Fault { line: last.number, message: "this is read as a title, and not as a heading: {text}" }]
}
