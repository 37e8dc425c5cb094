// Cuts a typed page into the lines above the table, the table's cells, and the lines below it.
import unicode
import ./aligned
import ./braces
import ./currencies { currencies_in }
import ./dates
import ./page { Fault, Line, Row, unapplied }
import ./symbols
import ./titles { Cut }
import ./words { states_condition, words_of }

// Every row of the header and the body has the same number of cells. A line that may be either a
// last room or a condition is in both `body` and `below`.
pub data Layout {
  above: List<Line>,
  header: List<Row>,
  body: List<Row>,
  below: List<Line>,
  warnings: List<Fault>,
}

type Style = bars | tabs | spaces

const title_words = "hotel prices rates tariff"

pub fn Layout.read(page: Str) -> Layout {
  var lines = List<Line>()
  for index, text in page.trim_prefix("\u{feff}").lines() {
    lines.push(Line { number: index + 1, text })
  }

  join_title_cells(edit lines)
  style = style_of(lines)
  start = table_start(style, lines)
  rows = split_rows(style, lines[start..table_end(style, lines, start)])
  body_start = 1 + (rows[1..].find_where(row => not continues_header(row))
    else fail Fault { line: rows[0].line, message: "the table has no rooms" })

  check_one_header(rows[0], rows[body_start..])
  empty_lines = lines[start..rows[body_start].line].filter(line => is_empty(line.text))
  titles.check_first_dates(rows[..body_start], empty_lines.map(line => line.number))
  Layout {
    above: written(lines[..start]),
    header: rows[..body_start],
    body: rows[body_start..],
    below: written(lines[last_sure_line(style, rows)..]),
    warnings: check_title(style, lines[..start]) + check_corner(rows[..body_start]),
  }
}

fn style_of(lines: [Line]) -> Style {
  Style.all.first_where(style => lines.any(line => style.can_begin(line.text)))
    else fail Fault { line: 1, message: "there's no table of rooms and seasons" }
}

// A line of the title may be a label and one more cell. With those joined, it can't begin the
// table.
fn join_title_cells(edit lines: List<Line>) {
  style = style_of(lines)
  if style is :spaces { return }
  cuts = lines.filter_map(line => style.cut(line))
  last = titles.last_labeled_line(cuts) else return
  for cut in cuts {
    if cut.line <= last { lines[cut.line - 1].text = cut.filled.join(" ") }
  }
}

// Returns none for a rule, which may run through the headings.
fn Style.cut(self, line: Line) -> Cut? {
  if is_break(line.text) and not is_empty(line.text) { return none }
  is_whole = self is :tabs and is_footnote(line.text)
  cells = split_where(line, c => @divides_at(c) and not is_whole)
  indent = cells.find_where(cell => not cell.is_empty()) else 0
  Cut { line: line.number, indent, filled: cells.filter(cell => not cell.is_empty()) }
}

// Without bars, a top line that only one heading has looks just like a centered title.
fn check_title(style: Style, above: [Line]) -> List<Fault> {
  last = above.last() else return []
  text = unicode.trim(last.text)
  is_dated = dates.When.read(text) is not none or dates.mentions_weekdays(text)
  if style is :bars or last.indent() == 0 or not is_dated { return [] }
  if states_condition(text) { return [] }  // It gets a condition's warning instead.
  [Fault { line: last.number, message: "this is read as a title, and not as a heading: {text}" }]
}

fn check_corner(header: [Row]) -> List<Fault> {
  header.filter(row => states_condition(row.label)).map(row => unapplied(row.line, row.label))
}

// Without bars, a room with nothing in its cells looks just like a line of words below the table.
fn last_sure_line(style: Style, rows: [Row]) -> Int {
  last = rows.last_where(
    row => style is :bars
      or row.cells.any(cell => not cell.is_empty())
      or braces.strip(row.label).0 is not none
  )
  (last else rows[0]).line
}

// The rows under a second header would be priced by the first one's seasons.
fn check_one_header(header: Row, body: [Row]) {
  for row in body {
    headings = row.cells.filter(cell => not cell.is_empty())
    is_dated = not headings.is_empty() and headings.all(cell => dates.mentions_date(cell))
    if is_dated or (not row.label.is_empty() and row.label == header.label) {
      fail Fault {
        line: row.line,
        message: "this looks like a second table, which needs a file of its own",
      }
    }
  }
}

fn written(lines: [Line]) -> List<Line> { lines.filter(line => not is_break(line.text)) }

fn continues_header(row: Row) -> Bool {
  row.label.is_empty() or row.cells.any(cell => dates.mentions_date(cell))
}

fn is_bar(c: Char) -> Bool { c is '|' | '│' | '┃' | '║' }

fn Style.divides_at(self, c: Char) -> Bool {
  if self is :bars { is_bar(c) } else { c == '\t' }
}

fn is_empty(text: Str) -> Bool { text.chars.all(c => c.is_space() or is_bar(c)) }

// Says whether the line is empty, or is only a rule.
fn is_break(text: Str) -> Bool {
  text.chars.all(
    c => c.is_space() or c is '-' | '=' | '_' | '+' | ':' | '|' | '\u{2500}'..='\u{257f}'
  )
}

fn is_footnote(text: Str) -> Bool { symbols.begins_footnote(text) is not none }

fn Style.has_columns(self, text: Str) -> Bool {
  if is_break(text) { return false }
  match self {
    :bars => text.chars.any(c => is_bar(c))
    :tabs => text.trim_start().has('\t') and not is_footnote(text)
    :spaces => unicode.trim(text).contains("  ") and not is_footnote(text)
  }
}

// Says whether a table can begin with this line. A spreadsheet puts tabs after its title too.
fn Style.can_begin(self, text: Str) -> Bool { @has_columns(unicode.trim(text)) }

fn table_start(style: Style, lines: [Line]) -> Int {
  first = lines.find_where(line => style.can_begin(line.text)) else panic("a line has columns")
  if style is :bars { return first }
  if style is :tabs { return top_of_headings(lines, first) }

  // A letterhead has wide gaps too, so look for the corner, and any headings that stand above it.
  corner = lines.find_where(
    line => style.has_columns(line.text) and aligned.begins_with_corner(line.text)
  ) else return first
  var start: Int = corner
  while start > 0
      and style.has_columns(lines[start - 1].text)
      and lines[start - 1].indent() > lines[corner].indent() {
    start -= 1
  }

  start
}

// In a spreadsheet, one season's heading may be taller than the rest. Its top line is a whole row,
// with words in just that season's column.
fn top_of_headings(lines: [Line], first: Int) -> Int {
  rows = lines[first..].filter(line => Style.tabs.can_begin(line.text))
  margin = rows.map(line => empty_cells(line)).min() else panic("a line has columns")
  above = lines[..first].find_last_where(
    line => not Style.tabs.has_columns(line.text)
      or line.text.count("\t") != lines[first].text.count("\t")
      or empty_cells(line) <= margin
      or reads_like_title(line.text)
  )
  if above is some(at) { at + 1 } else { 0 }
}

// Counts the cells before the first that has anything in it, in a table of tabs.
fn empty_cells(line: Line) -> Int { line.text[..line.indent()].count("\t") }

fn reads_like_title(text: Str) -> Bool {
  dates.When.read(text) is none
    and (dates.mentions_year(text)
      or not currencies_in(text).is_empty()
      or states_condition(text)
      or words_of(text).any(word => title_words.words().has(word)))
}

// Returns the position of the first line that's below the table.
fn table_end(style: Style, lines: [Line], start: Int) -> Int {
  var end = start + 1
  while end < lines.size and style.goes_on(lines, end) { end += 1 }

  // Rows that were silently left out could hold a price that contradicts the table's. Gaps alone
  // don't show that a line is a row, so such lines are warned of like any other.
  if style is not :spaces
      and lines[end..].first_where(line => style.has_columns(line.text)) is some(stray) {
    message = "this row is cut off from the table, which ends before line {end + 1}"
    fail Fault { line: stray.number, message }
  }

  end
}

// Says whether the table goes on through the line at this position.
fn Style.goes_on(self, lines: [Line], at: Int) -> Bool {
  text = lines[at].text
  if is_break(text) or @has_columns(text) { return true }
  if is_footnote(text) { return false }
  match self {
    :bars => false
    :tabs => text.has('\t')

    // A room whose cells are all blank has no gaps, and dropping it would let a ditto skip it.
    :spaces => not is_break(lines[at - 1].text)
      or braces.strip(unicode.trim(text)).0 is not none
      or (lines[at + 1..].first_where(line => not is_break(line.text)) is some(next)
        and @has_columns(next.text))
  }
}

fn split_rows(style: Style, lines: [Line]) -> List<Row> {
  match style {
    :bars | :tabs => rows_by(lines, line => split_where(line, c => style.divides_at(c)))
    :spaces => {
      columns = aligned.Columns.find(written(lines))
      rows_by(lines, line => columns.split(line))
    }
  }
}

fn split_where(line: Line, is_divider: fn(Char) -> Bool) -> List<Text> {
  unicode.split_where(line.text, is_divider).map(part => Text(unicode.trim(part)))
}

fn rows_by(lines: [Line], split: fn(Line) -> List<Text> fails Fault) -> List<Row> {
  var rows = List<Row>(), follows_break = false
  for line in lines {
    if not is_break(line.text) {
      var cells = split(line)
      label = cells.remove(0)
      if rows.first() is some(first) and cells.size != first.cells.size {
        message = "this row has {cells.size.with_noun("divider", "dividers")}, "
          + "but line {first.line} has {first.cells.size}"
        fail Fault { line: line.number, message }
      }

      rows.push(Row { line: line.number, label, cells, follows_break })
    }

    follows_break = is_break(line.text)
  }

  remove_borders(edit rows)
  rows
}

// A bar down the table's edge leaves an empty column outside it.
fn remove_borders(edit rows: List<Row>) {
  if rows.all(row => row.label.is_empty()) {
    for edit row in rows { row.label = row.cells.remove(0) }
  }

  if rows.all(row => row.cells.last() is some(cell) and cell.is_empty()) {
    for edit row in rows { _ = row.cells.pop() }
  }

  if rows[0].cells.is_empty() {
    fail Fault { line: rows[0].line, message: "the table has no seasons" }
  }
}
