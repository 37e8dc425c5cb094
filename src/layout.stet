// Cuts a typed page into the lines above the table, the table's cells, and the lines below it.
import unicode
import ./aligned
import ./braces
import ./dates
import ./page { Fault, Line, Row, unapplied }
import ./styles { Style, is_break, is_empty, is_footnote, written }
import ./titles
import ./words { states_condition }

// Every row of the header and the body has the same number of cells. A line that may be either a
// last room or a condition is in both `body` and `below`.
pub data Layout {
  above: List<Line>,
  header: List<Row>,
  body: List<Row>,
  below: List<Line>,
  warnings: List<Fault>,
}

pub fn Layout.read(page: Str) -> Layout {
  var lines = List<Line>()
  for index, text in page.trim_prefix("\u{feff}").lines() {
    lines.push(Line { number: index + 1, text })
  }

  titles.join_cells(edit lines, Style.of(lines))

  // The title's cells may have had the only tabs between words, above a table that's lined up with
  // spaces. So the table's own style can't be known until they're joined.
  style = Style.of(lines)
  start = titles.table_start(style, lines)
  rows = split_rows(style, lines[start..table_end(style, lines, start)])
  body_start = 1 + (rows[1..].find_where(row => not continues_header(row))
    else fail Fault { line: rows[0].line, message: "the table has no rooms" })

  check_one_header(rows[0], rows[body_start..])
  empty_lines = lines[start..rows[body_start].line].filter(line => is_empty(line.text))
  titles.check_first_dates(rows[..body_start], empty_lines.map(line => line.number))
  Layout {
    above: written(lines[..start]),
    header: rows[..body_start],
    body: rows[body_start..],
    below: written(lines[last_sure_line(style, rows)..]),
    warnings: titles.last_line_warnings(style, lines[..start]) + check_corner(rows[..body_start]),
  }
}

fn check_corner(header: [Row]) -> List<Fault> {
  header.filter(row => states_condition(row.label)).map(row => unapplied(row.line, row.label))
}

// Without bars, a room with nothing in its cells looks just like a line of words below the table.
fn last_sure_line(style: Style, rows: [Row]) -> Int {
  last = rows.last_where(
    row => style is :bars
      or row.cells.any(cell => not cell.is_empty())
      or braces.strip(row.label).0 is not none
  )
  (last else rows[0]).line
}

// The rows under a second header would be priced by the first one's seasons.
fn check_one_header(header: Row, body: [Row]) {
  for row in body {
    headings = row.cells.filter(cell => not cell.is_empty())
    is_dated = not headings.is_empty() and headings.all(cell => dates.mentions_date(cell))
    if is_dated or (not row.label.is_empty() and row.label == header.label) {
      fail Fault {
        line: row.line,
        message: "this looks like a second table, which needs a file of its own",
      }
    }
  }
}

fn continues_header(row: Row) -> Bool {
  row.label.is_empty() or row.cells.any(cell => dates.mentions_date(cell))
}

// Returns the position of the first line that's below the table.
fn table_end(style: Style, lines: [Line], start: Int) -> Int {
  var end = start + 1
  while end < lines.size and goes_on(style, lines, end) { end += 1 }

  // Rows that were silently left out could hold a price that contradicts the table's. Gaps alone
  // don't show that a line is a row, so such lines are warned of like any other.
  if style is not :spaces
      and lines[end..].first_where(line => style.has_columns(line.text)) is some(stray) {
    message = "this row is cut off from the table, which ends before line {end + 1}"
    fail Fault { line: stray.number, message }
  }

  end
}

// Says whether the table goes on through the line at this position.
fn goes_on(style: Style, lines: [Line], at: Int) -> Bool {
  text = lines[at].text
  if is_break(text) or style.has_columns(text) { return true }
  if is_footnote(text) { return false }
  match style {
    :bars => false
    :tabs => text.has('\t')

    // A room whose cells are all blank has no gaps, and dropping it would let a ditto skip it.
    :spaces => not is_break(lines[at - 1].text)
      or braces.strip(unicode.trim(text)).0 is not none
      or (lines[at + 1..].first_where(line => not is_break(line.text)) is some(next)
        and style.has_columns(next.text))
  }
}

fn split_rows(style: Style, lines: [Line]) -> List<Row> {
  match style {
    :bars | :tabs => rows_by(lines, line => style.cells(line.text))
    :spaces => {
      columns = aligned.Columns.find(written(lines))
      rows_by(lines, line => columns.split(line))
    }
  }
}

fn rows_by(lines: [Line], split: fn(Line) -> List<Text> fails Fault) -> List<Row> {
  var rows = List<Row>(), follows_break = false
  for line in lines {
    if not is_break(line.text) {
      var cells = split(line)
      label = cells.remove(0)
      if rows.first() is some(first) and cells.size != first.cells.size {
        message = "this row has {cells.size.with_noun("divider", "dividers")}, "
          + "but line {first.line} has {first.cells.size}"
        fail Fault { line: line.number, message }
      }

      rows.push(Row { line: line.number, label, cells, follows_break })
    }

    follows_break = is_break(line.text)
  }

  remove_borders(edit rows)
  rows
}

// A bar down the table's edge leaves an empty column outside it.
fn remove_borders(edit rows: List<Row>) {
  if rows.all(row => row.label.is_empty()) {
    for edit row in rows { row.label = row.cells.remove(0) }
  }

  if rows.all(row => row.cells.last() is some(cell) and cell.is_empty()) {
    for edit row in rows { _ = row.cells.pop() }
  }

  if rows[0].cells.is_empty() {
    fail Fault { line: rows[0].line, message: "the table has no seasons" }
  }
}
