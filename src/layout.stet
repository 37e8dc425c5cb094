// Cuts a typed page into the lines above the table, the table's cells, and the lines below it.
import unicode
import ./dates
import ./symbols

pub data Line { number: Int, text: Text }

pub data Row {
  line: Int,
  label: Text,
  cells: List<Text>,
  follows_break: Bool = false,  // A rule or an empty line comes before it.
}

// Every row of the header and the body has the same number of cells.
pub data Layout { above: List<Line>, header: List<Row>, body: List<Row>, below: List<Line> }

// Something wrong with the sheet, in words for its reader.
pub data Fault { line: Int, message: Text }

type Style = bars | tabs

pub fn Layout.read(page: Str) -> Layout {
  var lines = List<Line>()
  for index, text in page.trim_prefix("\u{feff}").lines() {
    lines.push(Line { number: index + 1, text })
  }

  style = Style.all.first_where(style => lines.any(line => style.has_columns(line.text)))
    else fail Fault { line: 1, message: "there's no table of rooms and seasons" }
  start = lines.find_where(line => style.has_columns(line.text)) else panic("a line has columns")
  end = table_end(style, lines, start)
  rows = split_rows(style, lines[start..end])
  body_start = 1 + (rows[1..].find_where(row => not row.continues_header())
    else fail Fault { line: rows[0].line, message: "the table has no rooms" })

  Layout {
    above: written(lines[..start]),
    header: rows[..body_start],
    body: rows[body_start..],
    below: written(lines[end..]),
  }
}

fn written(lines: [Line]) -> List<Line> { lines.filter(line => not is_break(line.text)) }

fn Row.continues_header(self) -> Bool {
  @label.is_empty() or @cells.any(cell => dates.mentions_date(cell))
}

fn is_bar(c: Char) -> Bool { c is '|' | '│' | '┃' | '║' }

// Says whether the line is empty, or is only a rule.
fn is_break(text: Str) -> Bool {
  text.chars.all(
    c => c.is_space() or c is '-' | '=' | '_' | '+' | ':' | '|' | '\u{2500}'..='\u{257f}'
  )
}

fn Style.has_columns(self, text: Str) -> Bool {
  if is_break(text) { return false }
  match self {
    :bars => text.chars.any(c => is_bar(c))
    :tabs => text.trim_start().has('\t') and symbols.begins_footnote(text) is none
  }
}

fn Style.is_row(self, text: Str) -> Bool {
  match self {
    :bars => @has_columns(text)
    :tabs => text.has('\t') and symbols.begins_footnote(text) is none
  }
}

fn Style.separates(self, c: Char) -> Bool {
  match self {
    :bars => is_bar(c)
    :tabs => c == '\t'
  }
}

// Returns the position of the first line that's below the table.
fn table_end(style: Style, lines: [Line], start: Int) -> Int {
  size = lines[start..].find_where(line => {
    not is_break(line.text) and not style.is_row(line.text)
  }) else return lines.size

  // Rows that were silently left out could hold a price that contradicts the table's.
  if lines[start + size..].first_where(line => style.has_columns(line.text)) is some(stray) {
    message = "this row is cut off from the table, which ends before line {start + size + 1}"
    fail Fault { line: stray.number, message }
  }

  start + size
}

fn split_rows(style: Style, lines: [Line]) -> List<Row> {
  var rows = List<Row>(), follows_break = false
  for line in lines {
    if not is_break(line.text) {
      parts = unicode.split_where(line.text, c => style.separates(c))
      cells = parts[1..].map(part => Text(unicode.trim(part)))
      if rows.first() is some(first) and cells.size != first.cells.size {
        message = "this row has {cells.size.with_noun("divider", "dividers")}, "
          + "but line {first.line} has {first.cells.size}"
        fail Fault { line: line.number, message }
      }

      rows.push(Row { line: line.number, label: unicode.trim(parts[0]), cells, follows_break })
    }

    follows_break = is_break(line.text)
  }

  remove_borders(edit rows)
  rows
}

// A bar down the table's edge leaves an empty column outside it.
fn remove_borders(edit rows: List<Row>) {
  if rows.all(row => row.label.is_empty()) {
    for edit row in rows { row.label = row.cells.remove(0) }
  }

  if rows.all(row => row.cells.last() is some(cell) and cell.is_empty()) {
    for edit row in rows { _ = row.cells.pop() }
  }

  if rows[0].cells.is_empty() {
    fail Fault { line: rows[0].line, message: "the table has no seasons" }
  }
}
