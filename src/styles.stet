// The three ways to divide a table's columns, and what a line looks like in each.
import unicode
import ./page { Fault, Line }
import ./symbols

pub type Style = bars | tabs | spaces

pub fn Style.of(lines: [Line]) -> Style {
  Style.all.first_where(style => lines.any(line => style.can_begin(line.text)))
    else fail Fault { line: 1, message: "there's no table of rooms and seasons" }
}

fn is_bar(c: Char) -> Bool { c is '|' | '│' | '┃' | '║' }

// Cuts a line at each bar or tab. Spaces take the whole table to cut, which aligned.stet does.
pub fn Style.cells(self, text: Str) -> List<Text> {
  require self is not :spaces

  unicode
    .split_where(text, c => if self is :bars { is_bar(c) } else { c == '\t' })
    .map(part => Text(unicode.trim(part)))
}

pub fn is_empty(text: Str) -> Bool { text.chars.all(c => c.is_space() or is_bar(c)) }

// Says whether the line is empty, or is only a rule.
pub fn is_break(text: Str) -> Bool {
  text.chars.all(
    c => c.is_space() or c is '-' | '=' | '_' | '+' | ':' | '|' | '\u{2500}'..='\u{257f}'
  )
}

pub fn is_footnote(text: Str) -> Bool { symbols.begins_footnote(text) is not none }

pub fn Style.has_columns(self, text: Str) -> Bool {
  if is_break(text) { return false }
  match self {
    :bars => text.chars.any(c => is_bar(c))
    :tabs => text.trim_start().has('\t') and not is_footnote(text)
    :spaces => unicode.trim(text).contains("  ") and not is_footnote(text)
  }
}

// Says whether a table can begin with this line. A spreadsheet puts tabs after its title too.
pub fn Style.can_begin(self, text: Str) -> Bool { @has_columns(unicode.trim(text)) }

pub fn written(lines: [Line]) -> List<Line> { lines.filter(line => not is_break(line.text)) }
