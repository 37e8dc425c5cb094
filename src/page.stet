// The lines and rows of a typed page, and what's reported about them.
import unicode

pub data Line { number: Int, text: Text }

pub data Row {
  line: Int,
  label: Text,
  cells: List<Text>,
  follows_break: Bool = false,  // A rule or an empty line comes before it.
}

// Something wrong with the sheet, in words for its reader.
pub data Fault { line: Int, message: Text }

// The warning for words that may bear on a price, but that nothing ties to a room.
pub fn unapplied(line: Int, text: Str) -> Fault {
  Fault { line, message: "no mark points to this, so it sets no rate: {unicode.trim(text)}" }
}

pub fn Line.indent(self) -> Int { @text.size - @text.trim_start().size }
