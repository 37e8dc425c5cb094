// Finds the cells of a table that's lined up with spaces, by the heading that each stands under.
import unicode
import ./braces
import ./cells
import ./dates
import ./page { Fault, Line }

// Places on the line, as they look on a screen. `end` isn't included.
type Extent { start: Int, end: Int }

type Kind = words | arrow | brace

// A mark, or some words with single spaces between them.
type Phrase { text: Text, extent: Extent, kind: Kind }

pub type Columns { extents: List<Extent> }

pub const corner_words = ["room", "rooms", "season", "seasons", "category", "type", "accommodation"]
const tab_stop = 8
const brace_overhang = 2  // In "} 100", the price is what lines up with the heading.

// Says whether the line begins as the top left corner of a table does.
pub fn begins_with_corner(text: Str) -> Bool {
  (word, _) = unicode.split_prefix_where(unicode.trim(text), c => unicode.is_letter(c))
  corner_words.any(corner => word.equals_no_case_ascii(corner))
}

// A season's column is as wide as the lines of its heading. `lines` has the table's written lines.
pub fn Columns.find(lines: [Line]) -> Columns {
  margin =
    lines.map(line => phrases(line.text)[0].extent.start).min() else panic("a table has lines")
  var extents = phrases(lines[0].text).map(phrase => phrase.extent)
  if extents[0].start == margin or begins_with_corner(lines[0].text) { _ = extents.remove(0) }
  if extents.is_empty() {
    fail Fault { line: lines[0].number, message: "the table has no seasons" }
  }

  var columns = Columns { extents }
  for line in lines[1..] {
    all = phrases(line.text)
    headings = all.filter(phrase => phrase.extent.start > margin and not columns.is_label(phrase))
    is_labeled = headings.size < all.size
    if is_labeled and not headings.any(phrase => dates.mentions_date(phrase.text)) { break }
    for phrase in headings {
      [column] = columns.over(phrase) else fail misplaced(line, phrase)
      edit extent = columns.extents[column]
      extent = Extent {
        start: min(extent.start, phrase.extent.start),
        end: max(extent.end, phrase.extent.end),
      }
    }
  }

  columns
}

// Returns the line's label, and then its cells.
pub fn Columns.split(self, line: Line) -> List<Text> {
  var label = List<Text>(), parts = List.filled(@extents.size, List<Text>())
  all = phrases(line.text)
  for at, phrase in all {
    if @is_label(phrase) {
      label.push(phrase.text)
      continue
    }

    columns = @columns_of(all, at)
    if columns.is_empty() { fail misplaced(line, phrase) }
    for column in columns { parts[column].push(phrase.text) }
  }

  [label.join(" ")] + parts.map(part => part.join(" "))
}

fn misplaced(line: Line, phrase: Phrase) -> Fault {
  Fault { line: line.number, message: "\"{phrase.text}\" doesn't stand under just one season" }
}

fn Columns.is_label(self, phrase: Phrase) -> Bool {
  first = @extents[0].start
  if phrase.kind is :brace {
    phrase.extent.start < first - brace_overhang
  } else {
    phrase.extent.end <= first
  }
}

// Returns the columns whose headings are over some of the phrase.
fn Columns.over(self, phrase: Phrase) -> List<Int> {
  var columns = List<Int>()
  for column in @next_column(phrase)..@extents.size {
    if @extents[column].start >= phrase.extent.end { break }
    columns.push(column)
  }

  columns
}

fn Columns.next_column(self, phrase: Phrase) -> Size {
  @extents.partition_point(extent => extent.end <= phrase.extent.start)
}

// Returns the columns that the phrase belongs to, or none if that can't be told. Only an arrow can
// be in several.
fn Columns.columns_of(self, all: [Phrase], at: Int) -> List<Int> {
  phrase = all[at]
  over = @over(phrase)
  next = @next_column(phrase)
  match phrase.kind {
    :words => {
      is_long_name = at == 0 and phrase.extent.start < @extents[0].start - brace_overhang
      if over.size == 1 and not is_long_name { over } else { [] }
    }

    // Between two columns, a brace belongs to the one that it points at.
    :brace if over.is_empty() => {
      column = if braces.points_left(phrase.text) { next - 1 } else { next }
      if 0 <= column < @extents.size { [column] } else { [] }
    }

    // And an arrow belongs to the entry at its tail.
    :arrow if over.is_empty() => {
      arrow = cells.read_arrow(phrase.text) else panic("the phrase is an arrow")
      (tail, column) = if arrow.left { (at + 1, next) } else { (at - 1, next - 1) }
      is_attached =
        all.get(tail) is some(entry) and entry.kind is :words and @over(entry) == [column]
      if is_attached and not (arrow.left and arrow.right) { [column] } else { [] }
    }

    :brace | :arrow => over
  }
}

fn phrases(line: Str) -> List<Phrase> {
  var found = List<Phrase>(), rest = line, place = 0
  loop {
    (gap, after_gap) = unicode.split_prefix_where(rest, c => c.is_space())
    (word, after_word) = unicode.split_prefix_where(after_gap, c => not c.is_space())
    if word.is_empty() { return found }
    rest = after_word
    for c in gap.chars {
      place = if c == '\t' { (place + 1).round_up(tab_stop) } else { place + 1 }
    }

    extent = Extent { start: place, end: place + unicode.display_width(word) }
    place = extent.end

    kind = kind_of(word)
    if edit found.last() is some(last)
        and last.kind is :words
        and kind is :words
        and extent.start == last.extent.end + 1 {
      last.text.add(" {word}")
      last.extent.end = extent.end
    } else {
      found.push(Phrase { text: word, extent, kind })
    }
  }
}

fn kind_of(word: Str) -> Kind {
  if braces.strip(word) is (some(_), rest) and rest.is_empty() { return :brace }
  if word.chars.all(c => cells.is_arrow_part(c))
      and cells.read_arrow(word) is some(arrow)
      and (arrow.left or arrow.right) {
    return :arrow
  }

  :words
}
