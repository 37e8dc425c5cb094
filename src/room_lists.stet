// Reads a footnote's clause that has an entry for each room: "12-16 Apr: Single 190, Double 240".
import unicode
import ./dates { When }
import ./footnotes { Clause, read_stated }
import ./offers { Content }
import ./room_names { RoomNames }

pub data RoomList { when: When, entries: List<ListEntry> }

// A room's price or closure. `text` is the whole entry, as it was typed.
pub data ListEntry { row: Int, content: Content, text: Text }

// Says whether the entry's text is its own room's name, and then just its price or its closure.
spec fn ListEntry.is_as_typed(self, names: RoomNames) -> Bool {
  any at in 0..=@text.size {
    @text.slice(0, at) is some(name)
      and @text.slice(at, @text.size) is some(rest)
      and names.row_of(name) == @row
      and read_stated(unicode.trim(rest)) == @content
  }
}

// Returns none unless every entry can be read.
pub fn RoomList.read(clause: Clause, names: RoomNames) -> RoomList? {
  claim if result is some(list) {
    every entry in list.entries { entry.is_as_typed(names) }
  }

  if clause.is_in_note { return none }
  (period, some(listed)) = clause.text.trim_suffix(".").cut(':') else return none
  when = try When.read(period)
  var entries = List<ListEntry>()
  for text in entry_texts(listed, names) { entries.push(try ListEntry.read(text, names)) }
  RoomList { when, entries }
}

// Says whether a line has dates, a colon, and then at least one entry that can be read.
pub fn mentions_list(line: Str, names: RoomNames) -> Bool {
  line.split(';').any(clause => {
    parts = unicode.trim(clause).trim_suffix(".").split(':').list()
    at = parts.find_where(part => dates.mentions_date(part)) else return false
    entry_texts(parts[at + 1..].join(":"), names)
      .any(text => ListEntry.read(text, names) is not none)
  })
}

// Parts a list at each comma and space that isn't inside a room's name.
fn entry_texts(listed: Str, names: RoomNames) -> List<Text> {
  var texts = List<Text>(), text = ""
  for part in listed.split_text(", ") {
    text.add(part)
    if names.has_comma_after(text) {
      text.add(", ")
    } else {
      texts.push(unicode.trim(text))
      text.clear()
    }
  }

  // The start of a name is left with its comma, so it can't pass for an entry.
  if not text.is_empty() { texts.push(text) }
  texts
}

// A name may end with a number or a currency, so the entry has to have just one reading.
fn ListEntry.read(text: Str, names: RoomNames) -> ListEntry? {
  claim if result is some(entry) { entry.text == text and entry.is_as_typed(names) }

  // "Suite 2" may be that room with its price missing, and not the Suite's price.
  if names.row_of(text) is not none { return none }
  readings =
    word_ends(text).first_items(names.most_words).filter_map(at => ListEntry.split(text, at, names))
  [only] = readings else return none
  only
}

fn ListEntry.split(text: Str, at: Int, names: RoomNames) -> ListEntry? {
  claim if result is some(entry) { entry.text == text and entry.is_as_typed(names) }

  row = try names.row_of(text[..at])
  ListEntry { row, content: try read_stated(unicode.trim(text[at..])), text }
}

// Returns where each word but the last ends.
fn word_ends(text: Str) -> List<Int> {
  var ends = List<Int>(), at = 0, is_in_word = false
  for c in text.chars {
    if is_in_word and c.is_space() { ends.push(at) }
    is_in_word = not c.is_space()
    at += c.utf8_size()
  }

  ends
}
