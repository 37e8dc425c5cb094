// Finds a room by its name, without regard to case or spacing.
import unicode

pub fn name_key(name: Str) -> Text { unicode.name_key(unicode.words(name).join(" ")) }

pub type RoomNames {
  rows: Map<Text, Int> = Map(),  // The key is the name's key.
  keys_with_commas: List<Text> = [],
  pub readonly most_words: Size = 0,
}

// `names` has an item for each row of the table's body, which is empty if the row is no room.
pub fn RoomNames.of(names: [Text]) -> RoomNames {
  // A name only leads to a row that has that name.
  claim every key, row in result.rows { 0 <= row < names.size and name_key(names[row]) == key }

  var all = RoomNames {}
  for row, name in names {
    if name.is_empty() { continue }
    key = name_key(name)
    all.rows[key] = row
    if key.has(',') { all.keys_with_commas.push(key) }
    all.most_words = max(all.most_words, unicode.words(name).size)
  }

  all
}

pub fn RoomNames.row_of(self, name: Str) -> Int? { try @rows.get(name_key(name)) }

// Says whether a name begins with the text and a comma, as "Double, sea view" does with "Double".
pub fn RoomNames.has_comma_after(self, text: Str) -> Bool {
  start = name_key("{text}, ") + " "
  @keys_with_commas.any(key => key.starts_with(start))
}
